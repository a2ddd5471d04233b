# fence

Moves a herd from one virtual paddock to another. `fence plan MAP` draws the stages of the move, or
says why it's refused, and `fence run MAP` simulates it.

A map has a line for each row, and a symbol for each cell:

| | Ground | Water point |
|-|-|-|
| The old paddock | `a` | `A` |
| The new paddock | `b` | `B` |
| Both paddocks | `x` | `X` |
| Neither | `.` | `w` |
| Impassable | `#` | |
