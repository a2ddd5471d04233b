# fence

Moves a herd from one virtual paddock to another. So far, `fence plan MAP` reads a map and draws its
two paddocks.

A map has a line for each row, and a symbol for each cell:

| | Ground | Water point |
|-|-|-|
| The old paddock | `a` | `A` |
| The new paddock | `b` | `B` |
| Both paddocks | `x` | `X` |
| Neither | `.` | `w` |
| Impassable | `#` | |
