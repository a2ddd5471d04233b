# fence

Moves a herd between two virtual paddocks in acknowledged stages, so that any two animals can always
walk to the same water. It has the rules for a coordinator and its collars, and runs them on a
simulated network that loses, delays and repeats messages, while any node may crash and restart.

## Running it
`stet build` writes the program to tmp/main.

    tmp/main plan maps/ridge.txt                 # draw the stages, or say why the move is refused
    tmp/main run maps/ridge.txt                  # simulate the move
    tmp/main run maps/ridge.txt --collars 50 --loss 50 --crashes 3 --seed 7
    tmp/main run maps/ridge.txt --silent 2@25    # collar 2 falls silent at tick 25, and stalls it
    tmp/main run maps/ridge.txt --trace          # show every message, crash and restart
    tmp/main run --help                          # list the options

It exits with 0 when it's done, 1 if the move is refused, 2 for a bad map or option, 3 if the move
is unfinished when the ticks run out, and 4 if output was lost. Only memory limits the size of a map
or a herd, and it exits with 102 if that runs out.

A map has a line for each row, and a symbol for each cell:

| | Ground | Water point |
|-|-|-|
| The old paddock | `a` | `A` |
| The new paddock | `b` | `B` |
| Both paddocks | `x` | `X` |
| Neither | `.` | `w` |
| Impassable | `#` | |

`plan` draws the ground inside each boundary as `o`, and the water inside it as `W`. For the map
`A....w....w....B`, the stages are:

    W....w....w....w    0: the old paddock
    WooooWo...w....w    1: a lane opens to the next water
    w...oWooooWo...w    2: the next leg opens, and the ground behind closes
    w....w...oWooooW    3
    w....w....w....W    4: the new paddock

## How it works
- **The plan** ([planner.stet](src/planner.stet), checked by [plan.stet](src/plan.stet)). Each
  boundary is in one piece, and shares a water point with the next.
- **The coordinator** ([coordinator.stet](src/coordinator.stet)) offers a stage again and again
  until every collar has acknowledged it, and only then offers the next. So no two collars are more
  than a stage apart. It saves each acknowledgment and each new stage, and resumes from those after
  a crash.
- **A collar** ([collar.stet](src/collar.stet)) cues its animal toward an offered boundary. Once the
  animal is inside, it saves the stage, which makes it active, and then acknowledges it. It ignores
  earlier stages.
- **The simulator.** [nodes.stet](src/nodes.stet) has the memory and storage, and
  [cluster.stet](src/cluster.stet) the network. [simulation.stet](src/simulation.stet) chooses what
  happens next.

## What's proved
These hold for any plan and herd, after any order of losses, delays, repeats, crashes, restarts and
animals' steps ([guarantees.stet](src/guarantees.stet) and [cluster.stet](src/cluster.stet)):
- Any two animals can walk to the same water point, each inside its own collar's active boundary.
- Every animal is inside its boundary, and no boundary includes impassable ground.
- No collar goes back to an earlier stage.
- No stage is in flight until every collar has saved the one before.
- When the coordinator counts the move as complete, every collar is on the new paddock.

It's also proved that the reason for a refusal is true of the map, and that it rules out every plan
whose boundaries are each in one piece and share water with the next
([refusal.stet](src/refusal.stet)).

The proofs are about the simulated hardware. There, a save is all or nothing, a message is never
corrupted, a collar knows where its animal is, and an animal never crosses its active boundary, even
while its collar is down.

## What's only tested or checked
- The planner's stages are checked on every call, by a proved check, and the program panics if they
  fail. That they pass for every move that isn't refused is tested against a plain model.
- That the herd arrives in the end, if no collar stays silent, is tested.
- So are reading the map, the wording of what's printed, and that a seed repeats its run.
