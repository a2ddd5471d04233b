# fence

Cattle on a virtual fence wear collars that keep them inside a boundary drawn on a map. This program
plans how to move such a herd from one paddock to another, so that any two animals can always walk
to the same water. It can then simulate the move, in which a coordinator sends the boundaries to the
collars over a network that loses, delays and repeats messages, while any of them may crash.

A move goes in *stages*. Each stage is one boundary, from the old paddock at stage 0 to the new
paddock at the last. In between, the herd follows a *route*, inside a *lane* of ground that's opened
along it. The lane is opened one *leg* at a time, and each leg is a stage. Two legs meet by water,
where the herd gathers before the ground behind it closes.

## Planning a move
Run `stet build`, which writes the program to tmp/main. Then draw a map, with a line for each row
and a symbol for each cell.

| | Ground | Water point |
|-|-|-|
| The old paddock | `a` | `A` |
| The new paddock | `b` | `B` |
| Both paddocks | `x` | `X` |
| Neither | `.` | `w` |
| Impassable | `#` | |

`plan` draws each stage, with the ground inside its boundary as `o`, and the water inside it as `W`.

    $ cat maps/ridge.txt
    aaaaaa......##..............bbbbbbb
    aaAaaa......##..............bbbbbbb
    aaaaaa......##......####....bbbbBbb
    aaaaaa.......w......####....bbbbbbb
    ......##....##..............bbbbbbb
    ......##....##.....................
    $ tmp/main plan maps/ridge.txt
    Stage 0, the old paddock: 24 cells
    oooooo......##.....................
    ooWooo......##.....................
    oooooo......##......####........w..
    oooooo.......w......####...........
    ......##....##.....................
    ......##....##.....................

    Stage 1: 42 cells, sharing the water at row 2, column 3 with stage 0
    oooooo......##.....................
    ooWooo......##.....................
    oooooooooooo##......####........w..
    oooooooooooooW......####...........
    ......##oooo##.....................
    ......##....##.....................

    Stage 2: 77 cells, sharing the water at row 4, column 14 with stage 1
    ............##..............ooooooo
    ..w.........##..............ooooooo
    ............##oooooo####....ooooWoo
    ...........ooWoooooo####ooooooooooo
    ......##....##ooooooooooooooooooooo
    ......##....##.....ooooooooo.......

    Stage 3, the new paddock: 35 cells, sharing the water at row 3, column 33 with stage 2
    ............##..............ooooooo
    ..w.........##..............ooooooo
    ............##......####....ooooWoo
    .............w......####....ooooooo
    ......##....##..............ooooooo
    ......##....##.....................

The move is refused, with the reason, if either paddock is missing, has no water or is in pieces, or
if there's no way between them. A paddock in pieces is refused even if the herd could safely be led
into one of them. A map doesn't state its size, so one that has lost whole rows is planned as it
stands.

Two options shape the plan, and both work for `run` too.

**`--max-walk N`** sets a *limit* on each cell's *walk*, which is its fewest steps to water inside
the same boundary. The route then goes from water to water, even if it has to double back, and each
stage's heading gives its longest walk. The move is refused if a paddock has a walk over N, or if
every route has more than 2N+1 steps from some water point to the next. The refusal says where water
is lacking, and gives the smallest limit that works.

    $ tmp/main plan maps/ridge.txt --max-walk 5
    fence: the move is refused: the new paddock has ground too far from water. The walk from row 1, column 29 is 6 steps. The smallest limit that allows the move is 11.

**`--margin N`** sets how many cells the lane has to spare on each side of the route, from 0 to 50.
It's 1 by default. Without a limit, paddocks that touch have no route between them, so they get no
margin. [NOTES.md](NOTES.md) says exactly which cells a leg takes in.

## Running a move
`run` plans the move and then simulates it. Time passes in *ticks*. In each tick, the messages that
are due arrive, each animal may take one step, and the coordinator or a collar may crash or restart.

    $ tmp/main run maps/ridge.txt --collars 2
    tick 9: the coordinator opens stage 1
    tick 10: collar 2 adopts stage 1 at row 3, column 2
    tick 11: collar 1 adopts stage 1 at row 2, column 4
    tick 13: the coordinator opens stage 2
    tick 24: collar 1 adopts stage 2 at row 4, column 12
    tick 28: collar 2 adopts stage 2 at row 4, column 12
    tick 29: the coordinator opens stage 3
    tick 53: collar 2 adopts stage 3 at row 5, column 29
    tick 64: collar 1 adopts stage 3 at row 5, column 29
    The move is complete after 67 ticks. Every collar is on the new paddock.
    Messages: 52 sent, 2 repeated, 6 lost. Crashes: 0.

A collar that falls silent stalls the move, but the herd keeps its water. Here collar 2 falls silent
at tick 25, and the closing report names it.

    $ tmp/main run maps/ridge.txt --collars 2 --silent 2@25 | tail -n 4
    The move is unfinished after 10,000 ticks, at stage 2 of 3.
    The coordinator is waiting for collar 2.
    Every animal can walk to the water at row 4, column 14.
    Messages: 2,269 sent, 2 repeated, 2,247 lost. Crashes: 314.

`--trace` shows every message, crash and restart, and `--seed` chooses another run. `--loss` and
`--crashes` make the run rougher, and it may then need more `--ticks`. `tmp/main run --help` lists
all the options. One that takes a value may be given only once, except for `--silent`. A run writes
each tick's lines as it goes, even to a file or a pipe. If you stop it, there's no closing report.

The program exits with 0 when it's done, 1 if the move is refused, 2 for a bad map or option, 3 if
the move is unfinished when the ticks run out, and 4 if output was lost, or 141 if that was to a
closed pipe. Only memory limits the size of a map or a herd. The program exits with 102 if that runs
out, unless the system kills it first.

## What's proved
You can rely on these at every moment of a move, whatever is lost, delayed or repeated, and whatever
crashes ([guarantees.stet](src/guarantees.stet) and [cluster.stet](src/cluster.stet)):
- Any two animals can walk to the same water point, each inside its own collar's boundary.
- With a limit, every animal is within that many steps of water, inside its own boundary.
- Every animal is inside its boundary, which has no impassable ground, and only steps to a cell
  beside it.
- No collar goes back a stage, and no stage is sent until every collar has saved the one before.
- The closing report calls the move complete only if every collar is on the new paddock. Otherwise
  every animal can walk to the water that it names.

Those proofs are about the simulated hardware. There, a save is all or nothing, a message is never
corrupted, a collar knows where its animal is, and an animal never crosses its boundary, even while
its collar is down.

These are proved of planning ([planner.stet](src/planner.stet) and
[refusal.stet](src/refusal.stet)):
- A map is accepted just if it isn't empty, and its rows are of one length and use only the symbols
  above. Each cell then means what the table says.
- A move is refused for just the reasons above. The reason is true, and no stages, each in one
  piece, could make that move safely and keep its limit. The smallest limit that a refusal gives
  works, and no smaller one does.
- Every other move gets a safe plan from the old paddock to the new, which keeps its limit. Planning
  always ends, and never panics unless memory runs out.
- With a limit, the route that's found has the fewest steps that the limit allows.
- A wider margin refuses the same moves, has as many stages, and takes no ground out of any.

It's also proved that a run uses the map, limit and herd size that you gave, and delivers nothing to
or from a silent collar. `stet prove --list-claims` lists every claim.

## What's only tested
- The herd arrives in the end, however often anything crashes, if no collar stays silent and some
  messages get through. A run doesn't panic on the way.
- Without a limit, the route is a shortest one. With or without one, the legs follow the route, end
  where NOTES.md says, and have the margin that you gave. Plans are compared with a plain model's.
- When several reasons, cells or stretches would do, a refusal names the first.
- The simulated faults happen, a message that's sent during a silence is lost, and an animal takes
  at most one step in a tick.
- Each tick's lines tell what really happened, and are written in that tick.
- A seed repeats its run, and plans and runs on 40 maps match their recordings.
- The options are read correctly, a second value for one is refused, and the exit codes are right.
  So are the drawings, the headings, the stage and collars that a report names, and the wording of
  all that's printed, including a cell's row and column.
- On large maps with a lake or a stream, a tight limit takes at most about 7 times as long as a
  loose one. Memory was only measured by hand.

## How long it takes
These were measured on maps of 1,500 by 1,500. A limit costs the most when the route has to detour
and there's a long shore beside open ground. With a loose one, the first five take about 2 seconds.

| Map | Option | Time | Memory |
|-|-|-|-|
| A trough every 50 cells | `--max-walk 25`, the smallest | 2 s | 0.25 GB |
| A stream in open ground | `--max-walk 300`, the smallest | 4 s | 0.25 GB |
| One round lake | `--max-walk 765`, the smallest | 3 to 5 s | 0.24 GB |
| A stream, a ridge and a trough | `--max-walk 500`, the smallest | 7 to 8 s | 0.28 GB |
| Two streams with a ridge between them | `--max-walk 380`, near the smallest | 12 s | 0.27 GB |
| A maze of a million steps, with water every 5 cells | None, or `--max-walk 5` | 31 to 36 s | 0.21 GB |
| Such a maze | `--margin 50` | 118 s | 1.6 GB |

## How it works
- **The plan** is made by [planner.stet](src/planner.stet), and checked by
  [plan.stet](src/plan.stet). Each boundary is in one piece, and shares a water point with the next.
  [route_kinds.stet](src/route_kinds.stet) chooses the route, [lane.stet](src/lane.stet) finds the
  ground within the margin, and [leg_boundary.stet](src/leg_boundary.stet) makes a boundary of it.
- **A limit** needs two searches. [scouting.stet](src/scouting.stet) finds the route that the plan
  follows, and [refusal_search.stet](src/refusal_search.stet) finds the dry stretch that a refusal
  names. [distance.stet](src/distance.stet) measures the walks.
- **The coordinator** ([coordinator.stet](src/coordinator.stet)) offers a stage again and again
  until every collar has acknowledged it, and only then offers the next. So no two collars are more
  than a stage apart. It saves each acknowledgment and each new stage, and resumes from those after
  a crash.
- **A collar** ([collar.stet](src/collar.stet)) cues its animal toward an offered boundary. Once the
  animal is inside, it saves the stage, which makes it active, and then acknowledges it. It ignores
  earlier stages.
- **The simulator** keeps each node's memory and storage in [nodes.stet](src/nodes.stet), and the
  network in [cluster.stet](src/cluster.stet). [simulation.stet](src/simulation.stet) chooses what
  happens next.
