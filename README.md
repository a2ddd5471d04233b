# fence

Moves a herd between two virtual paddocks in acknowledged stages, so that any two animals can always
walk to the same water. It has the rules for a coordinator and its collars, and runs them on a
simulated network that loses, delays and repeats messages, while any node may crash and restart.

## Running it
`stet build` writes the program to tmp/main.

    tmp/main plan maps/ridge.txt                 # draw the stages, or say why the move is refused
    tmp/main plan maps/ridge.txt --max-walk 11   # keep every animal within 11 steps of water
    tmp/main plan maps/ridge.txt --margin 3      # spare 3 cells on each side of the route
    tmp/main run maps/ridge.txt                  # simulate the move
    tmp/main run maps/ridge.txt --collars 50 --loss 50 --crashes 3 --seed 7
    tmp/main run maps/ridge.txt --silent 2@25    # collar 2 falls silent at tick 25, and stalls it
    tmp/main run maps/ridge.txt --trace          # show every message, crash and restart
    tmp/main run --help                          # list the options

An option that takes a value may be given only once, except for `--silent`. A run writes each tick's
lines as it goes, even to a file or a pipe. If you stop it, there's no closing report.

It exits with 0 when it's done, 1 if the move is refused, 2 for a bad map or option, 3 if the move
is unfinished when the ticks run out, and 4 if output was lost, or 141 if that was to a closed pipe.
Only memory limits the size of a map or a herd, and it exits with 102 if that runs out, unless the
system kills it first.

A map has a line for each row, and a symbol for each cell:

| | Ground | Water point |
|-|-|-|
| The old paddock | `a` | `A` |
| The new paddock | `b` | `B` |
| Both paddocks | `x` | `X` |
| Neither | `.` | `w` |
| Impassable | `#` | |

A map doesn't state its size, so one that has lost whole rows is planned as it stands.

`plan` draws the ground inside each boundary as `o`, and the water inside it as `W`. For the map
`A....w....w....B`, the stages are:

    W....w....w....w    0: the old paddock
    WooooWo...w....w    1: a lane opens to the next water
    w...oWooooWo...w    2: the next leg opens, and the ground behind closes
    w....w...oWooooW    3
    w....w....w....W    4: the new paddock

`--max-walk N`, for `plan` or `run`, limits the walk from any cell to water inside the same
boundary. The lane then goes from water to water, even if it has to double back, and each stage's
heading gives its longest walk. If the limit can't be kept, the refusal says where water is lacking,
and gives the smallest limit that works. NOTES.md has the exact rules.

`--margin N`, for `plan` or `run`, sets how many cells the lane has to spare on each side of the
route, from 0 to 50. It's 1 by default, and changes neither the route nor where its legs end. The
herd's water comes first, in three ways:
- At a margin of 0, two legs that meet beside a trough both take it in.
- Ground that a wall cuts off from the rest of the leg is left out.
- `--max-walk` still narrows the lane.

Without a limit, paddocks that touch have no route between them, so they get no margin.

## How long it takes
These were measured on maps of 1,500 by 1,500. A limit costs the most when the route has to detour
and there's a long shore beside open ground. With a loose one, the first five take about 2 seconds.

| Map | Option | Time | Memory |
|-|-|-|-|
| A trough every 50 cells | `--max-walk 25`, the smallest | 2 s | 0.25 GB |
| A stream in open ground | `--max-walk 300`, the smallest | 4 s | 0.25 GB |
| One round lake | `--max-walk 765`, the smallest | 3 to 5 s | 0.24 GB |
| A stream, a ridge and a trough | `--max-walk 500`, the smallest | 7 to 8 s | 0.28 GB |
| Two streams with a ridge between them | `--max-walk 380`, near the smallest | 12 s | 0.27 GB |
| A maze of a million steps, with water every 5 cells | None, or `--max-walk 5` | 31 to 36 s | 0.21 GB |
| Such a maze | `--margin 50` | 118 s | 1.6 GB |

## How it works
- **The plan** ([planner.stet](src/planner.stet), checked by [plan.stet](src/plan.stet)). Each
  boundary is in one piece, and shares a water point with the next. With a limit,
  [water_routes.stet](src/water_routes.stet) finds the route, by the search in
  [scouting.stet](src/scouting.stet), and [distance.stet](src/distance.stet) measures the walks.
  [lane.stet](src/lane.stet) finds the ground within the margin, and
  [leg_boundary.stet](src/leg_boundary.stet) makes a boundary of it.
- **The coordinator** ([coordinator.stet](src/coordinator.stet)) offers a stage again and again
  until every collar has acknowledged it, and only then offers the next. So no two collars are more
  than a stage apart. It saves each acknowledgment and each new stage, and resumes from those after
  a crash.
- **A collar** ([collar.stet](src/collar.stet)) cues its animal toward an offered boundary. Once the
  animal is inside, it saves the stage, which makes it active, and then acknowledges it. It ignores
  earlier stages.
- **The simulator.** [nodes.stet](src/nodes.stet) has the memory and storage, and
  [cluster.stet](src/cluster.stet) the network. [simulation.stet](src/simulation.stet) chooses what
  happens next.

## What's proved
**The map** ([ranch.stet](src/ranch.stet)). A map is accepted if it isn't empty, and its rows are of
one length and use only the symbols above. Each cell then means just what the table says, and
nothing off the map is walkable. If a map is rejected, the mistake that's found is really there.
This starts from the file's lines, as Stet's library splits them, with the blank space at the end
dropped.

**The plan** ([planner.stet](src/planner.stet) and [refusal.stet](src/refusal.stet)), at any margin.
A *limit* is the N of `--max-walk N`, and a cell's *walk* is its fewest steps to water inside the
same boundary. A *leg* is a stage between the two paddocks, which covers one part of the route.
- A move gets a plan exactly when each paddock is in one piece and has water, and there's a way
  between them. With a limit of N, there are two more conditions: neither paddock has a walk over N,
  and some route has at most 2N+1 steps from each water point to the next. Planning always ends, and
  never panics, unless memory runs out. How long it takes isn't proved.
- A plan goes from the old paddock to the new one. Each boundary is in one piece, has no impassable
  ground, shares water with the next, and has no walk over the limit. Each plan is also checked for
  this before it's used.
- With a limit, the route that's found has the fewest steps that the limit allows. That the legs
  follow that route is only tested.
- A wider margin refuses the same moves, has the same number of stages, and takes no ground out of
  any of them.
- A leg takes in just the passable cells within the margin of its part of the route, and a water
  point where it meets another leg. The first also takes in the old paddock, and the last the new.
  Cells whose walk is over the limit are then left out, and after them any that are cut off from the
  route. That's proved of the code that builds the legs. Giving it the right route and the margin
  that you asked for, choosing where legs meet and at which water, and putting them into the plan
  unchanged are only tested.
- The reason for a refusal is true of the map, and no safe plan could make that move within the
  limit. Only plans with each boundary in one piece count, so a move to a new paddock that's in
  pieces is refused even if the herd could safely be led into one of them.
- When a limit refuses a move, it names either the cell with a paddock's longest walk, or the
  longest dry stretch of a route. In the second case, every route has a dry stretch at least that
  long. The smallest limit that's given gets a plan, as does every larger one, and no smaller one
  does.

**The move.** These hold for any plan and herd, after any order of losses, delays, repeats, crashes,
restarts and animals' steps ([guarantees.stet](src/guarantees.stet) and
[cluster.stet](src/cluster.stet)):
- Any two animals can walk to the same water point, each inside its own collar's active boundary.
- With a limit, every animal is within that many steps of water, inside its own collar's active
  boundary.
- Every animal is inside its boundary, and no boundary includes impassable ground.
- An animal only ever steps to a cell beside it.
- No collar goes back to an earlier stage.
- No stage is in flight until every collar has saved the one before.
- When the coordinator counts the move as complete, every collar is on the new paddock.

Those are about the simulated hardware. There, a save is all or nothing, a message is never
corrupted, a collar knows where its animal is, and an animal never crosses its active boundary, even
while its collar is down.

**A run** ([main.stet](src/main.stet), [simulation.stet](src/simulation.stet) and
[report.stet](src/report.stet)).
- The move that's planned, and reported on, is the one in the map's file, with the limit and as many
  collars as were asked for. No tick changes the plan or the herd's size, or takes a collar back a
  stage.
- No message to or from a collar is delivered while it's silent, even one that was already in
  flight.
- Whatever a run has printed is written out of its buffer before the next tick starts. That each
  tick's lines are printed in that tick is only tested.
- The closing report says "The move is complete" only if every collar is on the new paddock.
  Otherwise every animal can walk to the water that it names. The stage and the collars that it
  names, how a cell's row and column are written, and printing it are only tested.
- The longest walk that's worked out for a stage, or for the stages that collars are on, is exact.
  Writing it in a heading or a report is only tested.

## What's only tested
- The herd arrives in the end, however often nodes crash, if no collar stays silent and some
  messages get through. A rough run may need more `--ticks`. A run doesn't panic on the way.
- The lane follows a shortest route, which is compared with a plain model, and its legs end where
  NOTES.md says.
- With a limit, the legs' ends and boundaries are as NOTES.md says. They're compared with a plain
  model's.
- On large maps with a lake or a stream, a tight limit takes at most about 7 times as long as a loose
  one. Memory was only measured by hand.
- The lane has the margin that was asked for. Plans are compared with a plain model's at margins of
  0, 1, 2, 3 and 50.
- Without `--margin`, or with `--margin 1`, plans and runs are as they were before there was such an
  option, except for which of several tied routes a limit takes. They're compared with recordings.
- Which reason a refusal gives if there are several, and which of the farthest cells it names.
- The simulated faults happen, a message that's sent during a silence is lost, and an animal takes
  at most one step in a tick.
- The lines for each tick tell what really happened.
- A seed repeats its run. The compiler also stops a simulation from using the clock, the system's
  random numbers or any other input.
- An option's second value is refused, and a run that's stopped in a stall has written its lines.
- The options are read correctly, and the exit codes, the drawings and the rest of what's printed
  are right, including the wording of a refusal.
