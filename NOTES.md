# Notes

## Open questions about the spec
- **Does a crashed collar still hold its animal?** We assume so: the fence stays on the boundary
  that was saved last, and only the radio and the cues stop. If an animal could stray while its
  collar was down, no protocol could keep rule 1.
- **May the old paddock be in several pieces?** We refuse the move. The map doesn't say where the
  animals are, and two animals in different pieces couldn't walk to the same water.
- **May the new paddock be in several pieces?** We refuse that too, even for one cell that's ringed
  by rocks, though the move could be safe. On `Aa.Bb#b`, no animal could get to the last cell. The
  alternative is to lead the herd into one piece that has water, and leave the rest ungrazed.
- **May the herd cross ground that's in neither paddock?** We assume so, unless it's impassable.
- **Will the same collars make a second move?** We assume not. A message has a stage's number, but
  doesn't say which move it's from, so one left over from an earlier move could pass for a new one.

## Rules that must always hold
1. Any two animals can walk to the same water point, each without leaving its own collar's boundary.
2. No animal is ever outside its collar's boundary, or on impassable ground.
3. A collar never goes back to an earlier stage, whatever arrives late and whatever restarts.
4. Nobody is left behind: a stage isn't sent until every collar has saved the one before, however
   long a silent collar takes.
5. When I'm told that the move is complete, every collar is on the new paddock.
6. A move is refused only if it can't be made safely, or a paddock is in pieces. The reason that I'm
   given is true.
7. The same map, options and seed give the same run.

## Other rules that a user would notice
- Animals step north, south, east or west. A water point is a cell that they can stand on, so mark a
  pond that they can't cross as impassable, with water points on its bank.
- Blank lines and spaces at the end of a map are ignored.
- A run is one move, with a fixed herd that starts scattered over the old paddock.
- Rows, columns, collars and ticks count from 1, and stages from 0.
- A move is refused if a paddock is missing, has no water or is in pieces, or if there's no route
  between them. Only the first reason is given.
- Paddocks that share a water point need no stage between them.
- The lane follows a shortest route, with a cell to spare on each side, and doesn't detour for
  water. It starts a new leg at water that it passes, unless that would leave a leg of under 5
  steps.
- A move begins with a roll call at stage 0, so a collar that's silent from the start opens nothing.
- The coordinator repeats its offer every `--delay` ticks. If it's down when one is due, it sends it
  as soon as it restarts.
- One message in ten may take up to 25 times `--delay`. A message that reaches a node that's down
  counts as lost.
- A message to or from a collar is lost if that collar is silent when it's sent or when it's due.
- A silent collar still cues its animal toward a stage that it had already received, and may adopt
  it.
- An unfinished move's report names the collars that the coordinator has yet to hear from, even if
  the coordinator is down.
- A drawing leaves out rows and columns that are more than 30 cells from the boundary.
