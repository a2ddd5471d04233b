# Notes

## Rules that must always hold
1. Any two animals can walk to the same water point, each without leaving its own collar's boundary.
2. No animal is ever outside its collar's boundary, or on impassable ground.
3. A collar never goes back to an earlier stage, whatever arrives late and whatever restarts.
4. Nobody is left behind: a stage isn't sent until every collar has saved the one before, however
   long a silent collar takes.
5. When I'm told that the move is complete, every collar is on the new paddock.
6. A move is refused only if it can't be made safely, a paddock is in pieces, or no stages, each in
   one piece, could keep its limit. The reason that I'm given is true, and the smallest limit that
   I'm told really works.
7. The same map and options always give the same plan, and with the same seed, the same run.
8. With `--max-walk N`, every animal is at every moment within N steps of water inside its own
   collar's boundary, whatever is lost or crashes.
9. Under a limit, the route has the fewest steps that the limit allows.
10. The margin never changes the route, where its legs end or the number of stages, whatever water
    the lane takes in.
11. A wider margin never takes ground out of a stage.
12. No value that I give an option is silently replaced by another.
13. A run that I stop during a stall has already written every line from before the stall.

## Other rules that a user would notice
The map:
- Animals step north, south, east or west. A water point is a cell that they can stand on, so mark a
  pond that they can't cross as impassable, with water points on its bank.
- Blank lines and spaces at the end of a map are ignored.
- Rows, columns, collars and ticks count from 1.

A plan:
- The herd may cross ground that's in neither paddock, unless it's impassable.
- If there are several reasons to refuse a move, only the first is given.
- Paddocks that share a water point need no stage between them.
- Without a limit, the route is the cells between the paddocks on a shortest way, and doesn't detour
  for water. A new leg starts where it's on or beside water, unless that would leave a leg of under
  5 steps.
- A leg's boundary is its part of the route, both ends included, and the passable cells within the
  margin of that, in rows apart plus columns apart. The first also takes in the old paddock, and the
  last the new, which get no margin of their own. Cells that can't be walked to from the route,
  inside that boundary, are left out.
- At a margin of 0, two legs that meet on dry ground both take in one water point beside that cell.
  It's the next cell of the route if that's water, or else the one before, or else the first to the
  north, south, west or east.
- A drawing leaves out rows and columns that are more than 30 cells from the boundary.

A run:
- A run is one move, with a fixed herd that starts scattered over the old paddock.
- A crashed collar holds its animal inside the boundary that it saved last.
- A move begins with a roll call at stage 0, so a collar that's silent from the start opens nothing.
- The coordinator repeats its offer every `--delay` ticks. If it's down when one is due, it sends it
  as soon as it restarts.
- One message in ten may take up to 25 times `--delay`. A message that reaches a node that's down
  counts as lost.
- A message to or from a collar is lost if that collar is silent when it's sent or when it's due.
- A silent collar still cues its animal toward a stage that it had already received, and may adopt
  it.
- An unfinished move's report names the collars that the coordinator has yet to hear from, even if
  the coordinator is down.

With `--max-walk N`:
- N is a whole number, at least 1, that fits in 64 bits like the other options' numbers.
- The route runs from a water point in the old paddock to one in the new.
- A leg ends at the first water point on the route that's at least 5 steps from the leg's start and
  from the route's end, and the next leg starts there.
- The route's cells inside a paddock get the margin too. The cells whose walk is over N are left out
  of a leg's boundary, and then any that this cuts off from the route.
- An unfinished run gives the longest walk among the stages that collars are on now.
- After the other reasons, a move is refused if the old paddock, or else the new one, has a walk
  over N. The refusal names its farthest cell, the first by row and then column.
- Failing that, it's refused if no route keeps the limit. The refusal takes a route whose longest
  stretch between water points is as short as can be, and names that stretch in the direction of
  travel. If several of its stretches tie, it names the first, which no shorter detour avoids.
- The smallest limit that a refusal gives covers both paddocks and the route. It's written without
  commas, so that it can be given to `--max-walk` as it is.
