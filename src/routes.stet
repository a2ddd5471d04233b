// Finds routes from the old paddock's water to the new paddock's, by way of other water.
import ./distance { near_water, steps_to }
import ./grid { Cell }
import ./plan { MaxWalk }
import ./ranch { Ranch }

// Returns a route with the fewest steps, of those that have at most 2N+1 from each water point to
// the next. It's none if there are no such routes.
pub fn shortest_within(land: Ranch, max_walk: MaxWalk) -> List<Cell>? {
  // There's such a route just if the ground that's near water joins the two paddocks' water.
  ground = near_water(land.walkable, land.water, max_walk)
  to_go = steps_to(ground, land.new_paddock.intersection(land.water))
  if not land.old_paddock.any(cell => land.water.has(cell) and to_go.has(cell)) { return none }
  search(land, max_walk, to_go)
}

// A part of a route, from one water point to the next.
pub data Stretch { from: Cell, to: Cell, steps: Int }

// Takes a route whose longest stretch is as short as can be, and returns that stretch.
pub fn driest_stretch(land: Ranch) -> Stretch { longest_stretch(land, search(land, 0, Map())) }

// Returns the first, if several tie. On a route that `search` found, that one leaves the water
// that shorter stretches can reach, so a trough there would help.
fn longest_stretch(land: Ranch, route: [Cell]) -> Stretch {
  var longest = Stretch { from: route[0], to: route[0], steps: 0 }, start = 0
  for at, cell in route {
    if land.water.has(cell) {
      if at - start > longest.steps {
        longest = Stretch { from: route[start], to: cell, steps: at - start }
      }

      start = at
    }
  }

  longest
}

// The least limit that allows a stretch, which is the walk from its middle to the nearer end.
pub fn limit_for(stretch_steps: Int) -> Int { stretch_steps / 2 }

// The end of a route that has set out from the old paddock's water.
data Visit {
  cell: Cell,
  dry_steps: Int,  // The steps since the route last left water.
  steps: Int,
  estimate: Int,   // No whole route that begins this way has fewer steps.
  previous: Int?,  // Where the visit before is, in the list of those that were made.
}

// Returns a route that keeps the limit, or if none does, one whose longest stretch is as short as
// can be. The first kind has the fewest steps, if `to_go` never overstates the steps that are left.
// It's an A* search that visits a cell again only if it gets there with fewer dry steps.
fn search(land: Ranch, max_walk: Int, to_go: Map<Cell, Int>) -> List<Cell> {
  var waiting = Heap<Visit>(), made = List<Visit>(), least_thirst = Map<Cell, Int>()
  for cell in land.old_paddock {
    if land.water.has(cell) {
      start = Visit {
        cell,
        dry_steps: 0,
        steps: 0,
        estimate: estimate(to_go, cell, 0),
        previous: none,
      }

      waiting.push(start, (a, b) => is_before(a, b, max_walk))
    }
  }

  loop {
    visit =
      waiting.pop((a, b) => is_before(a, b, max_walk)) else panic("a move with no route is refused")
    thirst = if land.water.has(visit.cell) { 0 } else { visit.dry_steps }
    if is_matched(least_thirst, visit.cell, thirst) { continue }
    least_thirst[visit.cell] = thirst
    made.push(visit)
    if land.water.has(visit.cell) and land.new_paddock.has(visit.cell) { return retrace(made) }

    (dry_steps, steps) = (thirst + 1, visit.steps + 1)
    for cell in visit.cell.neighbors() {
      if not is_matched(least_thirst, cell, dry_steps) and land.walkable.has(cell) {
        next = Visit {
          cell,
          dry_steps,
          steps,
          estimate: estimate(to_go, cell, steps),
          previous: made.size - 1,
        }

        waiting.push(next, (a, b) => is_before(a, b, max_walk))
      }
    }
  }
}

fn is_matched(least_thirst: Map<Cell, Int>, cell: Cell, thirst: Int) -> Bool {
  least_thirst.get(cell) is some(least) and least <= thirst
}

// A cell with no known way on is tried last.
fn estimate(to_go: Map<Cell, Int>, cell: Cell, steps: Int) -> Int {
  if to_go.get(cell) is some(left) { steps + left } else { Int.max_value() }
}

// A visit that breaks the limit waits until every visit with fewer dry steps has been made.
fn is_before(a: Visit, b: Visit, max_walk: Int) -> Bool {
  if a.dry_steps != b.dry_steps and limit_for(max(a.dry_steps, b.dry_steps)) > max_walk {
    return a.dry_steps < b.dry_steps
  }

  (a.estimate, a.steps, a.dry_steps) < (b.estimate, b.steps, b.dry_steps)
}

// Returns the route that ends with the last visit.
fn retrace(made: [Visit]) -> List<Cell> {
  var visit = made[made.size - 1], backward: List<Cell> = [visit.cell]
  while visit.previous is some(index) {
    visit = made[index]
    backward.push(visit.cell)
  }

  backward.reversed()
}
