// The search for a route. It's an A* search that visits a cell again only if it gets there with
// fewer dry steps.
part of routes

// The end of a route that has set out from the old paddock's water.
data Visit {
  cell: Cell,
  dry_steps: Int,  // The steps since the route last left water.
  steps: Int,
  estimate: Int,   // No whole route that begins this way has fewer steps.
  previous: Int?,  // Where the visit before is, in the list of those that were made.
}

// No route has shorter stretches, or else this one's are within the limit.
spec fn is_best(land: Ranch, route: [Cell], max_walk: Int, longest: Int) -> Bool {
  is_route(land, route, longest)
    and (longest <= 2 * max_walk + 1 or not has_route(land, longest - 1))
}

// Returns a route that keeps the limit, or if none does, one whose longest stretch is as short as
// can be. The first kind has the fewest steps, if `to_go` never overstates the steps that are left.
fn search(land: Ranch, max_walk: Int, to_go: Map<Cell, Int>) -> List<Cell> {
  proved require is_joined(land), max_walk >= 0, every _, left in to_go { 0 <= left < to_go.size }
  claim any longest: Int { is_best(land, result, max_walk, longest) }
  claim never panics
  claim terminates

  var waiting = starts(land, max_walk, to_go), made = List<Visit>(), least_thirst = Map<Cell, Int>()
  spec var longest = 0
  loop {
    invariant every visit in waiting.heap.items() { follows(land, made, made.size, visit) }
    invariant is_fringe(land, least_thirst, waiting.heap.items())
    invariant 0 <= longest <= made.size and every i in 0..made.size { made[i].dry_steps <= longest }
    invariant longest <= 2 * max_walk + 1 or not has_route(land, longest - 1)
    decreases (
      land.walkable.size - least_thirst.size,
      least_thirst.values().sum(),
      waiting.heap.size,
    )

    spec fringe = waiting.heap.items()
    spec known = least_thirst
    proof pigeonhole(least_thirst.keys(), cell => cell, land.walkable.keys())
    proof fringe_is_not_empty(land, known, fringe)
    visit = waiting.pop() else panic("a move with no route is refused")
    prove follows(land, made, made.size, visit)
    thirst = thirst_at(land, visit)
    if is_matched(least_thirst, visit.cell, thirst) {
      proof skip_keeps_fringe(land, known, fringe, waiting.heap.items(), visit)
      continue
    }

    prove if visit.dry_steps > 2 * max_walk + 1 { not has_route(land, visit.dry_steps - 1) } by {
      fringe_blocks_routes(land, known, fringe, visit.dry_steps - 1)
    }

    spec longest = max(longest, visit.dry_steps)
    spec earlier = made
    least_thirst[visit.cell] = thirst
    made.push(visit)
    proof trail_grows(land, earlier, made, visit)
    if land.water.has(visit.cell) and land.new_paddock.has(visit.cell) {
      route = retrace(made)
      proof trail_leads_to(land, made, made.size - 1, longest)
      return route
    }

    spec others = waiting.heap.items()
    waiting.branch_out(land, to_go, made, least_thirst)
    proof visit_keeps_fringe(land, known, least_thirst, fringe, others, waiting.heap.items(), visit)
    proof pigeonhole(least_thirst.keys(), cell => cell, land.walkable.keys())
  }
}

fn starts(land: Ranch, max_walk: Int, to_go: Map<Cell, Int>) -> Queue {
  claim result.max_walk == max_walk
  claim every visit in result.heap.items() { follows(land, [], 0, visit) }
  claim every cell: Cell {
    if is_start(land, cell) { is_waiting(result.heap.items(), cell, 0) }
  }

  var waiting = Queue { max_walk }
  for cell in land.old_paddock {
    invariant every each: Cell {
      if is_start(land, each) and not _rest.has(each) { is_waiting(waiting.heap.items(), each, 0) }
    }

    if land.water.has(cell) {
      estimate = estimate_at(to_go, cell, 0)
      waiting.push(Visit { cell, dry_steps: 0, steps: 0, estimate, previous: none })
    }
  }

  waiting
}

// Adds each step from the last visit that could improve on what's known.
fn Queue.branch_out(
  edit self,
  land: Ranch,
  to_go: Map<Cell, Int>,
  made: [Visit],
  least_thirst: Map<Cell, Int>,
) {
  proved require made.size > 0,
    is_trail(land, made),
    every _, left in to_go { 0 <= left < to_go.size }
  proved require every visit in @heap.items() { follows(land, made, made.size, visit) }
  spec last = made[made.size - 1]
  claim @max_walk == old @max_walk
  claim every visit in @heap.items() { follows(land, made, made.size, visit) }
  claim every visit in (old @heap).items() { @heap.items().has(visit) }
  claim is_branched(land, least_thirst, @heap.items(), last.cell, thirst_at(land, last))
  claim never panics
  claim terminates

  previous = made.size - 1
  (dry_steps, steps) = (thirst_at(land, made[previous]) + 1, made[previous].steps + 1)
  around = made[previous].cell.neighbors()
  for at, cell in around {
    invariant every i in 0..at {
      if land.walkable.has(around[i]) {
        is_covered(least_thirst, @heap.items(), around[i], dry_steps)
      }
    }

    if not is_matched(least_thirst, cell, dry_steps) and land.walkable.has(cell) {
      @push(Visit { cell, dry_steps, steps, estimate: estimate_at(to_go, cell, steps), previous })
    }
  }
}

// The dry steps that a route carries on with, once it has drunk any water that's there.
fn thirst_at(land: Ranch, visit: Visit) -> Int {
  if land.water.has(visit.cell) { 0 } else { visit.dry_steps }
}

fn is_matched(least_thirst: Map<Cell, Int>, cell: Cell, thirst: Int) -> Bool {
  least_thirst.get(cell) is some(least) and least <= thirst
}

// A cell with no known way on is tried last.
fn estimate_at(to_go: Map<Cell, Int>, cell: Cell, steps: Int) -> Int {
  if to_go.get(cell) is some(left) { steps + left } else { Int.max_value() }
}

// Returns the route that ends with the last visit.
fn retrace(made: [Visit]) -> List<Cell> {
  proved require made.size > 0,
    every i in 0..made.size {
      if made[i].previous is some(index) { 0 <= index < i }
    }

  claim result == route_to(made, made.size - 1)
  claim never panics
  claim terminates

  var backward = List<Cell>(), index = made.size - 1
  loop {
    invariant route_to(made, made.size - 1) == route_to(made, index) + backward.reversed()
    decreases index

    backward.push(made[index].cell)
    index = made[index].previous else return backward.reversed()
  }
}

// The visits that are yet to be made.
type Queue { max_walk: Int, heap: Heap<Visit> = Heap() }
  claim is_heap(@heap.items(), (a, b) => is_before(a, b, @max_walk))

// A visit that breaks the limit waits until every visit with fewer dry steps has been made.
fn is_before(a: Visit, b: Visit, max_walk: Int) -> Bool {
  if a.dry_steps != b.dry_steps and limit_for(max(a.dry_steps, b.dry_steps)) > max_walk {
    return a.dry_steps < b.dry_steps
  }

  (a.estimate, a.steps, a.dry_steps) < (b.estimate, b.steps, b.dry_steps)
}

fn Queue.push(edit self, visit: Visit) {
  claim @max_walk == old @max_walk and @heap.items().has(visit)
  claim every each in (old @heap).items() { @heap.items().has(each) }
  claim every each in @heap.items() { each == visit or (old @heap).items().has(each) }

  max_walk = @max_walk
  @heap.push(visit, (a, b) => is_before(a, b, max_walk))
}

fn Queue.pop(edit self) -> Visit? {
  spec before = (old @heap).items()
  claim @max_walk == old @max_walk and (result is none) == (before.size == 0)
  claim every each in @heap.items() { before.has(each) }
  claim if result is some(visit) {
    before.has(visit) and @heap.size < before.size and every each in before {
      not is_before(each, visit, @max_walk) and (each == visit or @heap.items().has(each))
    }
  }

  max_walk = @max_walk
  @heap.pop((a, b) => is_before(a, b, max_walk))
}
