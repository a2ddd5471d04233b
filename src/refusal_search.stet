// Finds the stretch that a refusal names, and that sets the smallest limit. It's the driest stretch
// of the wettest route, which the refusal calls "the best route". No plan follows that route.
part refusal_search_lemmas

import ./grid { Cell, Walk, is_beside, is_walk }
import ./plan { MaxWalk }
import ./ranch { Ranch }
import ./water_routes {
  drank_within, has_route, is_end, is_joined, is_route, is_start, leads_to, limit_for,
  max_stretch_for,
}

pub data Stretch { from: Cell, to: Cell, steps: Int }

spec fn is_stretch_at(land: Ranch, cells: [Cell], start: Int, stretch: Stretch) -> Bool {
  end = start + stretch.steps
  0 <= start <= end < cells.size
    and cells[start] == stretch.from
    and cells[end] == stretch.to
    and land.water.has(stretch.from)
    and land.water.has(stretch.to)
    and every i in start + 1..end { not land.water.has(cells[i]) }
}

spec fn is_longest_of(land: Ranch, cells: [Cell], stretch: Stretch) -> Bool {
  is_route(land, cells, stretch.steps)
    and any start in 0..cells.size { is_stretch_at(land, cells, start, stretch) }
}

// It's the longest stretch of some route, and no route does better, unless it's a single step.
pub spec fn is_driest(land: Ranch, stretch: Stretch) -> Bool {
  (any walk: Walk { is_longest_of(land, walk.cells, stretch) })
    and (stretch.steps <= 1 or not has_route(land, stretch.steps - 1))
}

// Returns the longest stretch of a wettest route.
pub fn driest_stretch(land: Ranch) -> Stretch {
  proved require is_joined(land)
  claim is_driest(land, result)
  claim every limit: MaxWalk {
    has_route(land, max_stretch_for(limit)) == (limit_for(result.steps) <= limit)
  }

  claim never panics
  claim terminates

  route = wettest_route(land)
  stretch = longest_stretch(land, route)
  proof wettest_has_driest(land, Walk { cells: route }, stretch)
  stretch
}

// Returns the first, if several tie. On the wettest route, that one leaves the water
// that shorter stretches can reach, so a trough there would help.
fn longest_stretch(land: Ranch, route: [Cell]) -> Stretch {
  proved require any max_stretch: Int { is_route(land, route, max_stretch) }
  claim is_longest_of(land, route, result)

  var driest = Stretch { from: route[0], to: route[0], steps: 0 }, start = 0
  spec var driest_at = 0
  for at, cell in route {
    invariant 0 <= start <= max(at - 1, 0) and land.water.has(route[start])
    invariant every i in start + 1..at { not land.water.has(route[i]) }
    invariant is_stretch_at(land, route, driest_at, driest)
    invariant every i in 1..start + 1 { drank_within(land, route, i, driest.steps) }

    if land.water.has(cell) {
      if at - start > driest.steps {
        driest = Stretch { from: route[start], to: cell, steps: at - start }
        spec driest_at = start
      }

      start = at
    }
  }

  driest
}

// No route has shorter stretches, unless this one's are single steps.
spec fn is_wettest(land: Ranch, route: [Cell], max_stretch: Int) -> Bool {
  is_route(land, route, max_stretch) and (max_stretch <= 1 or not has_route(land, max_stretch - 1))
}

// The end of a route that has set out from the old paddock's water.
data Visit {
  cell: Cell,
  thirst_on_arrival: Int,  // The steps since it last drank, even if there's water here.
  steps: Int,
  previous: Int?,  // Where the visit before is, in the list of those that were made.
}

// Searches outward from the old paddock's water, and visits a cell again only with less thirst.
fn wettest_route(land: Ranch) -> List<Cell> {
  proved require is_joined(land)
  claim any max_stretch: Int { is_wettest(land, result, max_stretch) }
  claim never panics
  claim terminates

  var waiting = starts(land), made = List<Visit>(), least_thirst = Map<Cell, Int>()
  spec var max_stretch = 0
  loop {
    invariant every visit in waiting.heap.items() { follows(land, made, made.size, visit) }
    invariant is_fringe(land, least_thirst, waiting.heap.items())
    invariant 0 <= max_stretch <= made.size
      and every i in 0..made.size { made[i].thirst_on_arrival <= max_stretch }
    invariant max_stretch <= 1 or not has_route(land, max_stretch - 1)
    decreases (
      land.walkable.size - least_thirst.size,
      least_thirst.values().sum(),
      waiting.heap.size,
    )

    spec fringe = waiting.heap.items()
    spec known = least_thirst
    proof pigeonhole(least_thirst.keys(), cell => cell, land.walkable.keys())
    proof fringe_is_not_empty(land, known, fringe)
    visit = waiting.pop() else panic("a move with no route is refused")
    prove follows(land, made, made.size, visit)
    thirst = thirst_on_leaving(land, visit)
    if is_matched(least_thirst, visit.cell, thirst) {
      proof skip_keeps_fringe(land, known, fringe, waiting.heap.items(), visit)
      continue
    }

    prove if visit.thirst_on_arrival > 1 { not has_route(land, visit.thirst_on_arrival - 1) } by {
      fringe_blocks_routes(land, known, fringe, visit.thirst_on_arrival - 1)
    }

    spec max_stretch = max(max_stretch, visit.thirst_on_arrival)
    spec earlier = made
    least_thirst[visit.cell] = thirst
    made.push(visit)
    proof trail_grows(land, earlier, made, visit)
    if land.water.has(visit.cell) and land.new_paddock.has(visit.cell) {
      route = retrace(made)
      proof trail_leads_to(land, made, made.size - 1, max_stretch)
      return route
    }

    spec others = waiting.heap.items()
    waiting.branch_out(land, made, least_thirst)
    proof visit_keeps_fringe(land, known, least_thirst, fringe, others, waiting.heap.items(), visit)
    proof pigeonhole(least_thirst.keys(), cell => cell, land.walkable.keys())
  }
}

fn starts(land: Ranch) -> Queue {
  claim every visit in result.heap.items() { follows(land, [], 0, visit) }
  claim every cell: Cell {
    if is_start(land, cell) { is_waiting(result.heap.items(), cell, 0) }
  }

  var waiting = Queue {}
  for cell in land.old_paddock {
    invariant every each: Cell {
      if is_start(land, each) and not _rest.has(each) { is_waiting(waiting.heap.items(), each, 0) }
    }

    if land.water.has(cell) {
      waiting.push(Visit { cell, thirst_on_arrival: 0, steps: 0, previous: none })
    }
  }

  waiting
}

// Adds each step from the last visit that could improve on what's known.
fn Queue.branch_out(edit self, land: Ranch, made: [Visit], least_thirst: Map<Cell, Int>) {
  proved require made.size > 0, is_trail(land, made)
  proved require every visit in @heap.items() { follows(land, made, made.size, visit) }
  spec last = made[made.size - 1]
  claim every visit in @heap.items() { follows(land, made, made.size, visit) }
  claim every visit in (old @heap).items() { @heap.items().has(visit) }
  claim is_branched(land, least_thirst, @heap.items(), last.cell, thirst_on_leaving(land, last))
  claim never panics
  claim terminates

  previous = made.size - 1
  (thirst, steps) = (thirst_on_leaving(land, made[previous]) + 1, made[previous].steps + 1)
  around = made[previous].cell.neighbors()
  for at, cell in around {
    invariant every i in 0..at {
      if land.walkable.has(around[i]) { is_covered(least_thirst, @heap.items(), around[i], thirst) }
    }

    if not is_matched(least_thirst, cell, thirst) and land.walkable.has(cell) {
      @push(Visit { cell, thirst_on_arrival: thirst, steps, previous })
    }
  }
}

// The route's thirst once it has drunk any water that's there, which is what a Scout counts too.
fn thirst_on_leaving(land: Ranch, visit: Visit) -> Int {
  if land.water.has(visit.cell) { 0 } else { visit.thirst_on_arrival }
}

fn is_matched(least_thirst: Map<Cell, Int>, cell: Cell, thirst: Int) -> Bool {
  least_thirst.get(cell) is some(least) and least <= thirst
}

// Returns the route that ends with the last visit.
fn retrace(made: [Visit]) -> List<Cell> {
  proved require made.size > 0,
    every i in 0..made.size {
      if made[i].previous is some(index) { 0 <= index < i }
    }

  claim result == route_to(made, made.size - 1)
  claim never panics
  claim terminates

  var backward = List<Cell>(), index = made.size - 1
  loop {
    invariant route_to(made, made.size - 1) == route_to(made, index) + backward.reversed()
    decreases index

    backward.push(made[index].cell)
    index = made[index].previous else return backward.reversed()
  }
}

// The visits that are yet to be made.
type Queue { heap: Heap<Visit> = Heap() }
  claim is_heap(@heap.items(), (a, b) => is_before(a, b))

// The least thirsty visit goes first, so the first route to arrive is a wettest one. Breaking ties
// by `steps` isn't needed for that. It favors a direct route among those that are as wet, and so it
// decides which of several equal stretches a refusal names, which the tests' recordings hold fixed.
fn is_before(a: Visit, b: Visit) -> Bool {
  (a.thirst_on_arrival, a.steps) < (b.thirst_on_arrival, b.steps)
}

fn Queue.push(edit self, visit: Visit) {
  claim @heap.items().has(visit)
  claim every each in (old @heap).items() { @heap.items().has(each) }
  claim every each in @heap.items() { each == visit or (old @heap).items().has(each) }

  @heap.push(visit, (a, b) => is_before(a, b))
}

fn Queue.pop(edit self) -> Visit? {
  spec before = (old @heap).items()
  claim (result is none) == (before.size == 0)
  claim every each in @heap.items() { before.has(each) }
  claim if result is some(visit) {
    before.has(visit) and @heap.size < before.size and every each in before {
      not is_before(each, visit) and (each == visit or @heap.items().has(each))
    }
  }

  @heap.pop((a, b) => is_before(a, b))
}
