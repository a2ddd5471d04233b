// Finds routes from the old paddock's water to the new paddock's, by way of other water.
part route_lemmas, route_search, scouting, scouting_lemmas

import ./cell_table { CellTable }
import ./distance { is_near, is_watered, is_within, near_water, shortest_walk, steps_to }
import ./grid { Cell, Walk, can_walk, is_beside, is_on_grid, is_walk }
import ./plan { MaxWalk }
import ./ranch { Ranch }
import ./waves { Scout, Steps, Wave, Waves }

// A stretch is a part of a route, from one water point to the next. This is the most steps that one
// may have under a limit, since each of its cells has to be within the limit of one end.
pub spec fn max_stretch_for(limit: Int) -> Int { 2 * limit + 1 }

// A walk from water in the old paddock, with no more than `max_stretch` steps from water to water.
pub spec fn leads_to(land: Ranch, cells: [Cell], to: Cell, max_stretch: Int) -> Bool {
  cells.size > 0
    and is_start(land, cells[0])
    and is_walk(land.walkable, cells, cells[0], to)
    and every at in 1..cells.size { drank_within(land, cells, at, max_stretch) }
}

pub spec fn drank_within(land: Ranch, cells: [Cell], at: Int, max_stretch: Int) -> Bool {
  any before in 0..min(at, cells.size) {
    land.water.has(cells[before]) and at - before <= max_stretch
  }
}

spec fn is_start(land: Ranch, cell: Cell) -> Bool {
  land.old_paddock.has(cell) and land.water.has(cell)
}

spec fn is_end(land: Ranch, cell: Cell) -> Bool {
  land.new_paddock.has(cell) and land.water.has(cell)
}

// Such a walk is a route if it ends at water in the new paddock.
pub spec fn is_route(land: Ranch, cells: [Cell], max_stretch: Int) -> Bool {
  cells.size > 0
    and is_end(land, cells[cells.size - 1])
    and leads_to(land, cells, cells[cells.size - 1], max_stretch)
}

pub spec fn has_route(land: Ranch, max_stretch: Int) -> Bool {
  any walk: Walk { is_route(land, walk.cells, max_stretch) }
}

// It's a route, and no route within the same limit has fewer steps.
spec fn is_shortest(land: Ranch, cells: [Cell], max_stretch: Int) -> Bool {
  is_route(land, cells, max_stretch) and every walk: Walk {
    if is_route(land, walk.cells, max_stretch) { cells.size <= walk.cells.size }
  }
}

// There's some route, however dry.
pub spec fn is_joined(land: Ranch) -> Bool {
  any from: Cell, to: Cell {
    is_start(land, from) and is_end(land, to) and can_walk(land.walkable, from, to)
  }
}

// Returns a route with the fewest steps, of those that have at most 2N+1 from each water point to
// the next. It's none if there are no such routes.
pub fn shortest_within(land: Ranch, max_walk: MaxWalk) -> List<Cell>? {
  proved require is_joined(land)
  claim (result is not none) == has_route(land, max_stretch_for(max_walk))
  claim if result is some(route) { is_shortest(land, route, max_stretch_for(max_walk)) }
  claim never panics
  claim terminates

  // There's such a route just if the ground that's near water joins the two paddocks' water.
  ground = near_water(land.walkable, land.water, max_walk)
  ends = land.new_paddock.intersection(land.water)
  to_go = steps_to(ground, ends)
  proof near_ground_joins(land, ground, max_walk)
  if not land.old_paddock.any(cell => land.water.has(cell) and to_go.has(cell)) { return none }

  prove has_route(land, max_stretch_for(max_walk))
  prove every walk: Walk {
    if is_route(land, walk.cells, max_stretch_for(max_walk)) {
      every at in 0..walk.cells.size { to_go.has(walk.cells[at]) }
    }
  } by {
    route_keeps_to(land, ground, max_walk, walk.cells)
  }

  prove is_guide(land, to_go)
  scout_route(land, 2 * u64(max_walk) + 1, to_go)
}

pub data Stretch { from: Cell, to: Cell, steps: Int }

spec fn is_stretch_at(land: Ranch, cells: [Cell], start: Int, stretch: Stretch) -> Bool {
  end = start + stretch.steps
  0 <= start <= end < cells.size
    and cells[start] == stretch.from
    and cells[end] == stretch.to
    and land.water.has(stretch.from)
    and land.water.has(stretch.to)
    and every i in start + 1..end { not land.water.has(cells[i]) }
}

spec fn is_longest_of(land: Ranch, cells: [Cell], stretch: Stretch) -> Bool {
  is_route(land, cells, stretch.steps)
    and any start in 0..cells.size { is_stretch_at(land, cells, start, stretch) }
}

// It's the longest stretch of some route, and no route does better, unless it's a single step.
pub spec fn is_driest(land: Ranch, stretch: Stretch) -> Bool {
  (any walk: Walk { is_longest_of(land, walk.cells, stretch) })
    and (stretch.steps <= 1 or not has_route(land, stretch.steps - 1))
}

// Takes a route whose longest stretch is as short as can be, and returns that stretch.
pub fn driest_stretch(land: Ranch) -> Stretch {
  proved require is_joined(land)
  claim is_driest(land, result)
  claim every limit: MaxWalk {
    has_route(land, max_stretch_for(limit)) == (limit_for(result.steps) <= limit)
  }

  claim never panics
  claim terminates

  route = wettest_route(land)
  stretch = longest_stretch(land, route)
  proof best_is_driest(land, Walk { cells: route }, stretch)
  stretch
}

// Returns the first, if several tie. On the wettest route, that one leaves the water
// that shorter stretches can reach, so a trough there would help.
fn longest_stretch(land: Ranch, route: [Cell]) -> Stretch {
  proved require any max_stretch: Int { is_route(land, route, max_stretch) }
  claim is_longest_of(land, route, result)

  var driest = Stretch { from: route[0], to: route[0], steps: 0 }, start = 0
  spec var driest_at = 0
  for at, cell in route {
    invariant 0 <= start <= max(at - 1, 0) and land.water.has(route[start])
    invariant every i in start + 1..at { not land.water.has(route[i]) }
    invariant is_stretch_at(land, route, driest_at, driest)
    invariant every i in 1..start + 1 { drank_within(land, route, i, driest.steps) }

    if land.water.has(cell) {
      if at - start > driest.steps {
        driest = Stretch { from: route[start], to: cell, steps: at - start }
        spec driest_at = start
      }

      start = at
    }
  }

  driest
}

// The least limit that allows a stretch, which is the walk from its middle to the nearer end.
pub fn limit_for(stretch_steps: Int) -> Int { stretch_steps / 2 }
