// Lemmas about routes from water to water.
part of water_routes

import ./plan

pub spec fn can_reach(land: Ranch, to: Cell, max_stretch: Int) -> Bool {
  any walk: Walk { leads_to(land, walk.cells, to, max_stretch) }
}

proof fn walk_reaches(land: Ranch, walk: Walk, to: Cell, max_stretch: Int) {
  require leads_to(land, walk.cells, to, max_stretch)
  claim can_reach(land, to, max_stretch)
}

pub proof fn set_out(land: Ranch, cell: Cell, max_stretch: Int) {
  require is_start(land, cell)
  claim can_reach(land, cell, max_stretch)

  walk_reaches(land, Walk { cells: [cell] }, cell, max_stretch)
}

// Water that the paddocks share is a route by itself.
pub proof fn stay_put(land: Ranch, max_stretch: Int) {
  claim if plan.have_common_water(land, land.old_paddock, land.new_paddock) {
    has_route(land, max_stretch)
  }

  prove every cell: Cell {
    if is_start(land, cell) and is_end(land, cell) { has_route(land, max_stretch) }
  } by {
    set_out(land, cell, max_stretch)
  }
}

pub proof fn loosen(land: Ranch, max_stretch: Int, looser: Int) {
  claim if has_route(land, max_stretch) and max_stretch <= looser { has_route(land, looser) }

  prove every walk: Walk {
    if is_route(land, walk.cells, max_stretch) and max_stretch <= looser {
      is_route(land, walk.cells, looser)
    }
  }
}

// A route can go on from water to anywhere that's no more than a stretch away.
proof fn hop(land: Ranch, from: Cell, to: Cell, max_stretch: Int) {
  require can_reach(land, from, max_stretch), land.water.has(from)
  require is_within(land.walkable, from, to, max_stretch)
  claim can_reach(land, to, max_stretch)

  prove every a: Walk, b: Walk {
    if leads_to(land, a.cells, from, max_stretch)
        and is_walk(land.walkable, b.cells, from, to)
        and b.cells.size - 1 <= max_stretch {
      can_reach(land, to, max_stretch)
    }
  } by {
    extend_route(land, a.cells, b.cells, from, to, max_stretch)
  }
}

pub proof fn extend_route(
  land: Ranch,
  a: [Cell],
  b: [Cell],
  from: Cell,
  to: Cell,
  max_stretch: Int,
) {
  require leads_to(land, a, from, max_stretch), land.water.has(from)
  require is_walk(land.walkable, b, from, to), b.size - 1 <= max_stretch
  claim leads_to(land, a + b[1..], to, max_stretch)
}

// A route can cross any area whose walks are at most N, with stretches of at most 2N+1. That's
// N from one cell's water, a step to the next cell, and N on to that one's water.
pub proof fn cross(land: Ranch, area: Set<Cell>, from: Cell, to: Cell, limit: Int) {
  require every cell in area { land.walkable.has(cell) }, is_watered(area, land.water, limit)
  require can_walk(area, from, to), land.water.has(from), land.water.has(to), limit >= 0
  require can_reach(land, from, max_stretch_for(limit))
  claim can_reach(land, to, max_stretch_for(limit))

  prove every cell in area { is_near(land.walkable, land.water, cell, limit) } by {
    distance.stays_near(area, land.walkable, land.water, cell, limit, limit)
  }

  prove every walk: Walk {
    if is_walk(area, walk.cells, from, to) { can_reach(land, to, max_stretch_for(limit)) }
  } by {
    last = walk.cells.size - 1
    distance.cut_out_walk(land.walkable, walk.cells, from, to, last, last)
    cross_to(land, walk.cells, limit, last, to)
  }
}

proof fn cross_to(land: Ranch, cells: [Cell], limit: Int, at: Int, water: Cell) {
  require 0 <= at < cells.size, is_walk(land.walkable, cells, cells[0], cells[cells.size - 1])
  require every i in 0..cells.size { is_near(land.walkable, land.water, cells[i], limit) }
  require land.water.has(cells[0]), can_reach(land, cells[0], max_stretch_for(limit)), limit >= 0
  require is_within(land.walkable, cells[at], water, limit)
  claim can_reach(land, water, max_stretch_for(limit))
  decreases at

  if at == 0 {
    hop(land, cells[0], water, max_stretch_for(limit))
  } else {
    behind = cells[at - 1]
    distance.step_first(land.walkable, behind, cells[at], water, limit)
    prove every stop: Cell {
      if land.water.has(stop) and is_within(land.walkable, behind, stop, limit) {
        can_reach(land, water, max_stretch_for(limit))
      }
    } by {
      cross_to(land, cells, limit, at - 1, stop)
      distance.turn_around(land.walkable, behind, stop, limit)
      distance.add_walks(land.walkable, stop, behind, water, limit, limit + 1)

      // So the water that's near the cell behind is no more than a stretch from this water.
      hop(land, stop, water, max_stretch_for(limit))
    }
  }
}

// On a part of a route that begins and ends at water, each cell is within N steps of a drink.
pub proof fn route_is_near_water(
  land: Ranch,
  cells: [Cell],
  start: Int,
  end: Int,
  area: Set<Cell>,
  limit: Int,
  at: Int,
) {
  require is_route(land, cells, max_stretch_for(limit)),
    0 <= start <= at <= end < cells.size,
    limit >= 0
  require land.water.has(cells[start]), land.water.has(cells[end])
  require every i in start..end + 1 { area.has(cells[i]) }
  claim is_near(area, land.water, cells[at], limit)

  if at + limit < end {
    prove drank_within(land, cells, at + limit + 1, max_stretch_for(limit))
  }

  // The 2N+1 cells around this one can't all be dry.
  prove any stop in start..end + 1 {
    land.water.has(cells[stop]) and at - limit <= stop <= at + limit
  }

  prove every stop in start..end + 1 {
    if at - limit <= stop <= at + limit { is_within(area, cells[at], cells[stop], limit) }
  } by {
    part_is_a_walk(land, cells, area, min(at, stop), max(at, stop), limit)
    if stop < at { distance.turn_around(area, cells[stop], cells[at], limit) }
  }
}

pub proof fn part_is_a_walk(
  land: Ranch,
  cells: [Cell],
  area: Set<Cell>,
  start: Int,
  end: Int,
  steps: Int,
) {
  require 0 <= start <= end < cells.size, end - start <= steps
  require is_walk(land.walkable, cells, cells[0], cells[cells.size - 1])
  require every i in start..end + 1 { area.has(cells[i]) }
  claim is_within(area, cells[start], cells[end], steps)

  distance.walk_shows(area, Walk { cells: cells[start..end + 1] }, cells[start], cells[end], steps)
}
