// Lemmas about routes, and the terms that `wettest_route` uses in its invariants.
part of routes

pub spec fn can_reach(land: Ranch, to: Cell, max_stretch: Int) -> Bool {
  any walk: Walk { leads_to(land, walk.cells, to, max_stretch) }
}

proof fn walk_reaches(land: Ranch, walk: Walk, to: Cell, max_stretch: Int) {
  require leads_to(land, walk.cells, to, max_stretch)
  claim can_reach(land, to, max_stretch)
}

pub proof fn set_out(land: Ranch, cell: Cell, max_stretch: Int) {
  require is_start(land, cell)
  claim can_reach(land, cell, max_stretch)

  walk_reaches(land, Walk { cells: [cell] }, cell, max_stretch)
}

// Water that the paddocks share is a route by itself.
pub proof fn stay_put(land: Ranch, max_stretch: Int) {
  claim if plan.have_common_water(land, land.old_paddock, land.new_paddock) {
    has_route(land, max_stretch)
  }

  prove every cell: Cell {
    if is_start(land, cell) and is_end(land, cell) { has_route(land, max_stretch) }
  } by {
    set_out(land, cell, max_stretch)
  }
}

proof fn loosen(land: Ranch, max_stretch: Int, looser: Int) {
  claim if has_route(land, max_stretch) and max_stretch <= looser { has_route(land, looser) }

  prove every walk: Walk {
    if is_route(land, walk.cells, max_stretch) and max_stretch <= looser {
      is_route(land, walk.cells, looser)
    }
  }
}

// A route can go on from water to anywhere that's no more than a stretch away.
proof fn hop(land: Ranch, from: Cell, to: Cell, max_stretch: Int) {
  require can_reach(land, from, max_stretch), land.water.has(from)
  require is_within(land.walkable, from, to, max_stretch)
  claim can_reach(land, to, max_stretch)

  prove every a: Walk, b: Walk {
    if leads_to(land, a.cells, from, max_stretch)
        and is_walk(land.walkable, b.cells, from, to)
        and b.cells.size - 1 <= max_stretch {
      can_reach(land, to, max_stretch)
    }
  } by {
    extend_route(land, a.cells, b.cells, from, to, max_stretch)
  }
}

proof fn extend_route(land: Ranch, a: [Cell], b: [Cell], from: Cell, to: Cell, max_stretch: Int) {
  require leads_to(land, a, from, max_stretch), land.water.has(from)
  require is_walk(land.walkable, b, from, to), b.size - 1 <= max_stretch
  claim leads_to(land, a + b[1..], to, max_stretch)
}

// A route can cross any area whose walks are at most N, with stretches of at most 2N+1. That's
// N from one cell's water, a step to the next cell, and N on to that one's water.
pub proof fn cross(land: Ranch, area: Set<Cell>, from: Cell, to: Cell, limit: Int) {
  require every cell in area { land.walkable.has(cell) }, is_watered(area, land.water, limit)
  require can_walk(area, from, to), land.water.has(from), land.water.has(to), limit >= 0
  require can_reach(land, from, max_stretch_for(limit))
  claim can_reach(land, to, max_stretch_for(limit))

  prove every cell in area { is_near(land.walkable, land.water, cell, limit) } by {
    distance.stays_near(area, land.walkable, land.water, cell, limit, limit)
  }

  prove every walk: Walk {
    if is_walk(area, walk.cells, from, to) { can_reach(land, to, max_stretch_for(limit)) }
  } by {
    last = walk.cells.size - 1
    distance.cut_out_walk(land.walkable, walk.cells, from, to, last, last)
    cross_to(land, walk.cells, limit, last, to)
  }
}

proof fn cross_to(land: Ranch, cells: [Cell], limit: Int, at: Int, water: Cell) {
  require 0 <= at < cells.size, is_walk(land.walkable, cells, cells[0], cells[cells.size - 1])
  require every i in 0..cells.size { is_near(land.walkable, land.water, cells[i], limit) }
  require land.water.has(cells[0]), can_reach(land, cells[0], max_stretch_for(limit)), limit >= 0
  require is_within(land.walkable, cells[at], water, limit)
  claim can_reach(land, water, max_stretch_for(limit))
  decreases at

  if at == 0 {
    hop(land, cells[0], water, max_stretch_for(limit))
  } else {
    behind = cells[at - 1]
    distance.step_first(land.walkable, behind, cells[at], water, limit)
    prove every stop: Cell {
      if land.water.has(stop) and is_within(land.walkable, behind, stop, limit) {
        can_reach(land, water, max_stretch_for(limit))
      }
    } by {
      cross_to(land, cells, limit, at - 1, stop)
      distance.turn_around(land.walkable, behind, stop, limit)
      distance.add_walks(land.walkable, stop, behind, water, limit, limit + 1)

      // So the water that's near the cell behind is no more than a stretch from this water.
      hop(land, stop, water, max_stretch_for(limit))
    }
  }
}

// On a part of a route that begins and ends at water, each cell is within N steps of a drink.
pub proof fn route_is_near_water(
  land: Ranch,
  cells: [Cell],
  start: Int,
  end: Int,
  area: Set<Cell>,
  limit: Int,
  at: Int,
) {
  require is_route(land, cells, max_stretch_for(limit)),
    0 <= start <= at <= end < cells.size,
    limit >= 0
  require land.water.has(cells[start]), land.water.has(cells[end])
  require every i in start..end + 1 { area.has(cells[i]) }
  claim is_near(area, land.water, cells[at], limit)

  if at + limit < end {
    prove drank_within(land, cells, at + limit + 1, max_stretch_for(limit))
  }

  // The 2N+1 cells around this one can't all be dry.
  prove any stop in start..end + 1 {
    land.water.has(cells[stop]) and at - limit <= stop <= at + limit
  }

  prove every stop in start..end + 1 {
    if at - limit <= stop <= at + limit { is_within(area, cells[at], cells[stop], limit) }
  } by {
    part_is_a_walk(land, cells, area, min(at, stop), max(at, stop), limit)
    if stop < at { distance.turn_around(area, cells[stop], cells[at], limit) }
  }
}

pub proof fn part_is_a_walk(
  land: Ranch,
  cells: [Cell],
  area: Set<Cell>,
  start: Int,
  end: Int,
  steps: Int,
) {
  require 0 <= start <= end < cells.size, end - start <= steps
  require is_walk(land.walkable, cells, cells[0], cells[cells.size - 1])
  require every i in start..end + 1 { area.has(cells[i]) }
  claim is_within(area, cells[start], cells[end], steps)

  distance.walk_shows(area, Walk { cells: cells[start..end + 1] }, cells[start], cells[end], steps)
}

proof fn near_ground_joins(land: Ranch, ground: Set<Cell>, limit: Int) {
  require every cell: Cell {
    ground.has(cell) == is_near(land.walkable, land.water, cell, limit)
  }

  require every cell in ground { land.walkable.has(cell) },
    is_watered(ground, land.water, limit),
    limit >= 0
  claim has_route(land, max_stretch_for(limit)) == any from: Cell, to: Cell {
    is_start(land, from) and is_end(land, to) and can_walk(ground, from, to)
  }

  prove every from: Cell, to: Cell {
    if is_start(land, from) and is_end(land, to) and can_walk(ground, from, to) {
      has_route(land, max_stretch_for(limit))
    }
  } by {
    set_out(land, from, max_stretch_for(limit))
    cross(land, ground, from, to, limit)
  }

  prove every walk: Walk {
    if is_route(land, walk.cells, max_stretch_for(limit)) {
      can_walk(ground, walk.cells[0], walk.cells[walk.cells.size - 1])
    }
  } by {
    route_keeps_to(land, ground, limit, walk.cells)
  }
}

// From any cell of a route, the rest of it is all on ground that's near water.
proof fn route_keeps_to(land: Ranch, ground: Set<Cell>, limit: Int, cells: [Cell]) {
  require every cell: Cell {
    ground.has(cell) == is_near(land.walkable, land.water, cell, limit)
  }

  require is_route(land, cells, max_stretch_for(limit)), limit >= 0

  spec last = cells.size - 1
  claim every at in 0..cells.size { can_walk(ground, cells[at], cells[last]) }

  prove every at in 0..cells.size { ground.has(cells[at]) } by {
    route_is_near_water(land, cells, 0, last, land.walkable, limit, at)
  }

  prove every at in 0..cells.size { can_walk(ground, cells[at], cells[last]) } by {
    distance.cut_out_walk(ground, cells, cells[0], cells[last], at, last)
  }
}

proof fn best_keeps(land: Ranch, route: [Cell], allowed: Int) {
  require any max_stretch: Int { is_best(land, route, max_stretch) }
  require has_route(land, allowed), allowed >= 1
  claim is_route(land, route, allowed)

  prove every max_stretch: Int {
    if is_best(land, route, max_stretch) { is_route(land, route, allowed) }
  } by {
    loosen(land, allowed, max_stretch - 1)
  }
}

proof fn best_is_driest(land: Ranch, route: Walk, stretch: Stretch) {
  require any max_stretch: Int { is_best(land, route.cells, max_stretch) }
  require is_longest_of(land, route.cells, stretch)
  claim is_driest(land, stretch)
  claim every limit: MaxWalk {
    has_route(land, max_stretch_for(limit)) == (stretch.steps <= max_stretch_for(limit))
  }

  if stretch.steps > 1 and has_route(land, stretch.steps - 1) {
    best_keeps(land, route.cells, stretch.steps - 1)
    prove every start in 0..route.cells.size {
      not is_stretch_at(land, route.cells, start, stretch)
    } by {
      if start + stretch.steps < route.cells.size {
        prove drank_within(land, route.cells, start + stretch.steps, stretch.steps - 1)
      }
    }
  }

  prove has_route(land, stretch.steps)
  prove every limit: MaxWalk {
    has_route(land, max_stretch_for(limit)) == (stretch.steps <= max_stretch_for(limit))
  } by {
    loosen(land, stretch.steps, max_stretch_for(limit))
    loosen(land, max_stretch_for(limit), stretch.steps - 1)
  }
}

// The visit is a start, or one step on from one of the first `count` visits that were made.
spec fn follows(land: Ranch, made: [Visit], count: Int, visit: Visit) -> Bool {
  land.walkable.has(visit.cell)
    and 0 <= visit.dry_steps <= visit.steps <= count <= made.size
    and if visit.previous is some(index) {
      0 <= index < count
        and is_beside(made[index].cell, visit.cell)
        and visit.dry_steps == thirst_at(land, made[index]) + 1
    } else {
      is_start(land, visit.cell)
    }
}

spec fn is_trail(land: Ranch, made: [Visit]) -> Bool {
  every i in 0..made.size { follows(land, made, i, made[i]) }
}

proof fn trail_grows(land: Ranch, earlier: [Visit], made: [Visit], visit: Visit) {
  require is_trail(land, earlier),
    follows(land, earlier, earlier.size, visit),
    made == earlier + [visit]
  claim is_trail(land, made)
  claim every other: Visit {
    if follows(land, earlier, earlier.size, other) { follows(land, made, made.size, other) }
  }
}

spec fn route_to(made: [Visit], at: Int) -> [Cell] {
  decreases max(at, 0)

  visit = made.get(at) else return []
  if visit.previous is some(index) and 0 <= index < at {
    route_to(made, index) + [visit.cell]
  } else {
    [visit.cell]
  }
}

proof fn trail_leads_to(land: Ranch, made: [Visit], at: Int, max_stretch: Int) {
  require is_trail(land, made), 0 <= at < made.size
  require every i in 0..made.size { made[i].dry_steps <= max_stretch }

  spec cells = route_to(made, at)
  spec drank_at = cells.size - 1 - thirst_at(land, made[at])
  claim leads_to(land, cells, made[at].cell, max_stretch)
  claim 0 <= drank_at < cells.size and land.water.has(cells[drank_at])

  decreases at

  if made[at].previous is some(index) { trail_leads_to(land, made, index, max_stretch) }
}

spec fn is_waiting(waiting: [Visit], cell: Cell, dry_steps: Int) -> Bool {
  any visit in waiting { visit.cell == cell and visit.dry_steps <= dry_steps }
}

// The search has been to the cell with no more dry steps than this, or is going to.
spec fn is_covered(known: Map<Cell, Int>, waiting: [Visit], cell: Cell, dry_steps: Int) -> Bool {
  (known.has(cell) and known[cell] <= dry_steps) or is_waiting(waiting, cell, dry_steps)
}

spec fn is_branched(
  land: Ranch,
  known: Map<Cell, Int>,
  waiting: [Visit],
  cell: Cell,
  thirst: Int,
) -> Bool {
  every next: Cell {
    if land.walkable.has(next) and is_beside(cell, next) {
      is_covered(known, waiting, next, thirst + 1)
    }
  }
}

// Any way on from the cells that are known, none of which ends a route, has a visit waiting.
spec fn is_fringe(land: Ranch, known: Map<Cell, Int>, waiting: [Visit]) -> Bool {
  (every cell: Cell {
    if is_start(land, cell) { is_covered(known, waiting, cell, 0) }
  })
    and every cell, thirst in known {
      land.walkable.has(cell)
        and not is_end(land, cell)
        and thirst >= 0
        and (thirst == 0 or not land.water.has(cell))
        and is_branched(land, known, waiting, cell, thirst)
    }
}

proof fn skip_keeps_fringe(
  land: Ranch,
  known: Map<Cell, Int>,
  before: [Visit],
  after: [Visit],
  visit: Visit,
) {
  require is_fringe(land, known, before), every each in before { each == visit or after.has(each) }
  require known.has(visit.cell), known[visit.cell] <= visit.dry_steps
  claim is_fringe(land, known, after)
}

proof fn visit_keeps_fringe(
  land: Ranch,
  known: Map<Cell, Int>,
  now: Map<Cell, Int>,
  before: [Visit],
  others: [Visit],
  after: [Visit],
  visit: Visit,
) {
  spec thirst = thirst_at(land, visit)

  require is_fringe(land, known, before), every each in before { each == visit or others.has(each) }
  require every each in others { after.has(each) }
  require land.walkable.has(visit.cell), not is_end(land, visit.cell), visit.dry_steps >= 0
  require not is_matched(known, visit.cell, thirst), now.get(visit.cell) == thirst
  require every cell: Cell { cell == visit.cell or now.get(cell) == known.get(cell) }
  require is_branched(land, now, after, visit.cell, thirst)

  claim is_fringe(land, now, after)

  prove every cell, least in known { is_branched(land, now, after, cell, least) }
}

// Every route leaves the known cells by a visit that's waiting, with no more dry steps than its
// own.
proof fn route_meets_fringe(
  land: Ranch,
  known: Map<Cell, Int>,
  waiting: [Visit],
  cells: [Cell],
  max_stretch: Int,
) {
  require is_fringe(land, known, waiting), max_stretch >= 0
  require every visit in waiting { visit.dry_steps > max_stretch }
  claim not is_route(land, cells, max_stretch)

  if is_route(land, cells, max_stretch) {
    stays_known(land, known, waiting, cells, max_stretch, cells.size - 1)
  }
}

proof fn stays_known(
  land: Ranch,
  known: Map<Cell, Int>,
  waiting: [Visit],
  cells: [Cell],
  max_stretch: Int,
  at: Int,
) {
  require is_fringe(land, known, waiting), is_route(land, cells, max_stretch), max_stretch >= 0
  require every visit in waiting { visit.dry_steps > max_stretch }, 0 <= at < cells.size
  claim known.has(cells[at]) and every stop in 0..at + 1 {
    if land.water.has(cells[stop]) { known[cells[at]] <= at - stop }
  }

  decreases at

  if at > 0 {
    stays_known(land, known, waiting, cells, max_stretch, at - 1)
    thirst = known[cells[at - 1]]
    prove drank_within(land, cells, at, max_stretch) and thirst < max_stretch
    prove is_branched(land, known, waiting, cells[at - 1], thirst)
  }
}

proof fn fringe_blocks_routes(
  land: Ranch,
  known: Map<Cell, Int>,
  waiting: [Visit],
  max_stretch: Int,
) {
  require is_fringe(land, known, waiting), max_stretch >= 0
  require every visit in waiting { visit.dry_steps > max_stretch }
  claim not has_route(land, max_stretch)

  prove every walk: Walk { not is_route(land, walk.cells, max_stretch) } by {
    route_meets_fringe(land, known, waiting, walk.cells, max_stretch)
  }
}

proof fn fringe_is_not_empty(land: Ranch, known: Map<Cell, Int>, waiting: [Visit]) {
  require is_fringe(land, known, waiting), is_joined(land)
  claim waiting.size > 0

  prove every walk: Walk, from: Cell, to: Cell {
    if is_start(land, from) and is_end(land, to) and is_walk(land.walkable, walk.cells, from, to) {
      waiting.size > 0
    }
  } by {
    if waiting.size == 0 {
      route_meets_fringe(land, known, waiting, walk.cells, walk.cells.size)
    }
  }
}
