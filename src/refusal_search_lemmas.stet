// The terms that `wettest_route` uses in its invariants, and why no route is wetter.
part of refusal_search

proof fn wettest_keeps(land: Ranch, route: [Cell], allowed: Int) {
  require any max_stretch: Int { is_wettest(land, route, max_stretch) }
  require has_route(land, allowed), allowed >= 1
  claim is_route(land, route, allowed)

  prove every max_stretch: Int {
    if is_wettest(land, route, max_stretch) { is_route(land, route, allowed) }
  } by {
    water_routes.loosen(land, allowed, max_stretch - 1)
  }
}

proof fn wettest_has_driest(land: Ranch, route: Walk, stretch: Stretch) {
  require any max_stretch: Int { is_wettest(land, route.cells, max_stretch) }
  require is_longest_of(land, route.cells, stretch)
  claim is_driest(land, stretch)
  claim every limit: MaxWalk {
    has_route(land, max_stretch_for(limit)) == (stretch.steps <= max_stretch_for(limit))
  }

  if stretch.steps > 1 and has_route(land, stretch.steps - 1) {
    wettest_keeps(land, route.cells, stretch.steps - 1)
    prove every start in 0..route.cells.size {
      not is_stretch_at(land, route.cells, start, stretch)
    } by {
      if start + stretch.steps < route.cells.size {
        prove drank_within(land, route.cells, start + stretch.steps, stretch.steps - 1)
      }
    }
  }

  prove has_route(land, stretch.steps)
  prove every limit: MaxWalk {
    has_route(land, max_stretch_for(limit)) == (stretch.steps <= max_stretch_for(limit))
  } by {
    water_routes.loosen(land, stretch.steps, max_stretch_for(limit))
    water_routes.loosen(land, max_stretch_for(limit), stretch.steps - 1)
  }
}

// The visit is a start, or one step on from one of the first `count` visits that were made.
spec fn follows(land: Ranch, made: [Visit], count: Int, visit: Visit) -> Bool {
  land.walkable.has(visit.cell)
    and 0 <= visit.thirst_on_arrival <= visit.steps <= count <= made.size
    and if visit.previous is some(index) {
      0 <= index < count
        and is_beside(made[index].cell, visit.cell)
        and visit.thirst_on_arrival == thirst_on_leaving(land, made[index]) + 1
    } else {
      is_start(land, visit.cell)
    }
}

spec fn is_trail(land: Ranch, made: [Visit]) -> Bool {
  every i in 0..made.size { follows(land, made, i, made[i]) }
}

proof fn trail_grows(land: Ranch, earlier: [Visit], made: [Visit], visit: Visit) {
  require is_trail(land, earlier),
    follows(land, earlier, earlier.size, visit),
    made == earlier + [visit]
  claim is_trail(land, made)
  claim every other: Visit {
    if follows(land, earlier, earlier.size, other) { follows(land, made, made.size, other) }
  }
}

spec fn route_to(made: [Visit], at: Int) -> [Cell] {
  decreases max(at, 0)

  visit = made.get(at) else return []
  if visit.previous is some(index) and 0 <= index < at {
    route_to(made, index) + [visit.cell]
  } else {
    [visit.cell]
  }
}

proof fn trail_leads_to(land: Ranch, made: [Visit], at: Int, max_stretch: Int) {
  require is_trail(land, made), 0 <= at < made.size
  require every i in 0..made.size { made[i].thirst_on_arrival <= max_stretch }

  spec cells = route_to(made, at)
  spec drank_at = cells.size - 1 - thirst_on_leaving(land, made[at])
  claim leads_to(land, cells, made[at].cell, max_stretch)
  claim 0 <= drank_at < cells.size and land.water.has(cells[drank_at])

  decreases at

  if made[at].previous is some(index) { trail_leads_to(land, made, index, max_stretch) }
}

spec fn is_waiting(waiting: [Visit], cell: Cell, thirst: Int) -> Bool {
  any visit in waiting { visit.cell == cell and visit.thirst_on_arrival <= thirst }
}

// The search has been to the cell with no more thirst than this, or is going to.
spec fn is_covered(known: Map<Cell, Int>, waiting: [Visit], cell: Cell, thirst: Int) -> Bool {
  (known.has(cell) and known[cell] <= thirst) or is_waiting(waiting, cell, thirst)
}

spec fn is_branched(
  land: Ranch,
  known: Map<Cell, Int>,
  waiting: [Visit],
  cell: Cell,
  thirst: Int,
) -> Bool {
  every next: Cell {
    if land.walkable.has(next) and is_beside(cell, next) {
      is_covered(known, waiting, next, thirst + 1)
    }
  }
}

// Any way on from the cells that are known, none of which ends a route, has a visit waiting.
spec fn is_fringe(land: Ranch, known: Map<Cell, Int>, waiting: [Visit]) -> Bool {
  (every cell: Cell {
    if is_start(land, cell) { is_covered(known, waiting, cell, 0) }
  })
    and every cell, thirst in known {
      land.walkable.has(cell)
        and not is_end(land, cell)
        and thirst >= 0
        and (thirst == 0 or not land.water.has(cell))
        and is_branched(land, known, waiting, cell, thirst)
    }
}

proof fn skip_keeps_fringe(
  land: Ranch,
  known: Map<Cell, Int>,
  before: [Visit],
  after: [Visit],
  visit: Visit,
) {
  require is_fringe(land, known, before), every each in before { each == visit or after.has(each) }
  require known.has(visit.cell), known[visit.cell] <= visit.thirst_on_arrival
  claim is_fringe(land, known, after)
}

proof fn visit_keeps_fringe(
  land: Ranch,
  known: Map<Cell, Int>,
  now: Map<Cell, Int>,
  before: [Visit],
  others: [Visit],
  after: [Visit],
  visit: Visit,
) {
  spec thirst = thirst_on_leaving(land, visit)

  require is_fringe(land, known, before), every each in before { each == visit or others.has(each) }
  require every each in others { after.has(each) }
  require land.walkable.has(visit.cell), not is_end(land, visit.cell), visit.thirst_on_arrival >= 0
  require not is_matched(known, visit.cell, thirst), now.get(visit.cell) == thirst
  require every cell: Cell { cell == visit.cell or now.get(cell) == known.get(cell) }
  require is_branched(land, now, after, visit.cell, thirst)

  claim is_fringe(land, now, after)

  prove every cell, least in known { is_branched(land, now, after, cell, least) }
}

// Every route leaves the known cells by a visit that's waiting, with no more thirst than its
// own.
proof fn route_meets_fringe(
  land: Ranch,
  known: Map<Cell, Int>,
  waiting: [Visit],
  cells: [Cell],
  max_stretch: Int,
) {
  require is_fringe(land, known, waiting), max_stretch >= 0
  require every visit in waiting { visit.thirst_on_arrival > max_stretch }
  claim not is_route(land, cells, max_stretch)

  if is_route(land, cells, max_stretch) {
    stays_known(land, known, waiting, cells, max_stretch, cells.size - 1)
  }
}

proof fn stays_known(
  land: Ranch,
  known: Map<Cell, Int>,
  waiting: [Visit],
  cells: [Cell],
  max_stretch: Int,
  at: Int,
) {
  require is_fringe(land, known, waiting), is_route(land, cells, max_stretch), max_stretch >= 0
  require every visit in waiting { visit.thirst_on_arrival > max_stretch }, 0 <= at < cells.size
  claim known.has(cells[at]) and every stop in 0..at + 1 {
    if land.water.has(cells[stop]) { known[cells[at]] <= at - stop }
  }

  decreases at

  if at > 0 {
    stays_known(land, known, waiting, cells, max_stretch, at - 1)
    thirst = known[cells[at - 1]]
    prove drank_within(land, cells, at, max_stretch) and thirst < max_stretch
    prove is_branched(land, known, waiting, cells[at - 1], thirst)
  }
}

proof fn fringe_blocks_routes(
  land: Ranch,
  known: Map<Cell, Int>,
  waiting: [Visit],
  max_stretch: Int,
) {
  require is_fringe(land, known, waiting), max_stretch >= 0
  require every visit in waiting { visit.thirst_on_arrival > max_stretch }
  claim not has_route(land, max_stretch)

  prove every walk: Walk { not is_route(land, walk.cells, max_stretch) } by {
    route_meets_fringe(land, known, waiting, walk.cells, max_stretch)
  }
}

proof fn fringe_is_not_empty(land: Ranch, known: Map<Cell, Int>, waiting: [Visit]) {
  require is_fringe(land, known, waiting), is_joined(land)
  claim waiting.size > 0

  prove every walk: Walk, from: Cell, to: Cell {
    if is_start(land, from) and is_end(land, to) and is_walk(land.walkable, walk.cells, from, to) {
      waiting.size > 0
    }
  } by {
    if waiting.size == 0 {
      route_meets_fringe(land, known, waiting, walk.cells, walk.cells.size)
    }
  }
}
