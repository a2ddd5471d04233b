// The terms that `scout_route` uses in its invariants, and why its route has the fewest steps.
part of scouting

proof fn near_ground_joins(land: Ranch, ground: Set<Cell>, limit: Int) {
  require every cell: Cell {
    ground.has(cell) == is_near(land.walkable, land.water, cell, limit)
  }

  require every cell in ground { land.walkable.has(cell) },
    is_watered(ground, land.water, limit),
    limit >= 0
  claim has_route(land, max_stretch_for(limit)) == any from: Cell, to: Cell {
    is_start(land, from) and is_end(land, to) and can_walk(ground, from, to)
  }

  prove every from: Cell, to: Cell {
    if is_start(land, from) and is_end(land, to) and can_walk(ground, from, to) {
      has_route(land, max_stretch_for(limit))
    }
  } by {
    water_routes.set_out(land, from, max_stretch_for(limit))
    water_routes.cross(land, ground, from, to, limit)
  }

  prove every walk: Walk {
    if is_route(land, walk.cells, max_stretch_for(limit)) {
      can_walk(ground, walk.cells[0], walk.cells[walk.cells.size - 1])
    }
  } by {
    route_keeps_to(land, ground, limit, walk.cells)
  }
}

// From any cell of a route, the rest of it is all on ground that's near water.
proof fn route_keeps_to(land: Ranch, ground: Set<Cell>, limit: Int, cells: [Cell]) {
  require every cell: Cell {
    ground.has(cell) == is_near(land.walkable, land.water, cell, limit)
  }

  require is_route(land, cells, max_stretch_for(limit)), limit >= 0

  spec last = cells.size - 1
  claim every at in 0..cells.size { can_walk(ground, cells[at], cells[last]) }

  prove every at in 0..cells.size { ground.has(cells[at]) } by {
    water_routes.route_is_near_water(land, cells, 0, last, land.walkable, limit, at)
  }

  prove every at in 0..cells.size { can_walk(ground, cells[at], cells[last]) } by {
    distance.cut_out_walk(ground, cells, cells[0], cells[last], at, last)
  }
}

// The counts are 0 at just the new paddock's water, and a step changes them by at most 1.
spec fn is_guide(land: Ranch, to_go: Map<Cell, Int>) -> Bool {
  every cell, left in to_go {
    land.walkable.has(cell)
      and 0 <= left < to_go.size
      and (left == 0) == is_end(land, cell)
      and every next: Cell {
        if to_go.has(next) and is_beside(cell, next) { left - 1 <= to_go[next] <= left + 1 }
      }
  }
}

spec fn covers_routes(land: Ranch, to_go: Map<Cell, Int>, max_stretch: Int) -> Bool {
  every walk: Walk {
    if is_route(land, walk.cells, max_stretch) {
      every at in 0..walk.cells.size { to_go.has(walk.cells[at]) }
    }
  }
}

spec fn is_survey(
  land: Ranch,
  max_stretch: Int,
  to_go: Map<Cell, Int>,
  places: CellTable<Place>,
) -> Bool {
  every cell: Cell {
    if places.get(cell) is some(place) {
      to_go.get(cell) == place.to_go
        and place.is_water == land.water.has(cell)
        and place.least_thirst <= max_stretch
    } else {
      not to_go.has(cell)
    }
  }
}

spec fn is_same_ground(before: CellTable<Place>, after: CellTable<Place>) -> Bool {
  every cell: Cell {
    before.get(cell)?.to_go == after.get(cell)?.to_go
      and before.get(cell)?.is_water == after.get(cell)?.is_water
  }
}

// Off the surveyed ground, it's more than any scout can have.
spec fn least_thirst(places: CellTable<Place>, cell: Cell) -> Int {
  if places.get(cell) is some(place) { place.least_thirst } else { 1 << 64 }
}

// Each cell's least thirst is as it was, or has fallen to that of one of these scouts.
spec fn is_lowered_by(before: CellTable<Place>, after: CellTable<Place>, scouts: [Scout]) -> Bool {
  every cell: Cell {
    least = least_thirst(after, cell)
    least == least_thirst(before, cell)
      or (least < least_thirst(before, cell) and has_scout(scouts, cell, least))
  }
}

spec fn has_scout(scouts: [Scout], cell: Cell, thirst: Int) -> Bool {
  any scout in scouts { scout.cell == cell and scout.thirst == thirst }
}

spec fn room_to_improve(to_go: Map<Cell, Int>, places: CellTable<Place>) -> Int {
  to_go.keys().sum(cell => least_thirst(places, cell))
}

// A scout can get from the drink to the cell in one stretch, by the time it's taken these steps.
spec fn is_hop(land: Ranch, max_stretch: Int, from: Drink, to: Cell, steps: Int) -> Bool {
  steps - from.steps <= max_stretch and is_within(land.walkable, to, from.cell, steps - from.steps)
}

// Each drink is at a start, or a stretch on from an earlier one.
spec fn are_drinks(land: Ranch, max_stretch: Int, drinks: [Drink]) -> Bool {
  every i in 0..drinks.size {
    land.water.has(drinks[i].cell)
      and 0 <= drinks[i].steps <= i * (1 << 64)
      and if drinks[i].previous is some(index) {
        0 <= index < i and is_hop(land, max_stretch, drinks[index], drinks[i].cell, drinks[i].steps)
      } else {
        is_start(land, drinks[i].cell)
      }
  }
}

spec fn extends(earlier: [Drink], drinks: [Drink]) -> Bool {
  earlier.size <= drinks.size and every i in 0..earlier.size { identical(earlier[i], drinks[i]) }
}

// Going back from drink `last` passes just those in `ahead`, and then gets to `at`.
spec fn leads_back(drinks: [Drink], last: Int, ahead: [Int], at: Int) -> Bool {
  0 <= at < drinks.size and (ahead.first() else at) == last and every i in 0..ahead.size {
    0 <= ahead[i] < drinks.size and drinks[ahead[i]].previous == (ahead.get(i + 1) else at)
  }
}

// The scout has come from its last drink. At water, its thirst is 0 before that drink is recorded.
spec fn has_come(land: Ranch, max_stretch: Int, drinks: [Drink], steps: Int, scout: Scout) -> Bool {
  0 <= scout.drink < drinks.size
    and is_hop(land, max_stretch, drinks[scout.drink], scout.cell, steps)
    and scout.thirst < max_stretch
    and (scout.thirst == 0) == land.water.has(scout.cell)
    and (scout.thirst == 0 or is_up_to_date(drinks, steps, scout))
}

// The scout's thirst is just the steps since its last recorded drink.
spec fn is_up_to_date(drinks: [Drink], steps: Int, scout: Scout) -> Bool {
  0 <= scout.drink < drinks.size and scout.thirst == steps - drinks[scout.drink].steps
}

// The wave is as it was, except that the drinks of its first `count` scouts have been recorded.
spec fn have_drunk(
  land: Ranch,
  max_stretch: Int,
  drinks: [Drink],
  was: Wave,
  wave: Wave,
  count: Int,
) -> Bool {
  wave.steps == was.steps
    and wave.to_go == was.to_go
    and wave.scouts.size == was.scouts.size
    and every i in 0..wave.scouts.size {
      wave.scouts[i].cell == was.scouts[i].cell
        and wave.scouts[i].thirst == was.scouts[i].thirst
        and has_come(land, max_stretch, drinks, wave.steps, wave.scouts[i])
        and (i >= count or is_up_to_date(drinks, wave.steps, wave.scouts[i]))
    }
}

spec fn are_on_the_way(
  land: Ranch,
  max_stretch: Int,
  to_go: Map<Cell, Int>,
  drinks: [Drink],
  waiting: Waves,
) -> Bool {
  every steps: Steps, left: Int, scout: Scout {
    if waiting.has(steps, left, scout) {
      to_go.get(scout.cell) == left and has_come(land, max_stretch, drinks, steps, scout)
    }
  }
}

// A scout is due at the cell, with no more steps than this and no more thirst.
spec fn is_awaited(
  to_go: Map<Cell, Int>,
  waiting: Waves,
  cell: Cell,
  steps: Int,
  thirst: Int,
) -> Bool {
  to_go.has(cell) and any taken: Steps, scout: Scout {
    waiting.has(taken, to_go[cell], scout)
      and scout.cell == cell
      and taken <= steps
      and scout.thirst <= thirst
  }
}

spec fn thirst_after_step(land: Ranch, thirst: Int, to: Cell) -> Int {
  if land.water.has(to) { 0 } else { thirst + 1 }
}

// The thirst that a scout would have at this position, if it followed these cells.
spec fn thirst_on(land: Ranch, cells: [Cell], at: Int) -> Int {
  claim result >= 0
  claim every stop in 0..min(at + 1, cells.size) {
    if land.water.has(cells[stop]) { result <= at - stop }
  }

  decreases max(at, 0)

  if not (0 < at < cells.size) { return 0 }
  thirst_after_step(land, thirst_on(land, cells, at - 1), cells[at])
}

// A scout has been to this position of a route, with no more thirst than the route has there.
spec fn is_scouted(land: Ranch, places: CellTable<Place>, cells: [Cell], at: Int) -> Bool {
  0 <= at < cells.size and least_thirst(places, cells[at]) <= thirst_on(land, cells, at)
}

// Wherever a route leaves what's been scouted, a scout is due that has done at least as well.
spec fn is_followed(
  land: Ranch,
  to_go: Map<Cell, Int>,
  places: CellTable<Place>,
  waiting: Waves,
  cells: [Cell],
) -> Bool {
  every at in 0..cells.size {
    if at == 0 or is_scouted(land, places, cells, at - 1) {
      is_scouted(land, places, cells, at)
        or is_awaited(to_go, waiting, cells[at], at, thirst_on(land, cells, at))
    }
  }
}

// No scout has reached the new paddock's water yet, and every route to it is being followed.
spec fn follows_routes(
  land: Ranch,
  max_stretch: Int,
  to_go: Map<Cell, Int>,
  places: CellTable<Place>,
  waiting: Waves,
) -> Bool {
  (every cell: Cell {
    if is_end(land, cell) { least_thirst(places, cell) > 0 }
  })
    and every walk: Walk {
      if is_route(land, walk.cells, max_stretch) {
        is_followed(land, to_go, places, waiting, walk.cells)
      }
    }
}

// What holds between one wave and the next.
spec fn is_under_way(land: Ranch, max_stretch: Int, to_go: Map<Cell, Int>, search: Search) -> Bool {
  is_survey(land, max_stretch, to_go, search.places)
    and are_drinks(land, max_stretch, search.drinks)
    and are_on_the_way(land, max_stretch, to_go, search.drinks, search.waiting)
    and follows_routes(land, max_stretch, to_go, search.places, search.waiting)
}

// Each of the wave's scouts has come to its cell, and has had any drink there recorded.
spec fn has_arrived(
  land: Ranch,
  max_stretch: Int,
  to_go: Map<Cell, Int>,
  drinks: [Drink],
  wave: Wave,
) -> Bool {
  every scout in wave.scouts {
    to_go.get(scout.cell) == wave.to_go
      and has_come(land, max_stretch, drinks, wave.steps, scout)
      and is_up_to_date(drinks, wave.steps, scout)
      and wave.steps < 1 << 126
      and 0 <= wave.to_go < 1 << 56
  }
}

// The wave had the least estimate in the queue, and each scout that left the queue with it has
// either lowered its cell's thirst or been matched there.
spec fn is_taken_from(
  before: Waves,
  after: Waves,
  known: CellTable<Place>,
  now: CellTable<Place>,
  wave: Wave,
) -> Bool {
  not has_estimate_within(before, wave.steps + wave.to_go - 1)
    and is_lowered_by(known, now, wave.scouts)
    and every steps: Steps, left: Int, scout: Scout {
      if before.has(steps, left, scout) {
        after.has(steps, left, scout) or least_thirst(now, scout.cell) <= scout.thirst
      }
    }
}

spec fn has_estimate_within(waiting: Waves, estimate: Int) -> Bool {
  any steps: Steps, left: Int, scout: Scout {
    waiting.has(steps, left, scout) and steps + left <= estimate
  }
}

// Estimates never fall along a route. So until a position is scouted, some scout that's waiting has
// an estimate no higher than the route's is there.
proof fn scout_is_behind(
  land: Ranch,
  max_stretch: Int,
  to_go: Map<Cell, Int>,
  places: CellTable<Place>,
  waiting: Waves,
  cells: [Cell],
  at: Int,
) {
  require is_guide(land, to_go), is_route(land, cells, max_stretch), 0 <= at < cells.size
  require every i in 0..cells.size { to_go.has(cells[i]) }
  require is_followed(land, to_go, places, waiting, cells)
  claim is_scouted(land, places, cells, at) or has_estimate_within(waiting, at + to_go[cells[at]])
  decreases at

  if at > 0 {
    scout_is_behind(land, max_stretch, to_go, places, waiting, cells, at - 1)
  }
}

// No route has fewer steps than the least estimate that's waiting.
proof fn routes_are_awaited(
  land: Ranch,
  max_stretch: Int,
  to_go: Map<Cell, Int>,
  places: CellTable<Place>,
  waiting: Waves,
) {
  require max_stretch > 0, is_guide(land, to_go), covers_routes(land, to_go, max_stretch)
  require follows_routes(land, max_stretch, to_go, places, waiting)
  claim every walk: Walk {
    if is_route(land, walk.cells, max_stretch) { has_estimate_within(waiting, walk.cells.size - 1) }
  }

  prove every walk: Walk {
    if is_route(land, walk.cells, max_stretch) { has_estimate_within(waiting, walk.cells.size - 1) }
  } by {
    scout_is_behind(land, max_stretch, to_go, places, waiting, walk.cells, walk.cells.size - 1)
  }
}

// Each step on from the cell is awaited, unless a scout has been there with no more thirst.
spec fn has_gone_on(
  land: Ranch,
  to_go: Map<Cell, Int>,
  places: CellTable<Place>,
  waiting: Waves,
  cell: Cell,
  steps: Int,
  thirst: Int,
) -> Bool {
  every next: Cell {
    after_step = thirst_after_step(land, thirst, next)
    if to_go.has(next) and is_beside(cell, next) {
      least_thirst(places, next) <= after_step
        or is_awaited(to_go, waiting, next, steps + 1, after_step)
    }
  }
}

// `next` is the scout a step on, with `to_go` left, and less thirst than any that was there before.
spec fn is_step(places: CellTable<Place>, scout: Scout, to_go: Int, next: Scout) -> Bool {
  is_beside(scout.cell, next.cell)
    and next.drink == scout.drink
    and places.get(next.cell) is some(place)
    and place.to_go == to_go
    and next.thirst < place.least_thirst
    and if place.is_water { next.thirst == 0 } else { next.thirst == scout.thirst + 1 }
}

spec fn is_sorted_into(
  nearer: [Scout],
  level: [Scout],
  farther: [Scout],
  change: Int,
  scout: Scout,
) -> Bool {
  (change == -1 and nearer.has(scout))
    or (change == 0 and level.has(scout))
    or (change == 1 and farther.has(scout))
}

// The queue has gained just the steps of the wave's scouts.
spec fn has_stepped(places: CellTable<Place>, wave: Wave, before: Waves, after: Waves) -> Bool {
  every steps: Steps, left: Int, next: Scout {
    is_new = steps == wave.steps + 1
      and any scout in wave.scouts { is_step(places, scout, left, next) }
    after.has(steps, left, next) == (before.has(steps, left, next) or is_new)
  }
}

proof fn steps_are_awaited(
  land: Ranch,
  max_stretch: u64,
  to_go: Map<Cell, Int>,
  places: CellTable<Place>,
  drinks: [Drink],
  wave: Wave,
  before: Waves,
  after: Waves,
) {
  require is_guide(land, to_go), is_survey(land, max_stretch, to_go, places), wave.steps < 1 << 126
  require has_stepped(places, wave, before, after),
    are_on_the_way(land, max_stretch, to_go, drinks, before)
  require every scout in wave.scouts {
    has_come(land, max_stretch, drinks, wave.steps, scout)
      and is_up_to_date(drinks, wave.steps, scout)
  }

  claim are_on_the_way(land, max_stretch, to_go, drinks, after)
  claim every scout in wave.scouts {
    has_gone_on(land, to_go, places, after, scout.cell, wave.steps, scout.thirst)
  }

  prove every scout: Scout, left: Int, next: Scout {
    if wave.scouts.has(scout) and is_step(places, scout, left, next) {
      has_come(land, max_stretch, drinks, wave.steps + 1, next)
    }
  } by {
    from = drinks[scout.drink]
    distance.step_first(land.walkable, next.cell, scout.cell, from.cell, wave.steps - from.steps)
  }

  prove every scout: Scout, cell: Cell {
    thirst = thirst_after_step(land, scout.thirst, cell)
    if wave.scouts.has(scout) and to_go.has(cell) and is_beside(scout.cell, cell) {
      least_thirst(places, cell) <= thirst or is_awaited(to_go, after, cell, wave.steps + 1, thirst)
    }
  } by {
    thirst = thirst_after_step(land, scout.thirst, cell)
    if wave.scouts.has(scout)
        and to_go.has(cell)
        and is_beside(scout.cell, cell)
        and thirst < least_thirst(places, cell) {
      next = Scout { ..scout, cell, thirst: u64(thirst) }
      prove after.has(wave.steps + 1, to_go[cell], next)
    }
  }
}

// The wave has the least estimate. So where it's the first to scout a route, it has taken no more
// steps than the route has, and nor have the scouts that go on from there.
proof fn wave_keeps_following(
  land: Ranch,
  max_stretch: Int,
  to_go: Map<Cell, Int>,
  known: CellTable<Place>,
  now: CellTable<Place>,
  before: Waves,
  after: Waves,
  wave: Wave,
) {
  require is_guide(land, to_go), covers_routes(land, to_go, max_stretch)
  require follows_routes(land, max_stretch, to_go, known, before)
  require not has_estimate_within(before, wave.steps + wave.to_go - 1)
  require every steps: Steps, left: Int, scout: Scout {
    if before.has(steps, left, scout) {
      after.has(steps, left, scout) or least_thirst(now, scout.cell) <= scout.thirst
    }
  }

  require every cell: Cell {
    least = least_thirst(now, cell)
    least == least_thirst(known, cell)
      or (least < least_thirst(known, cell)
        and to_go.get(cell) == wave.to_go
        and wave.to_go != 0
        and has_gone_on(land, to_go, now, after, cell, wave.steps, least))
  }

  claim follows_routes(land, max_stretch, to_go, now, after)

  prove every walk: Walk {
    if is_route(land, walk.cells, max_stretch) { is_followed(land, to_go, now, after, walk.cells) }
  } by {
    prove every at in 0..walk.cells.size {
      is_scouted(land, known, walk.cells, at)
        or wave.steps + wave.to_go <= at + to_go[walk.cells[at]]
    } by {
      scout_is_behind(land, max_stretch, to_go, known, before, walk.cells, at)
    }
  }
}

// Once a wave that isn't at the route's end has been sent on, the search is ready for the next.
// `others` is what was left waiting when the wave was taken.
proof fn search_goes_on(
  land: Ranch,
  max_stretch: u64,
  to_go: Map<Cell, Int>,
  before: Search,
  after: Search,
  wave: Wave,
  others: Waves,
) {
  require is_guide(land, to_go), covers_routes(land, to_go, max_stretch)
  require follows_routes(land, max_stretch, to_go, before.places, before.waiting)
  require is_survey(land, max_stretch, to_go, after.places),
    are_drinks(land, max_stretch, after.drinks)
  require are_on_the_way(land, max_stretch, to_go, after.drinks, others)
  require has_arrived(land, max_stretch, to_go, after.drinks, wave)
  require is_taken_from(before.waiting, others, before.places, after.places, wave)
  require if wave.scouts.size == 0 {
    identical(after.waiting, others)
  } else {
    wave.to_go != 0
      and wave.steps < 1 << 126
      and has_stepped(after.places, wave, others, after.waiting)
  }

  claim is_under_way(land, max_stretch, to_go, after)

  if wave.scouts.size > 0 {
    steps_are_awaited(
      land, max_stretch, to_go, after.places, after.drinks, wave, others, after.waiting,
    )
  }

  wave_keeps_following(
    land, max_stretch, to_go, before.places, after.places, before.waiting, after.waiting, wave,
  )
}
