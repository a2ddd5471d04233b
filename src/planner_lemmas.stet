// Lemmas about the legs of a move.
part of planner

// The route and the paddocks keep the limit by themselves, so none of their cells is left out.
proof fn trimming_keeps_leg(
  land: Ranch,
  route: [Cell],
  start: Int,
  end: Int,
  ground: Set<Cell>,
  leg: Set<Cell>,
  limit: MaxWalk,
) {
  require is_leg(land, route, start, end, ground), paddocks_keep(land, limit)
  require routes.is_route(land, route, 2 * limit + 1)
  require land.water.has(route[start]), land.water.has(route[end])
  require every cell: Cell { leg.has(cell) == is_near(ground, land.water, cell, limit) }
  require every cell in leg { ground.has(cell) }
  claim is_leg(land, route, start, end, leg)

  prove every at in start..end + 1 { leg.has(route[at]) } by {
    routes.route_is_near_water(land, route, start, end, ground, limit, at)
  }

  prove every cell: Cell {
    if is_taken_in(land, route, start, end, cell) { leg.has(cell) }
  } by {
    if start == 0 and land.old_paddock.has(cell) {
      distance.stays_near(land.old_paddock, ground, land.water, cell, limit, limit)
    } else {
      distance.stays_near(land.new_paddock, ground, land.water, cell, limit, limit)
    }
  }
}

// The cell is in a paddock that the leg takes in, or on its part of the route, or beside that.
spec fn is_attached(land: Ranch, route: [Cell], start: Int, end: Int, cell: Cell) -> Bool {
  is_taken_in(land, route, start, end, cell) or any i in max(start, 0)..min(end + 1, route.size) {
    route[i] == cell or is_beside(route[i], cell)
  }
}

// An animal can follow the route from the leg's start, and then step aside or into a paddock.
proof fn route_joins_leg(land: Ranch, route: [Cell], start: Int, end: Int, leg: Set<Cell>) {
  require is_leg(land, route, start, end, leg), can_move(land)
  require is_route(land, route)
  claim every at in start..end + 1 { can_walk(leg, route[start], route[at]) }
  claim every cell in leg {
    if is_attached(land, route, start, end, cell) { can_walk(leg, route[start], cell) }
  }

  hub = route[start]
  prove every at in start..end + 1 { can_walk(leg, hub, route[at]) } by {
    routes.part_is_a_walk(land, route, leg, start, at, at - start)
  }

  prove every cell in leg {
    if is_attached(land, route, start, end, cell) { can_walk(leg, hub, cell) }
  } by {
    if start == 0 and land.old_paddock.has(cell) {
      grid.walk_into(land.old_paddock, leg, hub, cell)
    } else if end == route.size - 1 and land.new_paddock.has(cell) {
      grid.walk_into(land.new_paddock, leg, route[end], cell)

      // The way into the new paddock is by the route's end.
      grid.walk_on(leg, hub, route[end], cell)
    } else {
      prove every at in start..end + 1 {
        if is_beside(route[at], cell) { can_walk(leg, hub, cell) }
      } by {
        grid.step_on(leg, hub, route[at], cell)
      }
    }
  }
}
