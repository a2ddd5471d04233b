// Lemmas about the legs of a move.
part of planner

// The route and the paddocks keep the limit by themselves, so none of their cells is left out.
proof fn trimming_keeps_leg(
  land: Ranch,
  route: Route,
  start: Int,
  end: Int,
  ground: Set<Cell>,
  leg: Set<Cell>,
  limit: MaxWalk,
) {
  require is_leg(land, route, start, end, ground), paddocks_keep(land, limit)
  require water_routes.is_route(land, route.cells, max_stretch_for(limit))
  require land.water.has(route.cells[start]), land.water.has(route.cells[end])
  require every cell: Cell { leg.has(cell) == is_near(ground, land.water, cell, limit) }
  require every cell in leg { ground.has(cell) }
  claim is_leg(land, route, start, end, leg)

  prove every at in start..end + 1 { leg.has(route.cells[at]) } by {
    water_routes.route_is_near_water(land, route.cells, start, end, ground, limit, at)
  }

  prove every cell: Cell {
    if is_taken_in(land, route, start, end, cell) { leg.has(cell) }
  } by {
    if start == 0 and land.old_paddock.has(cell) {
      distance.stays_near(land.old_paddock, ground, land.water, cell, limit, limit)
    } else {
      distance.stays_near(land.new_paddock, ground, land.water, cell, limit, limit)
    }
  }
}

// The cell is in a paddock that the leg takes in, or on its part of the route, or beside that.
spec fn is_attached(land: Ranch, route: Route, start: Int, end: Int, cell: Cell) -> Bool {
  is_taken_in(land, route, start, end, cell)
    or any i in max(start, 0)..min(end + 1, route.cells.size) {
      route.cells[i] == cell or is_beside(route.cells[i], cell)
    }
}

// An animal can follow the route from the leg's start, and then step aside or into a paddock.
proof fn route_joins_leg(land: Ranch, route: Route, start: Int, end: Int, leg: Set<Cell>) {
  require is_leg(land, route, start, end, leg), can_move(land)
  require joins_paddocks(land, route)
  claim every at in start..end + 1 { can_walk(leg, route.cells[start], route.cells[at]) }
  claim every cell in leg {
    if is_attached(land, route, start, end, cell) { can_walk(leg, route.cells[start], cell) }
  }

  hub = route.cells[start]
  prove every at in start..end + 1 { can_walk(leg, hub, route.cells[at]) } by {
    water_routes.part_is_a_walk(land, route.cells, leg, start, at, at - start)
  }

  prove every cell in leg {
    if is_attached(land, route, start, end, cell) { can_walk(leg, hub, cell) }
  } by {
    if start == 0 and land.old_paddock.has(cell) {
      grid.walk_into(land.old_paddock, leg, hub, cell)
    } else if end == route.cells.size - 1 and land.new_paddock.has(cell) {
      grid.walk_into(land.new_paddock, leg, route.cells[end], cell)

      // The way into the new paddock is by the route's end.
      grid.walk_on(leg, hub, route.cells[end], cell)
    } else {
      prove every at in start..end + 1 {
        if is_beside(route.cells[at], cell) { can_walk(leg, hub, cell) }
      } by {
        grid.step_on(leg, hub, route.cells[at], cell)
      }
    }
  }
}

// The route and the legs' ends are the same at both margins, so the legs compare one by one.
proof fn proposal_widens(land: Ranch, max_walk: MaxWalk?, narrow: Margin, wide: Margin) {
  require can_move(land), if max_walk is some(limit) { can_keep(land, limit) }
  require narrow <= wide
  claim if propose(land, max_walk, narrow) returns narrower
      and propose(land, max_walk, wide) returns wider {
    covers(wider, narrower)
  }

  if choose_route(land, max_walk) returns route
      and legs(land, route, max_walk, narrow) returns narrower
      and legs(land, route, max_walk, wide) returns wider {
    if leg_ends(land, route) returns ends {
      prove every i in 0..narrower.size {
        every cell in narrower[i].value { wider[i].value.has(cell) }
      } by {
        leg_widens(
          land,
          route,
          ends[i],
          ends[i + 1],
          max_walk,
          narrow,
          wide,
          narrower[i].value,
          wider[i].value,
        )
      }
    }

    prove covers(wider, narrower)
  }
}

// More ground makes no walk to water longer, and cuts no cell off from the route.
proof fn leg_widens(
  land: Ranch,
  route: Route,
  start: Int,
  end: Int,
  max_walk: MaxWalk?,
  narrow: Margin,
  wide: Margin,
  leg: Set<Cell>,
  wider: Set<Cell>,
) {
  require is_boundary(land, route, start, end, max_walk, narrow, leg), narrow <= wide
  require is_boundary(land, route, start, end, max_walk, wide, wider)
  claim every cell in leg { wider.has(cell) }

  prove every ground: Set<Cell>, kept: Set<Cell>, more_ground: Set<Cell>, more_kept: Set<Cell>, cell: Cell {
    if is_ground(land, route, start, end, narrow, ground)
        and is_trimmed(land, ground, max_walk, kept)
        and is_ground(land, route, start, end, wide, more_ground)
        and is_trimmed(land, more_ground, max_walk, more_kept)
        and can_walk(kept, route.cells[start], cell) {
      can_walk(more_kept, route.cells[start], cell)
    }
  } by {
    prove every each in ground { more_ground.has(each) }
    prove every each in kept { more_kept.has(each) } by {
      if max_walk is some(limit) {
        distance.stays_near(ground, more_ground, land.water, each, limit, limit)
      }
    }

    grid.widen(kept, more_kept, route.cells[start], cell)
  }
}
