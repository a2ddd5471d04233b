// Which cells are inside the boundary of one leg of a move.
part of planner

// Leaves out the ground that's too far from water, and then any that's cut off from the route.
fn leg_boundary(
  land: Ranch,
  route: Route,
  start: Int,
  end: Int,
  max_walk: MaxWalk?,
  margin: Margin,
) -> Set<Cell> {
  proved require can_follow(land, route, max_walk)
  proved require is_between_stops(land, route, start, end)
  claim is_boundary(land, route, start, end, max_walk, margin, result)
  claim is_leg(land, route, start, end, result) and is_one_piece(result)
  claim if start > 0 { result.has(water_at_stop(land, route, start)) }
  claim if end < route.cells.size - 1 { result.has(water_at_stop(land, route, end)) }
  claim if max_walk is some(limit) { is_watered(result, land.water, limit) }

  var leg = leg_ground(land, route, start, end, margin)
  spec ground = leg
  if max_walk is some(limit) {
    leg = near_water(leg, land.water, limit)
    proof trimming_keeps_leg(land, route, start, end, ground, leg, limit)
  }

  prove is_trimmed(land, ground, max_walk, leg)
  proof route_joins_leg(land, route, start, end, leg)

  // Ground that's beside the route can't be cut off, so a narrow lane, or none, needs no search.
  if margin <= 1 or route.lane_cells(start, end).is_empty() {
    proof grid.gather_at(leg, route.cells[start])
    return leg
  }

  piece = grid.piece_with(leg, route.cells[start])
  proof if max_walk is some(limit) {
    distance.piece_is_watered(leg, piece, route.cells[start], land.water, limit)
  }

  piece
}

// The area is the leg's ground, less what's over any limit, and then less what's cut off.
spec fn is_boundary(
  land: Ranch,
  route: Route,
  start: Int,
  end: Int,
  max_walk: MaxWalk?,
  margin: Int,
  area: Set<Cell>,
) -> Bool {
  any ground: Set<Cell>, kept: Set<Cell> {
    is_ground(land, route, start, end, margin, ground)
      and is_trimmed(land, ground, max_walk, kept)
      and every cell: Cell { area.has(cell) == can_walk(kept, route.cells[start], cell) }
  }
}

spec fn is_ground(
  land: Ranch,
  route: Route,
  start: Int,
  end: Int,
  margin: Int,
  ground: Set<Cell>,
) -> Bool {
  joins_paddocks(land, route) and is_between_stops(land, route, start, end) and every cell: Cell {
    ground.has(cell)
      == (is_taken_in(land, route, start, end, cell)
        or (land.walkable.has(cell) and is_in_lane(route, start, end, margin, cell))
        or (start > 0 and cell == water_at_stop(land, route, start))
        or (end < route.cells.size - 1 and cell == water_at_stop(land, route, end)))
  }
}

spec fn is_trimmed(land: Ranch, ground: Set<Cell>, max_walk: MaxWalk?, kept: Set<Cell>) -> Bool {
  every cell: Cell {
    kept.has(cell)
      == if max_walk is some(limit) {
        is_near(ground, land.water, cell, limit)
      } else {
        ground.has(cell)
      }
  }
}

// The area has a part of the route and any paddock at its ends, and no impassable ground.
spec fn is_leg(land: Ranch, route: Route, start: Int, end: Int, area: Set<Cell>) -> Bool {
  0 <= start <= end < route.cells.size
    and (every i in start..end + 1 { area.has(route.cells[i]) })
    and (every cell: Cell {
      if is_taken_in(land, route, start, end, cell) { area.has(cell) }
    })
    and every cell in area { land.walkable.has(cell) }
}

spec fn is_taken_in(land: Ranch, route: Route, start: Int, end: Int, cell: Cell) -> Bool {
  (start == 0 and land.old_paddock.has(cell))
    or (end == route.cells.size - 1 and land.new_paddock.has(cell))
}

// The lane along a part of the route. The first leg takes in the old paddock, and the last the new.
fn leg_ground(land: Ranch, route: Route, start: Int, end: Int, margin: Margin) -> Set<Cell> {
  proved require joins_paddocks(land, route), is_between_stops(land, route, start, end)
  claim is_leg(land, route, start, end, result)
  claim is_ground(land, route, start, end, margin, result)

  var ground = if start == 0 { land.old_paddock } else { Set<Cell>() }
  ground.add_all(lane.along(land, route.lane_cells(start, end), margin))
  if start > 0 { ground.add(water_at_stop(land, route, start)) }
  if end == route.cells.size - 1 {
    ground.add_all(land.new_paddock)
  } else {
    ground.add(water_at_stop(land, route, end))
  }

  ground
}

// The two legs that meet at a stop both take in this water point, which a margin of 0 could miss.
// Water on the route comes first, since it opens no other ground.
fn water_at_stop(land: Ranch, route: Route, stop: Int) -> Cell {
  proved require joins_paddocks(land, route), is_stop(land, route, stop)
  claim land.water.has(result)
  claim if land.water.has(route.cells[stop]) {
    result == route.cells[stop]
  } else {
    is_beside(route.cells[stop], result)
  }

  claim never panics
  claim terminates

  // These are searched one after the other because joining them would allocate, and the proofs rely
  // on this call always returning.
  on_route = [route.cells[stop], route.cells[stop + 1], route.cells[stop - 1]]
  if on_route.first_where(cell => land.water.has(cell)) is some(water) { return water }
  route.cells[stop].neighbors().first_where(cell => land.water.has(cell))
    else panic("a stop is on or beside water")
}
