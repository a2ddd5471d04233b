// Chooses the boundaries. The herd takes a lane along a shortest route between the paddocks. Where
// the lane passes water, the herd gathers, and the ground behind it closes as the next leg opens.
// With a limit on the walk to water, the route goes from water to water, and the lane narrows
// where its sides would be too far from a drink.
import ./distance { near_water }
import ./grid { Cell, is_beside, touches, trails }
import ./plan { Boundary, MaxWalk, Plan, common_water, have_common_water, is_safe, is_sound }
import ./ranch { Ranch }
import ./refusal { Refusal, can_move }
import ./routes

// Without this, a lane beside a stream would have a stage for every step.
const min_steps_per_leg = 5

// Plans the move, or fails with a Refusal.
pub fn make_plan(land: Ranch, max_walk: MaxWalk? = none) -> Plan {
  claim succeeds == can_move(land)
  claim if succeeds { identical(result.land, land) }
  claim if fails Refusal(reason) { refusal.is_true(land, reason) }
  claim never panics
  claim terminates

  if refusal.find(land) is some(reason) { fail reason }
  if max_walk is some(limit) and refusal.find_far_ground(land, limit) is some(reason) {
    fail reason
  }

  Plan.checked(land, propose(land, max_walk), max_walk)
    else panic("a move that isn't refused has a safe plan")
}

fn propose(land: Ranch, max_walk: MaxWalk?) -> List<Boundary> {
  proved require can_move(land)
  claim if succeeds { is_safe(land, result) }

  var boundaries: List<Boundary> = [Frozen.of(land.old_paddock)]
  if common_water(land, land.old_paddock, land.new_paddock) is none {
    if max_walk is some(limit) {
      route = routes.shortest_within(land, limit) else fail refusal.explain_dry_route(land)
      boundaries.append(legs_within(land, route, limit))
    } else {
      boundaries.append(legs(land, shortest_route(land)))
    }
  }

  boundaries.push(Frozen.of(land.new_paddock))
  boundaries
}

// The first stage takes in the old paddock, and each one is sound and shares water with the next.
spec fn sets_out_safely(land: Ranch, stages: [Boundary]) -> Bool {
  (every i in 0..stages.size { is_sound(land, stages[i].value) })
    and (every i in 1..stages.size {
      have_common_water(land, stages[i - 1].value, stages[i].value)
    })
    and if stages.size > 0 {
      every cell in land.old_paddock { stages[0].value.has(cell) }
    }
}

// The first leg includes the old paddock, and the last one the new paddock. Each of the others
// shares a stop, and its water, with the leg on either side.
fn legs(land: Ranch, route: [Cell]) -> List<Boundary> {
  proved require can_move(land), is_route(land, route)
  claim result.size > 0 and sets_out_safely(land, result)
  claim every cell in land.new_paddock { result[result.size - 1].value.has(cell) }

  var finished = List<Boundary>(), leg = land.old_paddock, steps = 0
  for index, cell in route {
    invariant sets_out_safely(land, finished) and is_sound(land, leg)
    invariant if finished.size == 0 {
      every each in land.old_paddock { leg.has(each) }
    } else {
      have_common_water(land, finished[finished.size - 1].value, leg)
    }

    invariant if index == 0 { finished.size == 0 } else { leg.has(route[index - 1]) }

    lane = lane_at(land, cell)
    spec behind = leg
    prove touches(behind, cell)
    leg.extend(lane)
    proof grid.add_star(behind, cell, leg)
    steps += 1
    steps_left = route.size - index
    if min(steps, steps_left) >= min_steps_per_leg and lane.any(each => land.water.has(each)) {
      finished.push(Frozen.of(replace(edit leg, Set.of(lane))))
      proof grid.star_is_one_piece(leg, cell)
      steps = 0
    }
  }

  spec approach = leg
  last_leg = leg.union(land.new_paddock)
  proof grid.join_pieces(approach, land.new_paddock, last_leg)
  finished.push(Frozen.of(last_leg))
  finished
}

// Splits a route that goes from water to water. Each leg starts on the water where the last ended.
fn legs_within(land: Ranch, route: [Cell], max_walk: MaxWalk) -> List<Boundary> {
  var finished = List<Boundary>(), start = 0
  for index, cell in route {
    steps_left = route.size - 1 - index
    is_stop = min(index - start, steps_left) >= min_steps_per_leg and land.water.has(cell)
    if is_stop or steps_left == 0 {
      ground = leg_ground(land, route, start, index)
      finished.push(Frozen.of(near_water(ground, land.water, max_walk)))
      start = index
    }
  }

  finished
}

// The lane along a part of the route. The first leg takes in the old paddock, and the last the new.
fn leg_ground(land: Ranch, route: [Cell], start: Int, end: Int) -> Set<Cell> {
  var ground = if start == 0 { land.old_paddock } else { Set<Cell>() }
  for index in start..end + 1 { ground.extend(lane_at(land, route[index])) }
  if end == route.size - 1 { ground.add_all(land.new_paddock) }
  ground
}

// A walk over passable ground, from the edge of the old paddock to the edge of the new one.
spec fn is_route(land: Ranch, route: [Cell]) -> Bool {
  (every cell in route { land.walkable.has(cell) })
    and (every i in 1..route.size { is_beside(route[i - 1], route[i]) })
    and if route.size == 0 {
      any cell in land.new_paddock { touches(land.old_paddock, cell) }
    } else {
      touches(land.old_paddock, route[0]) and touches(land.new_paddock, route[route.size - 1])
    }
}

// Returns the cells between the two paddocks, in the order that the herd crosses them. There are
// none if the paddocks touch.
fn shortest_route(land: Ranch) -> List<Cell> {
  proved require can_move(land)
  claim is_route(land, result)
  claim never panics
  claim terminates

  next_step = trails(land.walkable, land.new_paddock)
  gate = next_step.keys().first_where(cell => land.old_paddock.has(cell))
    else panic("a move with no route is refused")

  var route = List<Cell>(), here = next_step[gate]
  while not land.new_paddock.has(here) {
    invariant next_step.has(here)
    invariant every cell in route { land.walkable.has(cell) }
    invariant every i in 1..route.size { is_beside(route[i - 1], route[i]) }
    invariant touches(land.old_paddock, route.first() else here)
    invariant if route.last() is some(last) { is_beside(last, here) }
    decreases grid.rank(next_step, here)

    route.push(here)
    here = next_step[here]
  }

  route
}

// The lane has a cell to spare on each side of the route, where the ground allows.
fn lane_at(land: Ranch, cell: Cell) -> List<Cell> {
  proved require land.walkable.has(cell)
  claim every each: Cell {
    result.has(each) == (land.walkable.has(each) and (each == cell or is_beside(cell, each)))
  }

  [cell] + cell.neighbors().filter(side => land.walkable.has(side))
}
