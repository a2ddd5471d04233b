// Chooses the boundaries. The herd takes a lane along a shortest route between the paddocks. Where
// the lane passes water, the herd gathers, and the ground behind it closes as the next leg opens.
// With a limit on the walk to water, the route goes from water to water, and the lane narrows
// where its sides would be too far from a drink.
part leg_boundary, planner_lemmas

import ./distance { is_near, is_watered, near_water }
import ./grid { Cell, can_walk, is_beside, is_one_piece, touches, trails }
import ./lane { Margin, default_margin }
import ./plan {
  Boundary, MaxWalk, Plan, common_water, have_common_water, is_safe, is_sound, keeps_limit,
}
import ./ranch { Ranch }
import ./refusal { Refusal, applies, can_keep, can_move, paddocks_keep }
import ./routes { max_stretch_for }
import ./scouting

// Without this, a lane beside a stream would have a stage for every step.
const min_steps_per_leg = 5

// Plans the move, or fails with a Refusal.
pub fn make_plan(land: Ranch, max_walk: MaxWalk? = none, margin: Margin = default_margin) -> Plan {
  claim succeeds == (can_move(land) and if max_walk is some(limit) { can_keep(land, limit) })
  claim if succeeds { identical(result.land, land) and result.max_walk == max_walk }
  claim if fails Refusal(reason) { refusal.is_true(land, reason) and applies(reason, max_walk) }
  claim if succeeds {
    identical(result.boundaries, propose(land, max_walk, margin))
  }

  claim never panics
  claim terminates

  if refusal.find(land) is some(reason) { fail reason }
  if max_walk is some(limit) and refusal.find_far_ground(land, limit) is some(reason) {
    fail reason
  }

  Plan.checked(land, propose(land, max_walk, margin), max_walk)
    else panic("a move that isn't refused has a safe plan")
}

// The smallest limit that a refusal gives really works, and none below it does.
pub proof fn smallest_limit_works(land: Ranch, refused: MaxWalk, limit: MaxWalk, margin: Margin) {
  claim if make_plan(land, refused, margin) fails :far_ground(_, _, smallest) {
    (make_plan(land, limit, margin) succeeds) == (limit >= smallest)
  }

  claim if make_plan(land, refused, margin) fails :far_apart(_, smallest) {
    (make_plan(land, limit, margin) succeeds) == (limit >= smallest)
  }
}

// A wider margin refuses the same moves, has as many stages, and takes no ground out of any.
pub proof fn margin_only_widens(land: Ranch, max_walk: MaxWalk?, narrow: Margin, wide: Margin) {
  require narrow <= wide
  claim (make_plan(land, max_walk, narrow) succeeds) == (make_plan(land, max_walk, wide) succeeds)
  claim if make_plan(land, max_walk, narrow) returns narrower
      and make_plan(land, max_walk, wide) returns wider {
    covers(wider.boundaries, narrower.boundaries)
  }

  if can_move(land) and (if max_walk is some(limit) { can_keep(land, limit) }) {
    proposal_widens(land, max_walk, narrow, wide)
  }
}

spec fn covers(wider: [Boundary], stages: [Boundary]) -> Bool {
  wider.size == stages.size and every i in 0..stages.size {
    every cell in stages[i].value { wider[i].value.has(cell) }
  }
}

fn propose(land: Ranch, max_walk: MaxWalk?, margin: Margin) -> List<Boundary> {
  proved require can_move(land), if max_walk is some(limit) { paddocks_keep(land, limit) }
  claim succeeds == if max_walk is some(limit) { can_keep(land, limit) } else { true }
  claim if succeeds { is_safe(land, result) }
  claim if succeeds { keeps_limit(land, result, max_walk) }
  claim if fails Refusal(reason) { refusal.is_true(land, reason) and applies(reason, max_walk) }

  proof if max_walk is some(limit) { routes.stay_put(land, max_stretch_for(limit)) }
  var boundaries: List<Boundary> = [Frozen.of(land.old_paddock)]
  if common_water(land, land.old_paddock, land.new_paddock) is none {
    boundaries.append(legs(land, choose_route(land, max_walk), max_walk, margin))
  }

  boundaries.push(Frozen.of(land.new_paddock))
  boundaries
}

fn choose_route(land: Ranch, max_walk: MaxWalk?) -> List<Cell> {
  proved require can_move(land), if max_walk is some(limit) { paddocks_keep(land, limit) }
  claim succeeds == if max_walk is some(limit) { can_keep(land, limit) } else { true }
  claim if succeeds { can_follow(land, result, max_walk) }
  claim if fails Refusal(reason) { refusal.is_true(land, reason) and applies(reason, max_walk) }

  limit = max_walk else return shortest_route(land)
  scouting.shortest_within(land, limit) else fail refusal.explain_dry_route(land)
}

// The move can be made by this route, and it keeps any limit.
spec fn can_follow(land: Ranch, route: [Cell], max_walk: MaxWalk?) -> Bool {
  can_move(land)
    and is_route(land, route)
    and if max_walk is some(limit) {
      paddocks_keep(land, limit) and routes.is_route(land, route, max_stretch_for(limit))
    }
}

// The first stage takes in the old paddock, and each one is sound and shares water with the next.
spec fn sets_out_safely(land: Ranch, stages: [Boundary]) -> Bool {
  (every i in 0..stages.size { is_sound(land, stages[i].value) })
    and (every i in 1..stages.size {
      have_common_water(land, stages[i - 1].value, stages[i].value)
    })
    and if stages.size > 0 {
      every cell in land.old_paddock { stages[0].value.has(cell) }
    }
}

// The first leg includes the old paddock, and the last one the new paddock. Each of the others
// shares a stop, and its water, with the leg on either side.
fn legs(land: Ranch, route: [Cell], max_walk: MaxWalk?, margin: Margin) -> List<Boundary> {
  proved require can_follow(land, route, max_walk)
  claim result.size > 0 and sets_out_safely(land, result) and keeps_limit(land, result, max_walk)
  claim every cell in land.new_paddock { result[result.size - 1].value.has(cell) }
  claim if route.size > 0 {
    are_legs(land, route, leg_ends(land, route, max_walk), max_walk, margin, result)
  } else {
    result.size == 1
      and every cell in result[0].value { land.old_paddock.has(cell) or land.new_paddock.has(cell) }
  }

  if route.is_empty() {
    both = land.old_paddock.union(land.new_paddock)
    proof grid.join_pieces(land.old_paddock, land.new_paddock, both)
    return [Frozen.of(both)]
  }

  ends = leg_ends(land, route, max_walk)
  var finished = List<Boundary>()
  for index in 1..ends.size {
    // The finished legs are safe, and the last of them has the water where the next one starts.
    invariant finished.size == index - 1
    invariant every i in 0..finished.size {
      is_boundary(land, route, ends[i], ends[i + 1], max_walk, margin, finished[i].value)
    }

    invariant sets_out_safely(land, finished) and keeps_limit(land, finished, max_walk)
    invariant if 1 < index < ends.size {
      finished[index - 2].value.has(water_at_stop(land, route, ends[index - 1]))
    }

    invariant if index == ends.size {
      every cell in land.new_paddock { finished[index - 2].value.has(cell) }
    }

    leg = leg_boundary(land, route, ends[index - 1], ends[index], max_walk, margin)
    finished.push(Frozen.of(leg))
  }

  finished
}

spec fn are_legs(
  land: Ranch,
  route: [Cell],
  ends: [Int],
  max_walk: MaxWalk?,
  margin: Int,
  stages: [Boundary],
) -> Bool {
  stages.size == ends.size - 1 and every i in 0..stages.size {
    is_boundary(land, route, ends[i], ends[i + 1], max_walk, margin, stages[i].value)
  }
}

// Returns the route's first position, those where one leg ends and the next starts, and its last.
fn leg_ends(land: Ranch, route: [Cell], max_walk: MaxWalk?) -> List<Int> {
  proved require route.size > 0, every cell in route { land.walkable.has(cell) }
  claim result.size >= 2 and result[0] == 0 and result[result.size - 1] == route.size - 1
  claim every i in 1..result.size { 0 <= result[i - 1] <= result[i] < route.size }
  claim every i in 1..result.size - 1 { is_stop(land, route, result[i], max_walk) }
  claim never panics

  // Without a limit the route lies between the paddocks, so the herd steps onto it and off it.
  gate_steps = if max_walk is none { 1 } else { 0 }
  var ends: List<Int> = [0], start = -gate_steps
  for index, cell in route {
    invariant ends.size > 0
      and ends[0] == 0
      and 0 <= ends[ends.size - 1] <= index
      and -1 <= start <= index
    invariant every i in 1..ends.size {
      0 <= ends[i - 1] <= ends[i] and is_stop(land, route, ends[i], max_walk)
    }

    steps_left = route.size - 1 - index + gate_steps
    if min(index - start, steps_left) >= min_steps_per_leg and can_stop(land, cell, max_walk) {
      ends.push(index)
      start = index
    }
  }

  ends.push(route.size - 1)
  ends
}

// The herd can stop at water, or beside it if there's no limit.
fn can_stop(land: Ranch, cell: Cell, max_walk: MaxWalk?) -> Bool {
  land.water.has(cell) or (max_walk is none and cell.neighbors().any(side => land.water.has(side)))
}

// A position partway along the route that's on water, or beside it if there's no limit.
spec fn is_stop(land: Ranch, route: [Cell], at: Int, max_walk: MaxWalk?) -> Bool {
  0 < at < route.size - 1
    and touches(land.water, route[at])
    and (max_walk is none or land.water.has(route[at]))
}

// A leg goes from the route's start or a stop, to a stop or the route's end.
spec fn is_between_stops(
  land: Ranch,
  route: [Cell],
  start: Int,
  end: Int,
  max_walk: MaxWalk?,
) -> Bool {
  0 <= start <= end < route.size
    and (start == 0 or is_stop(land, route, start, max_walk))
    and (end == route.size - 1 or is_stop(land, route, end, max_walk))
}

// A walk over passable ground, from the edge of the old paddock to the edge of the new one.
spec fn is_route(land: Ranch, route: [Cell]) -> Bool {
  (every cell in route { land.walkable.has(cell) })
    and (every i in 1..route.size { is_beside(route[i - 1], route[i]) })
    and if route.size == 0 {
      any cell in land.new_paddock { touches(land.old_paddock, cell) }
    } else {
      touches(land.old_paddock, route[0]) and touches(land.new_paddock, route[route.size - 1])
    }
}

// Returns the cells between the two paddocks, in the order that the herd crosses them. There are
// none if the paddocks touch.
fn shortest_route(land: Ranch) -> List<Cell> {
  proved require can_move(land)
  claim is_route(land, result)
  claim never panics
  claim terminates

  next_step = trails(land.walkable, land.new_paddock)
  gate = next_step.keys().first_where(cell => land.old_paddock.has(cell))
    else panic("a move with no route is refused")

  var route = List<Cell>(), here = next_step[gate]
  while not land.new_paddock.has(here) {
    invariant next_step.has(here)
    invariant every cell in route { land.walkable.has(cell) }
    invariant every i in 1..route.size { is_beside(route[i - 1], route[i]) }
    invariant touches(land.old_paddock, route.first() else here)
    invariant if route.last() is some(last) { is_beside(last, here) }
    decreases grid.rank(next_step, here)

    route.push(here)
    here = next_step[here]
  }

  route
}
