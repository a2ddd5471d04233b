// Chooses the boundaries. The herd takes a lane along a shortest route between the paddocks. Where
// the lane passes water, the herd gathers, and the ground behind it closes as the next leg opens.
// With a limit on the walk to water, the route goes from water to water, and the lane narrows
// where its sides would be too far from a drink.
part leg_boundary, planner_lemmas, route_kinds

import ./distance { is_near, is_watered, near_water }
import ./grid { Cell, can_walk, is_beside, is_one_piece, is_walk, touches, trails }
import ./lane { Margin, default_margin }
import ./plan {
  Boundary, MaxWalk, Plan, common_water, have_common_water, is_safe, is_sound, keeps_limit,
}
import ./ranch { Ranch }
import ./refusal { Refusal, applies, can_keep, can_move, paddocks_keep }
import ./water_routes { max_stretch_for }
import ./scouting

// Without this, a lane beside a stream would have a stage for every step.
const min_steps_per_leg = 5

// Plans the move, or fails with a Refusal.
pub fn make_plan(land: Ranch, max_walk: MaxWalk? = none, margin: Margin = default_margin) -> Plan {
  claim succeeds == (can_move(land) and if max_walk is some(limit) { can_keep(land, limit) })
  claim if succeeds { identical(result.land, land) and result.max_walk == max_walk }
  claim if fails Refusal(reason) { refusal.is_true(land, reason) and applies(reason, max_walk) }
  claim if succeeds {
    identical(result.boundaries, propose(land, max_walk, margin))
  }

  claim never panics
  claim terminates

  if refusal.find(land) is some(reason) { fail reason }
  if max_walk is some(limit) and refusal.find_far_ground(land, limit) is some(reason) {
    fail reason
  }

  Plan.checked(land, propose(land, max_walk, margin), max_walk)
    else panic("a move that isn't refused has a safe plan")
}

// The smallest limit that a refusal gives really works, and none below it does.
pub proof fn smallest_limit_works(land: Ranch, refused: MaxWalk, limit: MaxWalk, margin: Margin) {
  claim if make_plan(land, refused, margin) fails :far_ground(_, _, smallest) {
    (make_plan(land, limit, margin) succeeds) == (limit >= smallest)
  }

  claim if make_plan(land, refused, margin) fails :far_apart(_, smallest) {
    (make_plan(land, limit, margin) succeeds) == (limit >= smallest)
  }
}

// A wider margin refuses the same moves, has as many stages, and takes no ground out of any.
pub proof fn margin_only_widens(land: Ranch, max_walk: MaxWalk?, narrow: Margin, wide: Margin) {
  require narrow <= wide
  claim (make_plan(land, max_walk, narrow) succeeds) == (make_plan(land, max_walk, wide) succeeds)
  claim if make_plan(land, max_walk, narrow) returns narrower
      and make_plan(land, max_walk, wide) returns wider {
    covers(wider.boundaries, narrower.boundaries)
  }

  if can_move(land) and (if max_walk is some(limit) { can_keep(land, limit) }) {
    proposal_widens(land, max_walk, narrow, wide)
  }
}

spec fn covers(wider: [Boundary], stages: [Boundary]) -> Bool {
  wider.size == stages.size and every i in 0..stages.size {
    every cell in stages[i].value { wider[i].value.has(cell) }
  }
}

fn propose(land: Ranch, max_walk: MaxWalk?, margin: Margin) -> List<Boundary> {
  proved require can_move(land), if max_walk is some(limit) { paddocks_keep(land, limit) }
  claim succeeds == if max_walk is some(limit) { can_keep(land, limit) } else { true }
  claim if succeeds { is_safe(land, result) }
  claim if succeeds { keeps_limit(land, result, max_walk) }
  claim if fails Refusal(reason) { refusal.is_true(land, reason) and applies(reason, max_walk) }

  proof if max_walk is some(limit) { water_routes.stay_put(land, max_stretch_for(limit)) }
  var boundaries: List<Boundary> = [Frozen.of(land.old_paddock)]
  if common_water(land, land.old_paddock, land.new_paddock) is none {
    boundaries.append(legs(land, choose_route(land, max_walk), max_walk, margin))
  }

  boundaries.push(Frozen.of(land.new_paddock))
  boundaries
}

// The first stage takes in the old paddock, and each one is sound and shares water with the next.
spec fn sets_out_safely(land: Ranch, stages: [Boundary]) -> Bool {
  (every i in 0..stages.size { is_sound(land, stages[i].value) })
    and (every i in 1..stages.size {
      have_common_water(land, stages[i - 1].value, stages[i].value)
    })
    and if stages.size > 0 {
      every cell in land.old_paddock { stages[0].value.has(cell) }
    }
}

// The first leg includes the old paddock, and the last one the new paddock. Each of the others
// shares a stop, and its water, with the leg on either side.
fn legs(land: Ranch, route: Route, max_walk: MaxWalk?, margin: Margin) -> List<Boundary> {
  proved require can_follow(land, route, max_walk)
  claim result.size > 0 and sets_out_safely(land, result) and keeps_limit(land, result, max_walk)
  claim every cell in land.new_paddock { result[result.size - 1].value.has(cell) }
  claim leg_ends(land, route) returns _
    and are_legs(land, route, leg_ends(land, route), max_walk, margin, result)

  // With nothing between the gates, no ground opens but the paddocks'.
  claim if route.kind is :gate_to_gate and route.cells.size <= 2 {
    result.size == 1
      and every cell in result[0].value { land.old_paddock.has(cell) or land.new_paddock.has(cell) }
  }

  ends = leg_ends(land, route)
  var finished = List<Boundary>()
  for index in 1..ends.size {
    // The finished legs are safe, and the last of them has the water where the next one starts.
    invariant finished.size == index - 1
    invariant every i in 0..finished.size {
      is_boundary(land, route, ends[i], ends[i + 1], max_walk, margin, finished[i].value)
    }

    invariant sets_out_safely(land, finished) and keeps_limit(land, finished, max_walk)
    invariant if 1 < index < ends.size {
      finished[index - 2].value.has(water_at_stop(land, route, ends[index - 1]))
    }

    invariant if index == ends.size {
      every cell in land.new_paddock { finished[index - 2].value.has(cell) }
    }

    leg = leg_boundary(land, route, ends[index - 1], ends[index], max_walk, margin)
    finished.push(Frozen.of(leg))
  }

  finished
}

spec fn are_legs(
  land: Ranch,
  route: Route,
  ends: [Int],
  max_walk: MaxWalk?,
  margin: Int,
  stages: [Boundary],
) -> Bool {
  stages.size == ends.size - 1 and every i in 0..stages.size {
    is_boundary(land, route, ends[i], ends[i + 1], max_walk, margin, stages[i].value)
  }
}

// Returns the route's first position, those where one leg ends and the next starts, and its last.
fn leg_ends(land: Ranch, route: Route) -> List<Int> {
  proved require joins_paddocks(land, route)
  claim result.size >= 2 and result[0] == 0 and result[result.size - 1] == route.cells.size - 1
  claim every i in 1..result.size { 0 <= result[i - 1] <= result[i] < route.cells.size }
  claim every i in 1..result.size - 1 { is_stop(land, route, result[i]) }
  claim never panics

  last = route.cells.size - 1
  var ends: List<Int> = [0], start = 0
  for index, cell in route.cells {
    invariant ends.size > 0
      and ends[0] == 0
      and ends[ends.size - 1] == start
      and 0 <= start <= index
    invariant every i in 1..ends.size {
      0 <= ends[i - 1] <= ends[i] and is_stop(land, route, ends[i])
    }

    if min(index - start, last - index) >= min_steps_per_leg and route.can_stop_at(land, cell) {
      ends.push(index)
      start = index
    }
  }

  ends.push(last)
  ends
}

// A leg goes from the route's start or a stop, to a stop or the route's end.
spec fn is_between_stops(land: Ranch, route: Route, start: Int, end: Int) -> Bool {
  0 <= start <= end < route.cells.size
    and (start == 0 or is_stop(land, route, start))
    and (end == route.cells.size - 1 or is_stop(land, route, end))
}
