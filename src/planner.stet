// Chooses the boundaries. The herd takes a lane along a shortest route between the paddocks. Where
// the lane passes water, the herd gathers, and the ground behind it closes as the next leg opens.
import ./grid { Cell, is_beside, touches, trails }
import ./plan { Boundary, Plan, common_water }
import ./ranch { Ranch }
import ./refusal { Refusal, can_move }

// Without this, a lane beside a stream would have a stage for every step.
const min_steps_per_leg = 5

// Plans the move, or fails with a Refusal.
pub fn make_plan(land: Ranch) -> Plan {
  claim if succeeds { identical(result.land, land) }
  claim if fails Refusal(reason) { refusal.is_true(land, reason) }

  if refusal.find(land) is some(reason) { fail reason }
  Plan.checked(land, propose(land)) else panic("a move that isn't refused has a safe plan")
}

fn propose(land: Ranch) -> List<Boundary> {
  proved require can_move(land)

  var boundaries: List<Boundary> = [Frozen.of(land.old_paddock)]
  if common_water(land, land.old_paddock, land.new_paddock) is none {
    boundaries.append(legs(land, shortest_route(land)))
  }

  boundaries.push(Frozen.of(land.new_paddock))
  boundaries
}

// The first leg includes the old paddock, and the last one the new paddock. Each of the others
// shares a stop, and its water, with the leg on either side.
fn legs(land: Ranch, route: [Cell]) -> List<Boundary> {
  var finished = List<Boundary>(), leg = land.old_paddock, steps = 0
  for index, cell in route {
    lane = lane_at(land, cell)
    leg.extend(lane)
    steps += 1
    steps_left = route.size - index
    if min(steps, steps_left) >= min_steps_per_leg and lane.any(each => land.water.has(each)) {
      finished.push(Frozen.of(replace(edit leg, Set.of(lane))))
      steps = 0
    }
  }

  finished.push(Frozen.of(leg.union(land.new_paddock)))
  finished
}

// A walk over passable ground, from the edge of the old paddock to the edge of the new one.
spec fn is_route(land: Ranch, route: [Cell]) -> Bool {
  (every cell in route { land.walkable.has(cell) })
    and (every i in 1..route.size { is_beside(route[i - 1], route[i]) })
    and if route.size == 0 {
      any cell in land.new_paddock { touches(land.old_paddock, cell) }
    } else {
      touches(land.old_paddock, route[0]) and touches(land.new_paddock, route[route.size - 1])
    }
}

// Returns the cells between the two paddocks, in the order that the herd crosses them. There are
// none if the paddocks touch.
fn shortest_route(land: Ranch) -> List<Cell> {
  proved require can_move(land)
  claim is_route(land, result)
  claim never panics
  claim terminates

  next_step = trails(land.walkable, land.new_paddock)
  gate = next_step.keys().first_where(cell => land.old_paddock.has(cell))
    else panic("a move with no route is refused")

  var route = List<Cell>(), here = next_step[gate]
  while not land.new_paddock.has(here) {
    invariant next_step.has(here)
    invariant every cell in route { land.walkable.has(cell) }
    invariant every i in 1..route.size { is_beside(route[i - 1], route[i]) }
    invariant touches(land.old_paddock, route.first() else here)
    invariant if route.last() is some(last) { is_beside(last, here) }
    decreases grid.rank(next_step, here)

    route.push(here)
    here = next_step[here]
  }

  route
}

// The lane has a cell to spare on each side of the route, where the ground allows.
fn lane_at(land: Ranch, cell: Cell) -> List<Cell> {
  [cell] + cell.neighbors().filter(side => land.walkable.has(side))
}
