// Chooses the boundaries. The herd takes a lane along a shortest route between the paddocks. Where
// the lane passes water, the herd gathers, and the ground behind it closes as the next leg opens.
import ./grid { Cell, trails }
import ./plan { Boundary, Plan, common_water }
import ./ranch { Ranch }
import ./refusal { Refusal }

// Without this, a lane beside a stream would have a stage for every step.
const min_steps_per_leg = 5

// Plans the move, or fails with a Refusal.
pub fn make_plan(land: Ranch) -> Plan {
  claim if succeeds { identical(result.land, land) }
  claim if fails Refusal(reason) { refusal.is_true(land, reason) }

  if refusal.find(land) is some(reason) { fail reason }
  Plan.checked(land, propose(land)) else panic("a move that isn't refused has a safe plan")
}

fn propose(land: Ranch) -> List<Boundary> {
  var boundaries: List<Boundary> = [Frozen.of(land.old_paddock)]
  if common_water(land, land.old_paddock, land.new_paddock) is none {
    boundaries.append(legs(land, shortest_route(land)))
  }

  boundaries.push(Frozen.of(land.new_paddock))
  boundaries
}

// The first leg includes the old paddock, and the last one the new paddock. Each of the others
// shares a stop, and its water, with the leg on either side.
fn legs(land: Ranch, route: [Cell]) -> List<Boundary> {
  var finished = List<Boundary>(), leg = land.old_paddock, steps = 0
  for index, cell in route {
    lane = lane_at(land, cell)
    leg.extend(lane)
    steps += 1
    steps_left = route.size - index
    if min(steps, steps_left) >= min_steps_per_leg and lane.any(each => land.water.has(each)) {
      finished.push(Frozen.of(replace(edit leg, Set.of(lane))))
      steps = 0
    }
  }

  finished.push(Frozen.of(leg.union(land.new_paddock)))
  finished
}

// Returns the cells between the two paddocks, in the order that the herd crosses them. There are
// none if the paddocks touch.
fn shortest_route(land: Ranch) -> List<Cell> {
  next_step = trails(land.walkable, land.new_paddock)
  gate = next_step.keys().first_where(cell => land.old_paddock.has(cell))
    else panic("a move with no route is refused")

  var route = List<Cell>(), here = next_step[gate]
  while not land.new_paddock.has(here) {
    route.push(here)
    here = next_step[here]
  }

  route
}

// The lane has a cell to spare on each side of the route, where the ground allows.
fn lane_at(land: Ranch, cell: Cell) -> List<Cell> {
  [cell] + cell.neighbors().filter(side => land.walkable.has(side))
}
