// The herd's route, which is of one kind without a limit and another with one. All the ways in
// which the two differ are here.
part of planner

// Either kind is a walk from a cell of the old paddock to a cell of the new one.
data Route { kind: RouteKind, cells: List<Cell> }

type RouteKind =
  // Without a limit, it's a shortest way between the paddocks. Its two ends are the gates, which
  // get no lane, and the herd can stop on or beside water.
  | gate_to_gate
  // With a limit, it starts and ends at water. All of it gets a lane, and the herd only stops on
  // water.
  | water_to_water

spec fn joins_paddocks(land: Ranch, route: Route) -> Bool {
  route.cells.size > 0
    and land.old_paddock.has(route.cells[0])
    and land.new_paddock.has(route.cells[route.cells.size - 1])
    and is_walk(land.walkable, route.cells, route.cells[0], route.cells[route.cells.size - 1])
}

// The move can be made by this route, and it keeps any limit.
spec fn can_follow(land: Ranch, route: Route, max_walk: MaxWalk?) -> Bool {
  can_move(land)
    and joins_paddocks(land, route)
    and if max_walk is some(limit) {
      route.kind is :water_to_water
        and paddocks_keep(land, limit)
        and water_routes.is_route(land, route.cells, max_stretch_for(limit))
    } else {
      route.kind is :gate_to_gate
    }
}

fn choose_route(land: Ranch, max_walk: MaxWalk?) -> Route {
  proved require can_move(land), if max_walk is some(limit) { paddocks_keep(land, limit) }
  claim succeeds == if max_walk is some(limit) { can_keep(land, limit) } else { true }
  claim if succeeds { can_follow(land, result, max_walk) }
  claim if fails Refusal(reason) { refusal.is_true(land, reason) and applies(reason, max_walk) }

  limit = max_walk else return Route { kind: :gate_to_gate, cells: shortest_crossing(land) }
  cells = scouting.shortest_within(land, limit) else fail refusal.explain_dry_route(land)
  Route { kind: :water_to_water, cells }
}

// A position partway along the route where one leg may end and the next start.
spec fn is_stop(land: Ranch, route: Route, at: Int) -> Bool {
  0 < at < route.cells.size - 1 and match route.kind {
    :gate_to_gate => touches(land.water, route.cells[at])
    :water_to_water => land.water.has(route.cells[at])
  }
}

fn Route.can_stop_at(self, land: Ranch, cell: Cell) -> Bool {
  match @kind {
    :gate_to_gate => land.water.has(cell) or cell.neighbors().any(side => land.water.has(side))
    :water_to_water => land.water.has(cell)
  }
}

// The cell is within the margin of a position from `start` to `end` that gets a lane.
spec fn is_in_lane(route: Route, start: Int, end: Int, margin: Int, cell: Cell) -> Bool {
  any at in max(start, 0)..min(end + 1, route.cells.size) {
    (route.kind is :water_to_water or 0 < at < route.cells.size - 1)
      and lane.apart(route.cells[at], cell) <= margin
  }
}

// Returns the cells from `start` to `end` that get a lane. Paddocks that touch have none between
// their gates.
fn Route.lane_cells(self, start: Int, end: Int) -> [Cell] {
  proved require 0 <= start <= end < @cells.size
  claim every margin: Int, cell: Cell {
    lane.is_in_margin(result, margin, cell) == is_in_lane(self, start, end, margin, cell)
  }

  match @kind {
    :gate_to_gate => {
      first = max(start, 1)
      @cells[first..max(first, min(end + 1, @cells.size - 1))]
    }
    :water_to_water => @cells[start..end + 1]
  }
}

// Returns a shortest walk from the old paddock to the new. It's one cell if they overlap.
fn shortest_crossing(land: Ranch) -> List<Cell> {
  proved require can_move(land)
  claim result.size > 0 and is_walk(land.walkable, result, result[0], result[result.size - 1])
  claim land.old_paddock.has(result[0]) and land.new_paddock.has(result[result.size - 1])
  claim never panics
  claim terminates

  next_step = trails(land.walkable, land.new_paddock)
  gate = next_step.keys().first_where(cell => land.old_paddock.has(cell))
    else panic("a move with no route is refused")

  var cells: List<Cell> = [gate], here = gate
  while not land.new_paddock.has(here) {
    invariant next_step.has(here) and is_walk(land.walkable, cells, gate, here)
    decreases grid.rank(next_step, here)

    here = next_step[here]
    cells.push(here)
  }

  cells
}
