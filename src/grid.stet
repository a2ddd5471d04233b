// The cells of a map, and where an animal can walk.

// Rows and columns count from 1, as a text editor counts the map file's.
pub data Cell { row: Int, column: Int }

pub Cell is Shown {
  fn text(self) -> Text { "row {@row}, column {@column}" }
}

// No text is long enough to hold a cell beyond this, so finding its neighbors can't overflow.
pub spec fn is_on_grid(cell: Cell) -> Bool {
  1 <= cell.row <= 1 << 56 and 1 <= cell.column <= 1 << 56
}

pub fn Cell.neighbors(self) -> [Cell; 4] {
  claim every cell: Cell { result.has(cell) == is_beside(self, cell) }

  [
    Cell { ..self, row: @row - 1 },
    Cell { ..self, row: @row + 1 },
    Cell { ..self, column: @column - 1 },
    Cell { ..self, column: @column + 1 },
  ]
}

// Animals step north, south, east or west, and can't squeeze between two corners.
pub spec fn is_beside(a: Cell, b: Cell) -> Bool {
  (a.row == b.row and (a.column == b.column + 1 or b.column == a.column + 1))
    or (a.column == b.column and (a.row == b.row + 1 or b.row == a.row + 1))
}

// The cell is in the area, or one step from it.
pub spec fn touches(area: Set<Cell>, cell: Cell) -> Bool {
  any near in area { near == cell or is_beside(near, cell) }
}

pub spec data Walk { cells: List<Cell> }

pub spec fn is_walk(area: Set<Cell>, cells: [Cell], from: Cell, to: Cell) -> Bool {
  cells.size > 0
    and cells[0] == from
    and cells[cells.size - 1] == to
    and (every i in 0..cells.size { area.has(cells[i]) })
    and (every i in 1..cells.size { is_beside(cells[i - 1], cells[i]) })
}

// An animal can get from one cell to the other, a step at a time, without leaving the area.
pub spec fn can_walk(area: Set<Cell>, from: Cell, to: Cell) -> Bool {
  any walk: Walk { is_walk(area, walk.cells, from, to) }
}

// Returns every cell that an animal can walk to from `start`, without leaving the area.
pub fn reachable(area: Set<Cell>, start: Cell) -> Set<Cell> {
  require area.has(start)
  proved require every cell in area { is_on_grid(cell) }
  claim every cell: Cell { result.has(cell) == can_walk(area, start, cell) }
  claim never panics
  claim terminates

  var reached = Set<Cell>(), frontier: List<Cell> = [start]
  reached.add(start)
  proof stand_still(area, start)
  while frontier.size > 0 {
    invariant every cell in frontier { reached.has(cell) }
    invariant every cell in reached { can_walk(area, start, cell) }
    invariant every cell in reached { frontier.has(cell) or is_explored(area, reached, cell) }
    invariant every cell in reached { area.has(cell) }
    decreases area.keys().count(cell => not reached.has(cell)) + frontier.size

    spec work_left = area.keys().count(cell => not reached.has(cell)) + frontier.size
    here = frontier.pop() else panic("the frontier isn't empty")
    around = here.neighbors()
    for at, next in around {
      invariant reached.has(start) and reached.has(here)
      invariant every cell in reached { area.has(cell) }
      invariant area.keys().count(cell => not reached.has(cell)) + frontier.size < work_left
      invariant every cell in frontier { reached.has(cell) }
      invariant every cell in reached { can_walk(area, start, cell) }
      invariant every cell in reached {
        cell == here or frontier.has(cell) or is_explored(area, reached, cell)
      }

      invariant every i in 0..at {
        if area.has(around[i]) { reached.has(around[i]) }
      }

      if area.has(next) and not reached.has(next) {
        proof step_on(area, start, here, next)
        reached.add(next)
        frontier.push(next)
      }
    }
  }

  prove every cell: Cell {
    if can_walk(area, start, cell) { reached.has(cell) }
  } by {
    no_way_out(area, reached, start, cell)
  }

  reached
}

pub spec fn is_one_piece(area: Set<Cell>) -> Bool {
  every from: Cell, to: Cell {
    if area.has(from) and area.has(to) { can_walk(area, from, to) }
  }
}

// Returns two cells of the area with no walk between them, or none if it's in one piece.
pub fn find_split(area: Set<Cell>) -> (Cell, Cell)? {
  proved require every cell in area { is_on_grid(cell) }
  claim (result is none) == is_one_piece(area)
  claim if result is some((from, to)) {
    area.has(from) and area.has(to) and not can_walk(area, from, to)
  }

  if area.is_empty() { return none }
  hub = area.key_at(0)
  reached = reachable(area, hub)
  for cell in area {
    if not reached.has(cell) { return (hub, cell) }
  }

  proof gather_at(area, hub)
  none
}

// A goal stays put, and any other cell steps to a neighbor that's earlier in the map. So following
// the steps can't go around in a circle.
pub spec fn leads_to_goals(next_step: Map<Cell, Cell>, area: Set<Cell>, goals: Set<Cell>) -> Bool {
  every cell, next in next_step {
    area.has(cell)
      and next_step.has(next)
      and if goals.has(cell) {
        next == cell
      } else {
        is_beside(cell, next) and rank(next_step, next) < rank(next_step, cell)
      }
  }
}

pub spec fn rank(next_step: Map<Cell, Cell>, cell: Cell) -> Int { next_step.position(cell) else 0 }

// Maps each cell that can reach a goal inside the area to its next step toward the nearest one.
// A goal maps to itself, and nearer cells come first.
pub fn trails(area: Set<Cell>, goals: Set<Cell>) -> Map<Cell, Cell> {
  proved require every cell in area { is_on_grid(cell) }
  claim leads_to_goals(result, area, goals)
  claim every goal in goals {
    every cell: Cell {
      if can_walk(area, cell, goal) { result.has(cell) }
    }
  }

  claim never panics
  claim terminates

  var next_step = Map<Cell, Cell>(), explored = 0
  for goal in goals {
    invariant every cell, next in next_step { area.has(cell) and goals.has(cell) and next == cell }
    invariant every cell in goals {
      if area.has(cell) and not _rest.has(cell) { next_step.has(cell) }
    }

    if area.has(goal) { next_step[goal] = goal }
  }

  while explored < next_step.size {
    invariant 0 <= explored <= next_step.size
    invariant leads_to_goals(next_step, area, goals)
    invariant every goal in goals {
      if area.has(goal) { next_step.has(goal) }
    }

    invariant every i in 0..explored { is_expanded(area, next_step, next_step.key_at(i)) }
    decreases area.size - explored

    proof pigeonhole(next_step.keys(), cell => cell, area.keys())
    here = next_step.key_at(explored)
    around = here.neighbors()
    for at, cell in around {
      invariant explored < next_step.size and next_step.key_at(explored) == here
      invariant leads_to_goals(next_step, area, goals)
      invariant every goal in goals {
        if area.has(goal) { next_step.has(goal) }
      }

      invariant every i in 0..explored { is_expanded(area, next_step, next_step.key_at(i)) }
      invariant every i in 0..at {
        if area.has(around[i]) { next_step.has(around[i]) }
      }

      if area.has(cell) and not next_step.has(cell) { next_step[cell] = here }
    }

    explored += 1
  }

  prove every goal in goals {
    every cell: Cell {
      if can_walk(area, cell, goal) { next_step.has(cell) }
    }
  } by {
    trails_reach(area, next_step, cell, goal)
  }

  next_step
}

spec fn is_expanded(area: Set<Cell>, next_step: Map<Cell, Cell>, cell: Cell) -> Bool {
  every next: Cell {
    if area.has(next) and is_beside(cell, next) { next_step.has(next) }
  }
}

// Once every cell in the map is expanded, the trails have spread back along any walk to one.
proof fn trails_reach(area: Set<Cell>, next_step: Map<Cell, Cell>, from: Cell, to: Cell) {
  require next_step.has(to), can_walk(area, from, to)
  require every cell, _ in next_step { is_expanded(area, next_step, cell) }
  claim next_step.has(from)

  prove every walk: Walk {
    if is_walk(area, walk.cells, from, to) { next_step.has(from) }
  } by {
    prove every back in 0..walk.cells.size { next_step.has(walk.cells[walk.cells.size - 1 - back]) }
    prove next_step.has(walk.cells[walk.cells.size - 1 - (walk.cells.size - 1)])
  }
}

spec fn is_explored(area: Set<Cell>, reached: Set<Cell>, cell: Cell) -> Bool {
  every next: Cell {
    if area.has(next) and is_beside(cell, next) { reached.has(next) }
  }
}

proof fn walk_shows(area: Set<Cell>, walk: Walk, from: Cell, to: Cell) {
  require is_walk(area, walk.cells, from, to)
  claim can_walk(area, from, to)
}

proof fn stand_still(area: Set<Cell>, cell: Cell) {
  require area.has(cell)
  claim can_walk(area, cell, cell)

  walk_shows(area, Walk { cells: [cell] }, cell, cell)
}

proof fn step_on(area: Set<Cell>, from: Cell, via: Cell, to: Cell) {
  require can_walk(area, from, via), is_beside(via, to), area.has(to)
  claim can_walk(area, from, to)

  prove every walk: Walk {
    if is_walk(area, walk.cells, from, via) { can_walk(area, from, to) }
  } by {
    walk_shows(area, Walk { cells: walk.cells + [to] }, from, to)
  }
}

// No walk leaves a set of cells that have all been explored.
proof fn no_way_out(area: Set<Cell>, reached: Set<Cell>, from: Cell, to: Cell) {
  require reached.has(from), can_walk(area, from, to)
  require every cell in reached { is_explored(area, reached, cell) }
  claim reached.has(to)

  prove every walk: Walk {
    if is_walk(area, walk.cells, from, to) { reached.has(to) }
  } by {
    stays_inside(area, reached, walk.cells, from, to, walk.cells.size - 1)
  }
}

proof fn stays_inside(
  area: Set<Cell>,
  reached: Set<Cell>,
  cells: [Cell],
  from: Cell,
  to: Cell,
  at: Int,
) {
  require reached.has(from), is_walk(area, cells, from, to), 0 <= at < cells.size
  require every cell in reached { is_explored(area, reached, cell) }
  claim reached.has(cells[at])

  if at > 0 { stays_inside(area, reached, cells, from, to, at - 1) }
}

// If two cells can be reached from one place, each can be reached from the other.
proof fn walk_via(area: Set<Cell>, hub: Cell, from: Cell, to: Cell) {
  require can_walk(area, hub, from), can_walk(area, hub, to)
  claim can_walk(area, from, to)

  prove every back: Walk, out: Walk {
    if is_walk(area, back.cells, hub, from) and is_walk(area, out.cells, hub, to) {
      can_walk(area, from, to)
    }
  } by {
    walk_shows(area, Walk { cells: back.cells.reversed() + out.cells[1..] }, from, to)
  }
}

// One walk can follow another.
pub proof fn walk_on(area: Set<Cell>, from: Cell, via: Cell, to: Cell) {
  require can_walk(area, from, via), can_walk(area, via, to)
  claim can_walk(area, from, to)

  stand_still(area, from)

  // Turn the first walk around, so that both start from `via`.
  walk_via(area, from, via, from)

  // Then join them there.
  walk_via(area, via, from, to)
}

// A walk inside an area is also a walk inside any larger one.
pub proof fn widen(area: Set<Cell>, larger: Set<Cell>, from: Cell, to: Cell) {
  require can_walk(area, from, to), every cell in area { larger.has(cell) }
  claim can_walk(larger, from, to)
}

// An area is in one piece if it's a cell and some of its neighbors.
pub proof fn star_is_one_piece(star: Set<Cell>, hub: Cell) {
  require star.has(hub), every cell in star { cell == hub or is_beside(hub, cell) }
  claim is_one_piece(star)

  stand_still(star, hub)
  prove every cell in star { can_walk(star, hub, cell) } by {
    if cell != hub { step_on(star, hub, hub, cell) }
  }

  // Any two cells are joined by way of the hub.
  gather_at(star, hub)
}

// An area stays in one piece if it gains a cell that it touches, and some of that cell's neighbors.
pub proof fn add_star(area: Set<Cell>, hub: Cell, larger: Set<Cell>) {
  require is_one_piece(area), touches(area, hub), larger.has(hub)
  require every cell in area { larger.has(cell) }
  require every cell in larger { area.has(cell) or cell == hub or is_beside(hub, cell) }
  claim is_one_piece(larger)

  stand_still(larger, hub)
  prove every cell in larger { can_walk(larger, hub, cell) } by {
    if area.has(cell) {
      walk_into(area, larger, hub, cell)
    } else if cell != hub {
      step_on(larger, hub, hub, cell)
    }
  }

  gather_at(larger, hub)
}

// An animal that's next to an area in one piece can walk to any cell of it.
proof fn walk_into(piece: Set<Cell>, larger: Set<Cell>, from: Cell, to: Cell) {
  require is_one_piece(piece), touches(piece, from), piece.has(to)
  require larger.has(from), every cell in piece { larger.has(cell) }
  claim can_walk(larger, from, to)

  stand_still(larger, from)
  prove every near in piece {
    if near == from or is_beside(near, from) { can_walk(larger, from, to) }
  } by {
    if near != from { step_on(larger, from, from, near) }
    widen(piece, larger, near, to)
    walk_on(larger, from, near, to)
  }
}

// Two areas that are each in one piece make one piece together, if they touch.
pub proof fn join_pieces(a: Set<Cell>, b: Set<Cell>, both: Set<Cell>) {
  require is_one_piece(a), is_one_piece(b), any cell in b { touches(a, cell) }
  require every cell: Cell { both.has(cell) == (a.has(cell) or b.has(cell)) }
  claim is_one_piece(both)

  prove every hub in b {
    if touches(a, hub) { is_one_piece(both) }
  } by {
    prove every cell in both { can_walk(both, hub, cell) } by {
      if a.has(cell) { walk_into(a, both, hub, cell) } else { widen(b, both, hub, cell) }
    }

    gather_at(both, hub)
  }
}

proof fn gather_at(area: Set<Cell>, hub: Cell) {
  require every cell in area { can_walk(area, hub, cell) }
  claim is_one_piece(area)

  prove every from: Cell, to: Cell {
    if area.has(from) and area.has(to) { can_walk(area, from, to) }
  } by {
    walk_via(area, hub, from, to)
  }
}
