// The cells of a map, and where an animal can walk.
part grid_lemmas

// Rows and columns count from 1, as a text editor counts the map file's.
pub data Cell { row: Int, column: Int }

pub Cell is Shown {
  fn text(self) -> Text { "row {@row}, column {@column}" }
}

// No text is long enough to hold a cell beyond this, so finding its neighbors can't overflow.
pub spec fn is_on_grid(cell: Cell) -> Bool {
  1 <= cell.row <= 1 << 56 and 1 <= cell.column <= 1 << 56
}

pub fn Cell.neighbors(self) -> [Cell; 4] {
  claim every cell: Cell { result.has(cell) == is_beside(self, cell) }

  [
    Cell { ..self, row: @row - 1 },
    Cell { ..self, row: @row + 1 },
    Cell { ..self, column: @column - 1 },
    Cell { ..self, column: @column + 1 },
  ]
}

// Animals step north, south, east or west, and can't squeeze between two corners.
pub spec fn is_beside(a: Cell, b: Cell) -> Bool {
  (a.row == b.row and (a.column == b.column + 1 or b.column == a.column + 1))
    or (a.column == b.column and (a.row == b.row + 1 or b.row == a.row + 1))
}

// The cell is in the area, or one step from it.
pub spec fn touches(area: Set<Cell>, cell: Cell) -> Bool {
  any near in area { near == cell or is_beside(near, cell) }
}

pub spec data Walk { cells: List<Cell> }

pub spec fn is_walk(area: Set<Cell>, cells: [Cell], from: Cell, to: Cell) -> Bool {
  cells.size > 0
    and cells[0] == from
    and cells[cells.size - 1] == to
    and (every i in 0..cells.size { area.has(cells[i]) })
    and (every i in 1..cells.size { is_beside(cells[i - 1], cells[i]) })
}

// An animal can get from one cell to the other, a step at a time, without leaving the area.
pub spec fn can_walk(area: Set<Cell>, from: Cell, to: Cell) -> Bool {
  any walk: Walk { is_walk(area, walk.cells, from, to) }
}

// Returns a map whose keys are the cells that an animal can walk to from `start`, inside the area.
// Making a Set of them would hash each cell again.
pub fn reachable(area: Set<Cell>, start: Cell) -> Map<Cell, Cell> {
  require area.has(start)
  proved require every cell in area { is_on_grid(cell) }
  claim every cell: Cell { result.has(cell) == can_walk(area, start, cell) }
  claim never panics
  claim terminates

  next_step = trails(area, Set.of([start]))
  prove every cell: Cell { next_step.has(cell) == can_walk(area, start, cell) } by {
    if next_step.has(cell) { trail_is_a_walk(area, next_step, start, cell) }
    if can_walk(area, start, cell) { walk_back(area, start, cell) }
  }

  next_step
}

pub spec fn is_one_piece(area: Set<Cell>) -> Bool {
  every from: Cell, to: Cell {
    if area.has(from) and area.has(to) { can_walk(area, from, to) }
  }
}

// Leaves out the cells that can't be walked to from `hub`, and keeps the others in their order.
pub fn piece_with(area: Set<Cell>, hub: Cell) -> Set<Cell> {
  proved require area.has(hub), every cell in area { is_on_grid(cell) }
  claim every cell: Cell { result.has(cell) == can_walk(area, hub, cell) }
  claim is_one_piece(result) and every cell in result { area.has(cell) }

  reached = reachable(area, hub)
  piece = area.filter(cell => reached.has(cell))
  proof piece_is_whole(area, piece, hub)
  piece
}

// Returns two cells of the area with no walk between them, or none if it's in one piece.
pub fn find_split(area: Set<Cell>) -> (Cell, Cell)? {
  proved require every cell in area { is_on_grid(cell) }
  claim (result is none) == is_one_piece(area)
  claim if result is some((from, to)) {
    area.has(from) and area.has(to) and not can_walk(area, from, to)
  }

  if area.is_empty() { return none }
  hub = area.key_at(0)
  reached = reachable(area, hub)
  for cell in area {
    if not reached.has(cell) { return (hub, cell) }
  }

  proof gather_at(area, hub)
  none
}

// A goal stays put, and any other cell steps to a neighbor that's earlier in the map. So following
// the steps can't go around in a circle.
pub spec fn leads_to_goals(next_step: Map<Cell, Cell>, area: Set<Cell>, goals: Set<Cell>) -> Bool {
  every cell, next in next_step {
    area.has(cell)
      and next_step.has(next)
      and if goals.has(cell) {
        next == cell
      } else {
        is_beside(cell, next) and rank(next_step, next) < rank(next_step, cell)
      }
  }
}

pub spec fn rank(next_step: Map<Cell, Cell>, cell: Cell) -> Int { next_step.position(cell) else 0 }

// Maps each cell that can reach a goal inside the area to its next step toward the nearest one.
// A goal maps to itself, and nearer cells come first.
//
// This flood remembers the way, where `spread` in distance.stet remembers the distance. A route and
// an animal's cue each need a next step, and finding that from distances would take four lookups
// for each one. It also starts from the goals in their own order, which decides between tied
// routes.
pub fn trails(area: Set<Cell>, goals: Set<Cell>) -> Map<Cell, Cell> {
  proved require every cell in area { is_on_grid(cell) }
  claim leads_to_goals(result, area, goals)
  claim every goal in goals {
    every cell: Cell {
      if can_walk(area, cell, goal) { result.has(cell) }
    }
  }

  claim never panics
  claim terminates

  var next_step = Map<Cell, Cell>(), explored = 0
  for goal in goals {
    invariant every cell, next in next_step { area.has(cell) and goals.has(cell) and next == cell }
    invariant every cell in goals {
      if area.has(cell) and not _rest.has(cell) { next_step.has(cell) }
    }

    if area.has(goal) { next_step[goal] = goal }
  }

  while explored < next_step.size {
    invariant 0 <= explored <= next_step.size
    invariant leads_to_goals(next_step, area, goals)
    invariant every goal in goals {
      if area.has(goal) { next_step.has(goal) }
    }

    invariant every i in 0..explored { is_expanded(area, next_step, next_step.key_at(i)) }
    decreases area.size - explored

    proof pigeonhole(next_step.keys(), cell => cell, area.keys())
    here = next_step.key_at(explored)
    around = here.neighbors()
    for at, cell in around {
      invariant explored < next_step.size and next_step.key_at(explored) == here
      invariant leads_to_goals(next_step, area, goals)
      invariant every goal in goals {
        if area.has(goal) { next_step.has(goal) }
      }

      invariant every i in 0..explored { is_expanded(area, next_step, next_step.key_at(i)) }
      invariant every i in 0..at {
        if area.has(around[i]) { next_step.has(around[i]) }
      }

      if not next_step.has(cell) and area.has(cell) { next_step[cell] = here }
    }

    explored += 1
  }

  prove every goal in goals {
    every cell: Cell {
      if can_walk(area, cell, goal) { next_step.has(cell) }
    }
  } by {
    trails_reach(area, next_step, cell, goal)
  }

  next_step
}
