// Lemmas about walks, and the terms that `trails` uses in its invariants.
part of grid

spec fn is_expanded(area: Set<Cell>, next_step: Map<Cell, Cell>, cell: Cell) -> Bool {
  every next: Cell {
    if area.has(next) and is_beside(cell, next) { next_step.has(next) }
  }
}

// Once every cell in the map is expanded, the trails have spread back along any walk to one.
proof fn trails_reach(area: Set<Cell>, next_step: Map<Cell, Cell>, from: Cell, to: Cell) {
  require next_step.has(to), can_walk(area, from, to)
  require every cell, _ in next_step { is_expanded(area, next_step, cell) }
  claim next_step.has(from)

  prove every walk: Walk {
    if is_walk(area, walk.cells, from, to) { next_step.has(from) }
  } by {
    prove every back in 0..walk.cells.size { next_step.has(walk.cells[walk.cells.size - 1 - back]) }
    prove next_step.has(walk.cells[walk.cells.size - 1 - (walk.cells.size - 1)])
  }
}

// The trail from any cell is a walk to the goal.
proof fn trail_is_a_walk(area: Set<Cell>, next_step: Map<Cell, Cell>, goal: Cell, cell: Cell) {
  require leads_to_goals(next_step, area, Set.of([goal])), next_step.has(cell)
  claim can_walk(area, goal, cell)
  decreases rank(next_step, cell)

  if cell == goal {
    stand_still(area, goal)
  } else {
    trail_is_a_walk(area, next_step, goal, next_step[cell])
    step_on(area, goal, next_step[cell], cell)
  }
}

proof fn walk_shows(area: Set<Cell>, walk: Walk, from: Cell, to: Cell) {
  require is_walk(area, walk.cells, from, to)
  claim can_walk(area, from, to)
}

pub proof fn stand_still(area: Set<Cell>, cell: Cell) {
  require area.has(cell)
  claim can_walk(area, cell, cell)

  walk_shows(area, Walk { cells: [cell] }, cell, cell)
}

pub proof fn step_on(area: Set<Cell>, from: Cell, via: Cell, to: Cell) {
  require can_walk(area, from, via), is_beside(via, to), area.has(to)
  claim can_walk(area, from, to)

  prove every walk: Walk {
    if is_walk(area, walk.cells, from, via) { can_walk(area, from, to) }
  } by {
    walk_shows(area, Walk { cells: walk.cells + [to] }, from, to)
  }
}

// If two cells can be reached from one place, each can be reached from the other.
proof fn walk_via(area: Set<Cell>, hub: Cell, from: Cell, to: Cell) {
  require can_walk(area, hub, from), can_walk(area, hub, to)
  claim can_walk(area, from, to)

  prove every back: Walk, out: Walk {
    if is_walk(area, back.cells, hub, from) and is_walk(area, out.cells, hub, to) {
      can_walk(area, from, to)
    }
  } by {
    walk_shows(area, Walk { cells: back.cells.reversed() + out.cells[1..] }, from, to)
  }
}

proof fn walk_back(area: Set<Cell>, from: Cell, to: Cell) {
  require can_walk(area, from, to)
  claim can_walk(area, to, from)

  stand_still(area, from)
  walk_via(area, from, to, from)
}

// One walk can follow another.
pub proof fn walk_on(area: Set<Cell>, from: Cell, via: Cell, to: Cell) {
  require can_walk(area, from, via), can_walk(area, via, to)
  claim can_walk(area, from, to)

  // Turn the first walk around, so that both start from `via`, and then join them there.
  walk_back(area, from, via)
  walk_via(area, via, from, to)
}

// A walk inside an area is also a walk inside any larger one.
pub proof fn widen(area: Set<Cell>, larger: Set<Cell>, from: Cell, to: Cell) {
  require can_walk(area, from, to), every cell in area { larger.has(cell) }
  claim can_walk(larger, from, to)
}

// A walk that starts in one piece of an area never leaves that piece.
pub proof fn stays_in_piece(
  area: Set<Cell>,
  piece: Set<Cell>,
  hub: Cell,
  cells: [Cell],
  from: Cell,
  to: Cell,
) {
  require every cell: Cell { piece.has(cell) == can_walk(area, hub, cell) }
  require piece.has(from), is_walk(area, cells, from, to)
  claim is_walk(piece, cells, from, to)

  prove every cell: Cell, next: Cell {
    if piece.has(cell) and area.has(next) and is_beside(cell, next) { piece.has(next) }
  } by {
    step_on(area, hub, cell, next)
  }
}

// The cells that can be walked to from one place are in one piece by themselves.
proof fn piece_is_whole(area: Set<Cell>, piece: Set<Cell>, hub: Cell) {
  require area.has(hub), every cell: Cell { piece.has(cell) == can_walk(area, hub, cell) }
  claim is_one_piece(piece)

  stand_still(area, hub)
  prove every walk: Walk, cell: Cell {
    if is_walk(area, walk.cells, hub, cell) { can_walk(piece, hub, cell) }
  } by {
    stays_in_piece(area, piece, hub, walk.cells, hub, cell)
  }

  gather_at(piece, hub)
}

// An animal that's next to an area in one piece can walk to any cell of it.
pub proof fn walk_into(piece: Set<Cell>, larger: Set<Cell>, from: Cell, to: Cell) {
  require is_one_piece(piece), touches(piece, from), piece.has(to)
  require larger.has(from), every cell in piece { larger.has(cell) }
  claim can_walk(larger, from, to)

  stand_still(larger, from)
  prove every near in piece {
    if near == from or is_beside(near, from) { can_walk(larger, from, to) }
  } by {
    if near != from { step_on(larger, from, from, near) }
    widen(piece, larger, near, to)
    walk_on(larger, from, near, to)
  }
}

// Two areas that are each in one piece make one piece together, if they touch.
pub proof fn join_pieces(a: Set<Cell>, b: Set<Cell>, both: Set<Cell>) {
  require is_one_piece(a), is_one_piece(b), any cell in b { touches(a, cell) }
  require every cell: Cell { both.has(cell) == (a.has(cell) or b.has(cell)) }
  claim is_one_piece(both)

  prove every hub in b {
    if touches(a, hub) { is_one_piece(both) }
  } by {
    prove every cell in both { can_walk(both, hub, cell) } by {
      if a.has(cell) { walk_into(a, both, hub, cell) } else { widen(b, both, hub, cell) }
    }

    gather_at(both, hub)
  }
}

pub proof fn gather_at(area: Set<Cell>, hub: Cell) {
  require every cell in area { can_walk(area, hub, cell) }
  claim is_one_piece(area)

  prove every from: Cell, to: Cell {
    if area.has(from) and area.has(to) { can_walk(area, from, to) }
  } by {
    walk_via(area, hub, from, to)
  }
}
