// Lemmas about the lengths of walks, and the terms that `spread` uses in its invariants.
part of distance

// Each count is of a real walk, the goals have 0, and nearer cells come first.
spec fn is_spreading(area: Set<Cell>, goals: Set<Cell>, steps: Map<Cell, Int>) -> Bool {
  (every cell, count in steps {
    area.has(cell) and 0 <= count < steps.size and is_near(area, goals, cell, count)
  })
    and (every cell in area {
      if goals.has(cell) { steps.get(cell) == 0 }
    })
    and every j in 0..steps.size {
      every i in 0..j { steps.value_at(i) <= steps.value_at(j) }
    }
}

spec fn is_spread(area: Set<Cell>, steps: Map<Cell, Int>, cell: Cell) -> Bool {
  steps.has(cell) and every next: Cell {
    if area.has(next) and is_beside(cell, next) {
      steps.has(next) and steps[next] <= steps[cell] + 1
    }
  }
}

// The counts have spread from every cell, or from every one that's nearer than `until`.
spec fn has_spread(area: Set<Cell>, steps: Map<Cell, Int>, until: Cell?) -> Bool {
  every cell, count in steps {
    is_spread(area, steps, cell) or is_reached(steps, until, count)
  }
}

spec fn is_reached(steps: Map<Cell, Int>, target: Cell?, count: Int) -> Bool {
  target is some(cell) and steps.has(cell) and steps[cell] <= count
}

// Each cell is a goal, or has a neighbor that's a step nearer.
spec fn leads_down(goals: Set<Cell>, steps: Map<Cell, Int>) -> Bool {
  every cell, count in steps {
    goals.has(cell) or any next: Cell { is_beside(cell, next) and steps.get(next) == count - 1 }
  }
}

// Once the counts have spread from every cell, they've gone back along any walk to a goal.
proof fn no_shorter_walks(area: Set<Cell>, goals: Set<Cell>, steps: Map<Cell, Int>) {
  require every cell in area {
    if goals.has(cell) { steps.get(cell) == 0 }
  }

  require has_spread(area, steps, none)
  claim every cell: Cell, count: Int {
    if is_near(area, goals, cell, count) { steps.has(cell) and steps[cell] <= count }
  }

  claim every cell: Cell, goal: Cell {
    if goals.has(goal) and can_walk(area, cell, goal) { steps.has(cell) }
  }

  prove every walk: Walk, from: Cell, to: Cell {
    if goals.has(to) and is_walk(area, walk.cells, from, to) {
      steps.has(from) and steps[from] < walk.cells.size
    }
  } by {
    spreads_along(area, steps, none, walk.cells, from, to, 0)
  }
}

proof fn spreads_along(
  area: Set<Cell>,
  steps: Map<Cell, Int>,
  until: Cell?,
  cells: [Cell],
  from: Cell,
  to: Cell,
  at: Int,
) {
  require is_walk(area, cells, from, to), steps.get(to) == 0, 0 <= at < cells.size
  require has_spread(area, steps, until)

  spec left = cells.size - 1 - at
  claim is_reached(steps, cells[at], left) or is_reached(steps, until, left)

  decreases cells.size - at

  if at + 1 < cells.size { spreads_along(area, steps, until, cells, from, to, at + 1) }
}

// Any part of a walk is a walk.
pub proof fn cut_out_walk(
  area: Set<Cell>,
  cells: [Cell],
  from: Cell,
  to: Cell,
  start: Int,
  end: Int,
) {
  require is_walk(area, cells, from, to), 0 <= start <= end < cells.size
  claim is_within(area, cells[start], cells[end], end - start)

  walk_shows(area, Walk { cells: cells[start..end + 1] }, cells[start], cells[end], end - start)
}

pub proof fn walk_shows(area: Set<Cell>, walk: Walk, from: Cell, to: Cell, steps: Int) {
  require is_walk(area, walk.cells, from, to), walk.cells.size - 1 <= steps
  claim is_within(area, from, to, steps)
}

pub proof fn take_no_steps(area: Set<Cell>, cell: Cell) {
  require area.has(cell)
  claim is_within(area, cell, cell, 0)

  walk_shows(area, Walk { cells: [cell] }, cell, cell, 0)
}

pub proof fn at_goal(area: Set<Cell>, goals: Set<Cell>, cell: Cell) {
  require area.has(cell), goals.has(cell)
  claim is_near(area, goals, cell, 0)

  take_no_steps(area, cell)
}

proof fn step_back(area: Set<Cell>, goals: Set<Cell>, from: Cell, via: Cell, steps: Int) {
  require area.has(from), is_beside(from, via), is_near(area, goals, via, steps)
  claim is_near(area, goals, from, steps + 1)

  prove every goal: Cell {
    if is_within(area, via, goal, steps) { is_within(area, from, goal, steps + 1) }
  } by {
    step_first(area, from, via, goal, steps)
  }
}

pub proof fn step_first(area: Set<Cell>, from: Cell, via: Cell, to: Cell, steps: Int) {
  require area.has(from), is_beside(from, via), is_within(area, via, to, steps)
  claim is_within(area, from, to, steps + 1)

  prove every walk: Walk {
    if is_walk(area, walk.cells, via, to) and walk.cells.size - 1 <= steps {
      is_within(area, from, to, steps + 1)
    }
  } by {
    walk_shows(area, Walk { cells: [from] + walk.cells }, from, to, steps + 1)
  }
}

pub proof fn turn_around(area: Set<Cell>, from: Cell, to: Cell, steps: Int) {
  require is_within(area, from, to, steps)
  claim is_within(area, to, from, steps)

  prove every walk: Walk {
    if is_walk(area, walk.cells, from, to) and walk.cells.size - 1 <= steps {
      is_within(area, to, from, steps)
    }
  } by {
    walk_shows(area, Walk { cells: walk.cells.reversed() }, to, from, steps)
  }
}

pub proof fn add_walks(area: Set<Cell>, from: Cell, via: Cell, to: Cell, first: Int, second: Int) {
  require is_within(area, from, via, first), is_within(area, via, to, second)
  claim is_within(area, from, to, first + second)

  prove every a: Walk, b: Walk {
    if is_walk(area, a.cells, from, via)
        and a.cells.size - 1 <= first
        and is_walk(area, b.cells, via, to)
        and b.cells.size - 1 <= second {
      is_within(area, from, to, first + second)
    }
  } by {
    walk_shows(area, Walk { cells: a.cells + b.cells[1..] }, from, to, first + second)
  }
}

// No walk is longer in a larger area, or over a limit that's looser.
pub proof fn stays_near(
  area: Set<Cell>,
  larger: Set<Cell>,
  goals: Set<Cell>,
  cell: Cell,
  steps: Int,
  more: Int,
) {
  require is_near(area, goals, cell, steps), steps <= more, every each in area { larger.has(each) }
  claim is_near(larger, goals, cell, more)

  prove every walk: Walk, goal: Cell {
    if is_walk(area, walk.cells, cell, goal) and walk.cells.size - 1 <= steps {
      is_within(larger, cell, goal, more)
    }
  }
}

pub proof fn same_ground(area: Set<Cell>, same: Set<Cell>, water: Set<Cell>, limit: Int) {
  require area == same, is_watered(area, water, limit)
  claim is_watered(same, water, limit)

  prove every cell in same { is_near(same, water, cell, limit) } by {
    stays_near(area, same, water, cell, limit, limit)
  }
}

// Each cell on the way to water is nearer than the one before, so none of them is left out.
proof fn trimming_keeps_walks(area: Set<Cell>, near: Set<Cell>, water: Set<Cell>, limit: Int) {
  require every cell: Cell { near.has(cell) == is_near(area, water, cell, limit) }
  claim is_watered(near, water, limit)

  prove every walk: Walk, from: Cell, to: Cell {
    if water.has(to) and is_walk(area, walk.cells, from, to) and walk.cells.size - 1 <= limit {
      is_within(near, from, to, limit)
    }
  } by {
    prove every i in 0..walk.cells.size { near.has(walk.cells[i]) } by {
      cut_out_walk(area, walk.cells, from, to, i, walk.cells.size - 1)
    }
  }
}

// An animal's walk to water is all in its own piece of the area, so it doesn't need the others.
pub proof fn piece_is_watered(
  area: Set<Cell>,
  piece: Set<Cell>,
  hub: Cell,
  water: Set<Cell>,
  limit: Int,
) {
  require every cell: Cell { piece.has(cell) == can_walk(area, hub, cell) }
  require is_watered(area, water, limit), every cell in piece { area.has(cell) }
  claim is_watered(piece, water, limit)

  prove every walk: Walk, from: Cell, to: Cell {
    if piece.has(from) and is_walk(area, walk.cells, from, to) and walk.cells.size - 1 <= limit {
      is_within(piece, from, to, limit)
    }
  } by {
    grid.stays_in_piece(area, piece, hub, walk.cells, from, to)
  }
}
