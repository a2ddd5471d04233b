// How many steps an animal has to take to get somewhere.
part distance_lemmas

import ./grid { Cell, Walk, can_walk, is_beside, is_on_grid, is_one_piece, is_walk }

// An animal can get from one cell to the other in at most this many steps, inside the area.
pub spec fn is_within(area: Set<Cell>, from: Cell, to: Cell, steps: Int) -> Bool {
  any walk: Walk {
    is_walk(area, walk.cells, from, to) and walk.cells.size - 1 <= steps
  }
}

pub spec fn is_near(area: Set<Cell>, goals: Set<Cell>, cell: Cell, steps: Int) -> Bool {
  any goal: Cell { goals.has(goal) and is_within(area, cell, goal, steps) }
}

// No cell of the area has a walk to water that's over the limit.
pub spec fn is_watered(area: Set<Cell>, water: Set<Cell>, max_walk: Int) -> Bool {
  every cell in area { is_near(area, water, cell, max_walk) }
}

// Maps each cell that can reach a goal inside the area to the fewest steps that it takes.
pub fn steps_to(area: Set<Cell>, goals: Set<Cell>) -> Map<Cell, Int> {
  proved require every cell in area { is_on_grid(cell) }
  claim every cell, count in result {
    area.has(cell) and 0 <= count < result.size and is_near(area, goals, cell, count)
  }

  claim every cell: Cell, count: Int {
    if is_near(area, goals, cell, count) { result.has(cell) and result[cell] <= count }
  }

  claim every cell: Cell, goal: Cell {
    if goals.has(goal) and can_walk(area, cell, goal) { result.has(cell) }
  }

  claim every cell, count in result {
    (count == 0) == goals.has(cell) and is_spread(area, result, cell)
  }

  claim never panics
  claim terminates

  var steps = Map<Cell, Int>()

  // This doesn't loop over the goals, since a stage has little of a large map's water.
  for cell in area {
    if goals.has(cell) { steps[cell] = 0 }
  }

  spread(area, goals, edit steps, none)
  proof no_shorter_walks(area, goals, steps)
  steps
}

// Returns a walk with the fewest steps, both ends included. It only looks at the ground that's
// about as near as the other end, so a short walk is cheap however large the area is.
pub fn shortest_walk(area: Set<Cell>, from: Cell, to: Cell) -> List<Cell> {
  proved require can_walk(area, from, to), every cell in area { is_on_grid(cell) }
  claim is_walk(area, result, from, to)
  claim every count: Int {
    if is_within(area, from, to, count) { result.size - 1 <= count }
  }

  claim never panics
  claim terminates

  var steps = Map<Cell, Int>()
  steps[to] = 0
  spread(area, Set.of([to]), edit steps, from)
  prove every other: Walk {
    if is_walk(area, other.cells, from, to) { steps.has(from) and steps[from] < other.cells.size }
  } by {
    spreads_along(area, steps, from, other.cells, from, to, 0)
  }

  var walk: List<Cell> = [from], here = from
  while here != to {
    invariant is_walk(area, walk, from, here)
    invariant steps.has(here) and walk.size - 1 + steps[here] == steps[from]
    decreases steps[here]

    one_fewer = steps[here] - 1
    here = here.neighbors().first_where(next => steps.get(next) == one_fewer)
      else panic("each count has spread from a neighbor")
    walk.push(here)
  }

  walk
}

// Counts the steps outward from the goals, which are all that `steps` has at first. It covers all
// the ground that it can, or stops when it gets to `until`.
//
// This flood remembers the distance, where `trails` in grid.stet remembers the way. Limits are
// about distances, and counting those along trails would take another pass over the whole area.
// Only this flood can stop early, and only its counts are proved to be the fewest.
fn spread(area: Set<Cell>, goals: Set<Cell>, edit steps: Map<Cell, Int>, until: Cell?) {
  proved require every cell in area {
    is_on_grid(cell) and (steps.has(cell) or not goals.has(cell))
  }

  proved require every cell, count in steps { area.has(cell) and goals.has(cell) and count == 0 }
  claim is_spreading(area, goals, steps) and has_spread(area, steps, until)
  claim leads_down(goals, steps)
  claim never panics
  claim terminates

  prove every cell, count in steps { is_near(area, goals, cell, count) } by {
    at_goal(area, goals, cell)
  }

  var explored = 0
  while explored < steps.size and steps.key_at(explored) != until {
    invariant is_spreading(area, goals, steps) and leads_down(goals, steps)

    // This is why no shorter walk is missed.
    invariant every i in 0..explored { is_spread(area, steps, steps.key_at(i)) }
    invariant if explored < steps.size {
      every _, count in steps { count <= steps.value_at(explored) + 1 }
    }

    decreases area.size - explored

    proof pigeonhole(steps.keys(), cell => cell, area.keys())
    here = steps.key_at(explored)
    one_more = steps.value_at(explored) + 1
    around = here.neighbors()
    for at, next in around {
      invariant explored < steps.size and steps.key_at(explored) == here
      invariant steps.value_at(explored) + 1 == one_more
      invariant is_spreading(area, goals, steps) and leads_down(goals, steps)
      invariant every i in 0..explored { is_spread(area, steps, steps.key_at(i)) }
      invariant every _, count in steps { count <= one_more }
      invariant every i in 0..at {
        if area.has(around[i]) { steps.has(around[i]) }
      }

      if not steps.has(next) and area.has(next) {
        proof step_back(area, goals, next, here, one_more - 1)
        steps[next] = one_more
      }
    }

    explored += 1
  }
}

// Leaves out the cells whose walk to water, inside the area, is over the limit. That makes no other
// cell's walk longer.
pub fn near_water(area: Set<Cell>, water: Set<Cell>, max_walk: Int) -> Set<Cell> {
  proved require every cell in area { is_on_grid(cell) }
  claim every cell: Cell { result.has(cell) == is_near(area, water, cell, max_walk) }
  claim every cell in result { area.has(cell) }
  claim is_watered(result, water, max_walk)
  claim never panics
  claim terminates

  walks = steps_to(area, water)
  near = area.filter(cell => walks.get(cell) is some(steps) and steps <= max_walk)
  proof trimming_keeps_walks(area, near, water, max_walk)
  near
}

pub data Farthest { cell: Cell, steps: Int }

// The cell's walk to water is just that long, and no other in the area is longer.
pub spec fn is_farthest(area: Set<Cell>, water: Set<Cell>, walk: Farthest) -> Bool {
  area.has(walk.cell)
    and is_watered(area, water, walk.steps)
    and not is_near(area, water, walk.cell, walk.steps - 1)
}

// Finds the longest walk to water inside an area. Of the cells that tie, it returns the first by
// row and then column.
pub fn farthest(area: Set<Cell>, water: Set<Cell>) -> Farthest {
  proved require every cell in area { is_on_grid(cell) }
  proved require is_one_piece(area), any cell in area { water.has(cell) }
  claim is_farthest(area, water, result)
  claim every limit: Int { is_watered(area, water, limit) == (result.steps <= limit) }
  claim never panics
  claim terminates

  walks = steps_to(area, water).map((cell, steps) => Farthest { cell, steps })
  walks.min_by(walk => (-walk.steps, walk.cell.row, walk.cell.column))
    else panic("the area has water")
}
