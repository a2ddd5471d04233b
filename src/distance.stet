// How many steps an animal has to take to get somewhere.
import ./grid { Cell }

// Maps each cell that can reach a goal inside the area to the fewest steps that it takes.
pub fn steps_to(area: Set<Cell>, goals: Set<Cell>) -> Map<Cell, Int> {
  var steps = Map<Cell, Int>(), explored = 0

  // This doesn't loop over the goals, since a stage has little of a large map's water.
  for cell in area {
    if goals.has(cell) { steps[cell] = 0 }
  }

  while explored < steps.size {
    here = steps.key_at(explored)
    one_more = steps.value_at(explored) + 1
    for next in here.neighbors() {
      if not steps.has(next) and area.has(next) { steps[next] = one_more }
    }

    explored += 1
  }

  steps
}

// Leaves out the cells whose walk to water, inside the area, is over the limit.
pub fn near_water(area: Set<Cell>, water: Set<Cell>, max_walk: Int) -> Set<Cell> {
  walks = steps_to(area, water)
  area.filter(cell => walks.get(cell) is some(steps) and steps <= max_walk)
}

pub data Farthest { cell: Cell, steps: Int }

// Finds the longest walk to water inside an area that's in one piece and has water. Of the cells
// that tie, it returns the first by row and then column.
pub fn farthest(area: Set<Cell>, water: Set<Cell>) -> Farthest {
  walks = steps_to(area, water).map((cell, steps) => Farthest { cell, steps })
  walks.min_by(walk => (-walk.steps, walk.cell.row, walk.cell.column))
    else panic("the area has water")
}
