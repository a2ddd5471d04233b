// The ground on either side of a route.
import ./grid { Cell, is_beside }
import ./ranch { Ranch }

// How many cells the lane has to spare on each side of the route.
pub type Margin = Int where 0 <= it <= 50, "must be from 0 to 50"

pub const default_margin = 1

// Rows apart plus columns apart, whatever lies between.
pub spec fn apart(a: Cell, b: Cell) -> Int { (a.row - b.row).abs() + (a.column - b.column).abs() }

pub spec fn is_in_margin(path: [Cell], margin: Int, cell: Cell) -> Bool {
  any i in 0..path.size { apart(path[i], cell) <= margin }
}

// Returns the passable cells within the margin of any cell of a path.
pub fn along(land: Ranch, path: [Cell], margin: Margin) -> Set<Cell> {
  proved require every cell in path { land.walkable.has(cell) }
  proved require every i in 1..path.size { is_beside(path[i - 1], path[i]) }
  claim every cell: Cell {
    result.has(cell) == (land.walkable.has(cell) and is_in_margin(path, margin, cell))
  }

  var ground = Set<Cell>()
  if path.is_empty() { return ground }
  for radius in 0..margin {
    invariant every cell: Cell {
      ground.has(cell) == (land.walkable.has(cell) and apart(path[0], cell) < radius)
    }

    add_ring(edit ground, land, path[0], radius)
  }

  // A step only adds its outermost ring, since the rest is within the margin of the cell before.
  for index, center in path {
    invariant every cell: Cell {
      is_covered = apart(path[0], cell) < margin
        or any i in 0..index { apart(path[i], cell) <= margin }
      ground.has(cell) == (land.walkable.has(cell) and is_covered)
    }

    add_ring(edit ground, land, center, margin)
  }

  ground
}

// Adds the passable cells that are exactly this far from the center. At a radius of 1 they have to
// go in as north, south, west and east, since headings and cues depend on a boundary's order.
fn add_ring(edit ground: Set<Cell>, land: Ranch, center: Cell, radius: Margin) {
  proved require land.walkable.has(center)
  claim every cell: Cell {
    ground.has(cell)
      == ((old ground).has(cell) or (land.walkable.has(cell) and apart(center, cell) == radius))
  }

  for columns in 0..radius + 1 {
    invariant every cell: Cell {
      is_added = apart(center, cell) == radius and (cell.column - center.column).abs() < columns
      ground.has(cell) == ((old ground).has(cell) or (land.walkable.has(cell) and is_added))
    }

    rows = radius - columns
    for column in [center.column - columns, center.column + columns] {
      for row in [center.row - rows, center.row + rows] {
        cell = Cell { row, column }
        if land.walkable.has(cell) { ground.add(cell) }
      }
    }
  }
}
