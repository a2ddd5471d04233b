// The rancher's map, and how it's read and drawn.
import ./grid { Cell }

pub data Ranch {
  rows: Int = 0,
  columns: Int = 0,
  walkable: Set<Cell> = Set(),  // Every cell that isn't impassable, including the water points.
  water: Set<Cell> = Set(),
  old_paddock: Set<Cell> = Set(),
  new_paddock: Set<Cell> = Set(),
}

pub type MapError = empty | unknown_symbol(Cell) | uneven_row(row: Int, columns: Int, expected: Int)

pub MapError is Shown {
  fn text(self) -> Text {
    match self {
      :empty => "the map is empty"
      :unknown_symbol(cell) => "{cell}: expected one of . # w a A b B x X"
      :uneven_row(row, columns, expected) =>
        "row {row} has {columns.with_noun("cell", "cells")}, but row 1 has {expected}"
    }
  }
}

table Terrain | symbol: u8 | is_walkable: Bool | is_water: Bool | is_old: Bool | is_new: Bool {
  impassable  | '#'        | false             | false          | false        | false
  open        | '.'        | true              | false          | false        | false
  open_water  | 'w'        | true              | true           | false        | false
  old_grass   | 'a'        | true              | false          | true         | false
  old_water   | 'A'        | true              | true           | true         | false
  new_grass   | 'b'        | true              | false          | false        | true
  new_water   | 'B'        | true              | true           | false        | true
  both_grass  | 'x'        | true              | false          | true         | true
  both_water  | 'X'        | true              | true           | true         | true
}

// Reads a map, which has a line for each row and a symbol for each cell.
pub fn parse(text: Str) -> Ranch {
  lines = text.trim_end().lines()
  first = lines.first() else fail MapError.empty
  var ranch = Ranch { rows: lines.size, columns: first.size }
  for index, line in lines {
    row = index + 1
    for offset, symbol in line.bytes {
      cell = Cell { row, column: offset + 1 }
      terrain = Terrain.all.first_where(each => each.symbol == symbol)
        else fail MapError.unknown_symbol(cell)
      ranch.add(cell, terrain)
    }

    if line.size != first.size { fail MapError.uneven_row(row, line.size, first.size) }
  }

  ranch
}

fn Ranch.add(edit self, cell: Cell, terrain: Terrain) {
  if terrain.is_walkable { @walkable.add(cell) }
  if terrain.is_water { @water.add(cell) }
  if terrain.is_old { @old_paddock.add(cell) }
  if terrain.is_new { @new_paddock.add(cell) }
}

// A long move on a large map has thousands of small stages, so each shows only its surroundings.
const drawing_margin = 30

// Draws the map around a boundary, with the ground inside it as `o`, and the water inside it as
// `W`.
pub fn Ranch.draw(self, boundary: Set<Cell>) -> Text {
  (top, bottom) = span_to_draw(boundary.map(cell => cell.row), @rows)
  (left, right) = span_to_draw(boundary.map(cell => cell.column), @columns)
  is_whole_map = (top, bottom, left, right) == (1, @rows, 1, @columns)
  var picture = if is_whole_map {
    ""
  } else {
    "Rows {top} to {bottom}, columns {left} to {right}:\n"
  }

  for row in top..=bottom {
    for column in left..=right {
      cell = Cell { row, column }
      picture.add(drawn_as(@walkable.has(cell), @water.has(cell), boundary.has(cell)))
    }

    picture.add("\n")
  }

  picture
}

fn span_to_draw(positions: [Int], size: Int) -> (Int, Int) {
  (some(low), some(high)) = (positions.min(), positions.max()) else panic("a boundary has cells")
  (max(low - drawing_margin, 1), min(high + drawing_margin, size))
}

table drawn_as(is_walkable: Bool, is_water: Bool, is_inside: Bool) -> Str {
  false | _     | _     => "#"
  true  | true  | true  => "W"
  true  | true  | false => "w"
  true  | false | true  => "o"
  true  | false | false => "."
}
