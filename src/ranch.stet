// The rancher's map, and how it's read and drawn.
import ./grid { Cell, is_on_grid }

pub type Ranch {
  pub readonly rows: Int = 0,
  pub readonly columns: Int = 0,
  pub readonly walkable: Set<Cell> = Set(),  // Every cell that isn't impassable, including water.
  pub readonly water: Set<Cell> = Set(),
  pub readonly old_paddock: Set<Cell> = Set(),
  pub readonly new_paddock: Set<Cell> = Set(),
}
  claim every cell in @walkable { is_on_grid(cell) }
  claim every cell in @water { @walkable.has(cell) }
  claim every cell in @old_paddock { @walkable.has(cell) }
  claim every cell in @new_paddock { @walkable.has(cell) }

pub type MapError = empty | unknown_symbol(Cell) | uneven_row(row: Int, columns: Int, expected: Int)

pub MapError is Shown {
  fn text(self) -> Text {
    match self {
      :empty => "the map is empty"
      :unknown_symbol(cell) => "{cell}: expected one of . # w a A b B x X"
      :uneven_row(row, columns, expected) =>
        "row {row} has {columns.with_noun("cell", "cells")}, but row 1 has {expected}"
    }
  }
}

table Terrain | symbol: u8 | is_walkable: Bool | is_water: Bool | is_old: Bool | is_new: Bool {
  impassable  | '#'        | false             | false          | false        | false
  open        | '.'        | true              | false          | false        | false
  open_water  | 'w'        | true              | true           | false        | false
  old_grass   | 'a'        | true              | false          | true         | false
  old_water   | 'A'        | true              | true           | true         | false
  new_grass   | 'b'        | true              | false          | false        | true
  new_water   | 'B'        | true              | true           | false        | true
  both_grass  | 'x'        | true              | false          | true         | true
  both_water  | 'X'        | true              | true           | true         | true
}

// The spec functions below say what a map means in the README's terms, and don't use Terrain.
spec fn symbol_at(lines: [Str], cell: Cell) -> u8? {
  if 1 <= cell.row <= lines.size { lines[cell.row - 1].bytes.get(cell.column - 1) } else { none }
}

spec fn is_known(symbol: u8) -> Bool {
  symbol is '#' | '.' | 'w' | 'a' | 'A' | 'b' | 'B' | 'x' | 'X'
}

// The ranch takes this cell to be just what the symbol says. With no symbol, it's off the map.
spec fn agrees(ranch: Ranch, cell: Cell, symbol: u8?) -> Bool {
  ranch.walkable.has(cell) == (symbol is some('.' | 'w' | 'a' | 'A' | 'b' | 'B' | 'x' | 'X'))
    and ranch.water.has(cell) == (symbol is some('w' | 'A' | 'B' | 'X'))
    and ranch.old_paddock.has(cell) == (symbol is some('a' | 'A' | 'x' | 'X'))
    and ranch.new_paddock.has(cell) == (symbol is some('b' | 'B' | 'x' | 'X'))
}

pub spec fn is_drawn_by(ranch: Ranch, lines: [Str]) -> Bool {
  ranch.rows == lines.size
    and (every line in lines { line.size == ranch.columns })
    and every cell: Cell { agrees(ranch, cell, symbol_at(lines, cell)) }
}

spec fn is_well_formed(lines: [Str]) -> Bool {
  lines.size > 0 and every line in lines {
    line.size == lines[0].size and every symbol in line.bytes { is_known(symbol) }
  }
}

spec fn is_mistake_in(lines: [Str], mistake: MapError) -> Bool {
  match mistake {
    :empty => lines.size == 0
    :unknown_symbol(cell) => symbol_at(lines, cell) is some(symbol) and not is_known(symbol)
    :uneven_row(row, columns, expected) => 1 <= row <= lines.size
      and columns == lines[row - 1].size
      and expected == lines[0].size
      and columns != expected
  }
}

// Reads a map, which has a line for each row and a symbol for each cell.
pub fn parse(text: Str) -> Ranch {
  spec written = text.trim_end().lines()
  claim succeeds == is_well_formed(written)
  claim if succeeds { is_drawn_by(result, written) }
  claim if fails MapError(mistake) { is_mistake_in(written, mistake) }
  claim never panics

  lines = text.trim_end().lines()
  first = lines.first() else fail MapError.empty
  var ranch = Ranch { rows: lines.size, columns: first.size }
  for index, line in lines {
    invariant ranch.rows == lines.size and ranch.columns == first.size
    invariant every i in 0..index {
      lines[i].size == first.size and every symbol in lines[i].bytes { is_known(symbol) }
    }

    invariant every cell: Cell {
      agrees(ranch, cell, if cell.row <= index { symbol_at(lines, cell) } else { none })
    }

    row = index + 1
    for offset, symbol in line.bytes {
      invariant ranch.rows == lines.size and ranch.columns == first.size
      invariant every i in 0..offset { is_known(line.bytes[i]) }
      invariant every cell: Cell {
        is_read = cell.row < row or (cell.row == row and cell.column <= offset)
        agrees(ranch, cell, if is_read { symbol_at(lines, cell) } else { none })
      }

      cell = Cell { row, column: offset + 1 }
      terrain = Terrain.all.first_where(each => each.symbol == symbol)
        else fail MapError.unknown_symbol(cell)
      ranch.add(cell, terrain)
    }

    if line.size != first.size { fail MapError.uneven_row(row, line.size, first.size) }
  }

  ranch
}

fn Ranch.add(edit self, cell: Cell, terrain: Terrain) {
  proved require is_on_grid(cell)

  if terrain.is_walkable { @walkable.add(cell) }
  if terrain.is_water { @water.add(cell) }
  if terrain.is_old { @old_paddock.add(cell) }
  if terrain.is_new { @new_paddock.add(cell) }
}

// A long move on a large map has thousands of small stages, so each shows only its surroundings.
const drawing_margin = 30

// Draws the map around a boundary, with the ground inside it as `o`, and the water inside it as
// `W`.
pub fn Ranch.draw(self, boundary: Set<Cell>) -> Text {
  (top, bottom) = span_to_draw(boundary.map(cell => cell.row), @rows)
  (left, right) = span_to_draw(boundary.map(cell => cell.column), @columns)
  is_whole_map = (top, bottom, left, right) == (1, @rows, 1, @columns)
  var picture = if is_whole_map {
    ""
  } else {
    "Rows {top} to {bottom}, columns {left} to {right}:\n"
  }

  for row in top..=bottom {
    for column in left..=right {
      cell = Cell { row, column }
      picture.add(drawn_as(@walkable.has(cell), @water.has(cell), boundary.has(cell)))
    }

    picture.add("\n")
  }

  picture
}

fn span_to_draw(positions: [Int], size: Int) -> (Int, Int) {
  (some(low), some(high)) = (positions.min(), positions.max()) else panic("a boundary has cells")
  (max(low - drawing_margin, 1), min(high + drawing_margin, size))
}

table drawn_as(is_walkable: Bool, is_water: Bool, is_inside: Bool) -> Str {
  false | _     | _     => "#"
  true  | true  | true  => "W"
  true  | true  | false => "w"
  true  | false | true  => "o"
  true  | false | false => "."
}
