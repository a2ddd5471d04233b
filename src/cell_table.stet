// A map from cells to values that's laid out in rows, so that a lookup needs no hashing. It takes
// room for every cell to the left of one that it holds, so it only suits a whole ranch's ground.
import ./grid { Cell, is_on_grid }

pub type CellTable<T> { rows: List<List<T?>> }

pub fn CellTable.new<T>() -> CellTable<T> { CellTable { rows: [] } }

pub fn CellTable.get<T: Plain>(self, cell: Cell) -> T? {
  if cell.row < 1 or cell.column < 1 { return none }
  row = try @rows.get(cell.row - 1)
  try row.get(cell.column - 1)
}

pub fn CellTable.put<T: Plain>(edit self, cell: Cell, value: T) {
  proved require is_on_grid(cell)
  claim identical(@get(cell), some(value))
  claim every other: Cell {
    other == cell or identical(@get(other), (old self).get(other))
  }

  if @rows.size < cell.row { @rows.grow_to(cell.row, []) }
  edit row = @rows[cell.row - 1]
  if row.size < cell.column { row.grow_to(cell.column, none) }
  row[cell.column - 1] = value
}
