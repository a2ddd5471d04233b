fn columns_of(cells: Set<Cell>) -> List<Int> { cells.map(cell => cell.column) }

test "each symbol means what the README says" {
  ranch = parse("#.waAbBxX")
  expect columns_of(ranch.walkable) == [2, 3, 4, 5, 6, 7, 8, 9]
  expect columns_of(ranch.water) == [3, 5, 7, 9]
  expect columns_of(ranch.old_paddock) == [4, 5, 8, 9]
  expect columns_of(ranch.new_paddock) == [6, 7, 8, 9]
}

test "line endings and blank lines at the end make no difference" {
  expect parse(each("A.\n#B\n", "A.\r\n#B\r\n", "A.\n#B\n\n\n")) == parse("A.\n#B")
}

test "a mistake in a map is reported with its place" {
  expect parse(each("", "\n\n")) fails MapError.empty
  expect parse("A.\n.?") fails MapError.unknown_symbol(Cell { row: 2, column: 2 })
  expect parse("Aé") fails MapError.unknown_symbol(Cell { row: 1, column: 2 })
  expect parse("A.\n.\n.B") fails MapError.uneven_row(2, 1, 2)
  expect parse("A.\n\n.B") fails MapError.uneven_row(2, 0, 2)
}

test "any text is either read or rejected" (text: Text) {
  ranch = parse(text) catch _ { return }
  expect ranch.walkable.has_all(ranch.water.union(ranch.old_paddock).union(ranch.new_paddock))
}

test "a drawing shows what's inside the boundary" {
  ranch = parse("aA.\n#wB")
  expect ranch.draw(ranch.old_paddock) == "oW.\n#ww\n"
}

test "a drawing leaves out ground that's far from the boundary, and says so" {
  ranch = parse(".".repeat(49) + "A" + ".".repeat(50))
  margin = ".".repeat(30)
  expect ranch.draw(ranch.old_paddock) == "Rows 1 to 1, columns 20 to 80:\n{margin}W{margin}\n"
}

test "a drawing leaves out distant rows too" {
  ranch = parse(".\n".repeat(49) + "A\n" + ".\n".repeat(50))
  margin = ".\n".repeat(30)
  expect ranch.draw(ranch.old_paddock) == "Rows 20 to 80, columns 1 to 1:\n{margin}W\n{margin}"
}
