type Position = Int where 1 <= it <= 4

test "a table holds what a Map would, and nothing off its edges" (
  puts: [(Position, Position, u8)],
) {
  var values = CellTable.new<u8>(), expected = Map<Cell, u8>()
  for (row, column, value) in puts {
    values.put(Cell { row, column }, value)
    expected[Cell { row, column }] = value
  }

  for row in -1..=5 {
    for column in -1..=5 {
      expect values.get(Cell { row, column }) == expected.get(Cell { row, column })
    }
  }
}
