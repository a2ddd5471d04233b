// The cells of a map.

// Rows and columns count from 1, as a text editor counts the map file's.
pub data Cell { row: Int, column: Int }

pub Cell is Shown {
  fn text(self) -> Text { "row {@row}, column {@column}" }
}
