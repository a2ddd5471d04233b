// Makes the cells that tests name, and turns the program's cells into the model's spots. These are
// kept out of model.tests, which knows nothing of the program's code.
import ./grid { Cell }
import ./model { Spot }

// A cell of a map's first row.
pub fn column(number: Int) -> Cell { Cell { row: 1, column: number } }

pub fn spot_of(cell: Cell) -> Spot { (cell.row, cell.column) }

pub fn spots_of(cells: [Cell]) -> List<Spot> { cells.map(cell => spot_of(cell)) }

// An area's spots, by row and then column, as the model lists them.
pub fn spots_in(area: Set<Cell>) -> List<Spot> { spots_of(area.keys()).sorted() }
