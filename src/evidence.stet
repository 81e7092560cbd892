// What the detectors are shown, and what they report.
import ./values

// One cell in the last save and in the new one. `row` is where it is in the new one.
pub data Cell { row: Size, was: Str, now: Str }

// Respelling a value, as a spreadsheet does, doesn't count.
pub fn Cell.is_changed(self) -> Bool { @was != @now and values.loose(@was) != values.loose(@now) }

// What happened to a column between two saves. `cells` has the rows that are in both, in the order
// that they had in the first, so that sorting whole rows makes no difference to it.
pub data Column {
  index: Size,
  cells: List<Cell>,
  added: List<Added>,
  deleted: Set<Text>,  // The values that deleted rows had here, spelled loosely.
}

// A cell in a new row. A sparse row is at least half blank.
pub data Added { cell: Cell, is_sparse: Bool }

pub fn Column.in_new_order(self) -> List<Cell> { @cells.sorted_by(cell => cell.row) }

pub type Slip =
  | sorted     // The column was sorted without its rows.
  | carried    // It was moved by such a sort of another column.
  | scrambled  // Its values have changed places, but aren't in an order that we know.
  | shifted(rows_down: Int)
  | dragged(Text)
  | zeros_lost

// An accident in one column, and the rows of the new save whose cells are blamed on it.
// `unexplained` has the rows whose cells also changed, but don't fit it.
pub data Finding { slip: Slip, column: Size, rows: List<Size>, unexplained: List<Size> = [] }

pub fn rows_of(cells: [Cell]) -> List<Size> { cells.map(cell => cell.row) }
