// What the detectors are shown, and what they report.
import ./sheet { Place }
import ./values

// One cell in the last save and in the new one. `row` is where it is in the new one.
pub data Cell { row: Size, was: Str, now: Str }

// Respelling a value, as a spreadsheet does, doesn't count.
pub fn Cell.is_changed(self) -> Bool { @was != @now and values.loose(@was) != values.loose(@now) }

// What happened to a column between two saves. `cells` has the rows that are in both, in the order
// that they had in the first, so that sorting whole rows makes no difference to it.
pub data Column {
  index: Size,
  heading_row: Size,
  cells: List<Cell>,
  added: List<Added>,
  deleted: List<Deleted>,
}

// A cell in a new row. `above` is the nearest row above it that's in both saves. A row that isn't a
// product may hold nothing but cells that were pushed into it. A sparse row is at least half blank.
pub data Added { cell: Cell, above: Size?, is_product: Bool, is_sparse: Bool }

// What a deleted row held. `above` is the nearest row that was above it and is in both saves. If
// there's none, it may have been anywhere.
pub data Deleted { was: Str, above: Size? }

// The column as an accident would have met it, if the rows were sorted first.
pub fn Column.in_new_order(self) -> Column {
  Column {
    ..self,
    cells: @cells.sorted_by(cell => cell.row),
    deleted: @deleted.map(row => Deleted { ..row, above: none }),
  }
}

pub type Slip =
  | sorted     // The column was sorted without its rows.
  | carried    // It was moved by such a sort of another column.
  | scrambled  // Its values have changed places, but aren't in an order that we know.
  | shifted(rows_down: Int)
  | dragged(Text)
  | zeros_lost
  | left_behind                   // The rows were sorted without it.
  | digits_lost                   // Long codes were written with an exponent.
  | names_shifted(is_down: Bool)  // The codes and names slid past it.

pub fn Slip.is_reordering(self) -> Bool { self is :sorted | :carried | :scrambled | :left_behind }

pub fn Slip.is_shift(self) -> Bool { self is :shifted(_) | :names_shifted(_) }

pub fn Slip.is_move(self) -> Bool { @is_reordering() or @is_shift() }

// An accident in one column, and the rows of the new save whose cells are blamed on it.
// `unexplained` has the rows whose cells also changed, but don't fit it. `new_rows` are products
// that were added in the same save, and may have been caught in it. They're never blamed.
pub data Finding {
  slip: Slip,
  column: Size,
  rows: List<Size>,
  unexplained: List<Size> = [],
  new_rows: List<Size> = [],
}

pub fn Finding.places(self) -> List<Place> { @rows.map(row => Place { row, column: @column }) }

pub fn rows_of(cells: [Cell]) -> List<Size> { cells.map(cell => cell.row) }

// How many cells these findings blame.
pub fn size(findings: [Finding]) -> Int { findings.sum(finding => finding.rows.size) }
