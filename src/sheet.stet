// A table's cells, apart from how they're stored. Rows and columns count from 0. The headings are
// an ordinary row, since a sort can move them like any other.

pub data Place { row: Size, column: Size }

// Rows may differ in length. A cell that a row leaves off is blank.
pub data Sheet { rows: List<List<Text>> }

pub fn Sheet.cell(self, row: Int, column: Int) -> Str {
  cells = @rows.get(row) else return ""
  text = cells.get(column) else return ""
  text
}

pub fn Sheet.at(self, place: Place) -> Str { @cell(place.row, place.column) }

pub fn Sheet.width(self) -> Size {
  var widest: Size = 0
  for cells in @rows { widest = max(widest, cells.size) }
  widest
}

pub fn Sheet.filled_cells(self, row: Size) -> Int { @rows[row].count(text => not text.is_empty()) }

pub fn Sheet.has_any(self, row: Size, columns: [Size]) -> Bool {
  columns.any(column => not @cell(row, column).is_empty())
}

// What to call a cell's row: the first of its other cells, since row numbers change with every
// sort.
pub fn Sheet.label(self, place: Place, numbering: [Size]) -> Str {
  for column, text in @rows[place.row] {
    if column != place.column and not numbering.has(column) and not text.is_empty() { return text }
  }

  ""
}

// The first row that's more than half full, so that a title above the headings is passed over.
pub fn Sheet.heading_row(self) -> Size {
  width = @width()
  for row in 0..@rows.size {
    if 2 * @filled_cells(row) > width { return row }
  }

  0
}

// Whether two sheets have the same rows, in any order.
pub fn Sheet.has_same_rows(self, other: Sheet) -> Bool {
  claim if is_permutation(@rows, other.rows) { result }

  (ours, theirs) = (row_counts(@rows), row_counts(other.rows))
  @rows.size == other.rows.size
    and @rows.all(cells => (ours.get(cells) else 0) == (theirs.get(cells) else 0))
}

fn row_counts(rows: [List<Text>]) -> Map<List<Text>, Int> {
  claim every cells: List<Text> { (result.get(cells) else 0) == rows.count_of(cells) }

  var counts = Map<List<Text>, Int>()
  for row in rows { counts.increment(row) }

  counts
}

pub fn Sheet.with_cells(self, values: Map<Place, Text>) -> Sheet {
  var rows = copy @rows
  for place, value in values {
    rows[place.row].grow_to(place.column + 1, "")
    rows[place.row][place.column] = value
  }

  Sheet { rows }
}
