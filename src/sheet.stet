// A table's cells, apart from how they're stored. Rows and columns count from 0. The headings are
// an ordinary row, since a sort can move them like any other.

pub data Place { row: Size, column: Size }

// Rows may differ in length. A cell that a row leaves off is blank.
pub data Sheet { rows: List<List<Text>> }

pub fn Sheet.cell(self, row: Int, column: Int) -> Str {
  cells = @rows.get(row) else return ""
  text = cells.get(column) else return ""
  text
}

pub fn Sheet.at(self, place: Place) -> Str { @cell(place.row, place.column) }

pub fn Sheet.width(self) -> Size {
  var widest: Size = 0
  for cells in @rows { widest = max(widest, cells.size) }
  widest
}

pub fn Sheet.filled_cells(self, row: Size) -> Int { @rows[row].count(text => not text.is_empty()) }

pub fn Sheet.has_any(self, row: Size, columns: [Size]) -> Bool {
  columns.any(column => not @cell(row, column).is_empty())
}

// What to call a cell's row: the first of its other cells, since row numbers change with every
// sort.
pub fn Sheet.label(self, place: Place, numbering: [Size]) -> Str {
  for column, text in @rows[place.row] {
    if column != place.column and not numbering.has(column) and not text.is_empty() { return text }
  }

  ""
}

// The first row that's more than half full, so that a title above the headings is passed over. A
// column with no more than a heading or a title in it doesn't count.
pub fn Sheet.heading_row(self) -> Size {
  width = @filled_by_column(_ => true).count(filled => filled > 1)
  for row in 0..@rows.size {
    if 2 * @filled_cells(row) > width { return row }
  }

  0
}

// Whether each column has a value in some product. The headings aren't one, and nor is a row with
// at most half the usual number of cells, such as a total. If there's none, every column counts.
pub fn Sheet.columns_in_use(self) -> List<Bool> {
  headings = @heading_row()
  sizes = List.filled_by(@rows.size, row => {
    if row <= headings or @rows[row] == @rows[headings] { 0 } else { @filled_cells(row) }
  })

  in_order = sizes.filter(size => size > 0).sorted()
  usual = in_order.get(in_order.size / 2) else return List.filled(@width(), true)
  @filled_by_column(row => 2 * sizes[row] > usual).map(filled => filled > 0)
}

pub fn Sheet.used_width(self) -> Int { @columns_in_use().count(is_used => is_used) }

// How many of the chosen rows have a value in each column.
fn Sheet.filled_by_column(self, is_chosen: fn(Size) -> Bool) -> List<Int> {
  var counts = List.filled(@width(), 0)
  for row, cells in @rows {
    if not is_chosen(row) { continue }
    for column, text in cells { counts[column] += Int(not text.is_empty()) }
  }

  counts
}

// Whether `other` has every row of this sheet, at least as often, in any order.
pub spec fn Sheet.is_within(self, other: Sheet) -> Bool {
  every cells in @rows { @rows.count_of(cells) <= other.rows.count_of(cells) }
}

// Whether one sheet can be made from the other by deleting and sorting whole rows.
pub fn Sheet.differs_by_whole_rows(self, other: Sheet) -> Bool {
  claim result == (@is_within(other) or other.is_within(self))

  (ours, theirs) = (row_counts(@rows), row_counts(other.rows))
  @rows.all(cells => (ours.get(cells) else 0) <= (theirs.get(cells) else 0))
    or other.rows.all(cells => (theirs.get(cells) else 0) <= (ours.get(cells) else 0))
}

fn row_counts(rows: [List<Text>]) -> Map<List<Text>, Int> {
  claim every cells: List<Text> { (result.get(cells) else 0) == rows.count_of(cells) }

  var counts = Map<List<Text>, Int>()
  for row in rows { counts.increment(row) }

  counts
}

pub fn Sheet.with_cells(self, values: Map<Place, Text>) -> Sheet {
  claim result.rows.size == @rows.size
  claim every place: Place { result.at(place) == @at_with(values, place) }

  var rows = copy @rows
  for place, value in values {
    invariant every other: Place {
      Sheet { rows }.at(other)
        == if _rest.has(other) { @at(other) } else { @at_with(values, other) }
    }

    rows[place.row].grow_to(place.column + 1, "")
    rows[place.row][place.column] = value
  }

  Sheet { rows }
}

// What a cell holds once these cells are replaced.
pub spec fn Sheet.at_with(self, values: Map<Place, Text>, place: Place) -> Str {
  if values.get(place) is some(value) { value } else { @at(place) }
}

// Whether this is `original` with these cells replaced, and no others. The rows among `spills` that
// are then empty are left out, and the rest are in order.
pub spec fn Sheet.is_copy_of(
  self,
  original: Sheet,
  values: Map<Place, Text>,
  spills: Set<Size>,
) -> Bool {
  kept =
    range_list(0, original.rows.size).filter(row => not original.is_left_out(values, spills, row))
  @rows.size <= kept.size and every at, row in kept {
    every column: Size {
      @cell(at, column) == original.at_with(values, Place { row, column })
    }
  }
}

pub spec fn Sheet.is_left_out(self, values: Map<Place, Text>, spills: Set<Size>, row: Int) -> Bool {
  (any spill in spills { spill == row })
    and every place: Place { place.row != row or @at_with(values, place) == "" }
}

// Checks a copy that was read back.
pub fn Sheet.matches(self, original: Sheet, values: Map<Place, Text>, spills: Set<Size>) -> Bool {
  claim if result { @is_copy_of(original, values, spills) }

  wanted = original.with_cells(values)
  var kept = List<Int>()
  for row in 0..wanted.rows.size {
    invariant kept
      == range_list(0, row).filter(other => not original.is_left_out(values, spills, other))

    is_blank = wanted.has_row(row, [])

    prove is_blank
      == every place: Place { place.row != row or original.at_with(values, place) == "" }
    if not (spills.has(row) and is_blank) { kept.push(row) }
  }

  for at, row in kept {
    invariant every done in 0..at {
      every column: Size {
        @cell(done, column) == wanted.at(Place { row: kept[done], column })
      }
    }

    if not @has_row(at, wanted.rows[row]) { return false }
  }

  @rows.size <= kept.size
}

// Blank cells at the end of a row make no difference, and nor do blank rows at the end of a sheet.
fn Sheet.has_row(self, row: Size, cells: [Text]) -> Bool {
  claim result == every column: Size { @cell(row, column) == (cells.get(column) else "") }

  for column in 0..max(cells.size, @rows.get(row)?.size else 0) {
    if @cell(row, column) != (cells.get(column) else "") { return false }
  }

  true
}
