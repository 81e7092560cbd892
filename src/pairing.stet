// Which row and column of the last save each cell of a new one came from.
import ./columns
import ./lists { indexes }
import ./sheet { Place, Sheet }

// Where each row and each column of a new save was in the last one, or none if it's new.
// The next four lists are of the new save's columns, and none is in two of the first three.
pub data Pairing {
  rows: List<Size?>,
  columns: List<Size?>,
  // These number the lines in both saves. They're no part of any product.
  numbering: List<Size>,
  // These are worked out from other columns, and are set aside while a pairing is being chosen. In
  // the one that's chosen, they're product columns like any other.
  set_aside: List<Size>,
  // The rest, apart from those that are empty in every product of both.
  product_columns: List<Size>,
  // People know a product by the first two that were in use, such as a code and a name.
  name_columns: List<Size>,
  // The copied rows that still share a code, where they are now.
  families: List<Family> = [],
  // Cells of the last save that count as each other's, since a row turned out to be the copy. Only
  // `predecessor` and `traded` look at these.
  trades: Map<Place, Place> = Map(),
}

// Pairs the columns, and takes every row to be new.
pub fn of_columns(before: Sheet, after: Sheet, numbering: [Size], set_aside: [Size]) -> Pairing {
  origins = columns.origins(before, after)
  (was_used, is_used) = (before.columns_in_use(), after.columns_in_use())
  var product_columns = List<Size>(), name_columns = List<Size>()
  for column, origin in origins {
    if numbering.has(column) or set_aside.has(column) { continue }
    is_known = origin is some(from) and was_used[from]
    if is_known or is_used[column] { product_columns.push(column) }
    if is_known and name_columns.size < 2 { name_columns.push(column) }
  }

  Pairing {
    rows: List.filled(after.rows.size, none),
    columns: origins,
    numbering: copy numbering,
    set_aside: copy set_aside,
    product_columns,
    name_columns,
  }
}

pub fn Pairing.with_nothing_set_aside(self) -> Pairing {
  Pairing { ..self, set_aside: [], product_columns: (@product_columns + @set_aside).sorted() }
}

// How many of the columns that are line numbers or are set aside pass this test.
fn Pairing.count_extras(self, passes: fn(Size) -> Bool) -> Int {
  @numbering.count(passes) + @set_aside.count(passes)
}

// How many cells a row of the new save has filled in, apart from those.
pub fn Pairing.filled_cells(self, after: Sheet, row: Size) -> Int {
  after.filled_cells(row) - @count_extras(column => not after.cell(row, column).is_empty())
}

// Whether a row of the new save was blank in the last, apart from those.
pub fn Pairing.was_blank(self, before: Sheet, row: Size) -> Bool {
  old_row = @rows[row] else return false
  before.filled_cells(old_row) == @count_extras(column => {
    @origin(Place { row, column }) is some(origin) and not before.at(origin).is_empty()
  })
}

// Where a cell was in the last save. The detectors go by this, since they look for what moved.
pub fn Pairing.origin(self, place: Place) -> Place? {
  Place { row: try (try @rows.get(place.row)), column: try (try @columns.get(place.column)) }
}

// The cell of the last save whose losses and items this one takes on. The repair and the checklist
// go by this. It's the origin, unless a product's past is being handed from one copy to another.
pub fn Pairing.predecessor(self, place: Place) -> Place? { @traded(try @origin(place)) }

// The cell of the last save that this one counts as, and that counts as this one.
pub fn Pairing.traded(self, place: Place) -> Place {
  if @trades.get(place) is some(other) and @trades.get(other) == place { other } else { place }
}

// The rows of the last save that are still there, in their new order.
pub fn Pairing.kept_rows(self) -> List<Size> { @rows.filter_map(origin => origin) }

// Every place in the new save.
pub fn Pairing.places(self) -> List<Place> {
  claim every place: Place {
    if place.row < @rows.size and place.column < @columns.size { result.has(place) }
  }

  var places = List<Place>()
  for row in 0..@rows.size {
    for column in 0..@columns.size { places.push(Place { row, column }) }
  }

  places
}

// How many of the products' filled cells hold what they did, if this pairing is right.
pub fn Pairing.agreement(self, before: Sheet, after: Sheet) -> Int {
  @places().count(place => {
    origin = @origin(place) else return false
    if @numbering.has(place.column) { return false }
    not after.at(place).is_empty() and before.at(origin) == after.at(place)
  })
}

// How many rows have the code and the name that they had, if this pairing is right.
pub fn Pairing.kept_names(self, before: Sheet, after: Sheet) -> Int {
  names = @name_columns
  indexes(@rows.size).count(row => names.all(column => {
    @origin(Place { row, column }) is some(origin) and before.at(origin) == after.cell(row, column)
  }))
}

// How many of a product's cells have changed.
pub fn Pairing.changes(self, before: Sheet, after: Sheet, row: Size) -> Int {
  @product_columns.count(column => {
    @origin(Place { row, column }) is some(origin) and before.at(origin) != after.cell(row, column)
  })
}

// Rows that share a code because one was copied. The first has the product's repair and its items.
// `alarms` counts the accidents that came before the copy.
pub data Family { rows: Members, alarms: Int }

pub type Members = List<Size> where it.size > 1
