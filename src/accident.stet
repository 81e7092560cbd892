// What's recorded of an accident when it's found, so that it can be explained in later runs too.
import ./evidence { Finding, Slip }
import ./pairing { Pairing }
import ./sheet { Place, Sheet }
import ./values

// The rows and the column are where it happened, in the save that showed it.
pub data Accident {
  number: Int,
  seen: Moment,
  slip: Slip,
  column: Size,
  heading: Text,
  first_row: Size,
  last_row: Size,
  doubts: List<Doubt>,
  new_cells: List<NewCell> = [],
  // If new cells may have moved, these are the values that the repair takes out of the column.
  taken_out: List<Text> = [],
  // The products that count as deleted, since their codes and names went as the others slid.
  gone: List<Text> = [],
  kept_cells: List<KeptCell> = [],
}

// A save that couldn't be recorded is compared again, at a later time and perhaps with more in it.
pub fn Accident.is_same(self, other: Accident) -> Bool {
  @number == other.number and @slip == other.slip and @column == other.column
}

// A cell that changed along with an accident but isn't blamed on it, for a person to check.
pub data Doubt { row: Size, was: Text, now: Text, label: Text = "" }

// A cell of a product that was added along with an accident. No save shows what was typed in it.
pub data NewCell { row: Size, label: Text, now: Text }

// A value that an accident left in a gap or a spill, where a product was then typed. The place is
// that of the save which showed the product.
pub data KeptCell { place: Place, label: Text, now: Text }

// Gathers what the explanation says of a finding.
pub fn describe(
  finding: Finding,
  number: Int,
  seen: Moment,
  before: Sheet,
  after: Sheet,
  pairing: Pairing,
) -> Accident {
  claim result.number == number

  old_column = pairing.columns[finding.column] else panic("only an old column can be damaged")
  blamed_rows = finding.rows.sorted()
  new_cells = finding.new_rows.sorted()
    .filter(row => pairing.filled_cells(after, row) > 0)
    .map(row => {
      place = Place { row, column: finding.column }
      NewCell { row, label: after.label(place, pairing.numbering), now: after.at(place) }
    })

  // A drag destroys what was typed for a new product. A sort or a shift puts it on another row.
  has_moved_values = not new_cells.is_empty() and finding.slip is not :dragged(_)
  Accident {
    number,
    seen,
    slip: finding.slip,
    column: finding.column,
    heading: before.cell(before.heading_row(), old_column),
    first_row: blamed_rows[0],
    last_row: blamed_rows[blamed_rows.size - 1],
    doubts: finding.unexplained.map(row => {
      old_row = pairing.rows[row] else panic("only an old row can have changed")
      place = Place { row, column: finding.column }
      label = after.label(place, pairing.numbering)
      Doubt { row, was: before.cell(old_row, old_column), now: after.at(place), label }
    }),
    new_cells,
    taken_out: if has_moved_values { taken_out(finding, before, after, pairing) } else { [] },
    gone: gone_products(finding, before, after, pairing),
  }
}

// A column that has shifted down from a deleted row is also what names that slid up would leave.
fn gone_products(finding: Finding, before: Sheet, after: Sheet, pairing: Pairing) -> List<Text> {
  if not finding.slip.is_shift() { return [] }
  old_columns = pairing.product_columns.filter_map(column => pairing.columns[column])
  kept = Set.of(pairing.kept_rows())
  deleted = List
    .filled_by(before.rows.size, row => row)
    .filter(row => not kept.has(row) and before.has_any(row, old_columns))
  if finding.slip is :shifted(distance) {
    top = after.cell(finding.rows.min() else panic("a finding has rows"), finding.column)
    old_column = pairing.columns[finding.column] else panic("only an old column can be damaged")
    if distance < 0 or not deleted.any(row => before.cell(row, old_column) == top) { return [] }
  }

  deleted.map(row => {
    old_columns
      .map(column => before.cell(row, column))
      .filter(text => text != "")
      .first_items(2)
      .join(", ")
  })
}

// The values in the blamed cells that none of them gets back.
fn taken_out(finding: Finding, before: Sheet, after: Sheet, pairing: Pairing) -> List<Text> {
  places = finding.rows.sorted().map(row => Place { row, column: finding.column })
  var restored = Map<Text, Int>()
  for origin in places.filter_map(place => pairing.predecessor(place)) {
    restored.increment(values.loose(before.at(origin)))
  }

  places.map(place => copy after.at(place)).filter(value => {
    edit left = restored.get_or_insert(values.loose(value), 0)
    left -= 1
    left < 0 and not value.is_empty()
  })
}
