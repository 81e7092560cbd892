// Undoes a change in how a column's numbers are shown, as from 1250.5 to £1,250.50 or 1.2505E+03.
import ./barcodes
import ./columns
import ./numbers { points }
import ./sheet { Place, Sheet }
import ./values

// Returns `after` with each number that's in a new format written as its column had it in `before`.
// Then it can be followed like any other value. £5 and $5 stay apart, if the column had both.
pub fn as_in(before: Sheet, after: Sheet) -> Sheet {
  var respelled = Map<Place, Text>()
  for column, origin in columns.origins(before, after) {
    old_column = origin else continue
    known = Set.of(List.filled_by(before.rows.size, row => before.cell(row, old_column)))
    unknown = List
      .filled_by(after.rows.size, row => Place { row, column })
      .filter(place => not known.has(after.at(place)))
    if unknown.is_empty() { continue }

    (point, other) = decimal_marks(known)
    var spellings = Map<Text, Str>()
    for text in known {
      if numbers.exact(text, point) is some(number) { spellings[number.key()] = text }
    }

    for place in unknown {
      text = after.at(place)
      number = numbers.exact(text, point) else numbers.exact(text, other) else continue
      had = spellings.get(number.key()) else continue
      if values.shows_same(had, text) and not barcodes.may_be_short_for(text, had) {
        respelled[place] = copy had
      }
    }
  }

  after.with_cells(respelled)
}

// The one that reads more of these cells comes first.
fn decimal_marks(texts: Set<Str>) -> (Ascii, Ascii) {
  counts = points.map(point => texts.count(text => numbers.exact(text, point) is not none))
  if counts[0] >= counts[1] { ('.', ',') } else { (',', '.') }
}
