// Sees through the ways that a number can be shown, such as 1250.5, £1,250.50 and 1.2505E+03.
import ./columns
import ./numbers { Number, points }
import ./sheet { Place, Sheet }
import ./values

// Whether a cell still shows what it did, though perhaps in another format.
pub fn shows_same(a: Str, b: Str) -> Bool { values.is_same(a, b) or is_same_number(a, b) }

// A cell such as 1,250 can be read with either decimal mark, so then the other has to share it.
fn is_same_number(a: Str, b: Str) -> Bool {
  (ours, theirs) =
    (points.map(point => numbers.exact(a, point)), points.map(point => numbers.exact(b, point)))
  matches(ours[0], theirs[0])
    or matches(ours[1], theirs[1])
    or (ours.has(none)
      and theirs.has(none)
      and matches(ours[0] else ours[1], theirs[0] else theirs[1]))
}

// From 2 to 2,000 is likelier an edit than a new format.
fn matches(a: Number?, b: Number?) -> Bool {
  (some(one), some(other)) = (a, b) else return false
  one.key() == other.key() and [one.fraction, other.fraction].sorted() != ["", "000"]
}

// What a value is recognized by in any format. It may mistake one like 1,250.
pub fn bare(text: Str) -> Text {
  loose = values.loose(text)
  (numbers.exact(loose, '.') else numbers.exact(loose, ','))?.key() else copy loose
}

// Returns `after` with each number that's in a new format written as its column had it in `before`.
// Then it can be followed like any other value. £5 and $5 stay apart, if the column had both.
pub fn as_in(before: Sheet, after: Sheet) -> Sheet {
  var respelled = Map<Place, Text>()
  for column, origin in columns.origins(before, after) {
    old_column = origin else continue
    known = Set.of(List.filled_by(before.rows.size, row => before.cell(row, old_column)))
    unknown = List
      .filled_by(after.rows.size, row => Place { row, column })
      .filter(place => not known.has(after.at(place)))
    if unknown.is_empty() { continue }

    (point, other) = decimal_marks(known)
    var spellings = Map<Text, Str>()
    for text in known {
      if numbers.exact(text, point) is some(number) { spellings[number.key()] = text }
    }

    for place in unknown {
      text = after.at(place)
      number = numbers.exact(text, point) else numbers.exact(text, other) else continue
      had = spellings.get(number.key()) else continue

      // A code that's been shortened may be any that starts the same, so it isn't written out.
      is_shortened = numbers.is_digits(had) and text.contains("E+")
      if shows_same(had, text) and not is_shortened { respelled[place] = copy had }
    }
  }

  after.with_cells(respelled)
}

// The one that reads more of these cells comes first.
fn decimal_marks(texts: Set<Str>) -> (Ascii, Ascii) {
  counts = points.map(point => texts.count(text => numbers.exact(text, point) is not none))
  if counts[0] >= counts[1] { ('.', ',') } else { (',', '.') }
}
