// Sees through the ways that a number can be shown, such as 1250.5, £1,250.50 and 1.2505E+03.
import ./columns
import ./sheet { Place, Sheet }
import ./values

// Whether a cell still shows what it did, though perhaps in another format.
pub fn shows_same(a: Str, b: Str) -> Bool { values.is_same(a, b) or is_same_number(a, b) }

// A cell such as 1,250 can be read with either decimal mark, so then the other has to share it.
fn is_same_number(a: Str, b: Str) -> Bool {
  (ours, theirs) =
    (points.map(point => value_of(a, point)), points.map(point => value_of(b, point)))
  matches(ours[0], theirs[0])
    or matches(ours[1], theirs[1])
    or (ours.has(none)
      and theirs.has(none)
      and matches(ours[0] else ours[1], theirs[0] else theirs[1]))
}

// From 2 to 2,000 is likelier an edit than a new format.
fn matches(a: Number?, b: Number?) -> Bool {
  (some(one), some(other)) = (a, b) else return false
  one.amount() == other.amount() and [one.fraction, other.fraction].sorted() != ["", "000"]
}

pub const points: List<Ascii> = ['.', ',']
const currencies = ["£", "$", "€"]
const spaces = [" ", "\u{a0}", "\u{202f}"]
const thousands_marks = [",", ".", "'", "’", " ", "\u{a0}", "\u{202f}"]

// The digits before and after the decimal mark. Leading zeros are kept, since a code needs them.
pub data Number { is_negative: Bool, whole: Text, fraction: Text }

// Numbers that are equal have the same text.
fn Number.amount(self) -> Text {
  "{if @is_negative { "-" } else { "" }}{@whole}.{without_last_zeros(@fraction)}"
}

fn without_last_zeros(digits: Str) -> Str {
  digits.first_bytes((digits.bytes.find_last_where(digit => digit != '0') else -1) + 1)
}

// Reads a cell, supposing that `point` is the decimal mark.
fn value_of(text: Str, point: Ascii) -> Number? {
  number_in(text, point) else with_exponent(text, point)
}

// Reads one that has all its digits written out.
pub fn number_in(text: Str, point: Ascii) -> Number? {
  outer = without_currency(text)
  is_negative = outer.starts_with("-")
  (grouped, fraction) = without_currency(outer.trim_prefix("-")).cut(point)
  if not values.is_digits(fraction else "0") { return none }
  Number { is_negative, whole: try without_thousands_marks(grouped), fraction: fraction else "" }
}

// No spreadsheet has a number with more digits.
const max_exponent = 308

// Reads one like 5.01123E+12. With neither a decimal mark nor a sign, as in 12E3, it's a code.
fn with_exponent(text: Str, point: Ascii) -> Number? {
  (start, some(exponent)) = text.trim().cut(if text.has('e') { 'e' } else { 'E' }) else return none
  (whole, fraction) = start.trim_prefix("-").cut(point)
  power = try exponent.to_int()
  if not values.is_digits(whole)
      or not values.is_digits(fraction else "0")
      or not -max_exponent <= power <= max_exponent
      or (fraction is none and values.is_digits(exponent)) {
    return none
  }

  zeros = "0".repeat(power.abs())
  digits = "{zeros}{whole}{fraction else ""}{zeros}"
  mark = zeros.size + whole.size + power
  Number {
    is_negative: start.starts_with("-"),
    whole: values.without_leading_zeros(digits[..mark]),
    fraction: without_last_zeros(digits[mark..]),
  }
}

fn without_currency(text: Str) -> Str {
  trim_any(trim_any(trim_any(text, spaces), currencies), spaces)
}

fn trim_any(text: Str, ends: [Str]) -> Str {
  var left = text
  for end in ends { left = left.trim_prefix(end).trim_suffix(end) }
  left
}

fn without_thousands_marks(text: Str) -> Text? {
  if values.is_digits(text) { return copy text }
  groups = text.split_text(try thousands_marks.first_where(mark => text.contains(mark))).list()
  are_thousands = groups.all(group => values.is_digits(group))
    and groups[0].size <= 3
    and not groups[0].starts_with("0")
    and groups[1..].all(group => group.size == 3)
  if are_thousands { groups.join("") } else { none }
}

// What a value is recognized by in any format. It may mistake one like 1,250.
pub fn bare(text: Str) -> Text {
  loose = values.loose(text)
  (value_of(loose, '.') else value_of(loose, ','))?.amount() else copy loose
}

// Returns `after` with each number that's in a new format written as its column had it in `before`.
// Then it can be followed like any other value. £5 and $5 stay apart, if the column had both.
pub fn as_in(before: Sheet, after: Sheet) -> Sheet {
  var respelled = Map<Place, Text>()
  for column, origin in columns.origins(before, after) {
    old_column = origin else continue
    known = Set.of(List.filled_by(before.rows.size, row => before.cell(row, old_column)))
    unknown = List
      .filled_by(after.rows.size, row => Place { row, column })
      .filter(place => not known.has(after.at(place)))
    if unknown.is_empty() { continue }

    (point, other) = decimal_marks(known)
    var spellings = Map<Text, Str>()
    for text in known {
      if value_of(text, point) is some(number) { spellings[number.amount()] = text }
    }

    for place in unknown {
      text = after.at(place)
      number = value_of(text, point) else value_of(text, other) else continue
      had = spellings.get(number.amount()) else continue

      // A code that's been shortened may be any that starts the same, so it isn't written out.
      is_shortened = values.is_digits(had) and text.contains("E+")
      if shows_same(had, text) and not is_shortened { respelled[place] = copy had }
    }
  }

  after.with_cells(respelled)
}

// The one that reads more of these cells comes first.
fn decimal_marks(texts: Set<Str>) -> (Ascii, Ascii) {
  counts = points.map(point => texts.count(text => value_of(text, point) is not none))
  if counts[0] >= counts[1] { ('.', ',') } else { (',', '.') }
}
