// The whole rule for a long code, such as a barcode, that a spreadsheet shortens to 5.01234E+12.
//
// For any other number an exponent is just a new format, so the rule has three exceptions to that:
//  1. The short form isn't respelled as a code that its column had, or no detector would see it.
//  2. It's an accident even if only zeros were lost, so that it's still the same number.
//  3. It's only an accident once. While that's open, the cell may be shown in full, as
//     5012340000000, and then short again.
//
// Those later formats show the same number, so the repair outlasts them as any other does. Rounding
// to fewer digits gives another number, and is an edit.
import ./accident { Accident }
import ./evidence { Cell, Finding, rows_of }
import ./loss { Losses }
import ./numbers
import ./pairing { Pairing }
import ./sheet { Place }

// Finds the codes that have just been shortened.
pub fn find(column: Size, cells: [Cell]) -> Finding? {
  shortened = cells.filter(cell => is_short_for(cell.now, cell.was))
  if shortened.is_empty() { return none }
  Finding { slip: :digits_lost, column, rows: rows_of(shortened) }
}

// Whether `text` is what `code` comes to, when it's rounded or cut to that many places.
fn is_short_for(text: Str, code: Str) -> Bool {
  if not may_be_short_for(text, code) { return false }
  (some(shown), some(meant)) = (numbers.from_code(text), numbers.from_code(code)) else return false
  numbers.last_place(text) is some(worth) and (shown - meant).abs() < worth
}

expect is_short_for("5.01235E+12", "5012345678900") and is_short_for("5E+11", "0500000000017")
expect not is_short_for("5.01237E+12", "5012345678900") and not is_short_for("5E+11", "5E+11")

// The first exception, for formats.as_in. A short form may be any code that starts the same.
pub fn may_be_short_for(text: Str, code: Str) -> Bool {
  numbers.is_digits(code) and text.contains("E+")
}

// The second exception, for a finding whose cells all show the numbers that they should.
pub fn needs_repair_anyway(finding: Finding) -> Bool { finding.slip is :digits_lost }

// The third exception. Takes out of a new save's findings the codes that are blamed on a shortening
// already. The accidents and the losses are those of the last save.
pub fn without_repeats(
  findings: [Finding],
  pairing: Pairing,
  accidents: [Accident],
  blamed: Map<Place, Losses>,
) -> List<Finding> {
  shortenings = accidents.filter(other => other.slip is :digits_lost).map(other => other.number)
  findings.filter_map(finding => {
    if finding.slip is not :digits_lost { return finding }
    rows = finding.rows.filter(row => {
      origin = pairing.predecessor(Place { row, column: finding.column }) else return true
      losses = blamed.get(origin) else return true
      not losses.any(loss => shortenings.has(loss.accident))
    })

    if rows.is_empty() { none } else { Finding { ..finding, rows } }
  })
}
