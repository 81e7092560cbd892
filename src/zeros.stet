// Finds codes that were taken for numbers, and lost their leading zeros or their last digits.
import ./evidence { Cell, Finding, rows_of }
import ./values

fn has_leading_zeros(text: Str) -> Bool { values.without_leading_zeros(text) != text }

fn number_in(text: Str) -> F64? { text.replace(",", ".").to_float() }

pub fn find(column: Size, cells: [Cell]) -> Finding? {
  stripped = cells.filter(cell => {
    has_leading_zeros(cell.was)
      and not has_leading_zeros(cell.now)
      and number_in(cell.now) == number_in(cell.was)
  })

  // A spreadsheet strips them all. One code that's changed while others keep theirs is an edit.
  is_edit = stripped.size == 1 and cells.any(cell => has_leading_zeros(cell.now))
  if stripped.is_empty() or is_edit { return none }
  Finding { slip: :zeros_lost, column, rows: rows_of(stripped) }
}

// Finds long codes, such as barcodes, that are now written like 5.01234E+12.
pub fn find_shortened(column: Size, cells: [Cell]) -> Finding? {
  shortened = cells.filter(cell => is_short_for(cell.now, cell.was))
  if shortened.is_empty() { return none }
  Finding { slip: :digits_lost, column, rows: rows_of(shortened) }
}

fn is_short_for(text: Str, code: Str) -> Bool {
  if not values.is_digits(code) { return false }
  (digits, some(exponent)) = text.cut_text("E+") else return false
  power = exponent.to_float() else return false
  (some(shown), some(meant)) = (number_in(text), number_in(code)) else return false
  places = max(digits.size - "5.".size, 0)
  (shown - meant).abs() < F64(10).pow(power - F64(places))
}

expect is_short_for("5.01235E+12", "5012345678900") and is_short_for("5E+11", "0500000000017")
expect not is_short_for("5.01237E+12", "5012345678900") and not is_short_for("5E+11", "5E+11")
