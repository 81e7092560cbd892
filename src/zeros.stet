// Finds codes that were taken for numbers, and lost their leading zeros or their last digits.
import ./evidence { Cell, Finding, rows_of }
import ./numbers

fn has_leading_zeros(text: Str) -> Bool { numbers.without_leading_zeros(text) != text }

pub fn find(column: Size, cells: [Cell]) -> Finding? {
  stripped = cells.filter(cell => {
    has_leading_zeros(cell.was)
      and not has_leading_zeros(cell.now)
      and numbers.from_code(cell.now) == numbers.from_code(cell.was)
  })

  // A spreadsheet strips them all. One code that's changed while others keep theirs is an edit.
  is_edit = stripped.size == 1 and cells.any(cell => has_leading_zeros(cell.now))
  if stripped.is_empty() or is_edit { return none }
  Finding { slip: :zeros_lost, column, rows: rows_of(stripped) }
}

// Finds long codes, such as barcodes, that are now written like 5.01234E+12.
pub fn find_shortened(column: Size, cells: [Cell]) -> Finding? {
  shortened = cells.filter(cell => is_short_for(cell.now, cell.was))
  if shortened.is_empty() { return none }
  Finding { slip: :digits_lost, column, rows: rows_of(shortened) }
}

fn is_short_for(text: Str, code: Str) -> Bool {
  if not numbers.is_digits(code) or not text.contains("E+") { return false }
  (some(shown), some(meant)) = (numbers.from_code(text), numbers.from_code(code)) else return false
  numbers.last_place(text) is some(worth) and (shown - meant).abs() < worth
}

expect is_short_for("5.01235E+12", "5012345678900") and is_short_for("5E+11", "0500000000017")
expect not is_short_for("5.01237E+12", "5012345678900") and not is_short_for("5E+11", "5E+11")
