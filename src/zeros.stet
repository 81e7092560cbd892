// Finds codes that were taken for numbers, and lost their leading zeros.
import ./evidence { Cell, Finding, rows_of }
import ./numbers

fn has_leading_zeros(text: Str) -> Bool { numbers.without_leading_zeros(text) != text }

pub fn find(column: Size, cells: [Cell]) -> Finding? {
  stripped = cells.filter(cell => {
    has_leading_zeros(cell.was)
      and not has_leading_zeros(cell.now)
      and numbers.from_code(cell.now) == numbers.from_code(cell.was)
  })

  // A spreadsheet strips them all. One code that's changed while others keep theirs is an edit.
  is_edit = stripped.size == 1 and cells.any(cell => has_leading_zeros(cell.now))
  if stripped.is_empty() or is_edit { return none }
  Finding { slip: :zeros_lost, column, rows: rows_of(stripped) }
}
