// Tables for the tests, and the things that assistants do to them.
import ./sheet { Sheet }

// Reads a table that's written as "a,b / c,d".
pub fn sheet_of(text: Str) -> Sheet {
  Sheet { rows: text.split('/').map(row => row.trim().split(',').map(cell => copy cell)) }
}
