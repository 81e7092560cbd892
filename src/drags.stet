// Finds one value that was dragged over its neighbors.
import ./evidence { Cell, Finding, rows_of }
import ./values

// Fewer cells than this are as likely to have been typed one by one.
const min_overwritten = 3

// It takes more to doubt a value that was typed and then filled down, which is usually meant, or a
// run in a column that's been retyped throughout, which may be chance.
const min_overwritten_if_unsure = 5

pub fn find(column: Size, cells: [Cell]) -> List<Finding> {
  var findings = List<Finding>()
  changed = cells.count(cell => cell.is_changed())
  for run in cells.chunks_by(cell => cell.now) {
    is_retyped = 2 * (changed - run.count(cell => cell.is_changed())) > cells.size - run.size
    if dragged_over(run, is_retyped) is some(blamed) {
      findings.push(Finding { slip: :dragged(copy run[0].now), column, rows: blamed })
    }
  }

  findings
}

// Given neighboring cells that now hold one value, returns the rows that it was dragged over.
fn dragged_over(run: [Cell], is_retyped: Bool) -> List<Size>? {
  if run[0].now.is_empty() { return none }
  first = try run.find_where(cell => cell.is_changed())
  last = try run.find_last_where(cell => cell.is_changed())
  changed = run.filter(cell => cell.is_changed())

  // These are scattered edits in a column where most cells say the same thing.
  if 2 * changed.size <= last - first { return none }

  // If none of the cells had the value before, the top one is where it was typed.
  is_new_value = changed.size == run.size
  blamed = if is_new_value { changed[1..] } else { changed[..] }

  // Filling in blanks loses nothing, and nor does a new price for a group that shared the old one.
  lost = blamed.map(cell => values.loose(cell.was)).filter(text => not text.is_empty())
  if is_new_value and lost.all(text => text == lost[0]) { return none }
  needed = if is_new_value or is_retyped { min_overwritten_if_unsure } else { min_overwritten }
  if lost.size >= needed { rows_of(blamed) } else { none }
}
