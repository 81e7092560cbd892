// Works out which column of the last save each column of a new one is. Columns may have been added,
// deleted, moved or renamed.
import ./sheet { Sheet }
import ./values

// Returns each column's position in `before`, or none for a new column.
pub fn origins(before: Sheet, after: Sheet) -> List<Size?> {
  is_same_width = before.width() == after.width()
  old_headings = before.rows.get(before.heading_row()) else return List.filled(after.width(), none)

  // The headings may be anywhere, since sorting whole rows can take them along.
  if is_same_width and after.rows.has(old_headings) {
    return List.filled_by(after.width(), column => some(column))
  }

  var found = by_heading(old_headings, after)
  add_by_contents(edit found, before, after)
  for column, origin in found {
    if origin is some(other) and other != column { return found }
  }

  // Nothing has moved, so the columns that are left were renamed and refilled where they stand.
  if is_same_width { List.filled_by(found.size, column => some(column)) } else { found }
}

fn by_heading(old_headings: [Text], after: Sheet) -> List<Size?> {
  row = after.heading_row()
  var found: List<Size?> = List.filled(after.width(), none)
  for column in 0..found.size {
    heading = after.cell(row, column)
    is_name = not heading.is_empty() and heading.to_float() is none
    if is_name and old_headings.count(other => other == heading) == 1 {
      origin = old_headings.find_where(other => other == heading)
      if not found.has(origin) { found[column] = origin }
    }
  }

  // If most are new, these are probably two rows of data that happen to share a word.
  are_headings = 2 * found.count(origin => origin is not none) >= min(old_headings.size, found.size)
  if are_headings { found } else { List.filled(found.size, none) }
}

// Pairs the columns that are left, if one still has at least half of the other's values.
fn add_by_contents(edit found: List<Size?>, before: Sheet, after: Sheet) {
  var candidates = List<(Int, Size, Size)>()
  for origin in 0..before.width() {
    if found.has(origin) { continue }
    old_values = tally(before, origin)
    total = old_values.values().sum()
    for column in 0..found.size {
      if found[column] is not none { continue }
      var shared = 0
      for value, count in tally(after, column) {
        shared += min(count, old_values.get(value) else 0)
      }

      if shared > 0 and 2 * shared >= total { candidates.push((shared, origin, column)) }
    }
  }

  candidates.sort_by(((shared, origin, column)) => (-shared, (Int(origin) - column).abs()))
  for (_, origin, column) in candidates {
    if found[column] is none and not found.has(origin) { found[column] = origin }
  }
}

fn tally(sheet: Sheet, column: Size) -> Map<Text, Int> {
  var counts = Map<Text, Int>()
  for row in 0..sheet.rows.size {
    text = sheet.cell(row, column)
    if not text.is_empty() { counts.increment(values.loose(text)) }
  }

  counts
}
