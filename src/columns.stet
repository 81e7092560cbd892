// Works out which column of the last save each column of a new one is. Columns may have been added,
// deleted, moved or renamed.
import ./lists { Tally, overlap }
import ./sheet { Sheet }
import ./values

// Returns each column's position in `before`, or none for a new column.
pub fn origins(before: Sheet, after: Sheet) -> List<Size?> {
  is_same_width = before.width() == after.width()
  old_headings = before.rows.get(before.heading_row()) else return List.filled(after.width(), none)

  // The headings may be anywhere, since sorting whole rows can take them along.
  if is_same_width and after.rows.has(old_headings) {
    return List.filled_by(after.width(), column => some(column))
  }

  // A heading can be given to another column, so it yields to values that have plainly gone
  // elsewhere.
  named = by_heading(old_headings, after, min(before.used_width(), after.used_width()))
  (old_values, new_values) = (tallies(before), tallies(after))
  var found = copy named
  for column, origin in named {
    if origin is some(other) and kept_values(old_values[other], new_values[column]) is none {
      found[column] = none
    }
  }

  add_by_contents(edit found, old_values, new_values)
  for column, origin in named {
    if found[column] is none and not found.has(origin) { found[column] = origin }
  }

  for column, origin in found {
    if origin is some(other) and other != column { return found }
  }

  // Nothing has moved, so the columns that are left were renamed and refilled where they stand.
  if is_same_width { List.filled_by(found.size, column => some(column)) } else { found }
}

fn by_heading(old_headings: [Text], after: Sheet, width: Int) -> List<Size?> {
  row = after.heading_row()
  var found: List<Size?> = List.filled(after.width(), none)
  for column in 0..found.size {
    heading = after.cell(row, column)
    is_name = not heading.is_empty() and heading.to_float() is none
    if is_name and old_headings.count(other => other == heading) == 1 {
      origin = old_headings.find_where(other => other == heading)
      if not found.has(origin) { found[column] = origin }
    }
  }

  // If most are new, these are probably two rows of data that happen to share a word.
  are_headings = 2 * found.count(origin => origin is not none) >= width
  if are_headings { found } else { List.filled(found.size, none) }
}

// Pairs the columns that are left, by their values.
fn add_by_contents(edit found: List<Size?>, old_values: [Tally], new_values: [Tally]) {
  var candidates = List<(Int, Size, Size)>()
  for origin, had in old_values {
    if found.has(origin) { continue }
    for column, has in new_values {
      if found[column] is none and kept_values(had, has) is some(shared) {
        candidates.push((shared, origin, column))
      }
    }
  }

  candidates.sort_by(((shared, origin, column)) => (-shared, (Int(origin) - column).abs()))
  for (_, origin, column) in candidates {
    if found[column] is none and not found.has(origin) { found[column] = origin }
  }
}

// How many of one column's values another has, if that's at least half of them.
fn kept_values(had: Tally, has: Tally) -> Int? {
  shared = overlap(had, has)
  if shared > 0 and 2 * shared >= had.values().sum() { shared } else { none }
}

fn tallies(sheet: Sheet) -> List<Tally> {
  var counts = List.filled(sheet.width(), Map<Text, Int>())
  for cells in sheet.rows {
    for column, text in cells {
      if not text.is_empty() { counts[column].increment(values.bare(text)) }
    }
  }

  counts
}
