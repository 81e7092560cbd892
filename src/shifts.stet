// Finds cells that slid down or up their column, as when a cell is inserted or deleted in place of
// a whole row.
import ./evidence { Cell, Column, Finding }
import ./values

// Every distance up to this is tried. A longer one is found by where most values have gone.
const short_distance = 10

// How a cell looks if the column is supposed to have shifted by some distance.
type Sign =
  | moved        // It has the value from that far away.
  | spilled      // The same, but in a new row that has little else in it.
  | moved_blank  // It was emptied, and the cell that far away was blank.
  | emptied      // It was emptied, and may be the gap that the shift left.
  | edited       // It has some other new value.
  | neutral      // It's unchanged, as it would be either way.
  | against      // It's unchanged, but would have changed.

data Clue { cell: Cell, sign: Sign }

pub fn find(column: Column, cells: [Cell]) -> List<Finding> {
  var candidates = List<Finding>()
  for distance in likely_distances(cells) {
    for stretch in clues(column, cells, distance).split_where(clue => clue.sign is :against) {
      if shifted_rows(stretch, distance) is some(rows) {
        candidates.push(Finding { slip: :shifted(distance), column: column.index, rows })
      }
    }
  }

  // Values that repeat can fit several distances, so the one that explains the most wins.
  var findings = List<Finding>(), blamed = Set<Size>()
  for finding in candidates.sorted_by(candidate => -candidate.rows.size) {
    rows = finding.rows.filter(row => not blamed.has(row))
    if 2 * rows.size <= finding.rows.size { continue }
    blamed.extend(rows)
    findings.push(Finding { ..finding, rows })
  }

  findings
}

// A distance is positive for a shift down. The shortest come first.
fn likely_distances(cells: [Cell]) -> List<Int> {
  var distances = List<Int>(), old_positions = Map<Text, Int>(), votes = Map<Int, Int>()
  for distance in 1..=short_distance { distances.extend([distance, -distance]) }
  for at, cell in cells { old_positions[values.loose(cell.was)] = at }
  for at, cell in cells {
    if cell.now.is_empty() or not cell.is_changed() { continue }
    if old_positions.get(values.loose(cell.now)) is some(from) { votes.increment(at - from) }
  }

  if votes.entry_list().max_by(vote => vote.value) is some(best) { distances.push_unique(best.key) }
  distances
}

fn clues(column: Column, cells: [Cell], distance: Int) -> List<Clue> {
  var found = List<Clue>()
  for at, cell in cells {
    now = values.loose(cell.now)
    fits = now
      == if cells.get(at - distance) is some(source) { values.loose(source.was) } else { "" }
    found.push(Clue { cell, sign: sign_of(cell, fits, column.deleted.has(now)) })
  }

  // The last values were pushed off the end, into rows of their own.
  var unused = column.added.sorted_by(added => not added.is_sparse)
  for source in cells.last_items(max(distance, 0)) {
    if source.was.is_empty() { continue }
    at = unused.find_where(added => values.loose(added.cell.now) == values.loose(source.was))
    added = unused.remove(at else continue)
    is_spill = added.is_sparse and added.cell.row - source.row == distance
    found.push(Clue { cell: added.cell, sign: if is_spill { :spilled } else { :moved } })
  }

  found
}

fn sign_of(cell: Cell, fits: Bool, is_from_deleted_row: Bool) -> Sign {
  if not cell.is_changed() {
    return if fits { :neutral } else { :against }
  }

  if cell.now.is_empty() {
    return if fits { :moved_blank } else { :emptied }
  }

  if fits or is_from_deleted_row { :moved } else { :edited }
}

// Returns the rows to blame, if this stretch of the column has shifted. It takes a gap or a spill
// as well as moved values, since prices that each go up a step also look like their neighbors.
fn shifted_rows(stretch: [Clue], distance: Int) -> List<Size>? {
  first = try stretch.find_where(clue => clue.sign is :moved | :spilled)
  last = try stretch.find_last_where(clue => clue.sign is :moved | :spilled)
  blanks_behind = (if distance > 0 { stretch[..first] } else { stretch[last + 1..] }).filter(
    clue => clue.sign is :emptied | :moved_blank
  )
  gap = if distance > 0 {
    blanks_behind.last_items(distance)
  } else {
    blanks_behind.first_items(-distance)
  }

  span = stretch[first..last + 1]
  moved = span.filter(clue => clue.sign is :moved | :spilled)
  (has_gap, has_spill) = (not gap.is_empty(), span.any(clue => clue.sign is :spilled))
  is_long = moved.size >= 3
    and moved.size > span.count(clue => clue.sign is :edited | :emptied)
    and moved.any(clue => clue.cell.now != moved[0].cell.now)
  if not ((has_gap and has_spill) or ((has_gap or has_spill) and is_long)) { return none }

  blamed = stretch.filter(clue => clue.sign is :moved | :spilled | :moved_blank)
    + gap.filter(clue => clue.sign is :emptied)
  blamed.map(clue => clue.cell.row)
}
