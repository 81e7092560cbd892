// Finds cells that slid down or up their column, as when a cell is inserted or deleted in place of
// a whole row.
import ./evidence { Cell, Column, Finding }
import ./values

// Every distance up to this is tried. A longer one is found by where most values have gone.
const short_distance = 10

// How a cell looks if the column is supposed to have shifted by some distance.
pub type Sign =
  | moved        // It has the value from that far away.
  | spilled      // The same, but in a new row that has little else in it.
  | moved_blank  // It was emptied, and the cell that far away was blank.
  | emptied      // It was emptied, and may be the gap that the shift left.
  | edited       // It has some other new value.
  | neutral      // It's unchanged, as it would be either way.
  | unsure       // The same, if rows were added or deleted at just the right time.
  | against      // It's unchanged, but would have changed.
  | passed_on    // It's a new product's, and has the value from that far away.
  | hidden       // Its row was deleted or is new, and it may have been the gap.

// A deleted row has no cell. It's a guess if the value can only have been a new product's.
pub data Clue { cell: Cell?, sign: Sign, is_guess: Bool = false }

// The rows that may have been in the table when it shifted. No save shows whether a product was
// added or deleted before that or after it.
type Kind = kept(Cell) | deleted | new_product(Cell) | past_end(cell: Cell, is_sparse: Bool)

// The values are spelled loosely. What was typed for a new product isn't known.
data Line { kind: Kind, was: Str?, now: Str }

fn Line.is_doubtful(self) -> Bool { @kind is :deleted | :new_product(_) }

// The lines in the direction of a shift, and the positions of those that had each value. Deleted
// and new rows that are next to each other may have been in any order, so `latest` has the last
// position that each line can have had.
data Track { lines: List<Line>, holders: Map<Str, List<Size>>, latest: List<Int> }

fn Track.new(take lines: List<Line>) -> Track {
  var holders = Map<Str, List<Size>>(), latest = List<Int>()
  for at, line in lines {
    if line.was is some(value) { holders.get_or_insert(value, []).push(at) }
    latest.push(at)
  }

  for at in reverse 1..lines.size {
    if lines[at - 1].is_doubtful() and lines[at].is_doubtful() { latest[at - 1] = latest[at] }
  }

  Track { lines, holders, latest }
}

pub fn find(column: Column) -> List<Finding> {
  lines = lines_of(column)
  (down, up) = (Track.new(lines), Track.new(lines.reversed()))
  changed = column.cells.count(cell => cell.is_changed())
  var candidates = List<Finding>()
  for distance in likely_distances(column) {
    var found = clues(if distance > 0 { down } else { up }, column, distance.abs())
    excuse_blanks_in_gaps(edit found, distance.abs())
    if distance > 0 { found.append(scattered_spills(column, distance, found)) }
    stretches = found.split_where(clue => clue.sign is :against)
    bottom = if distance > 0 { stretches.size - 1 } else { 0 }
    for at, stretch in stretches {
      if shifted_rows(stretch, distance.abs(), changed, is_at_bottom: at == bottom) is some(rows) {
        new_rows = stretch
          .filter(clue => clue.sign is :passed_on | :hidden)
          .filter_map(clue => clue.cell?.row)
        candidates.push(Finding { slip: :shifted(distance), column: column.index, rows, new_rows })
      }
    }
  }

  // Values that repeat can fit several distances, so the one that explains the most wins.
  var findings = List<Finding>(), blamed = Set<Size>()
  for finding in candidates.sorted_by(candidate => -candidate.rows.size) {
    rows = finding.rows.filter(row => not blamed.has(row))
    if 2 * rows.size <= finding.rows.size { continue }
    blamed.extend(rows)
    findings.push(Finding { ..finding, rows })
  }

  findings
}

// How each of the column's old cells looks, in their order, if it's shifted by this distance.
pub fn clues_of_cells(column: Column, distance: Int) -> List<Clue> {
  lines = lines_of(column)
  track = Track.new(if distance > 0 { lines } else { lines.reversed() })
  added = Set.of(column.added.map(row => row.cell.row))
  var found = clues(track, column, distance.abs())
    .filter(clue => clue.cell is some(cell) and not added.has(cell.row))
  if distance < 0 { found.reverse() }

  // A blank too can have come from a deleted row that may have been anywhere.
  if column.deleted.any(row => row.above is none and row.was.is_empty()) {
    for edit clue in found {
      if clue.cell?.now != "" { continue }
      if clue.sign is :emptied { clue.sign = :moved_blank }
      if clue.sign is :against { clue.sign = :unsure }
    }
  }

  found
}

fn lines_of(column: Column) -> List<Line> {
  var below = Map<Size?, List<Line>>(), past_end = List<Line>()
  for row in column.deleted {
    line = Line { kind: :deleted, was: values.loose(row.was), now: "" }
    below.get_or_insert(row.above, []).push(line)
  }

  last_row = column.cells.map(cell => cell.row).max()
  for row in column.added {
    now = values.loose(row.cell.now)
    line = if row.is_product {
      Line { kind: :new_product(row.cell), was: none, now }
    } else {
      Line { kind: :past_end(row.cell, row.is_sparse), was: "", now }
    }

    if row.above == last_row {
      past_end.push(line)
    } else if row.is_product {
      below.get_or_insert(row.above, []).push(line)
    }
  }

  var lines = below.swap_remove(none) else List<Line>()
  for cell in column.cells {
    lines.push(Line { kind: :kept(cell), was: values.loose(cell.was), now: values.loose(cell.now) })
    if below.get(cell.row) is some(others) { lines.extend(others) }
  }

  lines + past_end
}

// A distance is positive for a shift down. The shortest come first.
pub fn likely_distances(column: Column) -> List<Int> {
  cells = column.cells
  var distances = List<Int>(), old_positions = Map<Text, Int>(), votes = Map<Int, Int>()
  for distance in 1..=short_distance { distances.extend([distance, -distance]) }
  for at, cell in cells { old_positions[values.loose(cell.was)] = at }
  for at, cell in cells {
    if cell.now.is_empty() or not cell.is_changed() { continue }
    if old_positions.get(values.loose(cell.now)) is some(from) { votes.increment(at - from) }
  }

  if votes.entry_list().max_by(vote => vote.value) is some(best) { distances.push_unique(best.key) }

  // Rows that were added or deleted can split the vote.
  spills = column.added.count(row => not row.is_product)
  if spills > 0 { distances.push_unique(spills) }
  distances
}

// Whether a line from `first` through `last` had this value.
fn Track.had(self, value: Str, first: Int, last: Int) -> Bool {
  if first > last { return false }
  holders = @holders.get(value) else return false
  holders.get(holders.partition_point(at => at < first)) is some(at) and at <= last
}

fn clues(track: Track, column: Column, distance: Int) -> List<Clue> {
  unplaced =
    Set.of(column.deleted.filter(row => row.above is none).map(row => values.loose(row.was)))

  // The positions of the lines that were surely there, and of the new products whose own values
  // have slid on and are still to be met.
  var certain = List<Size>(), sliding = Deque<Size>()
  var found = List<Clue>(), is_moving = false
  for at, line in track.lines {
    // A value came from `farthest` if none of the doubtful lines between was there, and from
    // `nearest` if they all were. Beyond the first line, all is blank.
    farthest = certain.get(certain.size - distance) else -1
    nearest = track.latest.get(track.latest[at] - distance) else -1
    fits_surely = line.now == (track.lines.get(farthest)?.was else "")
    var fits = fits_surely or track.had(line.now, farthest + 1, nearest)
    while sliding.first() is some(source) and source < farthest { _ = sliding.pop_front() }
    is_guess = not fits and sliding.first() is some(source) and source <= nearest
    if is_guess {
      fits = true
      if not line.is_doubtful() and not line.now.is_empty() { _ = sliding.pop_front() }
    }

    match line.kind {
      :kept(cell) => {
        certain.push(at)
        is_from_anywhere = not line.now.is_empty() and unplaced.has(line.now)
        sign = sign_of(line, fits or is_from_anywhere, fits_surely)
        found.push(Clue { cell, sign, is_guess })
        is_moving = sign is :moved
      }
      :past_end(cell, is_sparse) => {
        certain.push(at)
        if fits and not line.now.is_empty() {
          found.push(Clue { cell, sign: if is_sparse { :spilled } else { :moved } })
        }
      }
      :deleted => found.push(Clue { cell: none, sign: :hidden })
      :new_product(cell) => {
        is_gap = line.now.is_empty() and not is_moving
        if not fits and not is_gap { continue }
        sliding.push_back(at)
        found.push(Clue { cell, sign: if is_gap { :hidden } else { :passed_on } })
      }
    }
  }

  found
}

fn sign_of(line: Line, fits: Bool, fits_surely: Bool) -> Sign {
  if line.was == line.now {
    return if fits_surely { :neutral } else if fits { :unsure } else { :against }
  }

  if line.now.is_empty() {
    return if fits { :moved_blank } else { :emptied }
  }

  if fits { :moved } else { :edited }
}

// A gap may cover cells that were blank already, so those don't count against a shift.
fn excuse_blanks_in_gaps(edit found: List<Clue>, distance: Int) {
  var room = 0
  for edit clue in found {
    if clue.sign is :emptied | :moved_blank {
      room = distance - 1
    } else if clue.cell is some(cell) {
      room = if cell.now.is_empty() { room - 1 } else { -1 }
      if room >= 0 and clue.sign is :against { clue.sign = :neutral }
    }
  }
}

// The rows that the last values were pushed into may since have been sorted in among the others.
fn scattered_spills(column: Column, distance: Int, found: [Clue]) -> List<Clue> {
  in_place = Set.of(found.last_items(column.added.size).filter_map(clue => clue.cell?.row))
  var unused = column.added
    .filter(row => not row.is_product and not in_place.has(row.cell.row))
    .sorted_by(row => not row.is_sparse)
  var spills = List<Clue>()
  for source in column.cells.last_items(distance) {
    if source.was.is_empty() { continue }
    at = unused.find_where(row => values.loose(row.cell.now) == values.loose(source.was))
    spills.push(Clue { cell: unused.remove(at else continue).cell, sign: :moved })
  }

  spills
}

// Returns the rows to blame, if this stretch of the column has shifted. It takes a gap or a spill
// as well as moved values, since prices that each go up a step also look like their neighbors.
// `changed` counts the whole column's changed cells.
fn shifted_rows(stretch: [Clue], distance: Int, changed: Int, is_at_bottom: Bool) -> List<Size>? {
  first = try stretch.find_where(clue => clue.sign is :moved | :spilled)
  last = try stretch.find_last_where(clue => clue.sign is :moved | :spilled)
  (behind, span) = (stretch[..first], stretch[first..last + 1])
  moved = span.filter(clue => clue.sign is :moved | :spilled)
  misfits = span.count(clue => clue.sign is :edited | :emptied)

  // A gap that can't be seen only counts if nearly all else is as a shift would have left it.
  is_plain = is_at_bottom and moved.size > max(distance, 5 * misfits) and 2 * moved.size > changed
  has_gap = behind.any(clue => clue.sign is :emptied | :moved_blank)
    or (is_plain and behind.any(clue => clue.sign is :hidden))
  has_spill = span.any(clue => clue.sign is :spilled)

  // One value in neighboring cells was likelier dragged or typed, but not marks that have kept
  // their distances.
  has_pattern = moved.any(clue => clue.cell?.now != moved[0].cell?.now)
    or (misfits == 0 and span.any(clue => clue.sign is :moved_blank))
  is_long = moved.size >= 3
    and moved.size > misfits + span.count(clue => clue.sign is :unsure)
    and has_pattern
  if not ((has_gap and has_spill) or ((has_gap or has_spill) and is_long)) { return none }

  emptied = behind.filter(clue => clue.sign is :emptied)
  blamed = stretch.filter(clue => clue.sign is :moved | :spilled | :moved_blank)
    + emptied.last_items(distance)
  blamed.filter_map(clue => clue.cell?.row)
}
