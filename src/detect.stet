// Lays two saves side by side, a column at a time, and asks each detector about them.
import ./barcodes
import ./drags
import ./evidence { Added, Cell, Column, Deleted, Finding, rows_of, size }
import ./formulas
import ./order
import ./pairing { Pairing }
import ./sheet { Place, Sheet }
import ./shifts
import ./slides
import ./sorts
import ./zeros

// No cell is blamed twice. The cells in `undone` have been put back, and aren't blamed.
pub fn accidents(
  before: Sheet,
  after: Sheet,
  pairing: Pairing,
  undone: Set<Place>,
) -> List<Finding> {
  columns = changed_columns(before, after, pairing, undone)
  var findings = apart_from_formulas(columns, before, after, pairing)

  // A shift or a sort can put most of an earlier one's cells back, and misplace others. That only
  // shows if the cells that went back count as moved.
  partly_undone = Set.of(columns.map(column => column.index))
    .intersection(Set.of(undone.map(place => place.column)))
  if partly_undone.is_empty() { return findings }
  blamed = Set.of(findings.flat_map(finding => finding.places()))
  with_undone = changed_columns(before, after, pairing, Set())
  for finding in apart_from_formulas(with_undone, before, after, pairing) {
    if not partly_undone.has(finding.column)
        or not (finding.slip.is_shift() or finding.slip is :sorted) {
      continue
    }

    rows = finding.places()
      .filter(place => not undone.has(place) and not blamed.has(place))
      .map(place => place.row)
    unexplained =
      finding.unexplained.filter(row => not undone.has(Place { row, column: finding.column }))
    if not rows.is_empty() { findings.push(Finding { ..finding, rows, unexplained }) }
  }

  findings
}

// A column that's been worked out again hasn't slipped, and can make a plain shift look like one of
// the codes and names. So the others are judged again without it.
fn apart_from_formulas(
  columns: [Column],
  before: Sheet,
  after: Sheet,
  pairing: Pairing,
) -> List<Finding> {
  findings = across_columns(columns, before, after, pairing)
  moved = Set.of(findings.filter(found => found.slip.is_move()).map(found => Int(found.column)))
  dragged =
    Set.of(findings.filter(found => found.slip is :dragged(_)).map(found => Int(found.column)))
  others = columns.filter(column => {
    if not moved.has(column.index) and not dragged.has(column.index) { return true }
    changed = rows_of(column.cells.filter(cell => cell.is_changed()))
    added = column.added.map(row => row.cell.row)
    (left, right) = formulas.factors(after, column.index, changed, added) else return true

    // It may have gone along with the two that it's worked out from.
    (moved.has(left) and moved.has(right)) or dragged.has(left) or dragged.has(right)
  })

  if others.size == columns.size {
    findings
  } else {
    across_columns(others, before, after, pairing)
  }
}

// Judges each column, and then looks for what only shows in several: values that a sort of another
// column carried along, and codes and names that slid past the rest.
fn across_columns(
  columns: [Column],
  before: Sheet,
  after: Sheet,
  pairing: Pairing,
) -> List<Finding> {
  if columns.is_empty() { return [] }
  is_sorted_first = were_rows_sorted_first(before, pairing)
  sorted = columns.map(column => {
    found = sorts.find_sorted(column)
    if found is none and is_sorted_first { sorts.find_sorted(column.in_new_order()) } else { found }
  })

  left_behind = sorts.find_left_behind(columns)
  leader = sorted.find_where(found => found is not none)
  var findings = List<Finding>()
  for at, column in columns {
    carried = if leader is some(other) { sorts.find_carried(column, columns[other]) } else { none }
    left = left_behind.first_where(finding => finding.column == column.index)
    by_sort = copy (left else sorted[at] else carried)
    found = within_column(column, by_sort)
    found_after_sort = if is_sorted_first {
      within_column(column.in_new_order(), by_sort)
    } else {
      []
    }

    findings.extend(if weight(found_after_sort) > weight(found) { found_after_sort } else { found })
  }

  findings = columns.flat_map(column => with_moved_along(column, columns, findings))
  var slid = slides.find(before, after, pairing, columns)
  if is_sorted_first {
    slid_after_sort =
      slides.find(before, after, pairing, columns.map(column => column.in_new_order()))
    if size(slid_after_sort) > size(slid) { slid = slid_after_sort }
  }

  with_slides(slid, columns, findings)
}

// Slides take the place of the other findings in their columns, if they explain as much. Judged
// together, several columns can tell an edit from a moved value, so they may blame a cell fewer.
fn with_slides(slid: [Finding], columns: [Column], findings: [Finding]) -> List<Finding> {
  slid_columns = Set.of(slid.map(finding => finding.column))
  others = findings.filter(finding => not slid_columns.has(finding.column))
  moves = findings.filter(finding => slid_columns.has(finding.column) and finding.slip.is_move())
  is_last_resort = moves.all(finding => finding.slip is :scrambled)
  slack = if slid_columns.size > 1 or is_last_resort { slid_columns.size } else { 0 }

  // A slide up with a product typed in the gap moves the values in a ring, as a reordering does.
  is_up = slid.all(finding => finding.slip is :names_shifted(false))
  if size(slid) + slack <= (if is_up { weight(moves) } else { size(moves) }) {
    return copy findings
  }

  found = slid_columns.keys().flat_map(index => {
    own = slid.filter(finding => finding.column == index)
    if columns.first_where(column => column.index == index) is some(column) {
      with_overwriting(column, own)
    } else {
      own
    }
  })

  (others + found).sorted_by(finding => finding.column)
}

// Returns this column's findings. It may have too few values to show a reordering by itself, and
// yet have been in another column's.
fn with_moved_along(column: Column, columns: [Column], findings: [Finding]) -> List<Finding> {
  own = findings.filter(finding => finding.column == column.index)
  if not excused(column.cells, own).any(cell => cell.is_changed()) { return own }
  readings = findings.filter_map(finding => {
    if finding.column == column.index or not finding.slip.is_reordering() { return none }
    leader = try columns.first_where(other => other.index == finding.column)
    sorts.find_moved_along(column, leader, finding)
  })

  best = readings.max_by(finding => finding.rows.size) else return own
  if best.rows.size > size(own) { within_column(column, best) } else { own }
}

// How much some findings explain. Calling a column scrambled is a last resort.
fn weight(findings: [Finding]) -> Int {
  findings.sum(finding => if finding.slip is :scrambled { 1 } else { finding.rows.size })
}

// Chooses between a shift and the sort that's been found for one column, and adds its other slips.
// Its cells are in the order that they're supposed to have had at the accident.
fn within_column(column: Column, by_sort: Finding?) -> List<Finding> {
  var findings = shifts.find(column)
  if by_sort is some(sort) and outweighs(sort, findings, column) {
    // The new products that the other reading doubts are worth checking too.
    doubted = sort.new_rows + findings.flat_map(finding => finding.new_rows)
    findings = [Finding { ..sort, new_rows: Set.of(doubted).keys() }]
  }

  if findings.is_empty() and sorts.find_scrambled(column) is some(finding) {
    findings.push(finding)
  }

  with_overwriting(column, findings)
}

// Adds the slips that overwrite values to those that moved them.
fn with_overwriting(column: Column, take findings: List<Finding>) -> List<Finding> {
  cells = column.cells

  // Codes that were shortened may now be all alike, as if one had been dragged.
  shortened = barcodes.find(column.index, excused(cells, findings))
  if shortened is some(finding) { findings.push(finding) }
  dragged = drags.find(Column { ..column, cells: excused(cells, findings) })
  findings.append(dragged)
  stripped = zeros.find(column.index, excused(cells, findings))
  if stripped is some(finding) { findings.push(finding) }

  // A value that was typed just before its column moved has gone to the wrong row with the rest.
  if findings.first() is some(first) and first.slip.is_move() {
    unexplained = rows_of(excused(cells, findings).filter(cell => cell.is_changed()))
    findings[0].unexplained = unexplained.sorted()
  }

  findings
}

// A shift among new rows can look as if their values had been sorted in. It's the likelier, if it
// has left a gap or the column isn't wholly in order.
fn outweighs(sort: Finding, shifts_found: [Finding], column: Column) -> Bool {
  if sort.rows.size != weight(shifts_found) { return sort.rows.size > weight(shifts_found) }
  if column.added.is_empty() { return true }
  cells = column.cells.filter(cell => cell.row > column.heading_row)
  not cells.any(cell => cell.now.is_empty() and cell.is_changed())
    and order.is_sorted(cells.map(cell => cell.now))
}

// Makes the cells that are already blamed look unchanged.
fn excused(cells: [Cell], findings: [Finding]) -> List<Cell> {
  taken = Set.of(findings.flat_map(finding => finding.rows))
  cells.map(cell => if taken.has(cell.row) { Cell { ..cell, was: cell.now } } else { cell })
}

// Whether the rows are now sorted by what some column used to hold. Only then can an accident have
// come after the sort. A sort by new values brings equal ones together, which looks like a drag.
fn were_rows_sorted_first(before: Sheet, pairing: Pairing) -> Bool {
  headings = before.heading_row()
  new_order = pairing.kept_rows().filter(row => row > headings)
  if new_order.is_sorted() { return false }
  old_order = new_order.sorted()
  for column in 0..before.width() {
    if order.is_sorted(new_order.map(row => before.cell(row, column)))
        and not order.is_sorted(old_order.map(row => before.cell(row, column))) {
      return true
    }
  }

  false
}

fn changed_columns(
  before: Sheet,
  after: Sheet,
  pairing: Pairing,
  undone: Set<Place>,
) -> List<Column> {
  // No slip has touched these columns, so a new row with something in them was typed.
  untouched = untouched_columns(before, after, pairing)
  var products = copy pairing
  for row in 0..pairing.rows.size {
    if pairing.was_blank(before, row) and after.has_any(row, untouched) {
      products.rows[row] = none
    }
  }

  var new_rows: List<Size?> = List.filled(before.rows.size, none)
  for row, origin in products.rows {
    if origin is some(old_row) { new_rows[old_row] = row }
  }

  heading_row = after.heading_row()
  var changed = List<Column>()
  for index in pairing.product_columns {
    old_column = pairing.columns[index] else continue
    var cells = List<Cell>(), deleted = List<Deleted>()
    for old_row, new_row in new_rows {
      was = before.cell(old_row, old_column)
      if new_row is some(row) {
        now = after.cell(row, index)
        is_undone = undone.has(Place { row, column: index })
        cells.push(Cell { row, was: if is_undone { now } else { was }, now })
      } else {
        deleted.push(Deleted { was, above: cells.last()?.row })
      }
    }

    if cells.all(cell => cell.was == cell.now) { continue }
    added = added_cells(after, products, index, untouched)
    changed.push(Column { index, heading_row, cells, added, deleted })
  }

  changed
}

// The columns in which no product's cell has changed, and the new ones.
fn untouched_columns(before: Sheet, after: Sheet, pairing: Pairing) -> List<Size> {
  pairing.product_columns.filter(column => {
    for row in 0..pairing.rows.size {
      origin = pairing.origin(Place { row, column }) else continue
      cell = Cell { row, was: before.at(origin), now: after.cell(row, column) }
      if cell.is_changed() and not pairing.was_blank(before, row) { return false }
    }

    true
  })
}

fn added_cells(after: Sheet, pairing: Pairing, column: Size, untouched: [Size]) -> List<Added> {
  width = pairing.product_columns.size
  var added = List<Added>(), above: Size? = none
  for row, origin in pairing.rows {
    if origin is not none {
      above = row
      continue
    }

    filled = pairing.filled_cells(after, row)
    added.push(Added {
      cell: Cell { row, was: "", now: after.cell(row, column) },
      above,
      is_product: filled == width or after.has_any(row, untouched),
      is_sparse: 2 * filled <= width,
    })
  }

  added
}
