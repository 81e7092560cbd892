// Lays two saves side by side, a column at a time, and asks each detector about them.
import ./drags
import ./evidence { Added, Cell, Column, Finding, rows_of }
import ./order
import ./rows { Pairing }
import ./sheet { Place, Sheet }
import ./shifts
import ./sorts
import ./values
import ./zeros

// No cell is blamed twice. The cells in `undone` have been put back, and count as unchanged.
pub fn accidents(
  before: Sheet,
  after: Sheet,
  pairing: Pairing,
  undone: Set<Place>,
) -> List<Finding> {
  columns = changed_columns(before, after, pairing, undone)
  if columns.is_empty() { return [] }
  is_sorted_first = were_rows_sorted_first(before, pairing)
  sorted = columns.map(column => {
    found = sorts.find_sorted(column, column.cells)
    if found is none and is_sorted_first {
      sorts.find_sorted(column, column.in_new_order())
    } else {
      found
    }
  })

  leader = sorted.find_where(found => found is not none)
  var findings = List<Finding>()
  for at, column in columns {
    carried = if leader is some(other) { sorts.find_carried(column, columns[other]) } else { none }
    by_sort = copy (sorted[at] else carried)
    found = in_column(column, column.cells, by_sort)
    found_after_sort = if is_sorted_first {
      in_column(column, column.in_new_order(), by_sort)
    } else {
      []
    }

    findings.extend(if weight(found_after_sort) > weight(found) { found_after_sort } else { found })
  }

  findings
}

// How much some findings explain. Calling a column scrambled is a last resort.
fn weight(findings: [Finding]) -> Int {
  findings.sum(finding => if finding.slip is :scrambled { 1 } else { finding.rows.size })
}

// `cells` are the column's, in the order that they're supposed to have had at the accident.
fn in_column(column: Column, cells: [Cell], by_sort: Finding?) -> List<Finding> {
  var findings = shifts.find(column, cells)
  if by_sort is some(sort) and sort.rows.size >= weight(findings) { findings = [sort] }
  if findings.is_empty() and sorts.find_scrambled(column, cells) is some(finding) {
    findings.push(finding)
  }

  dragged = drags.find(column.index, excused(cells, findings))
  findings.append(dragged)
  stripped = zeros.find(column.index, excused(cells, findings))
  if stripped is some(finding) { findings.push(finding) }

  // A value that was typed just before its column moved has gone to the wrong row with the rest.
  if findings.first()?.slip is some(:sorted | :carried | :scrambled | :shifted(_)) {
    unexplained = rows_of(excused(cells, findings).filter(cell => cell.is_changed()))
    findings[0].unexplained = unexplained.sorted()
  }

  findings
}

// Makes the cells that are already blamed look unchanged.
fn excused(cells: [Cell], findings: [Finding]) -> List<Cell> {
  taken = Set.of(findings.flat_map(finding => finding.rows))
  cells.map(cell => if taken.has(cell.row) { Cell { ..cell, was: cell.now } } else { cell })
}

// Whether the rows are now sorted by what some column used to hold. Only then can an accident have
// come after the sort. A sort by new values brings equal ones together, which looks like a drag.
fn were_rows_sorted_first(before: Sheet, pairing: Pairing) -> Bool {
  headings = before.heading_row()
  new_order = pairing.rows.filter_map(origin => origin).filter(row => row > headings)
  if new_order.is_sorted() { return false }
  old_order = new_order.sorted()
  for column in 0..before.width() {
    if order.is_sorted(new_order.map(row => before.cell(row, column)))
        and not order.is_sorted(old_order.map(row => before.cell(row, column))) {
      return true
    }
  }

  false
}

fn changed_columns(
  before: Sheet,
  after: Sheet,
  pairing: Pairing,
  undone: Set<Place>,
) -> List<Column> {
  var paired = List<(Size, Size)>()
  for row, origin in pairing.rows {
    if origin is some(old_row) { paired.push((old_row, row)) }
  }

  paired.sort()
  kept_rows = Set.of(paired.map(((old_row, _)) => old_row))
  var changed = List<Column>()
  for index, origin in pairing.columns {
    old_column = origin else continue
    var cells = List<Cell>()
    for (old_row, row) in paired {
      now = after.cell(row, index)
      was = if undone.has(Place { row, column: index }) {
        now
      } else {
        before.cell(old_row, old_column)
      }

      cells.push(Cell { row, was, now })
    }

    if cells.all(cell => cell.was == cell.now) { continue }
    var deleted = Set<Text>()
    for old_row in 0..before.rows.size {
      if not kept_rows.has(old_row) { deleted.add(values.loose(before.cell(old_row, old_column))) }
    }

    changed.push(Column { index, cells, added: added_cells(after, pairing, index), deleted })
  }

  changed
}

fn added_cells(after: Sheet, pairing: Pairing, column: Size) -> List<Added> {
  var added = List<Added>()
  for row, origin in pairing.rows {
    if origin is not none { continue }
    cell = Cell { row, was: "", now: after.cell(row, column) }
    added.push(Added { cell, is_sparse: 2 * after.filled_cells(row) <= pairing.columns.size })
  }

  added
}
