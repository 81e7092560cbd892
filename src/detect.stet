// Lays two saves side by side, a column at a time, and asks each detector about them.
import ./evidence { Cell, Column, Finding }
import ./rows { Pairing }
import ./sheet { Place, Sheet }
import ./zeros

// No cell is blamed twice. The cells in `undone` have been put back, and count as unchanged.
pub fn accidents(
  before: Sheet,
  after: Sheet,
  pairing: Pairing,
  undone: Set<Place>,
) -> List<Finding> {
  var findings = List<Finding>()
  for column in changed_columns(before, after, pairing, undone) {
    if zeros.find(column.index, column.cells) is some(finding) { findings.push(finding) }
  }

  findings
}

fn changed_columns(
  before: Sheet,
  after: Sheet,
  pairing: Pairing,
  undone: Set<Place>,
) -> List<Column> {
  var paired = List<(Size, Size)>()
  for row, origin in pairing.rows {
    if origin is some(old_row) { paired.push((old_row, row)) }
  }

  paired.sort()
  var changed = List<Column>()
  for index, origin in pairing.columns {
    old_column = origin else continue
    var cells = List<Cell>()
    for (old_row, row) in paired {
      now = after.cell(row, index)
      was = if undone.has(Place { row, column: index }) {
        now
      } else {
        before.cell(old_row, old_column)
      }

      cells.push(Cell { row, was, now })
    }

    if cells.any(cell => cell.was != cell.now) { changed.push(Column { index, cells }) }
  }

  changed
}
