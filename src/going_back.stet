// Goes back past a save that left out or cleared some cells, when the next one brings them back.
import ./formats
import ./lists { positions }
import ./loss { once_held }
import ./repair { Repair }
import ./sheet { Place, Sheet }
import ./tracing
import ./values

// A save's cells, and the repair for them.
pub data Snapshot { sheet: Sheet, repair: Repair }

// Whether the `latest` save took away cells that were damaged in this one, and the `next` has some
// of them again as they were. A cell that was edited, and then changed back, is as someone meant
// it.
pub fn Snapshot.is_brought_back(self, latest: Sheet, next: Sheet) -> Bool {
  @has_deleted_cells_back(latest, next) or @has_cleared_cells_back(latest, next)
}

// It takes the whole of a product whose row or damaged column was deleted. The columns may be in
// another order.
fn Snapshot.has_deleted_cells_back(self, latest: Sheet, next: Sheet) -> Bool {
  returned = Set.of(formats.as_in(@sheet, next).rows.map(cells => cells.sorted()))
    .difference(Set.of(formats.as_in(@sheet, latest).rows.map(cells => cells.sorted())))
  repaired = @sheet.with_cells(@repair.corrections(@sheet))
  places = @repair.losses.keys().filter(place => {
    repaired.filled_cells(place.row) > 0 and returned.has(@sheet.rows[place.row].sorted())
  })

  if places.is_empty() { return false }
  pairing = tracing.pair(@repair, @sheet, latest)
  kept = Set.of(pairing.kept_rows())
  places.any(place => not kept.has(place.row) or not pairing.columns.has(place.column))
}

fn Snapshot.has_cleared_cells_back(self, latest: Sheet, next: Sheet) -> Bool {
  // This is much quicker than pairing the rows. The last column vanishes if it's wholly cleared.
  width = @sheet.width()
  if latest.rows.all(cells => cells.count(text => text != "") >= width) { return false }
  changed = @damaged_cells_in(latest)
    .entry_list()
    .filter(cell => not values.shows_same(@sheet.at(cell.key), cell.value))

  // An undo, or taking the repair, also empties the cells that used to be blank.
  is_undo =
    changed.any(cell => cell.value != "" and once_held(@repair.losses[cell.key], cell.value))
  cleared = changed.filter(
    cell => cell.value == "" and not (is_undo and once_held(@repair.losses[cell.key], ""))
  )
  if cleared.is_empty() { return false }
  now = @damaged_cells_in(next)
  cleared.any(
    cell => now.get(cell.key) is some(text) and values.shows_same(@sheet.at(cell.key), text)
  )
}

// What a later save has in each damaged cell whose row it still has, by the cell's old place.
fn Snapshot.damaged_cells_in(self, later: Sheet) -> Map<Place, Text> {
  pairing = tracing.pair(@repair, @sheet, later)
  new_rows = positions(pairing.rows)
  new_columns = positions(pairing.columns)
  var cells = Map<Place, Text>()
  for place, _ in @repair.losses {
    row = new_rows.get(place.row) else continue
    cells[place] = if new_columns.get(place.column) is some(column) {
      later.cell(row, column)
    } else {
      ""
    }
  }

  cells
}
