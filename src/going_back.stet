// Goes back past a save that left out or cleared some cells, when the next one brings them back, as
// after a file that was cut short, a cut and paste, or an undo.
//
// The repair and the checklist each keep an older save for that, since their rules differ:
//
//                  Memory.fallback (a Snapshot)         Checklist.before_drop (a BeforeDrop)
//   It's kept if   the latest save took cells off the   the latest save cleared or deleted a listed
//                  repair, and raised no alarm          cell, even with an alarm or with no repair
//   It is          what the latest was compared with,   always the save just before the latest
//                  so it's older if one was passed over
//   If cells come  the latest is passed over, and the   the latest still counts, since a person may
//   back           new save is compared with this       have seen its items. Dropped items return
//
// So up to three Steps lead to a new save, and each is named for where it starts: `from_latest`,
// `from_fallback` and `from_before_drop`.
import ./changes { Step }
import ./formats
import ./item { Item }
import ./lists { positions }
import ./loss { once_held }
import ./repair { Repair }
import ./sheet { Place, Sheet }
import ./tracing
import ./values

// A save's cells, and the repair for them.
pub data Snapshot { sheet: Sheet, repair: Repair }

// Whether to keep this as the fallback, now that the save after it has this repair. To pass over a
// save that raised an alarm would lose that accident, and use its number again.
pub fn Snapshot.is_worth_keeping(self, later: Repair) -> Bool {
  later.losses.size < @repair.losses.size and later.alarms == @repair.alarms
}

// Whether the `latest` save took away cells that are damaged here, and the `next` has some of them
// again as they were. A cell that was edited, and then changed back, is as someone meant it.
pub fn Snapshot.is_brought_back(self, latest: Sheet, next: Sheet) -> Bool {
  @has_deleted_cells_back(latest, next) or @has_cleared_cells_back(latest, next)
}

// It takes the whole of a product whose row or damaged column was deleted. The columns may be in
// another order.
fn Snapshot.has_deleted_cells_back(self, latest: Sheet, next: Sheet) -> Bool {
  returned = Set.of(formats.as_in(@sheet, next).rows.map(cells => cells.sorted()))
    .difference(Set.of(formats.as_in(@sheet, latest).rows.map(cells => cells.sorted())))
  repaired = @sheet.with_cells(@repair.corrections(@sheet))
  places = @repair.losses.keys().filter(place => {
    repaired.filled_cells(place.row) > 0 and returned.has(@sheet.rows[place.row].sorted())
  })

  if places.is_empty() { return false }
  pairing = tracing.pair(@repair, @sheet, latest)
  kept = Set.of(pairing.kept_rows())
  places.any(place => not kept.has(place.row) or not pairing.columns.has(place.column))
}

fn Snapshot.has_cleared_cells_back(self, latest: Sheet, next: Sheet) -> Bool {
  // This is much quicker than pairing the rows. The last column vanishes if it's wholly cleared.
  width = @sheet.width()
  if latest.rows.all(cells => cells.count(text => text != "") >= width) { return false }
  changed = @damaged_cells_in(latest)
    .entry_list()
    .filter(cell => not values.shows_same(@sheet.at(cell.key), cell.value))

  // An undo, or taking the repair, also empties the cells that used to be blank.
  is_undo =
    changed.any(cell => cell.value != "" and once_held(@repair.losses[cell.key], cell.value))
  cleared = changed.filter(
    cell => cell.value == "" and not (is_undo and once_held(@repair.losses[cell.key], ""))
  )
  if cleared.is_empty() { return false }
  now = @damaged_cells_in(next)
  cleared.any(
    cell => now.get(cell.key) is some(text) and values.shows_same(@sheet.at(cell.key), text)
  )
}

// What a later save has in each damaged cell whose row it still has, by the cell's old place.
fn Snapshot.damaged_cells_in(self, later: Sheet) -> Map<Place, Text> {
  pairing = tracing.pair(@repair, @sheet, later)
  new_rows = positions(pairing.rows)
  new_columns = positions(pairing.columns)
  var cells = Map<Place, Text>()
  for place, _ in @repair.losses {
    row = new_rows.get(place.row) else continue
    cells[place] = if new_columns.get(place.column) is some(column) {
      later.cell(row, column)
    } else {
      ""
    }
  }

  cells
}

// The save before the latest, with its repair and its items. The latest has cleared or deleted the
// cells of those that are `dropped`.
pub data BeforeDrop { sheet: Sheet, repair: Repair, items: Map<Int, Item>, dropped: Set<Int> }

// What it takes to bring back the `items` whose cells this step has cleared or deleted, if there
// are any. Those that are `open` have outlasted it.
pub fn before_drop(step: Step, items: Map<Int, Item>, open: Map<Int, Item>) -> BeforeDrop? {
  claim if result is some(kept) { identical(kept.items, items) }

  dropped = Set.of(items.keys().filter(number => {
    if open.has(number) { return false }
    place = step.destination(items[number].place) else return true
    items[number].change(step, place) is :cleared
  }))

  if dropped.is_empty() { return none }
  BeforeDrop { sheet: step.before, repair: step.was, items, dropped }
}

// The items that come back with a new save. If any does, the latest was likely cut short or has
// been undone, so it doesn't count for the other cells that are as they were either.
pub fn BeforeDrop.returning(
  self,
  from_before_drop: Step,
  from_latest: Step,
  is_passed_over: Bool,
) -> Map<Int, Item> {
  claim every number, _ in result { @items.has(number) }

  same_columns = from_before_drop.columns_with_same_heading()
  var returning = Map<Int, Item>(), is_brought_back = is_passed_over
  for number, item in @items {
    place = from_before_drop.destination(item.place) else continue
    if not from_before_drop.keeps_name(place.row) { continue }
    is_unchanged = from_before_drop.change(item.place, place) is :unchanged
    if is_unchanged or @dropped.has(number) { returning[number] = item }
    is_put_back = from_latest.pairing.predecessor(place) is none and same_columns.has(place.column)
    if @dropped.has(number) and (is_unchanged or is_put_back) { is_brought_back = true }
  }

  if is_brought_back { returning } else { Map() }
}
