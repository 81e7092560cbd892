// Draws days on which the codes and names slide past the other cells. People go on knowing a row by
// its code and name, so each row carries the product that those belong to.
import zone { Zone }
import ./desk { Desk, Row, Seed }
import ./explain
import ./samples { code, column_sorted, fabric, shifted }
import ./session { Session, saves }
import ./sheet { Sheet }

// Adds a column that says little: it has a few notes, or is the same all the way down.
fn Desk.add_dull_column(edit self) {
  (usual, chance) = [("", 0.1), ("m", 0.0)][@rng.below(2)]
  @headings.push("note")
  for edit row in @rows {
    row.cells.push(if @rng.chance(chance) { "damp" } else { usual })
    (row.kind, row.last_saved) = (:old_product(row.cells), row.cells)
  }
}

// Slides the codes, the names and perhaps other columns. Returns the products whose names went.
fn Desk.slide(edit self, at: Size, distance: Int) -> List<Row> {
  var columns: List<Size> = [code, fabric]
  left_out = @rng.between(2, @headings.size - 1)
  for column in 2..@headings.size {
    if column != left_out and @rng.chance(0.2) { columns.push(column) }
  }

  damaged = shifted(@sheet(), columns, at + 1, distance)
  var gone = List<Row>()
  for _ in 0..distance { @rows.insert(at, Row { cells: [], kind: :spill }) }
  for _ in distance..0 { gone.push(@rows.remove(at)) }
  @suffer(damaged)
  gone
}

// A slide starts anywhere, and often in the last few rows.
fn Desk.any_slide(edit self) -> (Size, Int) {
  distance = [1, 1, 1, 2, 3, -1, -1, -2][@rng.below(8)]
  lowest = @rows.size - 1 + min(distance, 0)
  (if @rng.chance(0.3) { lowest - @rng.below(4) } else { @rng.between(0, lowest) }, distance)
}

// Types a code and a name into the gap, and returns its row.
fn Desk.type_into_gap(edit self) -> Size? {
  cells = @next_product()
  at = try @rows.find_where(row => row.kind is :spill)
  edit row = @rows[at]
  (row.cells[code], row.cells[fabric]) = (copy cells[code], copy cells[fabric])
  row.kind = :new_product(row.cells)
  at + 1
}

fn report(day: Session) -> Text {
  explain.accidents(day.repair, day.latest, Zone.new_utc(), [], none)
}

fn Desk.expect_saved(edit self, edit day: Session) {
  day.save(@save())
  expect day.repaired().rows == @meant()
}

// The table may have a dull column.
fn any_desk(seed: Seed) -> Desk {
  var desk = Desk.new(seed)
  if desk.rng.chance(0.4) { desk.add_dull_column() }
  desk
}

// Each cell that a product in the gap was left with is listed, for a person to check.
fn expect_listed(day: Session, row: Size) {
  for accident in day.repair.accidents {
    text = day.latest.cell(row, accident.column)
    listing = "{row + 1} ({day.latest.cell(row, code)}) has \"{text}\""
    expect text == "" or report(day).contains(listing)
  }
}

test "a slide loses no product, and later work stays with the name that it was done beside" (
  seed: Seed,
) {
  set_time_limit(120s)
  var desk = any_desk(seed)
  var day = saves([desk.sheet()])
  (at, distance) = desk.any_slide()
  gone = desk.slide(at, distance)
  typing_turn = desk.rng.below(5)
  for turn in 0..4 {
    typed = if turn == typing_turn { desk.type_into_gap() } else { none }
    alarms = day.repair.alarms
    desk.expect_saved(edit day)
    if typed is some(row) { expect_listed(day, row) }
    if turn == 0 {
      expect gone.all(row => report(day).contains("{row.cells[code]}, {row.cells[fabric]}\n"))
    } else {
      expect day.repair.alarms == alarms
    }

    var next = copy desk
    column = next.any_column()
    next.work(min(at, desk.rows.size - 9), column)
    if not next.has_stranger(desk.sheet()) { desk = next }
  }
}

test "a slide among other work in the same save gives each product its own cells back" (
  seed: Seed,
) {
  set_time_limit(120s)
  var desk = any_desk(seed)
  before = desk.sheet()
  (at, distance) = (desk.rng.below(12), [1, 1, 2, 3, -1, -2][desk.rng.below(6)])
  work = desk.rng.below(5)
  if work == 0 { desk.add_and_delete(at) }
  if work == 1 { desk.rows.sort_by(row => row.cells[fabric]) }
  _ = desk.slide(at, distance)
  if desk.rng.chance(0.5) { _ = desk.type_into_gap() }
  if work == 2 { desk.add_and_delete(at) }
  if work == 3 { desk.rows.sort_by(row => row.cells[fabric]) }
  if work == 4 {
    desk.retype(max(at - 1, 0), desk.rng.between(2, desk.headings.size - 1))
  }

  expect saves([before, desk.sheet()]).repaired().rows == desk.meant()
}

test "a slide runs through blank rows, and beside line numbers" (seed: Seed) {
  set_time_limit(120s)
  var desk = any_desk(seed)
  blanks = List.filled(desk.headings.size, Text())
  for _ in 0..desk.rng.between(1, 3) {
    desk.rows.insert(desk.rng.between(1, desk.rows.size - 6), Row {
      cells: blanks,
      kind: :old_product(blanks),
    })
  }

  before = desk.sheet()
  (at, distance) = desk.any_slide()
  gone = desk.slide(at, distance)

  // If a blank was among the names that went, it's as if another row had been the blank one.
  if gone.any(row => row.cells == blanks) { return }
  expect saves([before, desk.sheet()]).repaired().rows == desk.meant()
  with_numbers = saves([row_numbered(before), row_numbered(desk.sheet())]).repaired()
  expect with_numbers.rows.map(cells => copy cells[1..]).filter(cells => cells != blanks)
    == desk.meant().filter(cells => cells != blanks)
}

fn row_numbered(take sheet: Sheet) -> Sheet {
  for row, edit cells in sheet.rows {
    cells.insert(0, if row == 0 { "no" } else { "{row + 1}" })
  }

  sheet
}

test "a slide is repaired along with another accident, and undoing it ends its alarm" (seed: Seed) {
  set_time_limit(120s)
  var desk = any_desk(seed)
  var day = saves([desk.sheet()])
  if desk.rng.chance(0.5) {
    desk.suffer(column_sorted(desk.sheet(), desk.varied_column(), is_falling: true))
    day.save(desk.save())
  }

  earlier = copy day
  (at, distance) = (desk.rng.below(20), desk.rng.between(1, 2))
  _ = desk.slide(at, distance)
  desk.expect_saved(edit day)

  var undone = copy day
  undone.save(earlier.latest)
  expect undone.slips() == earlier.slips() and undone.repaired() == earlier.repaired()

  _ = desk.slide(at + 3 + desk.rng.below(5), [1, 2, -1][desk.rng.below(3)])
  desk.expect_saved(edit day)
  alarms = day.repair.alarms
  day.save(day.repaired())
  expect day.slips().is_empty() and day.repair.alarms == alarms
}
