// Draws saves in which products are added and deleted both before and after a slip.
import random
import zone { Zone }
import ./desk { Desk, Seed, agreement, colours }
import ./explain
import ./order
import ./samples { column_sorted, dragged, numbered, shifted, zeros_stripped }
import ./session { Session, saves }
import ./sheet { Place, Sheet }

fn Desk.expect_repair(self, day: Session) {
  wanted = @meant()
  expect day.repaired().rows == wanted

  // What was typed for a new product is still in its cell, or else a person is told of both.
  [accident] = day.repair.accidents else panic("there should be one accident")
  listed = accident.new_cells.map(cell => cell.row)
  for at, row in @rows {
    :new_product(typed) = row.kind else continue
    expect typed == row.cells or listed.has(at + 1)
  }

  saved_values = @rows.map(row => row.cells[accident.column])
  kept_values = wanted.map(cells => cells[accident.column]) + accident.taken_out
  for row in @rows {
    :new_product(typed) = row.kind else continue
    value = typed[accident.column]
    expect kept_values.has(value) or not saved_values.has(value)
  }
}

fn check_shift(seed: Seed) {
  var desk = Desk.new(seed)
  before = desk.sheet()
  (column, start) = (desk.any_column(), desk.rng.below(5))
  distance = [1, 1, 2, 3, -1, -2][desk.rng.below(6)]
  desk.add_and_delete(start)
  desk.suffer(shifted(desk.sheet(), [column], start + 1, distance))
  desk.add_and_delete(start)

  day = saves([before, desk.sheet()])

  // A column that's kept in order may have too few values to show a shift.
  moved = desk.rows.count(row => {
    row.kind is :old_product(own) and own != row.cells and not row.cells[column].is_empty()
  })

  if moved < 3 and day.repair.alarms == 0 { return }

  // If a shift up leaves the column in order, with little sign of a gap, a sort could have made the
  // same save.
  values = desk.rows.filter(row => row.kind is :old_product(_)).map(row => row.cells[column][..])
  could_be_sort = distance < 0 and order.is_sorted(values) and (moved < 3 or not values.has(""))
  expect day.slips() is [(slip, blamed)]
    and blamed == column
    and (slip is :shifted(_) or (could_be_sort and slip is :sorted))
  desk.expect_repair(day)
}

test "a shift among added and deleted products gives each its own value back" (seed: Seed) {
  set_time_limit(120s)
  check_shift(seed)
}

fn check_sort(seed: Seed) {
  var desk = Desk.new(seed)
  before = desk.sheet()
  column = desk.any_column()
  desk.add_and_delete(0)
  desk.suffer(column_sorted(desk.sheet(), column, desk.rng.chance(0.5)))
  desk.add_and_delete(0)

  day = saves([before, desk.sheet()])
  if desk.rows.count(row => row.kind is :old_product(own) and own != row.cells) < 2 {
    expect day.repair.alarms == 0
  } else {
    expect day.slips() == [(:sorted, column)]
    desk.expect_repair(day)
  }
}

test "a sort among added and deleted products gives each its own value back" (seed: Seed) {
  set_time_limit(120s)
  check_sort(seed)
}

// Drags a value of this column from one row to another. An edit that it covers is in no save.
fn Desk.drag(edit self, column: Size, from: Size, to: Size) {
  for at in min(from, to)..=max(from, to) {
    edit row = @rows[at]
    if at != from and edit row.kind is :old_product(own) { own[column] = row.last_saved[column] }
  }

  @suffer(dragged(@sheet(), column, from + 1, to + 1))
}

// A product that the copy leaves with a value that it didn't have is named, for a person to check.
fn Desk.expect_listed(self, before: Sheet, day: Session, column: Size, value: Str) {
  report = explain.accidents(day.repair, day.latest, Zone.new_utc(), [], none)
  repaired = day.repaired()
  gone_sources = before.rows.filter(cells => {
    cells[column] == value and not @rows.any(row => row.cells == cells)
  })

  for at, row in @rows {
    // No save could show that this isn't the product that the drag began from, edited.
    if row.kind is :new_product(_)
        and gone_sources.any(cells => 2 * agreement(cells, row.cells) >= cells.size) {
      continue
    }

    place = Place { row: at + 1, column }
    if repaired.at(place) == value and row.last_saved.get(column) != value {
      expect report.contains("{place.row + 1} ({repaired.label(place, [])}) ")
    }
  }
}

fn check_drag(seed: Seed) {
  var desk = Desk.new(seed)
  before = desk.sheet()
  column = desk.varied_column()
  top = desk.rng.below(12)
  bottom = top + desk.rng.between(4, 12)
  desk.work(top, column)

  // A value that's typed and dragged up makes the same save as one that's dragged down.
  is_old = desk.rows[bottom].last_saved.get(column) == desk.rows[bottom].cells[column]
  (from, to) = if is_old and desk.rng.chance(0.5) { (bottom, top) } else { (top, bottom) }
  value = copy desk.rows[from].cells[column]
  is_new = desk.rows[from].last_saved.get(column) != value
  desk.drag(column, from, to)
  desk.work(top, column)
  if desk.has_stranger(before) { return }

  // If the cell where a value was typed has gone, it may as well have been typed in the next.
  if is_new and edit desk.rows.first_where(row => row.cells[column] == value) is some(row) {
    if edit row.kind is :old_product(own) { own[column] = value }
  }

  day = saves([before, desk.sheet()])
  lost = desk.rows.count(row => row.kind is :old_product(own) and own != row.cells)
  if lost < (if is_new { 5 } else { 3 }) {
    expect day.repair.alarms == 0
  } else {
    expect day.slips() == [(:dragged(value), column)] and day.repaired().rows == desk.meant()
    desk.expect_listed(before, day, column, value)
  }
}

test "a drag among edits and added and deleted products gives each its own value back" (
  seed: Seed,
) {
  set_time_limit(120s)
  check_drag(seed)
}

test "drawn drags that were once missed or that mislead are repaired" {
  check_drag(each(2026529403, 3526028599, 978950607))
}

test "adding, deleting and sorting whole rows raises no alarm, with line numbers or without" (
  seed: Seed,
) {
  set_time_limit(120s)
  var desk = Desk.new(seed)
  before = desk.sheet()
  for _ in 0..desk.rng.between(1, 3) {
    desk.add_and_delete(0)
    column = desk.any_column()
    if desk.rng.chance(0.4) { desk.rows.sort_by(row => row.cells[column]) }
  }

  expect saves([before, desk.sheet()]).repair.alarms == 0
  expect saves([numbered(before), numbered(desk.sheet())]).repair.alarms == 0
}

// Puts titles above the table, and numbers its products from `first`.
fn Desk.numbered_from(self, first: Int, titles: Size) -> Sheet {
  var rows = numbered(@sheet()).rows
  for row in 1..rows.size { rows[row][0] = "{first + row - 1}" }
  Sheet { rows: List.filled_by(titles, at => ["Title {at}"]) + rows }
}

test "work on whole rows raises no alarm, wherever the line numbers start" (seed: Seed) {
  set_time_limit(120s)
  var desk = Desk.new(seed)
  titles = desk.rng.below(4)
  first = desk.rng.between(0, titles + 2)
  before = desk.numbered_from(first, titles)
  desk.add_and_delete(0)
  column = desk.any_column()
  if desk.rng.chance(0.5) { desk.rows.sort_by(row => row.cells[column]) }
  expect saves([before, desk.numbered_from(first, titles)]).repair.alarms == 0
}

type Step = sort_column | shift_column | drag | strip_zeros | sort_rows | retype | add_and_delete

fn Desk.perform(edit self, step: Step) {
  (column, row, sheet) = (@any_column(), @rng.between(1, 10), @sheet())
  match step {
    :sort_column => @suffer(column_sorted(sheet, column, @rng.chance(0.5)))
    :shift_column => @suffer(shifted(sheet, [column], row, [1, 2, -1][@rng.below(3)]))
    :drag => @suffer(dragged(sheet, column, row, row + 6))
    :strip_zeros => @suffer(zeros_stripped(sheet))
    :sort_rows => @rows.sort_by(other => other.cells[column])
    :retype => @rows[row].cells[column] = @next_product()[column]
    :add_and_delete => @add_and_delete(row)
  }
}

fn check_line_numbers(seed: Seed) {
  var desk = Desk.new(seed)
  var plain = saves([desk.sheet()]), with_numbers = saves([numbered(desk.sheet())])
  for _ in 0..3 {
    for _ in 0..desk.rng.between(1, 2) { desk.perform(Step.all[desk.rng.below(Step.all.size)]) }
    plain.save(desk.sheet())
    with_numbers.save(numbered(desk.sheet()))
    expect with_numbers.slips() == plain.slips().map(((slip, column)) => (slip, column + 1))
    expect with_numbers.repair.corrections(with_numbers.latest)
      == Map.of_pairs(plain.repair.corrections(plain.latest)
        .map((place, value) => { (Place { ..place, column: place.column + 1 }, value) }))
  }
}

test "line numbers make no difference to what's blamed or repaired" (seed: Seed) {
  set_time_limit(120s)
  check_line_numbers(seed)
}

// Many new products then look like deleted ones, and may be paired with them.
fn check_new_season(seed: Seed) {
  var rng = random.new(seed)
  columns: List<Size> = if rng.chance(0.5) { [0, 2] } else { [0, 1, 2, 3] }
  products = List.filled_by(600, serial => {
    cells: List<Text> = [
      (serial * 379 % 1999).zero_pad(5),
      "cloth {rng.below(9)}",
      copy colours[rng.below(colours.size)],
      "{rng.between(3, 60)}.25",
    ]

    columns.map(column => cells[column])
  })

  var before = copy products[..300]
  var after = before.filter(_ => rng.chance(0.4)) + products[300..480]
  if rng.chance(0.5) {
    before.sort_by(cells => cells[1])
    after.sort_by(cells => cells[1])
  }

  expect saves([Sheet { rows: before }, Sheet { rows: after }]).repair.alarms == 0
}

test "replacing most of the products raises no alarm" {
  set_time_limit(120s)
  check_new_season(u32(each(0..40)))
}
