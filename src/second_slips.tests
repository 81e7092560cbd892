// Draws working days on which a second accident comes on top of one that's still open, or a save
// leaves out part of the table.
import ./days { Day, day_of }
import ./desk { Desk, Mishap, Row, Seed }
import ./samples { code, colour, fabric, file_of, part_sorted }

// A row that a later shift has emptied may still be in the copy, so this leaves out blank rows.
fn Day.filled_lines(self) -> Text {
  lines = @copy_text().lines().map(line => "{line}\n")
  lines.filter(line => line.trim_chars(",") != "\n").join("")
}

fn Desk.expect_saved(edit self, edit day: Day) {
  day.save(@save())
  expect day.filled_lines() == file_of(@meant())
}

// Ordinary work raises no alarm, and the copy keeps up with it.
fn Desk.carry_on(edit self, edit day: Day, focus: Int, column: Size) {
  for _ in 0..@rng.below(3) {
    var next = copy self
    next.work(focus, column)
    if next.rng.chance(0.3) { next.type_into_spill() }
    if next.has_stranger(@sheet()) { return }
    self = next
    by = @any_column()
    if @rng.chance(0.25) { @rows.sort_by(row => row.cells[by]) }

    alarms = day.known.repair.alarms
    @expect_saved(edit day)
    expect day.known.repair.alarms == alarms
  }
}

fn check_day(seed: Seed, first: Mishap, second: Mishap) {
  var desk = Desk.new(seed)
  var day = day_of([desk.sheet()])
  var column = desk.varied_column()
  top = desk.rng.between(1, 8)
  desk.slip(first, column, top)
  desk.expect_saved(edit day)
  desk.carry_on(edit day, top, column)

  if desk.rng.chance(0.4) { column = desk.varied_column() }
  (earlier, damaged) = (copy desk, day.known.repair.losses.keys())
  desk.slip(second, column, desk.rng.between(1, 8))
  desk.expect_saved(edit day)

  // Undoing the second accident leaves the first to be repaired. But if the second put the first's
  // cells right, they're forgotten, and the undoing is a change like any other.
  if damaged.all(place => day.known.repair.losses.has(place)) {
    var other_day = copy day
    other_day.save(earlier.sheet())
    expect other_day.filled_lines() == file_of(earlier.meant())
  }

  // Taking the repair ends both alarms, and raises no other.
  desk.carry_on(edit day, top, column)
  alarms = day.known.repair.alarms
  day.save_file(day.filled_lines())
  expect day.known.repaired_copy() is none and day.known.repair.alarms == alarms
}

test "after two accidents, the copy is the table as it would have been without them" (seed: Seed) {
  set_time_limit(120s)
  check_day(seed, Mishap.all[Int(seed % 4)], Mishap.all[Int(seed / 4 % 4)])
}

test "each kind of accident is repaired on top of each other kind" {
  set_time_limit(120s)
  check_day(u32(each(0..10)), each(Mishap.all), each(Mishap.all))
}

// Puts a few blank rows among the products, and perhaps one below them.
fn Desk.add_blank_rows(edit self) {
  blanks = List.filled(@headings.size, Text())
  for _ in 0..@rng.between(1, 4) {
    at = if @rng.chance(0.1) { @rows.size } else { @rng.between(1, @rows.size - 1) }
    @rows.insert(at, Row { cells: blanks, kind: :old_product(blanks), last_saved: blanks })
  }
}

test "the copy has just the rows that the table had, blank or not, whatever runs through them" (
  seed: Seed,
  first: Mishap,
) {
  set_time_limit(120s)
  var desk = Desk.new(seed)
  desk.add_blank_rows()
  original = file_of(desk.sheet().rows)
  var day = Day.new(original)

  // A later drag might only fill the blanks that these have left, which is an edit.
  for mishap in [first, :shift, :sort].first_items(desk.rng.between(1, 3)) {
    desk.slip(mishap, desk.varied_column(), desk.rng.between(1, 8))

    // If a sort only moves a value or two into blank cells, those are edits.
    if desk.rows.count(row => row.cells != row.last_saved) is 1..=4 { return }
    day.save(desk.save())

    // A shift may add rows at the bottom that nothing spills into.
    blank_line = file_of([List.filled(desk.headings.size, Text())])
    added = day.copy_text().lines().size - original.lines().size
    expect day.copy_text() == original + blank_line.repeat(max(added, 0))
  }
}

type Omission = cut_short | some_rows | a_column | other_table

// A save that lacks at least one damaged product, or the damaged column.
fn Desk.partial_file(edit self, omission: Omission, column: Size, damaged_row: Size) -> Text {
  var rows = @sheet().rows
  match omission {
    :cut_short => {
      above = file_of(rows[..damaged_row])
      return copy above.first_bytes(@rng.between(1, above.size))
    }
    :some_rows =>
      rows.remove_range(@rng.between(1, damaged_row), @rng.between(damaged_row + 1, rows.size))
    :a_column => for edit cells in rows { _ = cells.remove(column) }
    :other_table => return "supplier,town\nAcme,Leeds\n"
  }

  file_of(rows)
}

fn check_omission(seed: Seed, mishap: Mishap, omission: Omission) {
  var desk = Desk.new(seed)
  var day = day_of([desk.sheet()])
  (column, top) = (if mishap is :strip { code } else { desk.varied_column() }, 3)
  desk.slip(mishap, column, top)
  desk.expect_saved(edit day)
  damaged =
    desk.rows.find_last_where(row => row.kind is :old_product(own) and own != row.cells) else return

  day.save_file(desk.partial_file(omission, column, damaged + 1))
  by = desk.any_column()
  if desk.rng.chance(0.5) { desk.rows.sort_by(row => row.cells[by]) }
  desk.expect_saved(edit day)
  expect day.known.repair.alarms == 1
  desk.carry_on(edit day, top, column)
}

test "whatever one save leaves out is still repaired if the next brings it back" (
  seed: Seed,
  mishap: Mishap,
  omission: Omission,
) {
  set_time_limit(120s)
  check_omission(seed, mishap, omission)
}

fn check_clearing(seed: Seed, mishap: Mishap) {
  var desk = Desk.new(seed)
  var day = day_of([desk.sheet()])
  (column, top) = (if mishap is :strip { code } else { desk.varied_column() }, 3)
  desk.slip(mishap, column, top)
  desk.expect_saved(edit day)

  // A column that was in order already isn't damaged by a sort.
  if desk.sheet().rows == desk.meant() { return }

  // It's one cell, some cells or all of them, and the heading may go too.
  var rows = desk.sheet().rows
  first = if desk.rng.chance(0.3) { desk.rng.below(2) } else { desk.rng.below(rows.size) }
  last = [first, desk.rng.between(first, rows.size - 1), rows.size - 1][desk.rng.below(3)]
  for row in first..=last { rows[row][column] = "" }
  day.save_file(file_of(rows))

  // The save that brings them back may have other work in it, even on their rows.
  if desk.rng.chance(0.5) and desk.headings.size > 3 { desk.retype(first, colour) }
  by = desk.any_column()
  if desk.rng.chance(0.3) { desk.rows.sort_by(row => row.cells[by]) }
  desk.expect_saved(edit day)
  expect day.known.repair.alarms == 1
  desk.carry_on(edit day, top, column)
}

test "whatever cells one save clears are still repaired if the next has them back" (
  seed: Seed,
  mishap: Mishap,
) {
  set_time_limit(120s)
  check_clearing(seed, mishap)
}

// Sorts the codes, the names and perhaps other columns. People go on knowing a row by its code and
// name, so each has kept its product and been left some cells of another's.
fn Desk.sort_without_some_columns(edit self) {
  var columns: List<Size> = [code, fabric]
  left_out = @rng.between(2, @headings.size - 1)
  for column in 2..@headings.size {
    if column != left_out and @rng.chance(0.5) { columns.push(column) }
  }

  @rng.shuffle(edit columns)
  damaged = part_sorted(@sheet(), columns, 1, @rows.size, is_falling: true)
  @rows.sort_by(row => damaged.rows.find_where(cells => cells[code] == row.cells[code]) else 0)
  @suffer(damaged)
}

test "work after a sort that left some columns out stays with the product it was done on" (
  seed: Seed,
) {
  set_time_limit(120s)
  var desk = Desk.new(seed)
  original = file_of(desk.sheet().rows)
  var day = Day.new(original)
  desk.sort_without_some_columns()
  desk.expect_saved(edit day)

  var undone = copy day
  undone.save_file(original)
  expect undone.known.repaired_copy() is none
    and undone.known.repair.alarms == day.known.repair.alarms
  for _ in 0..2 { desk.carry_on(edit day, 3, desk.any_column()) }
}
