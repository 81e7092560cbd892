// Draws days on which the codes and names slide past the other cells. People go on knowing a row by
// its code and name, so each row carries the product that those belong to.
import random
import zone { Zone }
import ./desk { Desk, Row, Seed }
import ./explain
import ./samples {
  catalog, code, column_sorted, fabric, noted_catalog, price, row_deleted, row_inserted, sheet_of,
  shifted, typed,
}
import ./session { Session, saves }
import ./sheet { Sheet }

// Adds a column that says little: it has a few notes, or is the same all the way down.
fn Desk.add_dull_column(edit self) {
  (usual, chance) = [("", 0.1), ("m", 0.0)][@rng.below(2)]
  @headings.push("note")
  for edit row in @rows {
    row.cells.push(if @rng.chance(chance) { "damp" } else { usual })
    (row.kind, row.last_saved) = (:old_product(row.cells), row.cells)
  }
}

// Slides the codes, the names and perhaps other columns. Returns the products whose names went.
fn Desk.slide(edit self, at: Size, distance: Int) -> List<Row> {
  var columns: List<Size> = [code, fabric]

  // A dull column that's left by itself may show too little of a slide.
  left_out = @rng.between(2, @headings.size - 1 - Int(@headings.has("note")))
  for column in 2..@headings.size {
    if column != left_out and @rng.chance(0.2) { columns.push(column) }
  }

  @slide_columns(columns, at, distance)
}

fn Desk.slide_columns(edit self, columns: [Size], at: Size, distance: Int) -> List<Row> {
  damaged = shifted(@sheet(), columns, at + 1, distance)
  var gone = List<Row>()
  for _ in 0..distance { @rows.insert(at, Row { cells: [], kind: :spill }) }
  for _ in distance..0 { gone.push(@rows.remove(at)) }
  @suffer(damaged)
  gone
}

// If the columns that stayed are the same all the way down, a slide up only deletes and adds rows.
fn Desk.is_unharmed(self) -> Bool {
  not @rows.any(row => row.kind is :old_product(own) and own != row.cells)
}

// A slide starts anywhere, and often in the last few rows.
fn Desk.any_slide(edit self) -> (Size, Int) {
  distance = [1, 1, 1, 2, 3, -1, -1, -2][@rng.below(8)]
  lowest = @rows.size - 1 + min(distance, 0)
  (if @rng.chance(0.3) { lowest - @rng.below(4) } else { @rng.between(0, lowest) }, distance)
}

// Types a code and a name into the gap, and returns its row.
fn Desk.type_into_gap(edit self) -> Size? {
  cells = @next_product()
  at = try @rows.find_where(row => row.kind is :spill)
  edit row = @rows[at]
  (row.cells[code], row.cells[fabric]) = (copy cells[code], copy cells[fabric])
  row.kind = :new_product(row.cells)
  at + 1
}

fn report(day: Session) -> Text {
  explain.accidents(day.repair, day.latest, Zone.new_utc(), [], none)
}

fn Desk.expect_saved(edit self, edit day: Session) {
  day.save(@save())

  // With nothing left to repair there's no copy, so a blank row of the gap stays in the table.
  is_open = not day.slips().is_empty()
  rows = day.repaired().rows.filter(cells => is_open or cells[code] != "")

  // A slide that only undoes another is no accident, so the dull cell that it leaves below stays.
  expect rows.filter(cells => cells.join("") != "m") == @meant()
}

// The table may have a dull column.
fn any_desk(seed: Seed) -> Desk {
  var desk = Desk.new(seed)
  if desk.rng.chance(0.4) { desk.add_dull_column() }
  desk
}

// Each cell that a product in the gap was left with is listed, for a person to check.
fn expect_listed(day: Session, row: Size) {
  for accident in day.repair.accidents {
    text = day.latest.cell(row, accident.column)
    listing = "{row + 1} ({day.latest.cell(row, code)}) has \"{text}\""
    expect text == "" or report(day).contains(listing)
  }
}

test "a slide loses no product, and later work stays with the name that it was done beside" (
  seed: Seed,
) {
  set_time_limit(120s)
  var desk = any_desk(seed)
  var day = saves([desk.sheet()])
  (at, distance) = desk.any_slide()
  gone = desk.slide(at, distance)
  if desk.is_unharmed() { return }
  typing_turn = desk.rng.below(5)
  for turn in 0..4 {
    new_row = if turn == typing_turn { desk.type_into_gap() } else { none }
    alarms = day.repair.alarms
    desk.expect_saved(edit day)
    if new_row is some(row) { expect_listed(day, row) }
    if turn == 0 {
      // One column that's in order can look sorted, with a product deleted and another added.
      could_be_sort = new_row is not none and day.slips() is [(:sorted, _)]
      expect could_be_sort
        or gone.all(row => report(day).contains("{row.cells[code]}, {row.cells[fabric]}\n"))
    } else {
      expect day.repair.alarms == alarms
    }

    // If the gap has little in it and its neighbors change, it may as well have been deleted and a
    // product added.
    if turn + 1 == typing_turn and day.slips().size < 3 { continue }
    var next = copy desk
    column = next.any_column()
    next.work(min(at, desk.rows.size - 9), column)
    if not next.has_stranger(desk.sheet()) { desk = next }
  }
}

test "a slide among other work in the same save gives each product its own cells back" (
  seed: Seed,
) {
  set_time_limit(120s)
  expect_slide_among_work(seed)
}

test "products that are added in the same save, just below names that went, aren't lost" {
  expect_slide_among_work(2200586929)
  expect_slide_among_work(4219)
  expect_slide_among_work(11267)
}

fn expect_slide_among_work(seed: Seed) {
  var desk = any_desk(seed)
  before = desk.sheet()
  (at, distance) = (desk.rng.below(12), [1, 1, 2, 3, -1, -2][desk.rng.below(6)])
  work = desk.rng.below(5)
  if work == 0 { desk.add_and_delete(at) }
  if work == 1 { desk.rows.sort_by(row => row.cells[fabric]) }
  gone = desk.slide(at, distance)

  // No save shows a product whose name went as soon as it was added, so its cells look like edits.
  if desk.is_unharmed() or gone.any(row => row.kind is :new_product(_)) { return }
  if desk.rng.chance(0.5) { _ = desk.type_into_gap() }
  if work == 2 { desk.add_and_delete(at) }
  if work == 3 { desk.rows.sort_by(row => row.cells[fabric]) }
  if work == 4 {
    desk.retype(max(at - 1, 0), desk.rng.between(2, desk.headings.size - 1))
  }

  day = saves([before, desk.sheet()])

  // If one column shows the slide, an edit there just above a new product makes the save that
  // deleting that cell would. Then the value is listed, since it may be the new product's.
  showing = day.repair.accidents.filter(accident => accident.heading != "note")
  if work == 4
      and at > 0
      and showing is [only]
      and only.taken_out.has(desk.rows[at - 1].cells[only.column]) {
    return
  }

  // A product that got just one new cell from a new product may as well have been edited. That's
  // listed, with its old value.
  doubts = day.repair.accidents.flat_map(accident => accident.doubts)
  if work == 0
      and doubts is [doubt]
      and desk.rows.any(row => row.kind is :new_product(own) and own.has(doubt.now)) {
    return
  }

  // What was typed for a product that was added first may be left in the gap. It stays, as saved.
  expect day.repaired().rows
      .filter(cells => cells[code] != "" or work != 0 or not holds_new_cells(desk, cells))
    == desk.meant()
}

fn holds_new_cells(desk: Desk, cells: [Text]) -> Bool {
  desk.rows.any(
    row => row.kind is :new_product(own)
      and List.filled_by(own.size, at => at).all(at => cells[at] == "" or cells[at] == own[at])
  )
}

test "a slide runs through blank rows, and beside line numbers" (seed: Seed) {
  set_time_limit(120s)
  var desk = any_desk(seed)
  blanks = List.filled(desk.headings.size, Text())
  for _ in 0..desk.rng.between(1, 3) {
    desk.rows.insert(desk.rng.between(1, desk.rows.size - 6), Row {
      cells: blanks,
      kind: :old_product(blanks),
    })
  }

  before = desk.sheet()
  (at, distance) = desk.any_slide()
  gone = desk.slide(at, distance)

  // If a blank was among the names that went, it's as if another row had been the blank one.
  if desk.is_unharmed() or gone.any(row => row.cells == blanks) { return }
  expect saves([before, desk.sheet()]).repaired().rows == desk.meant()
  with_numbers = saves([row_numbered(before), row_numbered(desk.sheet())]).repaired()
  expect with_numbers.rows.map(cells => copy cells[1..]).filter(cells => cells != blanks)
    == desk.meant().filter(cells => cells != blanks)
}

fn row_numbered(take sheet: Sheet) -> Sheet {
  for row, edit cells in sheet.rows {
    cells.insert(0, if row == 0 { "no" } else { "{row + 1}" })
  }

  sheet
}

test "a slide is repaired along with another accident, and undoing it ends its alarm" (seed: Seed) {
  set_time_limit(120s)
  var desk = any_desk(seed)
  var day = saves([desk.sheet()])
  if desk.rng.chance(0.5) {
    desk.suffer(column_sorted(desk.sheet(), desk.varied_column(), is_falling: true))
    day.save(desk.save())
  }

  earlier = copy day
  (at, distance) = (desk.rng.below(20), desk.rng.between(1, 2))
  _ = desk.slide(at, distance)
  desk.expect_saved(edit day)

  var undone = copy day
  undone.save(earlier.latest)
  expect undone.slips() == earlier.slips() and undone.repaired() == earlier.repaired()

  _ = desk.slide(at + 3 + desk.rng.below(5), [1, 2, -1][desk.rng.below(3)])
  desk.expect_saved(edit day)
  alarms = day.repair.alarms
  day.save(day.repaired())
  expect day.slips().is_empty() and day.repair.alarms == alarms
}

test "a lone note goes back to its product when all the other columns slide past it" {
  (before, row) = (noted_catalog(each(1..=10)), each(1..=9))
  all_but_notes: List<Size> = [0, 1, 2, 3, 4]
  down = shifted(before, all_but_notes, row, 1)
  if down.rows[row..] != [List.filled(6, Text())] + before.rows[row..] {
    expect saves([before, down]).repaired() == before
  }

  // To delete a product and give its note to the next is an edit.
  if before.cell(row, 5) != "" { return }
  expect saves([before, shifted(before, all_but_notes, row, -1)]).repaired()
    == row_deleted(before, row)
}

fn check_whole_rows(seed: Seed) {
  var rng = random.new(seed)
  (kinds, size) = (rng.between(1, 6), rng.between(4, 30))
  products: List<List<Text>> = List.filled_by(2 * size, serial => {
    [
      "kind {rng.below(kinds)}",
      "mill {rng.below(3)}",
      "{serial * 379 % 1999}",
      "cloth {serial}",
      "{rng.below(4)}",
    ]
  })

  var before = copy products[..size]
  if rng.chance(0.5) { before.sort_by(cells => (cells[0], cells[1])) }
  var after = copy before
  for turn in 0..rng.between(1, size - 1) {
    if rng.chance(0.6) { _ = after.remove(rng.below(after.size)) }
    if rng.chance(0.6) {
      after.insert(rng.below(after.size + 1), products[size + turn])
    }
  }

  if rng.chance(0.3) { after.sort_by(cells => cells[1]) }
  headings = sheet_of("kind,mill,code,fabric,rolls").rows
  day = saves([Sheet { rows: headings + before }, Sheet { rows: headings + after }])
  expect not day.slips().any(((slip, _)) => slip is :names_shifted(_))
}

test "work on whole rows isn't a slide, however little the first two columns say" (seed: Seed) {
  set_time_limit(120s)
  check_whole_rows(each(seed, 131006469, 120000001))
}

test "codes and names that are shifted one save apart are then known together" {
  (row, (first, second)) = (each(1..=7), each((code, fabric), (fabric, code)))
  half = shifted(catalog(), [first], row, 1)
  both = Sheet { rows: copy shifted(half, [second], row, 1).rows[..12] }
  var day = saves([catalog(), half, both])
  expect day.repaired() == catalog()
  day.save(typed(typed(both, row, code, "0300"), row, fabric, "Jersey"))
  expect day.repaired().rows
    == catalog().rows[..row] + [day.latest.rows[row]] + catalog().rows[row..]
}

// The catalog, cut to this many columns, on a desk.
fn catalog_desk(width: Size) -> Desk {
  rows = catalog().rows.map(cells => copy cells[..width])
  Desk {
    rng: random.new(0),
    headings: rows[0],
    rows: rows[1..].map(cells => Row { cells, kind: :old_product(cells), last_saved: cells }),
  }
}

test "in a small table, any edit or deletion after any slide goes with its code and name" {
  set_time_limit(120s)
  var desk = catalog_desk(each(4, 5))
  (at, distance, row) = (each(0..=9), each(1, -1), each(0..=9))
  if at == 9 and distance < 0 { return }
  var day = saves([desk.sheet()])
  _ = desk.slide_columns([code, fabric], at, distance)
  if each(true, false) { desk.expect_saved(edit day) }
  if each(true, false) { _ = desk.type_into_gap() }

  // Work in a short slide's own save can leave under three moved values, which is too few to tell.
  if day.repair.alarms == 0 and at >= 7 { return }
  place = desk.rows.size - 1 - row
  if desk.rows[place].kind is not :old_product(_) { return }
  if each(true, false) {
    _ = desk.rows.remove(place)
  } else {
    desk.rows[place].cells[price] = "77"
    if edit desk.rows[place].kind is :old_product(own) { own[price] = "77" }
  }

  day.save(desk.sheet())
  expect day.repaired().rows.filter(cells => cells[code] != "") == desk.meant()
}

test "names that slide into a total keep it in the copy, in the gap's place" {
  before = typed(row_inserted(catalog(), 11, ",,,,"), 11, 4, "427")
  after = Sheet { rows: copy shifted(before, [code, fabric], 3, 1).rows[..12] }
  expect saves([before, after]).repaired() == row_inserted(catalog(), 3, ",,,,427")
}

test "a total below a blank row stays where it is when the names slide into that row" {
  before = row_inserted(row_inserted(catalog(), 11, ",,,,"), 12, ",,,,427")
  after = Sheet { rows: copy shifted(before, [code, fabric], 3, 1).rows[..13] }
  expect saves([before, after]).repaired() == row_deleted(before, 11)
}

test "a slide up with a product in the gap is found where only a few colours show it" {
  before = sheet_of(
    """
      code,fabric,colour,unit / 1A,Linen,navy,m / 2B,Silk,white,m / 3C,Denim,white,m
      / 4D,Velvet,grey,m / 5E,Tweed,green,m / 6F,Wool,green,m
      """.replace("\n", " ")
  )
  slid = typed(typed(shifted(before, [code, fabric], 2, -1), 6, code, "7G"), 6, fabric, "Cord")
  expect saves([before, slid]).repaired()
    == row_inserted(row_deleted(before, 2), 6, "7G,Cord,green,m")
}

test "two slides in one save are both repaired" {
  set_time_limit(120s)
  var desk = catalog_desk(5)
  before = desk.sheet()
  (upper, lower, distance) = (each(0..=3), each(5..=7), each(1, -1))
  for at in [lower, upper] { _ = desk.slide_columns([code, fabric], at, distance) }
  for _ in 0..each(0..=2) { _ = desk.type_into_gap() }
  expect saves([before, desk.sheet()]).repaired().rows == desk.meant()
}

test "an edit in a dull column doesn't hide the slide below it" {
  expect_slide_among_work(1839394203)
}

test "a product that's added just below a name that goes in the same save stays as saved" {
  added = row_inserted(catalog(), 4, "0400,Jersey,red,7.15,12")
  day = saves([catalog(), shifted(added, [code, fabric], 3, -1)])
  expect day.repaired() == row_inserted(row_deleted(catalog(), 3), 3, "0400,Jersey,blue,9.45,90")
}

test "an edit just above a product that's typed into the gap stays, though colours repeat there" {
  expect_slide_among_work(3989229436)
}
