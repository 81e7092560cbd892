// Draws days on which a product's row is copied, and all but one of its rows then become new
// products. Which one keeps the code is drawn too, since no save shows which was the original.
import ./days { Day, day_of }
import ./desk { Desk, Mishap, Row, Seed }
import ./samples {
  catalog, code, colour, column_sorted, dragged, fabric, file_of, metres, price, row_deleted,
  row_inserted, shifted, typed,
}
import ./session { saves }
import ./sheet { Sheet }

// The checklist's lines, without their numbers and addresses.
fn Day.listed(self) -> List<Text> {
  @lines().map(line => copy (line.cut('(').1 else "")).sorted()
}

fn Desk.type_in(edit self, at: Size, column: Size) {
  @serial += 1
  edit row = @rows[at]
  row.cells[column] = "{2000 + @serial}"
  if edit row.kind is :old_product(own) { own[column] = row.cells[column] }
}

fn Desk.copies(self) -> List<Size> {
  List.filled_by(@rows.size, at => Size(at)).filter(at => @rows[at].kind is :new_product(_))
}

// Another table has the same day but for the copies, so it has to have the same checklist.
fn check_day(seed: Seed) {
  var desk = Desk.new(seed)
  var day = day_of([desk.sheet()])
  (mishap, column) = (Mishap.all[desk.rng.below(4)], desk.varied_column())
  desk.slip(mishap, column, desk.rng.between(1, 4))
  day.save(desk.sheet())

  // The product may be listed already.
  var at = desk.rng.between(4, 6)
  if column != code and desk.rng.chance(0.2) {
    desk.type_in(at, column)
    day.save(desk.sheet())
  }

  // Rows that a drag gave one code can't be told apart by it.
  cells = copy desk.rows[at].cells
  if cells[code] == "" or desk.rows.count(row => row.cells[code] == cells[code]) > 1 { return }
  var plain = copy day
  for _ in 0..desk.rng.between(1, 2) {
    to = [0, at, at + 1, desk.rng.below(25)][desk.rng.below(4)]
    desk.rows.insert(to, Row { cells, kind: :new_product(cells) })
    if to <= at { at += 1 }
    if desk.rng.chance(0.8) { day.save(desk.sheet()) }
  }

  // While they share the code, a copy's other cells are typed over, and perhaps one of the old
  // row's.
  day.save(desk.sheet())
  var edits = desk.rng.below(3), is_sold = desk.rng.chance(0.4)
  while edits > 0 or is_sold {
    if is_sold and desk.rng.chance(0.5) {
      desk.type_in(at, desk.rng.between(1, cells.size - 1))
      is_sold = false
    } else if edits > 0 {
      desk.type_in(desk.copies()[0], desk.rng.between(1, cells.size - 1))
      edits -= 1
    }

    day.save(desk.sheet())
  }

  for row in desk.copies() {
    desk.type_in(row, code)
    if desk.rng.chance(0.5) { desk.type_in(row, desk.rng.between(1, cells.size - 1)) }
    if desk.rng.chance(0.5) { day.save(desk.sheet()) }
  }

  var others = copy desk
  others.rows.retain(row => row.kind is not :new_product(_))
  plain.save(others.sheet())
  if desk.rng.chance(0.3) { desk.rows.sort_by(row => row.cells[fabric]) }
  day.save(desk.sheet())
  expect day.copy_text() == file_of(desk.meant())
  expect day.known.repair.alarms == plain.known.repair.alarms and day.listed() == plain.listed()
}

test "the row that keeps the code has the repair and the items, and its copies stay as typed" (
  seed: Seed,
) {
  set_time_limit(120s)
  check_day(seed)
}

test "so it does on some set days" {
  set_time_limit(120s)
  check_day(u32(each(0..200)))
}

const blue = "0340,Denim,blue,9.45,22"

// The metres are sorted alone, so Denim has 22 for its 90. Its rows are then 3 and 4.
fn damaged() -> Sheet { column_sorted(catalog(), metres) }
fn pasted() -> Sheet { row_inserted(damaged(), 3, blue) }

fn recoded(sheet: Sheet, row: Size) -> Sheet { typed(sheet, row, code, "0335") }

test "a row that's pasted and given its code in one save isn't taken for the old one, which is edited" {
  (row, last) = (each(3, 4), each(true, false))
  (before, cut) = if last { (Sheet { rows: copy catalog().rows[..4] }, 5) } else { (catalog(), 12) }
  var day = saves([catalog(), damaged()])
  if last { day.save(Sheet { rows: copy damaged().rows[..4] }) }
  edited = typed(typed(recoded(pasted(), row), 7 - row, price, "9.95"), 7 - row, colour, "teal")
  day.save(Sheet { rows: copy edited.rows[..cut] })
  expect day.repaired().rows[row] == edited.rows[row]
  expect day.repaired().cell(7 - row, metres) == before.cell(3, metres)
}

test "whichever of the two rows is deleted, the other is repaired" {
  expect saves([catalog(), damaged(), pasted(), row_deleted(pasted(), each(3, 4))]).repaired()
    == catalog()
  at_top = row_inserted(damaged(), 1, blue)
  expect saves([catalog(), damaged(), at_top, row_deleted(at_top, 4)]).repaired().cell(1, metres)
    == "90"
}

test "if neither row keeps the code, both stay as typed" {
  renamed = typed(recoded(pasted(), 3), 4, code, "0345")
  expect saves([catalog(), damaged(), pasted(), renamed]).repaired().rows[3..5]
    == renamed.rows[3..5]
}

test "a new code that's undone, and then given to the other row, moves the repair again" {
  row = each(3, 4)
  day = saves([
    catalog(),
    damaged(),
    pasted(),
    recoded(pasted(), row),
    pasted(),
    recoded(pasted(), 7 - row),
  ])
  expect day.repaired().cell(row, metres) == "90" and day.repaired().cell(7 - row, metres) == "22"
}

test "the repair can be taken while both rows have the code" {
  var day = saves([catalog(), damaged(), row_inserted(damaged(), each(1..=11), blue)])
  expect day.repaired().rows.count(cells => cells[metres] == "90") == 1
  day.save(day.repaired())
  expect day.slips().is_empty() and day.repair.alarms == 1
}

test "a slip of another column, while both have the code, is repaired in each row" {
  (row, column) = (each(3, 4), each(colour, price))
  both = each(column_sorted(pasted(), column), shifted(pasted(), [column], each(2, 4), 1))
  day = saves([catalog(), damaged(), pasted(), both, recoded(both, row)])
  expect day.repaired() == row_inserted(catalog(), row, blue.replace("0340", "0335"))
}

test "a slip of the codes doesn't make a new product of either row" {
  both = shifted(pasted(), [code], each(1..=4), each(1, 2))
  row = each(3, 4)
  day = saves([catalog(), damaged(), pasted(), both, pasted(), recoded(pasted(), row)])
  expect day.repaired() == row_inserted(catalog(), row, blue.replace("0340", "0335"))
}

test "rows that were copied before the accident each have their own repair" {
  (twice, row) = (row_inserted(catalog(), 3, "0340,Denim,blue,9.45,90"), each(3, 4))
  rolls = typed(twice, each(3, 4), metres, "31")
  sorted = column_sorted(rolls, metres)
  expect saves([catalog(), twice, rolls, sorted, recoded(sorted, row)]).repaired()
    == recoded(rolls, row)
}

test "where the first column doesn't tell the products apart, the next is part of the code" {
  var before = Sheet { rows: catalog().rows.map(cells => copy cells[1..]) }
  for row in [2, 5, 7] { before = typed(before, row, 0, before.cell(row - 1, 0)) }
  (sorted, row) = (column_sorted(before, 3), each(3, 4))
  twice = row_inserted(sorted, 3, "Denim,blue,9.45,22")
  black = typed(twice, row, 1, "black")
  var day = saves([before, sorted, twice, black])
  expect day.repaired() == row_inserted(before, row, "Denim,black,9.45,22")
  day.save(row_deleted(black, 7 - row))
  expect day.repaired().rows[3] == black.rows[row]
}

test "a row whose code slid away may be copied too" {
  (slid, row) = (shifted(catalog(), [code], 3, 1), each(3, 4))
  twice = row_inserted(slid, 3, ",Denim,blue,9.45,90")
  expect saves([catalog(), slid, twice, recoded(twice, row)]).repaired()
    == row_inserted(catalog(), row, "0335,Denim,blue,9.45,90")
}

test "a row that a code and a colour spilled into isn't a copy of their product" {
  before = Sheet { rows: catalog().rows.map(cells => copy cells[..3]) }
  after = shifted(shifted(before, [colour], 8, 1), [code], 9, 1)
  expect saves([before, after]).slips().has((:shifted(1), colour))
}
