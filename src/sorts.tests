import random { Rng }
import ./desk { Desk, Seed }
import ./samples {
  catalog, code, colour, column_sorted, dragged, fabric, metres, noted_catalog, part_sorted, price,
  row_deleted, row_inserted, rows_sorted, sheet_of, stock, typed, zeros_stripped,
}
import ./session { saves }
import ./sheet { Sheet }

test "any column that's sorted alone goes back" {
  column = each(0..5)
  day = saves([stock(), column_sorted(stock(), column, each(false, true))])
  expect day.slips() == [(:sorted, column)] and day.repaired() == stock()
}

test "a sort of part of a column, or one that took the heading along, goes back" {
  (first, last) = each((0, 8), (2, 6))
  day = saves([stock(), part_sorted(stock(), [price], first, last)])
  expect day.slips() == [(:sorted, price)] and day.repaired() == stock()
}

test "columns that were sorted together without the rest go back" {
  day = saves([stock(), part_sorted(stock(), [fabric, colour, price], 1, 8)])
  expect day.slips() == [(:sorted, fabric), (:carried, colour), (:carried, price)]
  expect day.repaired() == stock()
}

test "dates, whose order we don't know, go back too" {
  before = sheet_of("a,1 May / b,9 Jan / c,3 Jul / d,2 Feb / e,7 Jun / f,5 Apr")
  day = saves([before, sheet_of("a,9 Jan / b,2 Feb / c,5 Apr / d,1 May / e,7 Jun / f,3 Jul")])
  expect day.slips() == [(:scrambled, 1)] and day.repaired() == before
}

test "sorting whole rows is no accident, even along with edits" {
  edited = typed(typed(stock(), 2, price, "9.75"), 3, price, "31")
  day = saves([stock(), rows_sorted(each(stock(), edited), each(0..5))])
  expect day.repair.alarms == 0
}

test "numbers that all go up a step haven't been sorted or scrambled" {
  step = each(1, 7)
  before = Sheet { rows: List.filled_by(30, row => ["item {row}", "{row * step % 30}"]) }
  after = Sheet { rows: List.filled_by(30, row => ["item {row}", "{row * step % 30 + 1}"]) }
  expect saves([before, after]).repair.alarms == 0
}

test "a note that's moved to another row isn't a sort" {
  before = sheet_of("id,note / 1, / 2,damp / 3,")
  expect saves([before, sheet_of("id,note / 1,damp / 2, / 3,")]).repair.alarms == 0
}

fn counts(text: Str) -> Sheet {
  numbers = text.words().list()
  Sheet { rows: List.filled_by(numbers.size, row => ["item {row}", copy numbers[row]]) }
}

test "a stocktake in which a few new numbers happen to be in order isn't a sort" {
  before = counts("metres 29 22 5 7 33 35 10 26 9 18 18 30 28 25 16")
  after = counts("metres 30 18 22 30 1 26 23 15 7 10 0 39 33 27 9")
  expect saves([before, after]).repair.alarms == 0
}

test "a cell that's edited in the same save as a sort keeps its value" {
  (row, value) = (each(1..=8), each("77", "31", "4.10"))
  sorted = column_sorted(stock(), price)
  if sorted.cell(row, price) == value { return }
  day = saves([stock(), typed(sorted, row, price, value)])
  expect day.repaired() == typed(stock(), row, price, value)
}

test "a sort is found along with a sort of the rows, before it or after it" {
  column = each(code, colour, price)
  sorted = rows_sorted(stock(), fabric)
  expect saves([stock(), column_sorted(sorted, column)]).repaired() == sorted
  expect saves([stock(), rows_sorted(column_sorted(stock(), column), fabric)]).repaired() == sorted
}

test "a sort is found along with a row that's added or deleted" {
  damaged = column_sorted(stock(), each(code, price))
  expect saves([stock(), row_deleted(damaged, 3)]).repaired() == row_deleted(stock(), 3)
  day = saves([stock(), row_inserted(damaged, 3, "9,Felt,red,6,1")])
  expect day.repaired() == row_inserted(stock(), 3, "9,Felt,red,6,1")
}

test "codes that are stripped and sorted in one save get back both their zeros and their rows" {
  expect saves([stock(), column_sorted(zeros_stripped(stock()), code)]).repaired() == stock()
}

test "sorting the other way, to undo a sort, only makes another" {
  column = each(0..5)
  day = saves([stock(), column_sorted(stock(), column), column_sorted(stock(), column, true)])
  expect day.repaired() == stock()
}

test "undoing a later accident leaves the sort to be repaired" {
  sorted = column_sorted(stock(), price)
  day = saves([stock(), sorted, dragged(sorted, price, 2, 7), sorted])
  expect day.slips() == [(:sorted, price)] and day.repaired() == stock()
}

test "the repaired copy can be worked on and saved over the table" {
  damaged = part_sorted(stock(), [fabric, colour, price], 1, 8)
  adopted = rows_sorted(typed(stock(), 2, metres, "3"), each(0..5))
  day = saves([stock(), damaged, adopted])
  expect day.repair.alarms == 3 and day.slips().is_empty()
}

test "a column that's sorted alone with a new product in it goes back, but for that product" {
  (column, row) = (each(0..5), each(1, 5, 11))
  meant = row_inserted(catalog(), row, "0300,Jersey,teal,11.25,50")
  damaged = column_sorted(meant, column, each(false, true))
  day = saves([catalog(), damaged])
  expect day.slips() == [(:sorted, column)]
  expect day.repaired() == typed(meant, row, column, damaged.cell(row, column))
}

test "a sort that changes only one old product's value is an edit" {
  damaged = column_sorted(row_inserted(catalog(), 11, "0950,Jersey,teal,11.25,50"), code)
  expect saves([catalog(), damaged]).repair.alarms == 0
}

fn with_jersey() -> Sheet { row_inserted(catalog(), 11, "0300,Jersey,teal,11.25,50") }

test "new codes that are sorted to the top are a sort, though no old row has an old code" {
  before = sheet_of("Stock / code,fabric,colour / 50,Linen,navy / 60,Silk,ivory")
  added = "/ 50,Jersey,teal / 60,Felt,red"
  after = sheet_of("Stock / code,fabric,colour / 10,Linen,navy / 20,Silk,ivory {added}")
  day = saves([before, after])
  expect day.slips() == [(:sorted, code)] and day.repaired().rows == before.rows + after.rows[4..]
}

test "a cell that's edited after a new product was sorted in keeps its value" {
  damaged = column_sorted(with_jersey(), code)
  (row, value) = (each(5..=8), each("0001", "0999"))
  expect saves([catalog(), typed(damaged, row, code, value)]).repaired()
    == typed(typed(with_jersey(), 11, code, "0960"), row, code, value)
}

test "a sort is found if the only row that was out of place is deleted after it" {
  damaged = row_deleted(column_sorted(with_jersey(), code), 11)
  day = saves([with_jersey(), damaged])
  expect day.slips() == [(:sorted, code)] and day.repaired() == catalog()
}

test "columns that were sorted together with a new product in them go back" {
  day = saves([catalog(), part_sorted(with_jersey(), [fabric, colour], 1, 11)])
  expect day.slips() == [(:sorted, fabric), (:carried, colour)]
  expect day.repaired() == row_inserted(catalog(), 11, "0300,Wool,grey,11.25,50")
}

test "codes and names that were sorted with a new product in them get their other cells back" {
  day = saves([catalog(), part_sorted(with_jersey(), [code, fabric], 1, 11)])
  expect day.slips() == [(:scrambled, colour), (:scrambled, price), (:scrambled, metres)]
  expect day.repaired() == row_inserted(catalog(), 3, "0300,Jersey,blue,9.45,90")
  expect day.repair.accidents.map(accident => accident.taken_out) == [["teal"], ["11.25"], ["50"]]
}

test "dates that were sorted with a new one among them go back" {
  before = sheet_of("a,1 May / b,9 Jan / c,3 Jul / d,2 Feb / e,7 Jun / f,5 Apr")
  after = sheet_of("a,9 Jan / b,2 Feb / c,4 Mar / d,5 Apr / e,1 May / f,7 Jun / g,3 Jul")
  expect saves([before, after]).repaired() == row_inserted(before, 6, "g,3 Jul")
}

test "notes on the top rows aren't a sort, though new products have none" {
  before = sheet_of("id,name,note / a,Linen, / b,Silk, / c,Denim,")
  after = sheet_of("id,name,note / a,Linen,damp / b,Silk,torn / c,Denim, / d,Felt, / e,Cord,")
  expect saves([before, after]).repair.alarms == 0
}

test "a sort of all columns but one isn't read as a row deleted and added, if it moves just one" {
  row = each(1, 3, 11)
  before = row_inserted(rows_sorted(catalog(), fabric), row, "0300,Lycra,teal,11.25,50")
  expect saves([before, part_sorted(before, [fabric, colour, price, metres], 1, 11)]).repaired()
    == before
}

test "a sort is found if the rows that took the others' values are all deleted after it" {
  damaged = Sheet { rows: copy column_sorted(catalog(), code, true).rows[..5] }
  expect saves([catalog(), damaged]).repaired().rows == catalog().rows[..5]
}

test "colours and prices that are sorted without their fabrics, which repeat, go back" {
  before = sheet_of(
    """
      fabric,colour,price / Satin,sage,39 / Poplin,navy,57 / Poplin,grey,57 / Poplin,black,57
      / Poplin,plum,57 / Crepe,blue,37 / Crepe,white,37 / Crepe,sage,37 / Denim,sage,54
      / Denim,blue,54 / Jersey,navy,41 / Twill,gold,20 / Tweed,gold,36 / Tweed,ivory,36
      / Tweed,sage,36 / Tweed,white,36
      """.replace("\n", " ")
  )

  expect saves([before, part_sorted(before, [1, 2], 1, 16)]).repaired() == before
}

// Each fabric comes in a few colours at one price, so no column tells the rows apart.
fn by_fabric(edit rng: Rng) -> Sheet {
  var sheet = sheet_of("fabric,colour,price,supplier")
  for serial in 1..=rng.between(10, 16) {
    (cost, supplier) = (rng.between(3, 60), rng.below(3))
    var shades = List.filled_by(10, at => "shade {at}")
    rng.shuffle(edit shades)
    for shade in shades[..rng.between(2, 4)] {
      sheet.rows.push(["cloth {serial * 53 % 97}", shade, "{cost}.25", "mill {supplier}"])
    }
  }

  sheet
}

fn check_block_sort(seed: u32) {
  var rng = random.new(seed), columns: List<Size> = [0, 1, 2, 3]
  before = by_fabric(edit rng)
  rng.shuffle(edit columns)
  after = part_sorted(before, columns[..rng.between(2, 3)], 1, before.rows.size - 1)

  // If it left nearly all the products whole, it's no more than a sort of the rows and a few edits.
  if after.rows.count(cells => not before.rows.has(cells)) < 10 { return }
  expect saves([before, after]).repaired().rows.sorted() == before.rows.sorted()
}

test "any columns that are sorted without the rest give back the same products" (seed: u32) {
  set_time_limit(120s)
  check_block_sort(seed)
}

test "a sort of most columns isn't taken for a slip of the last one and a few edits" {
  check_block_sort(each(324, 1413, 10617, 524346, 635891153))
}

test "a small table's column that's sorted under a title goes back" {
  before = sheet_of("Stock,, / code,fabric,price / 041,Linen,12 / 007,Silk,31 / 125,Denim,9")
  expect saves([before, part_sorted(before, [2], 2, 4)]).repaired() == before
}

test "work on a product stays with it, after the rows were sorted without their last column" {
  damaged = part_sorted(catalog(), [fabric, code, colour, price], 1, 10)
  silk = damaged.rows.find_where(cells => cells[fabric] == "Silk") else panic("it's in the catalog")
  day = saves([catalog(), damaged, typed(damaged, silk, price, "33")])
  expect day.repaired().rows.sorted() == typed(catalog(), 2, price, "33").rows.sorted()
  expect saves([catalog(), damaged, row_deleted(damaged, silk)]).repaired().rows.sorted()
    == row_deleted(catalog(), 2).rows.sorted()
}

// Adds a last column in which one to three products differ from the rest, and returns it.
fn add_notes(edit desk: Desk) -> Size {
  usual = if desk.rng.chance(0.8) { "" } else { "in stock" }
  desk.headings.push("note")
  for edit row in desk.rows { row.cells.push(usual) }
  for _ in 0..desk.rng.between(1, 3) {
    at = desk.rng.between(8, desk.rows.size - 1)
    desk.rows[at].cells[desk.headings.size - 1] = if desk.rng.chance(0.7) { "damp" } else { "torn" }
  }

  for edit row in desk.rows { row.kind = :old_product(row.cells) }
  desk.headings.size - 1
}

fn check_notes(seed: Seed, min_width_for_work: Size) {
  var desk = Desk.new(seed)
  column = desk.varied_column()
  note = add_notes(edit desk)
  before = desk.sheet()
  columns: List<Size> = if desk.rng.chance(0.5) { [note, column] } else { [column, note] }
  desk.suffer(part_sorted(before, columns, 1, desk.rows.size, desk.rng.chance(0.5)))
  moved = desk.rows.count(row => row.kind is :old_product(own) and own[column] != row.cells[column])

  // A sort by the notes may move too few values to be blamed. Or if they were in order, it makes
  // them look as if each had gone up a step.
  was_in_order = order.is_sorted(before.rows[1..].map(cells => cells[column][..]))
  if moved < 12 or (was_in_order and columns[0] == note) { return }

  if note >= min_width_for_work {
    // A row that's lost its code, and has under half its cells left, can't be recognized.
    if (column != code or note > metres) and desk.rng.chance(0.5) { desk.retype(0, colour) }
    if desk.rng.chance(0.3) { desk.rows.sort_by(row => row.cells[colour]) }
  }

  expect saves([before, desk.sheet()]).repaired().rows.sorted() == desk.meant().sorted()
}

test "a few notes go back with whatever was reordered along with them" (seed: Seed) {
  set_time_limit(120s)

  // With three full columns, other work can make just the save that a sort of the other two would.
  check_notes(seed, min_width_for_work: 4)
}

test "a row that a sort has given most of another's cells is still known by its code or name" {
  check_notes(each(11, 231394982, 661602618, 1871240298, 2514068715), min_width_for_work: 3)
}

test "notes that are typed, cleared or copied as another column is sorted stay as saved" (
  seed: Seed,
) {
  set_time_limit(120s)
  var desk = Desk.new(seed)
  column = desk.varied_column()
  note = add_notes(edit desk)
  before = desk.sheet()
  damaged = column_sorted(before, column, desk.rng.chance(0.5))

  // The work is on a product with a note, or on the one that got its value.
  noted = before.rows.find_last_where(cells => cells[note] is "damp" | "torn") else panic("one is")
  heir = damaged.rows.find_where(cells => cells[column] == before.cell(noted, column)) else noted
  (row, text) = [
    (noted, before.cell(1, note)),
    (heir, before.cell(noted, note)),
    (heir, "faded"),
  ][desk.rng.below(3)]
  expect saves([before, typed(damaged, row, note, text)]).repaired()
    == typed(before, row, note, text)
}

test "a note goes back, whichever row is deleted or repriced after the sort that moved it" {
  row = each(1..=10)
  by_note = part_sorted(noted_catalog(8), [5, price], 1, 10)
  expect saves([noted_catalog(8), row_deleted(by_note, row)]).repaired()
    == row_deleted(noted_catalog(8), row)
  by_price = part_sorted(noted_catalog(8), [price, 5], 1, 10)
  expect saves([noted_catalog(8), typed(by_price, row, price, "77")]).repaired()
    == typed(noted_catalog(8), row, price, "77")
}

test "a note that's sorted onto a new product goes back, and that product is listed" {
  meant = row_inserted(noted_catalog(8), 1, "0300,Jersey,teal,11.25,50,")
  day = saves([noted_catalog(8), part_sorted(meant, [5, price], 1, 11)])
  expect day.repaired() == row_inserted(noted_catalog(8), 1, "0300,Jersey,teal,8.95,50,damp")
  expect day.repair.accidents.map(accident => accident.new_cells.size) == [1, 1]
}
