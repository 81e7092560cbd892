import random
import ./samples {
  catalog, code, colour, fabric, metres, price, row_deleted, row_inserted, rows_sorted, sheet_of,
  shifted, stock, typed,
}
import ./session { saves }
import ./sheet { Sheet }

test "cells shifted down from anywhere go back, and the rows they spilled into are left out" {
  (column, row, distance) = (each(0..5), each(1..=8), each(1, 2, 3))
  day = saves([stock(), shifted(stock(), [column], row, distance)])
  expect day.slips() == [(:shifted(distance), column)] and day.repaired() == stock()
}

test "cells shifted up go back, and so does the one that was deleted" {
  (column, distance) = (each(0..5), each(-1, -2))
  day = saves([stock(), shifted(stock(), [column], 2, distance)])
  expect day.slips() == [(:shifted(distance), column)] and day.repaired() == stock()
}

test "several columns shifted together go back, even if they're most of the table" {
  day = saves([stock(), shifted(stock(), [fabric, colour, price, metres], 3, 1)])
  expect day.slips().size == 4 and day.repaired() == stock()
}

test "shifted codes go back even if the other columns hardly tell the rows apart" {
  before = sheet_of("id,colour / 1,red / 2,blue / 3,blue / 4,blue / 5,blue / 6,blue / 7,green")
  day = saves([before, shifted(before, [0], 2, each(1, -1))])
  expect day.slips().size == 1 and day.repaired() == before
}

test "a long shift is found" {
  before = Sheet { rows: List.filled_by(60, row => ["item {row}", "{row * 7}"]) }
  day = saves([before, shifted(before, [1], 5, 23)])
  expect day.slips() == [(:shifted(23), 1)] and day.repaired() == before
}

test "two shifts in one column are both found" {
  day = saves([stock(), shifted(shifted(stock(), [price], 6, 1), [price], 1, 1)])
  expect day.repaired() == stock()
}

test "inserting or deleting a whole row isn't a shift" {
  expect saves([stock(), row_inserted(stock(), 3, each(",,,,", "9,Felt,red,6,1"))]).repair.alarms
    == 0
  expect saves([stock(), row_deleted(stock(), each(0..=8))]).repair.alarms == 0
}

test "prices that each go up a step aren't a shift" {
  before = sheet_of("a,10 / b,11 / c,12 / d,13 / e,14 / f,15")
  after = sheet_of("a,11 / b,12 / c,13 / d,14 / e,15 / f,16")
  expect saves([before, after]).repair.alarms == 0
}

test "a cell that's edited in the same save as a shift keeps its value" {
  row = each(3..=8)
  day = saves([stock(), typed(shifted(stock(), [price], 3, 1), row, price, "77")])
  expect day.repaired() == typed(stock(), row, price, "77")
}

test "a shift is found after rows were sorted, added or deleted in the same save" {
  sorted = rows_sorted(stock(), fabric)
  expect saves([stock(), shifted(sorted, [price], 2, 1)]).repaired() == sorted
  damaged = shifted(stock(), [code], 2, 1)
  expect saves([stock(), row_deleted(damaged, 5)]).repaired() == row_deleted(stock(), 5)
  day = saves([stock(), row_inserted(damaged, 5, "9,Felt,red,6,1")])
  expect day.repaired() == row_inserted(stock(), 5, "9,Felt,red,6,1")
}

test "a shift that's undone is closed, and isn't taken for a shift the other way" {
  day = saves([stock(), shifted(stock(), [each(0..5)], 2, each(1, -1)), stock()])
  expect day.repair.alarms == 1 and day.slips().is_empty()
}

test "a shift is one accident, whichever row was deleted before it or after it" {
  (column, row, deleted) = (each(0..5), each(1..=8), each(1..=10))
  meant = row_deleted(catalog(), deleted)
  deleted_first = shifted(meant, [column], row, 1)
  deleted_last = row_deleted(shifted(catalog(), [column], row, 1), deleted)
  day = saves([catalog(), each(deleted_first, deleted_last)])
  expect day.slips() == [(:shifted(1), column)] and day.repaired() == meant
}

test "a product that's typed in after a shift keeps a value that was also pushed off the end" {
  jersey = "0300,Jersey,teal,10.75,50"
  damaged = row_deleted(shifted(catalog(), [price], 4, 1), 11)
  row = each(1..=11)
  expect saves([catalog(), row_inserted(damaged, row, jersey)]).repaired()
    == row_inserted(catalog(), row, jersey)
}

test "a shift that comes with a deletion is found in a table of two columns" {
  before = Sheet { rows: catalog().rows.map(cells => [cells[code], cells[price]]) }
  (column, meant) = (each(0, 1), row_deleted(before, 2))
  day = saves([before, shifted(meant, [column], 3, 1)])
  expect day.slips() == [(:shifted(1), column)] and day.repaired() == meant
}

test "of two products that differ only in a shifted code, the right one is deleted" {
  before = row_inserted(catalog(), 5, "0480,Velvet,plum,24.95,22")
  meant = row_deleted(before, each(4, 5))
  expect saves([before, shifted(meant, [code], 2, 1)]).repaired() == meant
}

test "a product that's typed into a blank row after a shift keeps its cells" {
  before = row_inserted(catalog(), 11, ",,,,")
  jersey = "0300,Jersey,teal,10.75,50"
  damaged = Sheet { rows: copy shifted(before, [price], 4, 1).rows[..11] }
  expect saves([before, row_inserted(damaged, 11, jersey)]).repaired()
    == row_inserted(catalog(), 11, jersey)
}

test "a new product that a deleted one's value slid onto isn't taken for that one" {
  before = Sheet { rows: catalog().rows.map(cells => copy cells[..4]) }
  added = row_inserted(before, 5, "0300,Jersey,plum,11.25")
  after = row_deleted(shifted(added, [fabric], 2, 1), 4)
  expect saves([before, after]).repaired()
    == row_inserted(row_deleted(before, 4), 4, "0300,Velvet,plum,11.25")
}

test "cells shifted up in a sorted column aren't a sort, though a new product has the lost value" {
  after = row_inserted(shifted(catalog(), [code], 2, -1), 2, "0230,Jersey,teal,11.25,50")
  expect saves([catalog(), after]).slips() == [(:shifted(-1), code)]
}

test "a product that's typed into a spilled row in a later save keeps all its cells" {
  damaged = shifted(catalog(), [price], 4, 1)
  jersey = "0300,Jersey,teal,10.75,50"
  day = saves([catalog(), damaged, row_inserted(row_deleted(damaged, 11), 11, jersey)])
  expect day.repaired() == row_inserted(catalog(), 11, jersey)
}

test "a product that's typed into a spilled row a cell at a time keeps all its cells" {
  var day = saves([catalog(), shifted(catalog(), [price, metres], 4, 1)])
  for (column, text) in [(metres, "50"), (code, "0300"), (fabric, "Jersey")] {
    day.save(typed(day.latest, 11, column, text))
    expect day.repaired().rows == catalog().rows + [day.latest.rows[11]]
  }
}

test "a product that's half typed into a spilled row, along with other edits, keeps its cells" {
  edited = typed(typed(catalog(), 1, code, "0111"), 2, fabric, "Raw silk")
  jersey = "0300,Jersey,,10.75,"
  after = row_inserted(row_deleted(shifted(edited, [price], 4, 1), 11), 11, jersey)
  expect saves([catalog(), after]).repaired() == row_inserted(edited, 11, jersey)
}

test "spilled rows are followed when the last product is deleted, among edits to their column" {
  damaged = shifted(catalog(), [fabric], 2, 3)
  var after = row_deleted(damaged, 10), meant = row_deleted(catalog(), 10)
  for row in 5..=9 {
    (after, meant) =
      (typed(after, row, fabric, "Felt {row}"), typed(meant, row, fabric, "Felt {row}"))
  }

  expect saves([catalog(), damaged, after]).repaired() == meant
}

test "a row that a second shift spills into isn't a product" {
  first = shifted(catalog(), [price], 4, 1)
  expect saves([catalog(), first, shifted(first, [fabric], 2, 1)]).repaired() == catalog()
}

test "a shift back from the wrong row doesn't end the alarm" {
  first = shifted(catalog(), [price], 3, each(1, -1))
  distance = if first.rows.size > catalog().rows.size { -1 } else { 1 }
  day = saves([catalog(), first, shifted(first, [price], each(1..=5), distance)])
  expect day.repaired() == catalog()
}

test "a gap that covers a blank cell is repaired whole" {
  before = typed(catalog(), each(3, 4, 5), price, "")
  expect saves([before, shifted(before, [price], 3, 3)]).repaired() == before
}

test "codes that shift after the names did aren't taken for the copy with its colours shifted" {
  before = Sheet { rows: catalog().rows.map(cells => [cells[code], cells[fabric], cells[colour]]) }
  lookalikes = typed(typed(before, 5, colour, "plum"), 8, colour, "gold")
  first = shifted(lookalikes, [fabric], 2, 1)
  expect saves([lookalikes, first, shifted(first, [code], 2, 1)]).repaired() == lookalikes
}

// Products with a mark in these rows, and otherwise a blank.
fn marked(size: Size, rows: [Int]) -> Sheet {
  products: List<List<Text>> =
    List.filled_by(size, at => ["item {at + 1}", if rows.has(at + 1) { "sale" } else { "" }])
  Sheet { rows: sheet_of("fabric,note").rows + products }
}

test "marks that slide onto the next products go back, though they all say the same" {
  expect saves([marked(12, [2, 5, 9]), marked(12, [3, 6, 10])]).repaired() == marked(12, [2, 5, 9])
}

test "a shift of three or more marks that are apart goes back" (seed: u32) {
  var rng = random.new(seed), rows: List<Int> = [rng.between(5, 9)]
  for _ in 0..rng.between(2, 10) { rows.push(rows[rows.size - 1] + rng.between(4, 9)) }
  (size, distance) = (rows[rows.size - 1] + rng.between(3, 9), [1, 2, 3, -1, -2][rng.below(5)])
  day = saves([marked(size, rows), marked(size, rows.map(row => row + distance))])
  expect day.slips().size == 1 and day.repaired() == marked(size, rows)
}

test "marks that go from one group of products to another aren't a shift" {
  expect saves([marked(20, [2, 3, 4]), marked(20, [6, 11, 17])]).repair.alarms == 0

  // A sort of rows 2 to 9 that puts blanks first would make this save.
  expect saves([marked(20, [2, 3, 4]), marked(20, [7, 8, 9])]).slips() == [(:sorted, 1)]
}
