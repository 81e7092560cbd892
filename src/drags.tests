import ./samples {
  catalog, code, dragged, fabric, filled, metres, price, row_deleted, row_inserted, rows_sorted,
  sheet_of, stock, typed,
}
import ./session { saves }
import ./sheet { Sheet }

test "a value that's dragged down or up any column is found" {
  column = each(0..5)
  (from, to) = each((2, 7), (8, 3), (0, 8))
  day = saves([stock(), dragged(stock(), column, from, to)])
  expect day.slips() == [(:dragged(copy stock().cell(from, column)), column)]
  expect day.repaired() == stock()
}

test "two cells aren't many" {
  expect saves([stock(), dragged(stock(), price, 1, 3)]).repair.alarms == 0
  expect saves([stock(), dragged(stock(), price, 1, 4)]).repair.alarms == 1
}

test "a value that's typed and then dragged stays where it was typed" {
  expect saves([stock(), filled(stock(), price, 2, 6, "5")]).repair.alarms == 0
  expect saves([stock(), filled(stock(), price, 2, 7, "5")]).repaired()
    == typed(stock(), 2, price, "5")
}

test "filling in blanks, and changing a group's one price, are edits" {
  before = filled(stock(), price, 2, 8, each("", "7"))
  expect saves([before, filled(before, price, 2, 8, "8")]).repair.alarms == 0
  blank = filled(stock(), price, 2, 8, "")
  expect saves([blank, dragged(blank, price, 1, 8)]).repair.alarms == 0
}

test "scattered edits in a column that's mostly one value aren't a drag" {
  before = sheet_of("a,no / b,yes / c,yes / d,no / e,yes / f,yes / g,no")
  expect saves([before, filled(before, 1, 0, 6, "yes")]).repair.alarms == 0
}

test "a short run of one number in a stocktake is chance" {
  before = sheet_of("a,17 / b,24 / c,33 / d,29 / e,7 / f,32 / g,36")
  after = sheet_of("a,19 / b,38 / c,33 / d,33 / e,33 / f,33 / g,3")
  expect saves([before, after]).repair.alarms == 0
}

test "a drag is found whether the rows were sorted before it or after it" {
  by = each(fabric, price)
  sorted = rows_sorted(stock(), by)
  expect saves([stock(), dragged(sorted, price, 2, 6)]).repaired() == sorted
  day = saves([stock(), rows_sorted(dragged(stock(), price, 2, 6), fabric)])
  expect day.repaired() == rows_sorted(stock(), fabric)
}

test "equal edits that a sort brings together aren't a drag" {
  var edited = stock()
  for row in [1, 4, 5] { edited = typed(edited, row, metres, "57") }
  expect saves([stock(), rows_sorted(edited, metres)]).repair.alarms == 0
}

test "whole rows that were dragged over are restored" {
  var after = stock()
  for column in 0..5 { after = dragged(after, column, 4, 8) }
  expect saves([stock(), after]).repaired() == stock()
}

test "a second accident restores the values from before the first, or can be undone alone" {
  first = dragged(stock(), code, 1, 5)
  var day = saves([stock(), first, dragged(first, code, 8, 3)])
  expect day.slips().size == 2 and day.repaired() == stock()
  day.save(first)
  expect day.slips() == [(:dragged("0412"), code)] and day.repaired() == stock()
}

test "a cell that's edited between two accidents goes back to the edit" {
  edited = typed(dragged(stock(), price, 1, 5), 4, price, "25")
  day = saves([stock(), dragged(stock(), price, 1, 5), edited, dragged(edited, price, 7, 3)])
  expect day.repaired() == typed(stock(), 4, price, "25")
}

test "a spreadsheet that respells the dragged value doesn't end the repair" {
  day = saves([stock(), dragged(stock(), price, 1, 5), filled(stock(), price, 1, 5, "12.5")])
  expect day.repaired() == typed(stock(), 1, price, "12.5")
}

test "a cell that's edited after a drag keeps its value, and the rest go back" {
  (column, row, (from, to)) = (each(0..5), each(2..=6), each((2, 6), (6, 2)))
  day = saves([catalog(), typed(dragged(catalog(), column, from, to), row, column, "77")])
  expect day.slips().size == 1 and day.repaired() == typed(catalog(), row, column, "77")
}

test "a drag is found if the row that it started from is deleted after it" {
  (column, (from, to)) = (each(1..5), each((1, 4), (4, 1), (10, 7)))
  day = saves([catalog(), row_deleted(dragged(catalog(), column, from, to), from)])
  expect day.repaired() == row_deleted(catalog(), from)
}

test "a new product's value that's dragged down is taken off every old product" {
  added = row_inserted(catalog(), 3, "0300,Jersey,teal,11.25,50")
  damaged = dragged(added, price, 3, 9)
  expect saves([catalog(), damaged]).repaired() == added
  expect saves([catalog(), typed(damaged, 4, price, "77")]).repaired()
    == typed(added, 4, price, "77")
}

test "a value that comes again among many edits isn't part of a drag" {
  before = sheet_of("a,1 / b,2 / c,3 / d,4 / e,5 / f,6 / g,7 / h,8 / i,9 / j,10 / k,11 / l,12")
  var edited = before
  for row, text in ["1", "21", "1", "22", "1", "23", "1"] { edited = typed(edited, row, 1, text) }
  expect saves([before, edited]).repair.alarms == 0
}

test "a few cells that are given a common value, among other edits, aren't a drag" {
  before = sheet_of("a,red / b,tan / c,blue / d,grey / e,tan / f,red / g,blue / h,red / i,tan")
  edited = typed(filled(before, 1, 1, 4, "red"), each(1..=3), 1, "gold")
  expect saves([before, typed(edited, 5, 1, "sage")]).repair.alarms == 0
}

test "one of many deleted rows isn't taken for the start of a drag" {
  before = Sheet { rows: List.filled_by(30, row => ["item {row}", "shade {row}", "{row * 7}"]) }
  edited = dragged(before, 2, 14, 17)
  expect saves([before, Sheet { rows: edited.rows[..14] + edited.rows[15..] }]).repair.alarms == 1
  expect saves([before, Sheet { rows: edited.rows[..3] + edited.rows[15..] }]).repair.alarms == 0
}

test "a drag is found past two edited cells if the row that it started from is deleted" {
  edited = typed(typed(dragged(catalog(), price, 2, 7), 4, price, "77"), 5, price, "78")
  meant = typed(typed(catalog(), 4, price, "77"), 5, price, "78")
  expect saves([catalog(), row_deleted(edited, 2)]).repaired() == row_deleted(meant, 2)
}
