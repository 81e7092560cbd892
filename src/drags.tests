import ./samples {
  code, dragged, fabric, filled, metres, price, rows_sorted, sheet_of, stock, typed,
}
import ./session { saves }

test "a value that's dragged down or up any column is found" {
  column = each(0..5)
  (from, to) = each((2, 7), (8, 3), (0, 8))
  day = saves([stock(), dragged(stock(), column, from, to)])
  expect day.slips() == [(:dragged(copy stock().cell(from, column)), column)]
  expect day.repaired() == stock()
}

test "two cells aren't many" {
  expect saves([stock(), dragged(stock(), price, 1, 3)]).repair.alarms == 0
  expect saves([stock(), dragged(stock(), price, 1, 4)]).repair.alarms == 1
}

test "a value that's typed and then dragged stays where it was typed" {
  expect saves([stock(), filled(stock(), price, 2, 6, "5")]).repair.alarms == 0
  expect saves([stock(), filled(stock(), price, 2, 7, "5")]).repaired()
    == typed(stock(), 2, price, "5")
}

test "filling in blanks, and changing a group's one price, are edits" {
  before = filled(stock(), price, 2, 8, each("", "7"))
  expect saves([before, filled(before, price, 2, 8, "8")]).repair.alarms == 0
  blank = filled(stock(), price, 2, 8, "")
  expect saves([blank, dragged(blank, price, 1, 8)]).repair.alarms == 0
}

test "scattered edits in a column that's mostly one value aren't a drag" {
  before = sheet_of("a,no / b,yes / c,yes / d,no / e,yes / f,yes / g,no")
  expect saves([before, filled(before, 1, 0, 6, "yes")]).repair.alarms == 0
}

test "a short run of one number in a stocktake is chance" {
  before = sheet_of("a,17 / b,24 / c,33 / d,29 / e,7 / f,32 / g,36")
  after = sheet_of("a,19 / b,38 / c,33 / d,33 / e,33 / f,33 / g,3")
  expect saves([before, after]).repair.alarms == 0
}

test "a drag is found whether the rows were sorted before it or after it" {
  by = each(fabric, price)
  sorted = rows_sorted(stock(), by)
  expect saves([stock(), dragged(sorted, price, 2, 6)]).repaired() == sorted
  day = saves([stock(), rows_sorted(dragged(stock(), price, 2, 6), fabric)])
  expect day.repaired() == rows_sorted(stock(), fabric)
}

test "equal edits that a sort brings together aren't a drag" {
  var edited = stock()
  for row in [1, 4, 5] { edited = typed(edited, row, metres, "57") }
  expect saves([stock(), rows_sorted(edited, metres)]).repair.alarms == 0
}

test "whole rows that were dragged over are restored" {
  var after = stock()
  for column in 0..5 { after = dragged(after, column, 4, 8) }
  expect saves([stock(), after]).repaired() == stock()
}

test "a second accident restores the values from before the first, or can be undone alone" {
  first = dragged(stock(), code, 1, 5)
  var day = saves([stock(), first, dragged(first, code, 8, 3)])
  expect day.slips().size == 2 and day.repaired() == stock()
  day.save(first)
  expect day.slips() == [(:dragged("0412"), code)] and day.repaired() == stock()
}

test "a cell that's edited between two accidents goes back to the edit" {
  edited = typed(dragged(stock(), price, 1, 5), 4, price, "25")
  day = saves([stock(), dragged(stock(), price, 1, 5), edited, dragged(edited, price, 7, 3)])
  expect day.repaired() == typed(stock(), 4, price, "25")
}

test "a spreadsheet that respells the dragged value doesn't end the repair" {
  day = saves([stock(), dragged(stock(), price, 1, 5), filled(stock(), price, 1, 5, "12.5")])
  expect day.repaired() == typed(stock(), 1, price, "12.5")
}
