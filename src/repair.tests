import ./samples {
  catalog, code, column_sorted, fabric, metres, price, row_deleted, row_inserted, rows_sorted,
  sheet_of, stock, typed, zeros_stripped,
}
import ./session { saves }

test "codes that lost their zeros get them back" {
  day = saves([stock(), zeros_stripped(stock())])
  expect day.slips() == [(:zeros_lost, code)] and day.repaired() == stock()
}

test "one code that's retyped while the others keep their zeros is an edit" {
  expect saves([stock(), typed(stock(), 1, code, "412")]).repair.alarms == 0
  expect saves([sheet_of("a,b / 01,x / 12,y"), sheet_of("a,b / 1,x / 12,y")]).repair.alarms == 1
}

test "edits in the same save as the accident are kept" {
  edited = typed(rows_sorted(stock(), fabric), 2, price, "99")
  expect saves([stock(), zeros_stripped(edited)]).repaired() == edited
}

test "a damaged cell that's edited keeps its newer value, even if that's changed back" {
  damaged = zeros_stripped(stock())
  var day = saves([stock(), damaged, typed(damaged, 1, code, "413")])
  expect day.repaired() == typed(stock(), 1, code, "413")
  day.save(damaged)
  expect day.repaired() == typed(stock(), 1, code, "412")
}

fn busy_day(sheet: Sheet) -> Sheet {
  var next = rows_sorted(row_inserted(row_deleted(sheet, 2), 1, "7000,Felt,red,6,10"), price)
  for edit cells in next.rows { cells.swap(code, price) }
  typed(next, 3, fabric, "Canvas")
}

test "the repair follows its cells as rows and columns move" {
  damaged = zeros_stripped(stock())
  day = saves([stock(), damaged, busy_day(damaged)])
  expect day.repair.alarms == 1 and day.repaired() == busy_day(stock())
}

test "an accident that's undone is closed" {
  day = saves([stock(), zeros_stripped(stock()), stock()])
  expect day.repair == Repair { alarms: 1 }
}

test "a new product in a deleted one's place isn't taken for it, though it has its price" {
  damaged = column_sorted(catalog(), price)
  jersey = "0300,Jersey,teal,31.75,50"
  day = saves([catalog(), damaged, row_inserted(row_deleted(damaged, 10), 10, jersey)])
  expect day.repaired() == row_inserted(row_deleted(catalog(), 10), 10, jersey)
}

test "the last product is still repaired if it's edited as a look-alike is put above it" {
  (damaged, jersey) = (column_sorted(catalog(), price), "0300,Jersey,black,11.25,44")
  day = saves([catalog(), damaged, row_inserted(typed(damaged, 10, metres, "3"), 10, jersey)])
  expect day.repaired() == row_inserted(typed(catalog(), 10, metres, "3"), 10, jersey)
}

test "a damaged column is still repaired when its heading is given to a new one" {
  day = saves([
    stock(),
    column_sorted(stock(), price),
    with_new_prices(column_sorted(stock(), price)),
  ])
  expect day.repaired() == with_new_prices(stock())
}

fn with_new_prices(sheet: Sheet) -> Sheet {
  typed(typed(sheet, 0, price, "old price"), 0, metres + 1, "price")
}
