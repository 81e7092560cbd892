import ./samples {
  code, fabric, price, row_deleted, row_inserted, rows_sorted, sheet_of, stock, typed,
  zeros_stripped,
}
import ./session { saves }

test "codes that lost their zeros get them back" {
  day = saves([stock(), zeros_stripped(stock())])
  expect day.slips() == [(:zeros_lost, code)] and day.repaired() == stock()
}

test "one code that's retyped while the others keep their zeros is an edit" {
  expect saves([stock(), typed(stock(), 1, code, "412")]).repair.alarms == 0
  expect saves([sheet_of("a,b / 01,x / 12,y"), sheet_of("a,b / 1,x / 12,y")]).repair.alarms == 1
}

test "edits in the same save as the accident are kept" {
  edited = typed(rows_sorted(stock(), fabric), 2, price, "99")
  expect saves([stock(), zeros_stripped(edited)]).repaired() == edited
}

test "a damaged cell that's edited keeps its newer value, even if that's changed back" {
  damaged = zeros_stripped(stock())
  var day = saves([stock(), damaged, typed(damaged, 1, code, "413")])
  expect day.repaired() == typed(stock(), 1, code, "413")
  day.save(damaged)
  expect day.repaired() == typed(stock(), 1, code, "412")
}

fn busy_day(sheet: Sheet) -> Sheet {
  var next = rows_sorted(row_inserted(row_deleted(sheet, 2), 1, "7000,Felt,red,6,10"), price)
  for edit cells in next.rows { cells.swap(code, price) }
  typed(next, 3, fabric, "Canvas")
}

test "the repair follows its cells as rows and columns move" {
  damaged = zeros_stripped(stock())
  day = saves([stock(), damaged, busy_day(damaged)])
  expect day.repair.alarms == 1 and day.repaired() == busy_day(stock())
}

test "an accident that's undone is closed" {
  day = saves([stock(), zeros_stripped(stock()), stock()])
  expect day.repair == Repair { alarms: 1 }
}
