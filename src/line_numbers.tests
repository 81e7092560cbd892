import ./samples {
  catalog, column_sorted, dragged, numbered, price, row_deleted, row_inserted, sheet_of, shifted,
  zeros_stripped,
}
import ./session { saves }

fn has_numbers(text: Str) -> Bool { find(sheet_of(text)) == [0] }

test "line numbers read 1, 2, 3 down all the products" {
  expect has_numbers("no,a,b / 1,x,y / 2,x,y") and has_numbers("1,x,y / 2,x,y")
  expect has_numbers("Stock / no,a,b / 1,x,y / 2,x,y / Total,,9")
  expect has_numbers("no,a,b / 1,x,y / ,, / {each(2, 3)},x,y / ,,y")
  expect not has_numbers("no,a,b / {each("3,x,y / 4,x,y", "1,x,y / 3,x,y", "01,x,y / 02,x,y")}")
  expect not has_numbers("no,a,b / 1,x,y / {each(",x,y / 2,x,y", "2,x,y / ,x,y", "x,x,y")}")
  expect not has_numbers("no,a,b") and find(Sheet { rows: [] }).is_empty()
}

test "line numbers start from 0 up to the first product's row number" {
  (above, row) = each(("no,a,b /", 2), ("no,a,b / ,, /", 3), ("Stock / / no,a,b /", 4))
  first = each(-1..=5)
  lines = List.filled_by(3, at => "{first + at},x,y").join(" / ")
  expect has_numbers("{above} {lines}") == (0 <= first <= row)
  expect has_numbers("0,x,y / 1,x,y") and has_numbers("Stock / 2,x,y / 3,x,y")
}

test "numbers that don't read so in both saves are a product's, and can be damaged" {
  before = numbered(catalog())
  after = each(column_sorted(before, 0, true), shifted(before, [0], 3, 1), dragged(before, 0, 2, 8))
  day = saves([before, after])
  expect day.slips() is [(_, 0)] and day.repaired() == before
  codes = sheet_of("code,name / 001,Linen / 002,Silk / 003,Denim")
  expect saves([codes, zeros_stripped(codes)]).slips() == [(:zeros_lost, 0)]
}

test "product numbers that were sorted into 1, 2, 3 are still repaired after the next save" {
  before = sheet_of("id,name,left / 3,Linen,4 / 1,Silk,9 / 2,Denim,7")
  sorted = column_sorted(before, 0)
  expect saves([before, sorted, row_inserted(sorted, 4, "4,Felt,5")]).repaired()
    == row_inserted(before, 4, "4,Felt,5")
}

test "several columns that spill below the line numbers go back" {
  meant = numbered(row_deleted(catalog(), 2))
  day = saves([numbered(catalog()), meant, shifted(meant, [2, 3, 4, 5], 3, 1)])
  expect day.slips().size == 4 and day.repaired() == meant
}

test "line numbers in any column are passed over" {
  var before = numbered(catalog())
  var after = numbered(column_sorted(row_deleted(catalog(), 4), price))
  for edit cells in before.rows { cells.swap(0, 5) }
  for edit cells in after.rows { cells.swap(0, 5) }
  expect saves([before, after]).slips() == [(:sorted, price + 1)]
}
