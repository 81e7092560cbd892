import ./samples { catalog, code, typed }
import ./session { saves }
import ./sheet { Sheet }

fn with_codes(spell: fn(Str) -> Text) -> Sheet {
  var sheet = catalog()
  for row in 1..sheet.rows.size {
    sheet = typed(sheet, row, code, spell(sheet.cell(row, code)))
  }

  sheet
}

test "codes with a point in them get their zeros back" {
  before = with_codes(text => "{text}.25")
  expect saves([before, with_codes(text => "{text[1..]}.25")]).repaired() == before
}

test "codes that are shown as decimals get their zeros back" {
  expect saves([catalog(), with_codes(text => "{text[1..]}.0")]).repaired() == catalog()
}

test "barcodes that a spreadsheet has shortened all go back" {
  before = with_codes(text => "0501234{text}17")
  expect saves([before, with_codes(_ => "5.01234E+11")]).repaired() == before
}
