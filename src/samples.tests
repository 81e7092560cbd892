// Tables for the tests, and the things that assistants do to them.
import ./sheet { Place, Sheet }

// Reads a table that's written as "a,b / c,d".
pub fn sheet_of(text: Str) -> Sheet {
  Sheet { rows: text.split('/').map(row => row.trim().split(',').map(cell => copy cell)) }
}

pub fn file_of(rows: [List<Text>], separator: Str = ",") -> Text {
  rows.map(cells => "{cells.join(separator)}\n").join("")
}

pub fn stock() -> Sheet {
  sheet_of(
    """
      code,fabric,colour,price,metres
      / 0412,Linen,white,12.50,40
      / 0077,Silk,red,31,8
      / 1250,Denim,blue,9.75,120
      / 0003,Velvet,red,24,15
      / 0980,Tweed,grey,18.20,33
      / 2201,Muslin,white,4.10,200
      / 0156,Chiffon,blue,14,8
      / 0640,Corduroy,grey,11,57
      """.replace("\n", " ")
  )
}

// A table that's kept in the order of its codes, in which no value repeats.
pub fn catalog() -> Sheet {
  sheet_of(
    """
      code,fabric,colour,price,metres
      / 0110,Linen,navy,12.25,40
      / 0230,Silk,ivory,31.75,15
      / 0340,Denim,blue,9.45,90
      / 0470,Velvet,plum,24.95,22
      / 0520,Tweed,rust,18.75,35
      / 0680,Poplin,white,6.25,60
      / 0750,Satin,gold,14.45,18
      / 0890,Canvas,sage,8.95,75
      / 0910,Wool,grey,27.25,28
      / 0960,Cord,black,10.75,44
      """.replace("\n", " ")
  )
}

// The catalog with a last column of notes, in which only this row has one.
pub fn noted_catalog(row: Size) -> Sheet {
  var sheet = typed(catalog(), 0, 5, "note")
  for at in 1..=10 {
    sheet = typed(sheet, at, 5, if at == row { "damp" } else { "" })
  }

  sheet
}

pub const code = 0
pub const fabric = 1
pub const colour = 2
pub const price = 3
pub const metres = 4

// Writes 1225 as 12.25.
pub fn as_price(amount: Int) -> Text {
  "{if amount < 0 { "-" } else { "" }}{amount.abs() / 100}.{(amount.abs() % 100).zero_pad(2)}"
}

pub fn typed(sheet: Sheet, row: Size, column: Size, text: Str) -> Sheet {
  sheet.with_cells(Map.of_pairs([(Place { row, column }, copy text)]))
}

// Numbers go by their size and blanks go last, as in a spreadsheet.
fn sort_key(text: Str) -> (Bool, F64, Text) {
  (text.is_empty(), text.to_float() else 1e18, text.lower_ascii())
}

pub fn rows_sorted(sheet: Sheet, column: Size) -> Sheet {
  var rows = copy sheet.rows
  rows[1..].sort_by(cells => sort_key(cells.get(column) else ""))
  Sheet { rows }
}

pub fn row_inserted(take sheet: Sheet, row: Size, cells: Str) -> Sheet {
  sheet.rows.insert(row, sheet_of(cells).rows[0])
  sheet
}

pub fn row_deleted(take sheet: Sheet, row: Size) -> Sheet {
  _ = sheet.rows.remove(row)
  sheet
}

// Puts a column of line numbers in front, as a formula would. It doesn't reach a lone cell.
pub fn numbered(sheet: Sheet) -> Sheet {
  var rows = copy sheet.rows, count = 0
  rows[0].insert(0, "no")
  for row in 1..rows.size {
    is_product = sheet.filled_cells(row) > 1
    if is_product { count += 1 }
    rows[row].insert(0, if is_product { "{count}" } else { "" })
  }

  Sheet { rows }
}

pub fn zeros_stripped(take sheet: Sheet) -> Sheet {
  for edit cells in sheet.rows {
    if cells[code].to_int() is some(number) { cells[code] = "{number}" }
  }

  sheet
}

// The catalog, with each code spelled in this way.
pub fn with_codes(spell: fn(Str) -> Text) -> Sheet {
  var sheet = catalog()
  for row in 1..sheet.rows.size {
    sheet = typed(sheet, row, code, spell(sheet.cell(row, code)))
  }

  sheet
}

pub fn filled(take sheet: Sheet, column: Size, first: Size, last: Size, text: Str) -> Sheet {
  for row in first..=last { sheet = typed(sheet, row, column, text) }
  sheet
}

pub fn dragged(sheet: Sheet, column: Size, from: Size, to: Size) -> Sheet {
  filled(sheet, column, min(from, to), max(from, to), sheet.cell(from, column))
}

// Inserts blank cells at `row` if `distance` is positive, and otherwise deletes cells there.
pub fn shifted(sheet: Sheet, columns: [Size], row: Size, distance: Int) -> Sheet {
  var rows = copy sheet.rows
  rows.grow_by(max(distance, 0), List.filled(sheet.width(), ""))
  for at in row..rows.size {
    for column in columns {
      rows[at][column] = if at - distance < row { "" } else { sheet.cell(at - distance, column) }
    }
  }

  Sheet { rows }
}

// Sorts just these columns, by the first of them, from row `first` through row `last`.
pub fn part_sorted(
  sheet: Sheet,
  columns: [Size],
  first: Size,
  last: Size,
  is_falling: Bool = false,
) -> Sheet {
  var sources = List.filled_by(last + 1 - first, at => first + at)
  sources.sort_by(row => sort_key(sheet.cell(row, columns[0])))
  if is_falling { sources.reverse() }
  var rows = copy sheet.rows
  for at, source in sources {
    for column in columns { rows[first + at][column] = sheet.cell(source, column) }
  }

  Sheet { rows }
}

pub fn column_sorted(sheet: Sheet, column: Size, is_falling: Bool = false) -> Sheet {
  part_sorted(sheet, [column], 1, sheet.rows.size - 1, is_falling)
}
