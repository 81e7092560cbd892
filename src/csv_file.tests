import tasks

fn replaced(file: [u8], row: Size, column: Size, value: Str) -> List<u8> {
  parse(file).with_cells(Map.of_pairs([(Place { row, column }, copy value)]))
}

test "rows are numbered as a spreadsheet numbers them" {
  rows = parse("\u{feff}\"a\";b;;\r\n\r\n\"c\nd\";54\" wide\r\n").sheet.rows
  expect rows == [["a", "b"], [], ["c\nd", "54\" wide"]]
}

test "what isn't a table is refused" {
  expect parse("") fails :empty
  expect parse(",,\n\n") fails :empty
  expect parse("PK\u{3}\u{4}\u{0}") fails :not_text
  expect parse("a,\"half a sa") fails :malformed(_)
}

test "the rest of the file stays as it was written" {
  file = "\u{feff}\"code\";price;\r\n7;\"1,50\";\r\n\r\n8;2"
  expect replaced(file, 1, 0, "007") == "\u{feff}\"code\";price;\r\n007;\"1,50\";\r\n\r\n8;2"
}

test "a row that's emptied is left out" {
  expect replaced("a,b\nc,d\n,e\n", 2, 1, "") == "a,b\nc,d\n"
  expect replaced("a,b\nc,d\n", 1, 1, "") == "a,b\nc,\n"
}

test "Windows-1252 is kept, unless a value doesn't fit it" {
  file = concat(["a,b\ncr", [0xea], "pe,", [0x80], "5\n"])
  expect parse(file).sheet.rows[1] == ["crêpe", "€5"]
  expect replaced(file, 1, 1, "€6") == concat(["a,b\ncr", [0xea], "pe,", [0x80], "6\n"])
  expect replaced(file, 1, 1, "5 zł") == "\u{feff}a,b\ncrêpe,5 zł\n"
}

test "Windows-1252 loses no byte" (bytes: List<u8>) {
  expect to_windows_1252(from_windows_1252(bytes)) == bytes
}

table Awkward | text: Str {
  word        | "silk"
  blank       | ""
  comma       | "1,50"
  quote       | "54\""
  lines       | "a\r\nb"
  formula     | "=A1"
}

test "only the chosen cell reads back differently" (
  body: List<(Awkward, Awkward)>,
  pick: u8,
  value: Awkward,
) {
  var text = "code,name,note\n"
  for (name, note) in body {
    csv.add_exact_row(edit text, ["7", name.text, note.text], ',')
  }

  before = parse(text).sheet
  chosen = Place { row: Int(pick) % before.rows.size, column: 1 + Int(pick) % 2 }
  after = parse(replaced(text, chosen.row, chosen.column, value.text)).sheet
  expect after.rows.size == before.rows.size and after.width() <= 3
  for row in 0..before.rows.size {
    for column in 0..3 {
      expected = if chosen == Place { row, column } { value.text } else { before.cell(row, column) }
      expect after.cell(row, column) == expected
    }
  }
}

test "any file is refused or can be repaired" (bytes: List<u8>, pick: u8) {
  _ = tasks.isolated(limits: tasks.Limits { cpu: :total(1s) }, () => {
    file = parse(bytes) catch _ { return 0 }
    replaced(bytes, Int(pick) % file.sheet.rows.size, 1, "x").size
  })
}
