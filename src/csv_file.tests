import tasks

fn replaced(file: [u8], row: Size, column: Size, value: Str) -> List<u8> {
  parse(file).with_cells(Map.of_pairs([(Place { row, column }, copy value)]), Set.of([row]))
}

test "rows are numbered as a spreadsheet numbers them" {
  rows = parse("\u{feff}\"a\";b;;\r\n\r\n\"c\nd\";54\" wide\r\n").sheet.rows
  expect rows == [["a", "b"], [], ["c\nd", "54\" wide"]]
}

test "what isn't a table is refused" {
  expect parse("") fails :empty
  expect parse(",,\n\n") fails :empty
  expect parse("PK\u{3}\u{4}\u{0}") fails :not_text
  expect parse("a,\"half a sa") fails :malformed(_)
}

test "the rest of the file stays as it was written" {
  file = "\u{feff}\"code\";price;\r\n7;\"1,50\";\r\n\r\n8;2"
  expect replaced(file, 1, 0, "007") == "\u{feff}\"code\";price;\r\n007;\"1,50\";\r\n\r\n8;2"
}

test "a spilled row that's emptied is left out, and any other stays" {
  emptied = Map.of_pairs([(Place { row: 1, column: 1 }, Text())])
  expect parse("a,b\n,e\n,\nc,d\n").with_cells(emptied, Set.of([Size(2)])) == "a,b\n,\nc,d\n"
  expect replaced("a,b\nc,d\n,e\n", 2, 1, "") == "a,b\nc,d\n"
  expect replaced("a,b\nc,d\n", 1, 1, "") == "a,b\nc,\n"
}

test "Windows-1252 is kept, unless a value doesn't fit it" {
  file = concat(["a,b\ncr", [0xea], "pe,", [0x80], "5\n"])
  expect parse(file).sheet.rows[1] == ["crêpe", "€5"]
  expect replaced(file, 1, 1, "€6") == concat(["a,b\ncr", [0xea], "pe,", [0x80], "6\n"])
  expect replaced(file, 1, 1, "5 zł") == "\u{feff}a,b\ncrêpe,5 zł\n"
}

test "Windows-1252 loses no byte" (bytes: List<u8>) {
  expect to_windows_1252(from_windows_1252(bytes)) == bytes
}

table Awkward | text: Str {
  word        | "silk"
  blank       | ""
  comma       | "1,50"
  quote       | "54\""
  lines       | "a\r\nb"
  formula     | "=A1"
}

test "only the chosen cell reads back differently" (
  body: List<(Awkward, Awkward)>,
  pick: u8,
  value: Awkward,
) {
  var text = "code,name,note\n"
  for (name, note) in body {
    csv.add_exact_row(edit text, ["7", name.text, note.text], ',')
  }

  before = parse(text).sheet
  chosen = Place { row: Int(pick) % before.rows.size, column: 1 + Int(pick) % 2 }
  after = parse(replaced(text, chosen.row, chosen.column, value.text)).sheet
  expect after.rows.size == before.rows.size and after.width() <= 3
  for row in 0..before.rows.size {
    for column in 0..3 {
      expected = if chosen == Place { row, column } { value.text } else { before.cell(row, column) }
      expect after.cell(row, column) == expected
    }
  }
}

test "any file is refused or can be repaired" (bytes: List<u8>, pick: u8) {
  _ = tasks.isolated(limits: tasks.Limits { cpu: :total(1s) }, () => {
    file = parse(bytes) catch _ { return 0 }
    replaced(bytes, Int(pick) % file.sheet.rows.size, 1, "x").size
  })
}

// What a file is made of. These make blank lines, ragged rows, stray quotes and mixed line endings.
table Piece | bytes: List<u8> {
  word      | ['a']
  comma     | [',']
  semicolon | [';']
  quote     | ['"']
  quoted    | ['"', 'b', '\n', '"']
  space     | [' ']
  lf        | ['\n']
  cr        | ['\r']
  mark      | [0xef, 0xbb, 0xbf]
  pound     | [0xa3]
}

type Change = (u8, u8, List<Piece>)

// The copy is read back as it's made, so this would panic if it were wrong.
fn check_copy(pieces: [Piece], changes: [Change]) {
  file = parse(pieces.flat_map(piece => piece.bytes)) catch _ { return }
  values = Map.of(changes, ((row, column, value)) => {
    place = Place { row: Int(row) % file.sheet.rows.size, column: Int(column) % 3 }
    (place, value.flat_map(piece => piece.bytes).utf8_lossy())
  })

  expect file.with_cells(values, Set.of(values.keys().map(place => place.row))) succeeds
  expect file.with_cells(values, Set()) succeeds
}

test "any cells of an odd file can be replaced" (pieces: List<Piece>, changes: List<Change>) {
  check_copy(pieces, changes)
}

test "any cell of a tiny file can be replaced" {
  set_time_limit(120s)
  pieces = List.filled_by(3, _ => each(Piece.all))
  for row in 0..3 {
    for value in Piece.all { check_copy(pieces, [(u8(row), 0, [value])]) }
    check_copy(pieces, [(u8(row), 0, [])])
  }
}

test "a cell that starts like a byte-order mark stays whole at the start of the file" {
  expect parse(replaced("a,b\n", 0, 0, "\u{feff}code")).sheet.rows == [["\u{feff}code", "b"]]
}

test "the check of a copy refuses any other difference" {
  (latest, values) = (parse("a,b\nc,d\n,e\n").sheet, Map<Place, Text>())
  emptied = Map.of_pairs([(Place { row: 2, column: 1 }, Text())])
  expect parse("a,b,\nc,d\n,e").sheet.matches(latest, values, Set())
  expect parse("a,b\nc,d\n").sheet.matches(latest, emptied, Set.of([Size(2)]))
  wrong =
    each("a,b\nc,x\n,e\n", "c,d\na,b\n,e\n", "a,b\nc,d\n", "a,b\nc,d\n,e,f\n", "a,b\nc,d\n,e\nf\n")
  expect not parse(wrong).sheet.matches(latest, values, Set())
}

test "a table of bars may have a title" {
  expect parse("Stock\ncode|price\n041|12\n007|31\n").sheet.width() == 2
}

test "any separator is found under a title, among sections and with others in the cells" {
  separator: csv.Separator = each(',', ';', '\t', '|')
  (name, price) = (each("Silk", "Silk, raw", "Silk|raw"), each("12.50", "12,50"))
  var rows: List<List<Text>> = [["code", "fabric", "price"]]
  for code in 1..=6 { rows.push(["0{code}", copy name, copy price]) }
  if each(false, true) { rows.insert(each(1, 2), ["Linens"]) }
  if each(false, true) { rows.insert(0, [each("Stock", "Stock, January")]) }
  var text = ""
  for cells in rows {
    csv.add_exact_row(edit text, cells.map(cell => cell[..]), separator)
  }

  expect parse(text).sheet.rows == rows
}
