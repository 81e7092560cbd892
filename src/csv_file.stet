// Reads a saved table, and writes a version of it with some cells replaced.
import csv
import ./sheet { Place, Sheet }

pub type Unreadable = empty | not_text | malformed(csv.ParseError)

pub Unreadable is Shown {
  fn text(self) -> Text {
    match self {
      :empty => "it's empty"
      :not_text => "it isn't a CSV file in UTF-8 or Windows-1252"
      :malformed(cause) => "it isn't well-formed CSV: {cause}"
    }
  }
}

pub type Encoding = utf8 | windows_1252

pub type CsvFile {
  pub readonly sheet: Sheet,
  text: Text,
  separator: csv.Separator,
  pub readonly encoding: Encoding,
}

// Plain ASCII doesn't show which encoding it's in, so it's taken to be in the `usual` one.
pub fn parse(bytes: [u8], usual: Encoding = :utf8) -> CsvFile {
  // Workbooks and UTF-16 both have zero bytes.
  if bytes.find(0) is not none { fail Unreadable.not_text }
  encoding: Encoding = if bytes.is_ascii() {
    usual
  } else if bytes.utf8() is none {
    :windows_1252
  } else {
    :utf8
  }

  decoded = decode(bytes, encoding) else panic("the encoding was chosen to fit")
  separator = separator_of(decoded)

  // A width such as 54" is often typed with no quotes around it.
  text = csv.repair(decoded, separator, csv.Leniency { quotes: :allow_stray, allow_lone_cr: true })
  rows = read_rows(text, separator) catch e { fail Unreadable.malformed(e) }
  if rows.all(cells => cells.is_empty()) { fail Unreadable.empty }
  CsvFile { sheet: Sheet { rows }, text, separator, encoding }
}

// The library finds bars only if every line at the top has one, which a title doesn't.
fn separator_of(text: Str) -> csv.Separator {
  (guess, lines) = (csv.guess_separator(text), text.lines())
  with_bars = lines.filter(line => line.has('|'))
  if with_bars.size < lines.count(line => line.has(guess)) { return guess }
  csv.guess_separator(with_bars.join("\n"))
}

fn decode(bytes: [u8], encoding: Encoding) -> Text? {
  match encoding {
    :utf8 => copy (try bytes.utf8())
    :windows_1252 => from_windows_1252(bytes)
  }
}

// Blank lines are kept, so that rows are numbered as in a spreadsheet. Blank cells at the end of a
// row aren't, since only some programs write them.
fn read_rows(text: Str, separator: csv.Separator) -> List<List<Text>> {
  var reader = csv.reader_with_blank_lines(text.trim_prefix(byte_order_mark), separator)
  var rows = List<List<Text>>()
  while reader.next() {
    last_filled = reader.row.find_last_where(cell => not cell.is_empty()) else -1
    rows.push(copy reader.row[..last_filled + 1])
  }

  rows
}

// Returns the file with these cells replaced, and the rest as it was written. A row among `spills`
// is left out if it's then empty.
pub fn CsvFile.with_cells(self, values: Map<Place, Text>, spills: Set<Size>) -> List<u8> {
  claim @is_copied_in(result, values, spills)

  // The library that edits the text has no claims, so what it made is read back.
  (bytes, encoding) = @encode(@text_with_cells(values, spills))
  written = @read_back(bytes, encoding) else panic("the copy can't be read")
  if not written.matches(@sheet, values, spills) { panic("the copy has the wrong cells") }
  bytes
}

// Whether these bytes read as this file does, apart from these cells.
pub spec fn CsvFile.is_copied_in(
  self,
  bytes: [u8],
  values: Map<Place, Text>,
  spills: Set<Size>,
) -> Bool {
  any encoding: Encoding {
    @read_back(bytes, encoding) is some(written) and written.is_copy_of(@sheet, values, spills)
  }
}

fn CsvFile.read_back(self, bytes: [u8], encoding: Encoding) -> Sheet? {
  rows = read_rows(try decode(bytes, encoding), @separator) catch _ { return none }
  Sheet { rows }
}

fn CsvFile.text_with_cells(self, values: Map<Place, Text>, spills: Set<Size>) -> Text {
  var changes = List<csv.Change>(), by_row = values.keys().group_by(place => place.row)
  for row in spills { _ = by_row.get_or_insert(row, []) }
  for row, places in by_row {
    replaced = places.count(place => not @sheet.cell(row, place.column).is_empty())
    is_empty =
      replaced == @sheet.filled_cells(row) and places.all(place => values[place].is_empty())
    if is_empty and spills.has(row) {
      changes.push(:remove(row + 1))
    } else {
      for place in places { changes.push(:set(row + 1, place.column, values[place])) }
    }
  }

  writer = csv.Writer.for_programs(@separator)
  csv.with_changes(@text, writer, changes) catch e { panic("can't replace cells: {e}") }
}

fn CsvFile.encode(self, text: Str) -> (List<u8>, Encoding) {
  if @encoding is :windows_1252 and to_windows_1252(text) is some(bytes) {
    return (bytes, :windows_1252)
  }

  // A value from an earlier save may not fit Windows-1252, and the mark tells a spreadsheet that
  // this is UTF-8. A first cell that starts like the mark would also lose its start without one.
  needs_mark = @encoding is :windows_1252
    or (text.starts_with(byte_order_mark) and not @text.starts_with(byte_order_mark))
  (concat([if needs_mark { byte_order_mark } else { "" }, text]), :utf8)
}

const byte_order_mark = "\u{feff}"

// What the bytes from 0x80 to 0x9f stand for. Every other byte is the character with its number.
const windows_extras: List<Char> =
  "€\u{81}‚ƒ„…†‡ˆ‰Š‹Œ\u{8d}Ž\u{8f}\u{90}‘’“”•–—˜™š›œ\u{9d}žŸ".char_list()

fn from_windows_1252(bytes: [u8]) -> Text {
  var text = ""
  for byte in bytes {
    text.push_char(windows_extras.get(Int(byte) - 0x80) else Char(byte))
  }

  text
}

fn to_windows_1252(text: Str) -> List<u8>? {
  var bytes = List<u8>()
  for char in text.chars {
    code = Int(char)
    is_own_byte = code < 0x80 or 0xa0 <= code <= 0xff
    bytes.push(u8(if is_own_byte { code } else { 0x80 + (try windows_extras.find(char)) }))
  }

  bytes
}
