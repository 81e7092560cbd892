// Plays the same drawn days to a table, and to one that also has empty columns. Those may change no
// answer but the column letters.
import ./desk { Desk, Mishap, Seed }
import ./explain
import ./memory { Memory }
import ./samples { catalog, code, fabric, file_of, metres, numbered, part_sorted, shifted, typed }
import ./session { saves }
import ./sheet { Sheet }

// The other table has `width` columns, and the plain one's are at `columns` among them.
data Layout { columns: List<Size>, width: Size, has_headings: Bool, titles: Size }

fn Layout.new(edit desk: Desk, plain_width: Size) -> Layout {
  var columns = List<Size>(), width = [0, 1, 2, 2, 7][desk.rng.below(5)]
  for _ in 0..plain_width {
    columns.push(width)
    width += [1, 1, 1, 2, 4][desk.rng.below(5)]
  }

  Layout { columns, width, has_headings: desk.rng.chance(0.5), titles: desk.rng.below(2) }
}

fn Layout.titled(self, sheet: Sheet) -> List<List<Text>> {
  List.filled_by(@titles, _ => [Text() + "Stock"]) + sheet.rows
}

// A title stays in column A.
fn Layout.spread(self, sheet: Sheet) -> List<List<Text>> {
  var rows = sheet.rows.map(_ => List.filled(@width, Text()))
  if @has_headings { rows[0] = List.filled_by(@width, column => "spare {column}") }
  for row, cells in sheet.rows {
    for column, text in cells { rows[row][@columns[column]] = text }
  }

  @titled(Sheet { rows })
}

fn Layout.expect_alike(self, plain: Memory, spread: Memory) {
  expect spread.repair.accidents.map(accident => (accident.number, accident.slip, accident.column))
    == plain.repair.accidents.map(
      accident => (accident.number, accident.slip, @columns[accident.column])
    )
  expect spread.repair.corrections(spread.file.sheet)
      .map((place, text) => (place.row, place.column, text))
    == plain.repair.corrections(plain.file.sheet)
      .map((place, text) => (place.row, @columns[place.column], text))
  expect spread.repair.spills() == plain.repair.spills()
  expect listed(spread) == listed(plain)
}

// The checklist's lines, from their cells' labels on.
fn listed(day: Memory) -> List<Text> {
  explain.items(day.checklist, day.repair, day.file.sheet)
    .map(line => line.words().list()[2..].join(" "))
}

fn Desk.act(edit self) {
  (row, column, sheet) = (@rng.between(1, 8), @any_column(), @sheet())
  match @rng.below(8) {
    0 | 1 => @slip(Mishap.all[@rng.below(4)], column, row)
    2 | 3 => @suffer(shifted(sheet, [code, fabric], row, [1, 2, -1][@rng.below(3)]))
    4 => @suffer(part_sorted(sheet, [fabric, code], 1, @rows.size, is_falling: true))
    5 => @rows.sort_by(other => other.cells[column])
    6 => @type_into_spill()
    else => @work(row, column)
  }
}

fn check_day(seed: Seed) {
  var desk = Desk.new(seed)
  has_numbers = desk.rng.chance(0.3)
  layout = Layout.new(edit desk, desk.headings.size + Int(has_numbers))
  var plain: Memory? = none, spread: Memory? = none
  for _ in 0..5 {
    sheet = if has_numbers { numbered(desk.sheet()) } else { desk.sheet() }
    one = memory.take_in(plain, file_of(layout.titled(sheet)), Moment.epoch())
    other = memory.take_in(spread, file_of(layout.spread(sheet)), Moment.epoch())
    layout.expect_alike(one, other)
    (plain, spread) = (one, other)
    for _ in 0..desk.rng.between(1, 2) { desk.act() }
  }
}

test "empty columns change no answer but the column letters" (seed: Seed) {
  set_time_limit(120s)
  check_day(seed)
}

test "nor do they on some set days" {
  set_time_limit(120s)
  check_day(u32(each(0..150)))
}

fn with_margin(take sheet: Sheet) -> Sheet {
  for edit cells in sheet.rows { cells.insert(0, "") }
  sheet
}

test "a product isn't known by a column that has only a footer, or that's only now filled in" {
  slid = shifted(catalog(), [code, fabric], 3, 1)
  var before = with_margin(catalog()), after = with_margin(slid)
  if each(true, false) {
    (before, after) = (footed(footed(before, ""), "Total"), footed(after, "Total"))
  } else {
    after = typed(after, 1, 0, "x")
  }

  day = saves([before, after, typed(after, 5, metres + 1, "20")])
  expect day.repaired().rows[2..11] == with_margin(typed(catalog(), 4, metres, "20")).rows[2..]
}

fn footed(take sheet: Sheet, label: Str) -> Sheet {
  sheet.rows.push([copy label, "", "", "", "", if label == "" { "" } else { "427" }])
  sheet
}
