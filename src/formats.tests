// Draws days on which numbers are shown in one way and then another. The amounts are kept in
// hundredths, so no test has to read a number back.
import random { Rng }
import ./memory
import ./samples { column_sorted, dragged, row_deleted, rows_sorted, sheet_of, shifted, typed }
import ./session { saves }
import ./sheet { Sheet }

data Format { before: Str, after: Str, thousands: Str, point: Str, places: Int }

// `point` is the table's decimal mark.
fn Format.new(edit rng: Rng, point: Str) -> Format {
  signs: List<(Str, Str)> = [("", ""), ("", ""), ("£", ""), ("$ ", ""), ("", "€"), ("", "\u{a0}€")]
  (before, after) = signs[rng.below(signs.size)]
  marks: List<Str> = ["", if point == "." { "," } else { "." }, " ", "\u{202f}", "'"]
  Format { before, after, thousands: marks[rng.below(marks.size)], point, places: rng.below(5) }
}

// It never rounds. A whole number that gained just three zeros would count as edited.
fn Format.show(self, hundredths: Int) -> Text {
  whole = (hundredths.abs() / 100).with_commas().replace(",", @thousands)
  var fraction = (hundredths.abs() % 100).zero_pad(2)
  while fraction.ends_with("0") { _ = fraction.pop() }
  if not (fraction.is_empty() and @places == 3) { fraction = fraction.pad_end(@places, '0') }
  (sign, point) = (if hundredths < 0 { "-" } else { "" }, if fraction == "" { "" } else { @point })
  "{sign}{@before}{whole}{point}{fraction}{@after}"
}

fn Format.apply(self, take sheet: Sheet, column: Size) -> Sheet {
  for edit cells in sheet.rows {
    if cells[column].to_int() is some(hundredths) { cells[column] = @show(hundredths) }
  }

  sheet
}

// Each amount is different, and they're in no order. A narrow table has little else to go by.
fn priced(edit rng: Rng) -> Sheet {
  var amounts = List.filled_by(20, at => (1 + at * 7) * [1, 10, 100, 1013, 98_765][at % 5] * 3)
  amounts[0] = -amounts[0]
  rng.shuffle(edit amounts)
  var sheet = sheet_of("code,price,fabric")
  for at, amount in amounts {
    sheet.rows.push(["a{at * 7 % 20}", "{amount}", "cloth {at}"])
  }

  width = rng.between(2, 3)
  Sheet { rows: sheet.rows.map(cells => copy cells[..width]) }
}

const price = 1

fn slipped(edit rng: Rng, sheet: Sheet) -> Sheet {
  match rng.below(3) {
    0 => column_sorted(sheet, price, rng.chance(0.5))
    1 => shifted(sheet, [price], rng.between(1, 9), [1, 2, -1][rng.below(3)])
    else => dragged(sheet, price, rng.between(1, 5), rng.between(10, 15))
  }
}

test "however damaged numbers are shown, each product gets its own back as it was written" (
  seed: u32,
) {
  set_time_limit(120s)
  var rng = random.new(seed)
  (meant, point) = (priced(edit rng), if rng.chance(0.5) { "." } else { "," })
  damaged = slipped(edit rng, meant)
  first = Format.new(edit rng, point)
  original = first.apply(meant, price)
  var day = saves([original])

  // Otherwise the slip and the first new format come in one save.
  if rng.chance(0.7) { day.save(first.apply(damaged, price)) }
  for _ in 0..3 {
    shown = Format.new(edit rng, point).apply(damaged, price)

    // With two columns, a shift of one that comes with a sort of the rows could be the other's.
    may_sort = meant.width() > 2 or day.repair.alarms > 0
    day.save(if may_sort and rng.chance(0.3) { rows_sorted(shown, 0) } else { shown })
    var wanted = copy original.rows
    for row, edit cells in wanted {
      if damaged.rows[row] == meant.rows[row] { cells = shown.rows[row] }
    }

    expect day.repair.alarms == 1 and day.repaired().rows.sorted() == wanted.sorted()
  }

  // Undoing the slip ends the alarm, whatever the format is by then.
  day.save(Format.new(edit rng, point).apply(meant, price))
  expect day.repair.alarms == 1 and day.slips().is_empty()
}

test "another number in a damaged cell is kept, however it's shown" (seed: u32) {
  set_time_limit(120s)
  var rng = random.new(seed)
  (meant, point) = (priced(edit rng), if rng.chance(0.5) { "." } else { "," })
  damaged = column_sorted(meant, price)
  (first, second) = (Format.new(edit rng, point), Format.new(edit rng, point))
  row = rng.between(1, 20)
  had = damaged.cell(row, price).to_int() else panic("every product has a price")
  amount = [had + 1, -had, had * 10, had * 100, had + 100_000][rng.below(5)]
  edited = second.apply(typed(damaged, row, price, "{amount}"), price)
  day = saves([first.apply(meant, price), first.apply(damaged, price), edited])
  expect day.slips().size == 1 and day.repaired().rows[row] == edited.rows[row]
}

test "amounts that differ only in their currency are each put back" {
  before = sheet_of("name,price / a,$7 / b,£5 / c,$5 / d,£7 / e,€5")
  expect saves([before, column_sorted(before, price)]).repaired() == before
}

test "a damaged column is followed when it's formatted, renamed and moved at once" {
  before = sheet_of("name,price / a,12 / b,31 / c,9")
  after = sheet_of("cost,name,note / £9,a, / £12,b, / £31,c,")
  expect saves([before, column_sorted(before, price), after]).repaired()
    == sheet_of("cost,name,note / 12,a, / 31,b, / 9,c,")
}

test "rows that were left out are still repaired if they come back in a new format" {
  var day = memory.take_in(none, "name,price\na,12\nb,31\nc,9\n", Moment.epoch())
  for rows in ["a,9\nb,12\nc,31\n", each("a,9\n", "a,£9\n"), "a,£9\nb,£12\nc,£31\n"] {
    day = memory.take_in(day, "name,price\n{rows}", Moment.epoch())
  }

  expect day.repaired_copy() == copy "name,price\na,12\nb,31\nc,9\n".bytes
}
