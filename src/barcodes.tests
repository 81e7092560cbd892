import random { Rng }
import ./memory
import ./samples { catalog, code, column_sorted, file_of, metres, price, typed, with_codes }
import ./session { saves }
import ./values

// A way to show a number of which just the first digits are known. `power` is that of the first.
data Notation { is_in_full: Bool, point: Str, padding: Str, letter: Str, power_width: Size }

const usual = Notation { is_in_full: false, point: ".", padding: "", letter: "E", power_width: 2 }

fn Notation.new(edit rng: Rng) -> Notation {
  Notation {
    is_in_full: rng.chance(0.4),
    point: if rng.chance(0.5) { "." } else { "," },
    padding: ["", "", "0", "00"][rng.below(4)],
    letter: if rng.chance(0.7) { "E" } else { "e" },
    power_width: rng.between(1, 3),
  }
}

fn Notation.show(self, digits: Str, power: Size) -> Text {
  if not @is_in_full {
    return "{digits[..1]}{@point}{digits[1..]}{@padding}{@letter}+{power.zero_pad(@power_width)}"
  }

  whole = digits.pad_end(power + 1, '0')
  if @padding.is_empty() { whole } else { "{whole}{@point}{@padding}" }
}

// The catalog with a last column of these barcodes.
fn with_barcodes(barcodes: [Text]) -> Text {
  var rows = catalog().rows
  rows[0].push("barcode")
  for at, barcode in barcodes {
    rows[at + 1].push(if barcode.has(',') { "\"{barcode}\"" } else { barcode })
  }

  file_of(rows)
}

test "barcodes that a spreadsheet has shortened all go back" {
  before = with_codes(text => "0501234{text}17")
  expect saves([before, with_codes(_ => "5.01234E+11")]).repaired() == before
}

test "shortened barcodes go back however they're then shown, until one is rounded" (seed: u32) {
  set_time_limit(120s)
  var rng = random.new(seed)
  (power, makers) = (rng.between(11, 14), rng.between(1, 10))

  // Neighbors may share a maker, and some barcodes lose only zeros.
  starts: List<Text> = List.filled_by(10, at => "50{at * makers / 10}123")
  var wanted = starts.map(start => {
    rest = if rng.chance(0.2) { 0 } else { rng.between(1, 49) }
    "{start}{rest.zero_pad(2)}".pad_end(power + 1, '0')
  })

  wanted[0] = "{starts[0]}17".pad_end(power + 1, '0')
  var day = memory.take_in(none, with_barcodes(wanted), Moment.epoch())
  var notation = usual
  for _ in 0..5 {
    barcodes = starts.map(start => notation.show(start, power))
    day = memory.take_in(day, with_barcodes(barcodes), Moment.epoch())
    expect day.repair.alarms == 1 and day.checklist.items.is_empty()
    repaired = day.file.sheet.with_cells(day.repair.corrections(day.file.sheet))
    for at, barcode in wanted { expect values.is_same(repaired.cell(at + 1, 5), barcode) }

    notation = Notation.new(edit rng)
  }

  var edited = starts.map(start => usual.show(start, power))
  edited[0] = usual.show(starts[0][..3], power)
  wanted[0] = copy edited[0]
  day = memory.take_in(day, with_barcodes(edited), Moment.epoch())
  expect day.repair.alarms == 1 and day.checklist.items.size == 1
  expect (day.repaired_copy() else copy day.source).utf8_lossy() == with_barcodes(wanted)
}

test "sorted numbers go back when they're shown with an exponent" {
  column = each(price, metres)
  var day = saves([catalog(), column_sorted(catalog(), column)])
  var shown = copy day.latest
  for row in 1..=10 {
    text = shown.cell(row, column)
    power = text.cut('.').0.size - 1
    shown = typed(shown, row, column, usual.show(text.replace(".", ""), power))
  }

  day.save(shown)
  for row in 1..=10 {
    is_damaged = column_sorted(catalog(), column).rows[row] != catalog().rows[row]
    expect not is_damaged or day.repaired().rows[row] == catalog().rows[row]
  }
}

test "barcodes that lose only zeros are written out again" {
  before = with_codes(text => "5{text}00000000")
  expect saves([before, with_codes(text => "5.{text}E+12")]).repaired() == before
}

test "a barcode that's retyped while the rest are shown in full goes back if it's shortened too" {
  (real, short) = (with_codes(text => "501234{text}017"), with_codes(_ => "5.01234E+12"))
  in_full = typed(with_codes(_ => "5012340000000"), 3, code, "5012340999017")
  expect saves([real, short, in_full, short]).repaired() == typed(real, 3, code, "5012340999017")
}
