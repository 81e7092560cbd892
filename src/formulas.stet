// Recognizes a column that's worked out by multiplying two others, such as metres and price. Where
// neighbors share a price, its values seem to slide when the metres do.
import ./evidence { Column, rows_of }
import ./formats
import ./sheet { Sheet }

// The two are looked for this far to either side, so that a very wide table stays quick.
const reach = 26

// The two columns that give this one's new values in `sheet`, if any do.
pub fn factors(column: Column, sheet: Sheet) -> (Int, Int)? {
  // A product that lacks one of the two may get a zero, a blank or an error.
  changed = rows_of(column.cells.filter(cell => cell.is_changed() and has_figures(cell.now)))
  added = rows_of(column.added.map(row => row.cell).filter(cell => has_figures(cell.now)))
  sample = try changed.max_by(row => sheet.filled_cells(row))
  for point in formats.points {
    result = amount(sheet.cell(sample, column.index), point) else continue
    near = List
      .filled_by(2 * reach + 1, at => column.index + at - reach)
      .filter(other => other != column.index)
      .filter_map(other => (other, try amount(sheet.cell(sample, other), point)))
    for at, (left, a) in near {
      for (right, b) in near[at + 1..] {
        if not Line { a, b, result }.is_right() { continue }
        guess = Guess { left, right, column: column.index, point }
        if guess.explains(sheet, changed, added) { return (left, right) }
      }
    }
  }

  none
}

fn has_figures(text: Str) -> Bool { text.bytes.any(byte => byte is '1'..='9') }

data Guess { left: Int, right: Int, column: Int, point: Ascii }

// An old row with too few numbers may be a total. A new one is where the column itself has spilled.
fn Guess.explains(self, sheet: Sheet, changed: [Size], added: [Size]) -> Bool {
  changed.all(row => @line(sheet, row)?.is_right() != false)
    and added.all(row => @line(sheet, row)?.is_right() == true)
    // Next to a column of ones, two that are the same would each explain the other.
    and changed.any(
      row => @line(sheet, row) is some(line) and line.a.value != 1.0 and line.b.value != 1.0
    )
}

fn Guess.line(self, sheet: Sheet, row: Size) -> Line? {
  Line {
    a: try amount(sheet.cell(row, @left), @point),
    b: try amount(sheet.cell(row, @right), @point),
    result: try amount(sheet.cell(row, @column), @point),
  }
}

data Line { a: Amount, b: Amount, result: Amount }

fn Line.is_right(self) -> Bool {
  (@result.value - @a.value * @b.value).abs() <= @result.rounding
}

// A number, and how far off it may be for being rounded.
data Amount { value: F64, rounding: F64 }

fn amount(text: Str, point: Ascii) -> Amount? {
  number = try formats.number_in(text, point)
  size = try "{number.whole}.{number.fraction}0".to_float()
  rounding = 0.501 / F64(10).pow(F64(number.fraction.size))
  Amount { value: if number.is_negative { -size } else { size }, rounding }
}
