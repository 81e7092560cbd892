// Recognizes a column that's worked out by multiplying two others, such as metres and price. Where
// neighbors share a price, its values seem to slide when the metres do.
import ./lists { indexes }
import ./numbers { Rounded, rounded }
import ./sheet { Place, Sheet }

// The two are looked for this far to either side, so that a very wide table stays quick.
const reach = 26

// The two columns that give this one's new values in `sheet`, if any do. Those are in the
// `old_rows` where it has changed, and in the `new_rows`.
pub fn factors(sheet: Sheet, column: Size, old_rows: [Size], new_rows: [Size]) -> (Int, Int)? {
  // A product that lacks one of the two may get a zero, a blank or an error.
  changed = old_rows.filter(row => has_figures(sheet.cell(row, column)))
  added = new_rows.filter(row => has_figures(sheet.cell(row, column)))

  // The first row may be a total.
  for row in changed.first_items(2) {
    for point in numbers.points {
      guess = guesses(sheet, Place { row, column }, point)
          .first_where(guess => guess.explains(sheet, changed, added))
        else continue
      return (guess.left, guess.right)
    }
  }

  none
}

// The columns that are worked out from others, in every row that `before` doesn't have as it is.
pub fn columns(before: Sheet, after: Sheet) -> List<Size> {
  known = Set.of(before.rows)
  changed = indexes(after.rows.size).filter(row => not known.has(after.rows[row]))
  indexes(after.width()).filter(column => factors(after, column, changed, []) is not none)
}

// The ways to get one cell by multiplying two others in its row.
fn guesses(sheet: Sheet, place: Place, point: Ascii) -> List<Guess> {
  result = rounded(sheet.at(place), point) else return []
  near = List
    .filled_by(2 * reach + 1, at => place.column + at - reach)
    .filter(other => other != place.column)
    .filter_map(other => (other, try rounded(sheet.cell(place.row, other), point)))
  var found = List<Guess>()
  for at, (left, a) in near {
    for (right, b) in near[at + 1..] {
      if Line { a, b, result }.is_right() {
        found.push(Guess { left, right, column: place.column, point })
      }
    }
  }

  found
}

fn has_figures(text: Str) -> Bool { text.bytes.any(byte => byte is '1'..='9') }

data Guess { left: Int, right: Int, column: Int, point: Ascii }

// An old row with too few numbers may be a total. A new one is where the column itself has spilled.
fn Guess.explains(self, sheet: Sheet, changed: [Size], added: [Size]) -> Bool {
  changed.all(row => @line(sheet, row)?.is_right() != false)
    and added.all(row => @line(sheet, row)?.is_right() == true)
    // Next to a column of ones, two that are the same would each explain the other.
    and changed.any(
      row => @line(sheet, row) is some(line) and line.a.value != 1.0 and line.b.value != 1.0
    )
}

fn Guess.line(self, sheet: Sheet, row: Size) -> Line? {
  Line {
    a: try rounded(sheet.cell(row, @left), @point),
    b: try rounded(sheet.cell(row, @right), @point),
    result: try rounded(sheet.cell(row, @column), @point),
  }
}

data Line { a: Rounded, b: Rounded, result: Rounded }

fn Line.is_right(self) -> Bool {
  (@result.value - @a.value * @b.value).abs() <= @result.rounding
}
