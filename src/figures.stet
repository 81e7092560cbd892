// Works out exactly what a cell would hold, if its edits had been made to another value.
import big { Integer }
import bytes { Bytes }
import ./numbers

// `units` counts in the last of its decimal places, so 32.5 has 325.
pub type Figure { units: Integer, places: Size, has_comma: Bool }

pub Figure is Bytes

// Returns none if the cell isn't a number, is a code with a leading zero, or fits either decimal
// mark.
pub fn of(text: Str) -> Figure? {
  found = readings(text)
  first = try found.first()
  if found.all(other => other.equals(first)) { first } else { none }
}

// What a cell says, with each decimal mark that fits it.
fn readings(text: Str) -> List<Figure> {
  numbers.points.filter_map(point => {
    number = try numbers.written_out(text, point)
    if number.whole.size > 1 and number.whole.starts_with("0") { return none }
    digits = "{if number.is_negative { "-" } else { "" }}{number.whole}{number.fraction}"
    Figure {
      units: Integer.parse_decimal(digits, digits.size) else panic("a number has only digits"),
      places: number.fraction.size,
      has_comma: point == ',' and not number.fraction.is_empty(),
    }
  })
}

// The figure once a cell has been edited from `was` to `now`.
pub fn Figure.after_edit(self, was: Str, now: Str) -> Figure? {
  (from, to) = (try of(was), try of(now))
  places = max(@places, max(from.places, to.places))
  Figure {
    units: @units_in(places).add(to.units_in(places)).sub(from.units_in(places)),
    places,
    has_comma: @has_comma or from.has_comma or to.has_comma,
  }
}

// Whether a cell has this number, in any format.
pub fn Figure.is_shown_by(self, text: Str) -> Bool { readings(text).any(other => @equals(other)) }

fn Figure.equals(self, other: Figure) -> Bool {
  places = max(@places, other.places)
  @units_in(places) == other.units_in(places)
}

fn Figure.units_in(self, places: Size) -> Integer {
  require places >= @places

  if places == @places { @units } else { @units.mul(Integer.from_int(10).pow(places - @places)) }
}

pub Figure is Shown {
  fn text(self) -> Text {
    digits = @units.abs().decimal().pad_start(@places + 1, '0')
    whole = "{if @units.negative { "-" } else { "" }}{digits.first_bytes(digits.size - @places)}"
    if @places == 0 { return whole }
    "{whole}{if @has_comma { "," } else { "." }}{digits.last_bytes(@places)}"
  }
}
