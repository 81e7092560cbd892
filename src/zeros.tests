import random
import ./samples { catalog, code, price, rows_sorted, typed, with_codes }
import ./session { saves }

test "codes with a point in them get their zeros back" {
  before = with_codes(text => "{text}.25")
  expect saves([before, with_codes(text => "{text[1..]}.25")]).repaired() == before
}

test "codes that are shown as decimals get their zeros back" {
  expect saves([catalog(), with_codes(text => "{text[1..]}.0")]).repaired() == catalog()
}

// A number as a spreadsheet shows it. From twelve digits on, it keeps just the first six.
fn shown(number: F64, places: Int?) -> Text {
  if places is some(count) { return number.to_fixed(count) }
  if number < 1e11 { return "{number}" }
  power = number.log10().floor()
  "{(number / F64(10).pow(power - 5.0)).round() / 1e5}E+{power}"
}

test "codes of any length that are read as numbers go back, however they're then shown" (
  seed: u32,
) {
  var rng = random.new(seed)
  (digits, decimals) = if rng.chance(0.5) {
    (rng.between(3, 14), 0)
  } else {
    (4, rng.between(1, 3))
  }

  places = if rng.chance(0.3) { some(rng.between(decimals, 3)) } else { none }
  mark = if rng.chance(0.5) { "." } else { "," }
  var before = catalog(), after = catalog()
  for row in 1..before.rows.size {
    number = F64(rng.between(1, 10.pow(digits + decimals) - 1)) / F64(10.pow(decimals))
    before = typed(before, row, code, "0{number.to_fixed(decimals)}".replace(".", mark))
    after = typed(after, row, code, shown(number, places).replace(".", mark))
  }

  if rng.chance(0.5) { after = rows_sorted(after, price) }
  day = saves([before, after])
  expect day.repaired().rows.sorted() == before.rows.sorted()
  expect not day.slips().any(((slip, _)) => slip is :dragged(_))
}
