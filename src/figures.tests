import ./samples { as_price }

// The figure for a cell that had the first value, and was then edited through the rest.
fn figure(had: Str, shown: [Text]) -> Text? {
  var found = try of(had)
  for at in 1..shown.size { found = try found.after_edit(shown[at - 1], shown[at]) }
  "{found}"
}

test "a figure is what the cell had, plus or minus each edit" {
  expect figure("40", ["15", "10"]) == "35" and figure("40", ["15", "10", "7"]) == "32"
  expect figure("35", ["40", "37.5"]) == "32.5" and figure("18", ["75", "50"]) == "-7"
  expect figure("0", ["-3", "-3.25"]) == "-0.25" and figure("5", ["9", "4.0"]) == "0.0"
}

test "a figure is exact, however long" {
  expect figure("0.1", ["0", "0.2"]) == "0.3"
  expect figure("9".repeat(6000), ["1", "2"]) == "1" + "0".repeat(6000)
}

test "a figure has the most decimals and any decimal comma, but no other marks" {
  expect figure("£1,250.50", ["$9", "10 €"]) == "1251.50"
  expect figure("12.25", ["9,5", "9"]) == "11,75" and figure("1.250.000", ["2", "1"]) == "1249999"
  expect figure("40", ["15", "14.75", "10"]) == "35.00"
  expect figure("1 250", ["0.125", "0"]) == "1249.875"
}

test "there's no figure if any value is no number, a code, or fits either decimal mark" {
  odd = each("", "n/a", "5%", "1E+3", "0110", "041.20", "1,250", "£1.250", "-12.500")
  expect figure(odd, ["15", "10"]) is none and figure("40", [odd, "10"]) is none
  expect figure("40", ["15", odd]) is none and figure("40", ["15", odd, "10"]) is none
}

test "a figure is recognized in any format" {
  whole = of("1250") else panic("it's a number")
  expect whole.is_shown_by(each("1250", "£1,250.00", "1,250", "1.250,0", "1 250 €"))
  expect not whole.is_shown_by(each("01250", "1.25", "-1250", "1250.01", ""))
}

test "a figure agrees with sums in hundredths" (had: i32, damaged: i32, edits: List<i32>) {
  amounts = [Int(damaged)] + edits.map(amount => Int(amount))
  shown = amounts.map(as_price)
  expect figure(as_price(had), shown) == as_price(Int(had) + amounts[amounts.size - 1] - damaged)
}
