// The ways that spreadsheets respell a cell when they open and save a file.
import ./numbers { without_leading_zeros, without_padding }

// Whether two cells say the same, as a price does with more or fewer places.
pub fn is_same(a: Str, b: Str) -> Bool { a == b or without_padding(a) == without_padding(b) }

// What a value is recognized by when it has moved, even if it was respelled in the same save.
pub fn loose(text: Str) -> Str { without_leading_zeros(without_padding(text)) }

expect is_same("12.50", "12.5") and is_same("-3,00", "-3") and is_same("100.0", "100")
expect not is_same("1,500", "1,5") and not is_same("1.000", "1") and not is_same("10", "1")
expect not is_same("007", "7") and not is_same("v1.10", "v1.1") and not is_same("1.2.30", "1.2.3")
expect loose("0042") == "42" and loose("000") == "0" and loose("0.50") == "0.5"
expect loose("042.50") == "42.5" and loose("00,5") == "0,5" and loose("01.02.27") == "01.02.27"
expect loose("007A") == "007A" and loose("") == ""
