// The ways that spreadsheets respell a cell when they open and save a file.

pub fn is_digits(text: Str) -> Bool {
  not text.is_empty() and text.bytes.all(byte => byte.is_digit())
}

fn decimal_mark(text: Str) -> Ascii {
  if text.has('.') { '.' } else { ',' }
}

// Turns 12.50 into 12.5, and 12,00 into 12. Three digits after the mark are left alone, since 1,500
// may be fifteen hundred.
pub fn without_padding(text: Str) -> Str {
  // All that it drops is zeros after a decimal mark, and perhaps the mark. So 10 never becomes 1.
  claim result == text or any mark in 0..text.size {
    text[mark] is '.' | ','
      and mark <= result.size
      and text.starts_with(result)
      and every at in result.size..text.size { at == mark or text[at] == '0' }
  }

  if not text.ends_with("0") { return text }
  (whole, some(fraction)) = text.cut(decimal_mark(text)) else return text
  if not is_digits(whole.trim_prefix("-")) or not is_digits(fraction) or fraction.size == 3 {
    return text
  }

  last_kept = fraction.bytes.find_last_where(digit => digit != '0') else return whole
  text.first_bytes(whole.size + last_kept + 2)
}

// Whether two cells say the same, as a price does with more or fewer places.
pub fn is_same(a: Str, b: Str) -> Bool { a == b or without_padding(a) == without_padding(b) }

// Turns 0042 into 42, and 042.5 into 42.5, as a spreadsheet does when it takes a code for a number.
pub fn without_leading_zeros(text: Str) -> Str {
  if not text.starts_with("0") { return text }
  (whole, fraction) = text.cut(decimal_mark(text))
  if not is_digits(whole) or not is_digits(fraction else "0") { return text }
  first_kept = whole.bytes.find_where(digit => digit != '0') else whole.size - 1
  text.last_bytes(text.size - first_kept)
}

// What a value is recognized by when it has moved, even if it was respelled in the same save.
pub fn loose(text: Str) -> Str { without_leading_zeros(without_padding(text)) }

expect is_same("12.50", "12.5") and is_same("-3,00", "-3") and is_same("100.0", "100")
expect not is_same("1,500", "1,5") and not is_same("1.000", "1") and not is_same("10", "1")
expect not is_same("007", "7") and not is_same("v1.10", "v1.1") and not is_same("1.2.30", "1.2.3")
expect loose("0042") == "42" and loose("000") == "0" and loose("0.50") == "0.5"
expect loose("042.50") == "42.5" and loose("00,5") == "0,5" and loose("01.02.27") == "01.02.27"
expect loose("007A") == "007A" and loose("") == ""
