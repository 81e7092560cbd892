// Every way that a cell is read as a number. They accept different cells on purpose, since a wrong
// guess costs more in some jobs than in others. numbers.tests tries them all on the same cells.
//
//   Reader       For                          Mark     £9   1 250  5%   1.2E+3  12E3
//   written_out  the checklist's figures      given    yes  yes    no   no      no
//   rounded      metres times price           given    yes  yes    no   no      no
//   exact        telling a format from edits  given    yes  yes    no   yes     no
//   for_sorting  the order that a sort gives  guessed  yes  yes    yes  no      no
//   from_code    a code that became a number  either   no   no     no   yes     yes
//
// To ask whether two cells are the same, use values.stet.

// The decimal marks, which a caller that doesn't know the table's tries in turn.
pub const points: List<Ascii> = ['.', ',']
const currencies = ["£", "$", "€"]
const spaces = [" ", "\u{a0}", "\u{202f}"]
const thousands_marks = [",", ".", "'", "’", " ", "\u{a0}", "\u{202f}"]

// The digits before and after the decimal mark. Leading zeros are kept, since a code needs them.
pub data Number { is_negative: Bool, whole: Text, fraction: Text }

// A text that's the same for numbers that are equal.
pub fn Number.key(self) -> Text {
  "{if @is_negative { "-" } else { "" }}{@whole}.{without_last_zeros(@fraction)}"
}

// Reads a number that has all its digits written out, supposing that `point` is the decimal mark.
pub fn written_out(text: Str, point: Ascii) -> Number? {
  outer = without_currency(text)
  is_negative = outer.starts_with("-")
  (grouped, fraction) = without_currency(outer.trim_prefix("-")).cut(point)
  if not is_digits(fraction else "0") { return none }
  Number { is_negative, whole: try without_thousands_marks(grouped), fraction: fraction else "" }
}

// A number, and how far off it may be for being rounded to the places that are shown.
pub data Rounded { value: F64, rounding: F64 }

// Reads what `written_out` does, for arithmetic.
pub fn rounded(text: Str, point: Ascii) -> Rounded? {
  number = try written_out(text, point)
  size = try "{number.whole}.{number.fraction}0".to_float()
  rounding = 0.501 / F64(10).pow(F64(number.fraction.size))
  Rounded { value: if number.is_negative { -size } else { size }, rounding }
}

// Reads a number in any format that keeps its value: written out, or with an exponent.
pub fn exact(text: Str, point: Ascii) -> Number? {
  written_out(text, point) else with_exponent(text, point)
}

// Reads a number as a cell may show it, such as £1,200.50 or 12,5 %. A comma is taken to mark
// thousands if three digits follow it.
pub fn for_sorting(text: Str) -> F64? {
  var digits = ""
  for char in text.chars {
    match char {
      '0'..='9' | '-' | '.' | ',' => digits.push_char(char)
      '$' | '£' | '€' | '%' | ' ' | '\u{a0}' => {}
      else => return none
    }
  }

  is_decimal_comma = digits.cut_last(',').1 is some(rest) and rest.size != 3 and not rest.has('.')
  if is_decimal_comma { return digits.replace(".", "").replace(",", ".").to_float() }
  digits.replace(",", "").to_float()
}

// Reads a code as a spreadsheet does when it takes it for a number, or what the code has become.
// Any comma is a decimal mark.
pub fn from_code(text: Str) -> F64? { text.replace(",", ".").to_float() }

// Cuts 5.01123E+12 into 5.01123 and +12. Neither has been checked.
fn cut_exponent(text: Str) -> (Str, Str)? {
  (start, exponent) = text.trim().cut(if text.has('e') { 'e' } else { 'E' })
  (start, try exponent)
}

// No spreadsheet has a number with more digits.
const max_exponent = 308

// Reads one like 5.01123E+12. With neither a decimal mark nor a sign, as in 12E3, it's a code.
fn with_exponent(text: Str, point: Ascii) -> Number? {
  (start, exponent) = try cut_exponent(text)
  (whole, fraction) = start.trim_prefix("-").cut(point)
  power = try exponent.to_int()
  if not is_digits(whole)
      or not is_digits(fraction else "0")
      or not -max_exponent <= power <= max_exponent
      or (fraction is none and is_digits(exponent)) {
    return none
  }

  zeros = "0".repeat(power.abs())
  digits = "{zeros}{whole}{fraction else ""}{zeros}"
  mark = zeros.size + whole.size + power
  Number {
    is_negative: start.starts_with("-"),
    whole: without_leading_zeros(digits[..mark]),
    fraction: without_last_zeros(digits[mark..]),
  }
}

// What a one in the last place of a number like 5.01123E+12 is worth, which there is 10,000,000.
pub fn last_place(text: Str) -> F64? {
  (start, exponent) = try cut_exponent(text)
  places = max(start.size - "5.".size, 0)
  F64(10).pow((try exponent.to_float()) - F64(places))
}

fn without_currency(text: Str) -> Str {
  trim_any(trim_any(trim_any(text, spaces), currencies), spaces)
}

fn trim_any(text: Str, ends: [Str]) -> Str {
  var left = text
  for end in ends { left = left.trim_prefix(end).trim_suffix(end) }
  left
}

fn without_thousands_marks(text: Str) -> Text? {
  if is_digits(text) { return copy text }
  groups = text.split_text(try thousands_marks.first_where(mark => text.contains(mark))).list()
  are_thousands = groups.all(group => is_digits(group))
    and groups[0].size <= 3
    and not groups[0].starts_with("0")
    and groups[1..].all(group => group.size == 3)
  if are_thousands { groups.join("") } else { none }
}

fn without_last_zeros(digits: Str) -> Str {
  digits.first_bytes((digits.bytes.find_last_where(digit => digit != '0') else -1) + 1)
}

pub fn is_digits(text: Str) -> Bool {
  not text.is_empty() and text.bytes.all(byte => byte.is_digit())
}

fn decimal_mark(text: Str) -> Ascii {
  if text.has('.') { '.' } else { ',' }
}

// Turns 12.50 into 12.5, and 12,00 into 12. Three digits after the mark are left alone, since 1,500
// may be fifteen hundred.
pub fn without_padding(text: Str) -> Str {
  // All that it drops is zeros after a decimal mark, and perhaps the mark. So 10 never becomes 1.
  claim result == text or any mark in 0..text.size {
    text[mark] is '.' | ','
      and mark <= result.size
      and text.starts_with(result)
      and every at in result.size..text.size { at == mark or text[at] == '0' }
  }

  if not text.ends_with("0") { return text }
  (whole, some(fraction)) = text.cut(decimal_mark(text)) else return text
  if not is_digits(whole.trim_prefix("-")) or not is_digits(fraction) or fraction.size == 3 {
    return text
  }

  last_kept = fraction.bytes.find_last_where(digit => digit != '0') else return whole
  text.first_bytes(whole.size + last_kept + 2)
}

// Turns 0042 into 42, and 042.5 into 42.5, as a spreadsheet does when it takes a code for a number.
pub fn without_leading_zeros(text: Str) -> Str {
  if not text.starts_with("0") { return text }
  (whole, fraction) = text.cut(decimal_mark(text))
  if not is_digits(whole) or not is_digits(fraction else "0") { return text }
  first_kept = whole.bytes.find_where(digit => digit != '0') else whole.size - 1
  text.last_bytes(text.size - first_kept)
}
