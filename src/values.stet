// Whether two cells are the same, when spreadsheets respell what they open and save. It depends on
// what the answer is for, so there are four ways to ask. `loose` and `bare` give keys to compare.
//
//                What it's for                               12.50, 12.5  041, 41  £9, 9
//   is_same      Does the copy have to change this cell?     same         differ   differ
//   shows_same   Has someone edited this cell?               same         differ   same
//   loose        Where has this value moved in its column?   same         same     differ
//   bare         Which column has these values now?          same         same     same
//
// The detectors need only `loose`, since formats.as_in has undone any new format for them.
import ./numbers { Number, points, without_leading_zeros, without_padding }

// Whether two cells say the same, as a price does with more or fewer places.
pub fn is_same(a: Str, b: Str) -> Bool { a == b or without_padding(a) == without_padding(b) }

// Whether a cell still shows what it did, though perhaps in another format.
pub fn shows_same(a: Str, b: Str) -> Bool { is_same(a, b) or is_same_number(a, b) }

// A cell such as 1,250 can be read with either decimal mark, so then the other has to share it.
fn is_same_number(a: Str, b: Str) -> Bool {
  (ours, theirs) =
    (points.map(point => numbers.exact(a, point)), points.map(point => numbers.exact(b, point)))
  matches(ours[0], theirs[0])
    or matches(ours[1], theirs[1])
    or (ours.has(none)
      and theirs.has(none)
      and matches(ours[0] else ours[1], theirs[0] else theirs[1]))
}

// From 2 to 2,000 is likelier an edit than a new format.
fn matches(a: Number?, b: Number?) -> Bool {
  (some(one), some(other)) = (a, b) else return false
  one.key() == other.key() and [one.fraction, other.fraction].sorted() != ["", "000"]
}

// What a value is recognized by when it has moved, even if it was respelled in the same save.
pub fn loose(text: Str) -> Str { without_leading_zeros(without_padding(text)) }

// What a value is recognized by in any format. It may mistake one like 1,250, so it's only fit for
// judging many cells at once.
pub fn bare(text: Str) -> Text {
  plain = loose(text)
  (numbers.exact(plain, '.') else numbers.exact(plain, ','))?.key() else copy plain
}

expect is_same("12.50", "12.5") and is_same("-3,00", "-3") and is_same("100.0", "100")
expect not is_same("1,500", "1,5") and not is_same("1.000", "1") and not is_same("10", "1")
expect not is_same("007", "7") and not is_same("v1.10", "v1.1") and not is_same("1.2.30", "1.2.3")
expect loose("0042") == "42" and loose("000") == "0" and loose("0.50") == "0.5"
expect loose("042.50") == "42.5" and loose("00,5") == "0,5" and loose("01.02.27") == "01.02.27"
expect loose("007A") == "007A" and loose("") == ""
