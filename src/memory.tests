import ./days { Day }

// The copy after these saves, with a restart after each.
fn copy_after(saves: [List<u8>]) -> List<u8>? {
  var day = Day.new(saves[0])
  for source in saves[1..] { day.save_file(source) }
  day.known.repaired_copy()
}

fn with_fabric(fabric: [u8]) -> List<u8> {
  concat(["code,fabric\n1a,Silk\n2a,", fabric, "\n3a,Wool\n4a,Cord\n"])
}

const dragged = "code,fabric\n1a,Silk\n2a,Silk\n3a,Silk\n4a,Silk\n"

test "a table's only accent comes back in Windows-1252" {
  original = with_fabric(concat(["Cr", [0xea], "pe"]))
  expect copy_after([original, copy dragged.bytes]) == original
}

// Letters that both encodings have.
table Letter | utf8: Str | windows_1252: u8 {
  plain      | "e"       | 'e'
  accent     | "ê"       | 0xea
  pound      | "£"       | 0xa3
  euro       | "€"       | 0x80
}

fn spelled(letters: [Letter], is_utf8: Bool) -> List<u8> {
  concat([
    "x",
    letters.flat_map(letter => {
      if is_utf8 { copy letter.utf8.bytes } else { concat([[letter.windows_1252]]) }
    }),
  ])
}

test "a lost value comes back byte for byte, whatever the later saves add" (
  lost: List<Letter>,
  notes: List<List<Letter>>,
  is_utf8: Bool,
) {
  original = with_fabric(spelled(lost, is_utf8))
  var saves: List<List<u8>> = [original, copy dragged.bytes], last_row = List<u8>()
  for note in notes {
    last_row = concat(["5a,", spelled(note, is_utf8), "\n"])
    saves.push(concat([dragged, last_row]))
  }

  // The bytes of ê££ in Windows-1252 are also UTF-8, and nothing in such a save says otherwise.
  if not is_utf8 and saves.any(save => not save.is_ascii() and save.utf8() is not none) { return }
  expect copy_after(saves) == original + last_row
}

const prices = "name,price\na,12\nb,31\nc,9\nd,24\n"
const shifted_prices = "name,price\na,12\nb,\nc,31\nd,9\n,24\n"

fn copy_after_texts(texts: [Str]) -> Text? {
  (try copy_after(texts.map(text => copy text.bytes))).utf8_lossy()
}

test "a spilled cell that's cleared, and then undone, is still left out" {
  cleared = shifted_prices.replace("\n,24", "\n,")
  expect copy_after_texts([prices, shifted_prices, cleared, shifted_prices]) == prices
}

test "a cell that the repair emptied, and that's then given its damaged value, stays as it's typed" {
  before = prices.replace("d,24", "d,") + "e,5\n"
  damaged = "name,price\na,5\nb,9\nc,12\nd,31\ne,\n"
  expect copy_after_texts([before, damaged]) == before
  expect copy_after_texts([before, damaged, before, before.replace("d,", "d,31")]) is none
}

test "a cell that's cleared for two saves stays as it's then typed" {
  cleared = shifted_prices.replace("c,31", "c,")
  saves: List<Str> = [prices, shifted_prices, cleared, cleared + "e,5\n", shifted_prices + "e,5\n"]
  expect copy_after_texts(saves) == prices.replace("c,9", "c,31") + "e,5\n"
}

// Thirty prices, in which the one in row `from` has been dragged down to row `to`, for each drag.
fn with_drags(drags: [(Size, Size)]) -> Text {
  var values = List.filled_by(30, row => row * 37 % 101 + 10), text = "code,name,price\n"
  for (from, to) in drags {
    for row in from..=to { values[row] = values[from] }
  }

  for row, value in values { text.add("c{row},n{row},{value}\n") }
  text
}

test "two drags can be dismissed in turn, once the one that covered the other is mostly undone" {
  var known = take_in(none, with_drags([]), Moment.epoch())
  for save in [with_drags([(2, 6)]), with_drags([(2, 6), (0, 13)]), with_drags([(2, 6), (0, 1)])] {
    known = take_in(known, save, Moment.epoch())
  }

  known.dismiss([2])
  expect known.repair.accidents.map(accident => accident.number) == [1]
  known.dismiss([1])
  expect known.repaired_copy() is none
}
