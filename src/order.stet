// The orders that a sort may leave values in.
import ./numbers

// A spreadsheet puts numbers by size, then words whatever their case, and always blanks last. A
// column that's formatted as text, or a script, may go by spelling alone.
pub table Order    | is_by_spelling: Bool | is_falling: Bool {
  rising           | false                | false
  falling          | false                | true
  rising_spelling  | true                 | false
  falling_spelling | true                 | true
}

// Returns a number for each text, which is lower if it sorts earlier, and the same if they tie.
pub fn Order.ranks(self, texts: [Str]) -> List<Int> {
  keys = texts.map(text => @key(text))
  by_key = List.filled_by(texts.size, at => at).sorted_by(at => keys[at])
  var ranks = List.filled(texts.size, 0), rank = 0
  for position, at in by_key {
    if position > 0 and keys[at] != keys[by_key[position - 1]] { rank += 1 }
    is_last = texts[at].is_empty() and not @is_by_spelling
    ranks[at] = if is_last { texts.size } else if @is_falling { -rank } else { rank }
  }

  ranks
}

fn Order.key(self, text: Str) -> (Bool, F64, Text) {
  if @is_by_spelling { return (true, 0.0, copy text) }
  if numbers.for_sorting(text) is some(number) {
    (false, number, "")
  } else {
    (true, 0.0, text.lower_ascii())
  }
}

pub fn is_sorted(texts: [Str]) -> Bool { Order.all.any(order => order.ranks(texts).is_sorted()) }

expect is_sorted(["9", "10", "apple", "Bean", ""]) and is_sorted(["b", "a", "10", "9", ""])
expect is_sorted(["10", "9", "Bean", "apple"]) and not is_sorted(["b", "c", "a"])

// The fewest items that have to be taken out to leave the rest in order.
pub fn disorder(ranks: [Int]) -> Int {
  // `ends[n]` is the lowest rank that can end n + 1 items that are in order.
  var ends = List<Int>()
  for rank in ranks {
    at = ends.partition_point(end => end <= rank)
    if at == ends.size { ends.push(rank) } else { ends[at] = rank }
  }

  ranks.size - ends.size
}

expect disorder([1, 1, 2]) == 0 and disorder([9, 1, 2, 0, 3]) == 2 and disorder([]) == 0
