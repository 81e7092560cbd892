// Helpers for lists and counts, which know nothing of tables.

pub fn indexes(size: Size) -> List<Size> { List.filled_by(size, at => at) }

// Given where each item of a list came from, returns where each old one is now.
pub fn positions(origins: [Size?]) -> Map<Size, Size> {
  claim every from, at in result { origins.get(at) is some(some(origin)) and origin == from }
  claim every origin in origins {
    if origin is some(from) { result.has(from) }
  }

  var found = Map<Size, Size>()
  for at, origin in origins {
    if origin is some(from) { found[from] = at }
  }

  found
}

// How many cells have each value.
pub type Tally = Map<Text, Int>

pub fn tally<K: Key + Copy>(keys: [K]) -> Map<K, Int> {
  var counts = Map<K, Int>()
  for key in keys { counts.increment(key) }
  counts
}

// How many of the things that were counted are in both counts.
pub fn overlap<K: Key + Copy>(had: Map<K, Int>, has: Map<K, Int>) -> Int {
  has.map((key, count) => min(count, had.get(key) else 0)).sum()
}

expect positions([some(2), none, some(0)]) == Map.of_pairs([(Size(2), Size(0)), (Size(0), Size(2))])
expect overlap(tally([1, 1, 2, 3]), tally([1, 3, 3, 4, 1, 1])) == 3
