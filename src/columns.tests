import random
import ./samples { catalog, sheet_of }

fn origins_in(after: Str) -> List<Size?> {
  origins(sheet_of("code,name,price / 01,silk,9 / 02,wool,7 / 03,lace,8"), sheet_of(after))
}

test "columns that were moved, added or deleted are found by their headings" {
  expect origins_in("price,note,code / 1,x,2") == [some(2), none, some(0)]
}

test "a column that was renamed is found by its values" {
  expect origins_in("cost,sku / 9,1 / 7,2 / 5,3") == [some(2), some(0)]
}

test "a column that was renamed and refilled is found by its position" {
  expect origins_in("code,name,cost / 01,silk,1 / 02,wool,2") == [some(0), some(1), some(2)]
}

test "headings that were sorted into the rows don't move the columns" {
  before = sheet_of("warp,weft / silk,wool / weft,warp")
  after = sheet_of("weft,warp / warp,weft / silk,wool")
  expect origins(before, after) == [some(0), some(1)]
}

test "a title isn't taken for the headings" {
  before = sheet_of("Stock / code,name,price / 01,silk,9")
  after = sheet_of("Stock / name,code,price / silk,01,9")
  expect origins(before, after) == [some(1), some(0), some(2)]
}

test "no column is taken for two" (before: Sheet, after: Sheet) {
  found = origins(before, after)
  expect found.size == after.width()
  expect found.all(origin => origin is none or found.count(other => other == origin) == 1)
}

test "a column that keeps its values is followed, whatever the headings become" (seed: u32) {
  var rng = random.new(seed)
  var wanted: List<Size?> = [some(0), some(1), some(2), some(3), some(4), none]
  var headings = catalog().rows[0] + sheet_of("note").rows[0]
  if rng.chance(0.5) { rng.shuffle(edit wanted) }
  for _ in 0..rng.below(3) { headings.swap(rng.below(6), rng.below(6)) }
  body = catalog().rows[1..].map(cells => {
    wanted.map(origin => if origin is some(column) { copy cells[column] } else { Text() })
  })

  expect origins(catalog(), Sheet { rows: [headings] + body }) == wanted
}
