import ./samples { column_sorted, dragged, fabric, price, stock }
import ./session { saves }

test "an accident opens once, however long it stays, and then ends" {
  open = saves([stock(), column_sorted(stock(), price)]).repair.accidents
  expect between([], open, []) == Map.of_pairs([(1, Event.opened(price, "price"))])
  expect between(open, open, []).is_empty()
  expect between(open, [], []) == Map.of_pairs([(1, Event.ended)])
}

test "an accident that's named twice is dismissed once, and another is left alone" {
  sorted = column_sorted(stock(), price)
  var day = saves([stock(), sorted, dragged(sorted, fabric, 2, 7)])
  before = day.repair.accidents
  day.repair.dismiss([2, 2], day.latest)
  expect between(before, day.repair.accidents, [2, 2]) == Map.of_pairs([(2, Event.dismissed)])
}

test "an accident ends if one that overwrote all its cells is dismissed" {
  first = dragged(stock(), price, 2, 5)
  var day = saves([stock(), first, dragged(first, price, 1, 8)])
  before = day.repair.accidents
  day.repair.dismiss([2], day.latest)
  expect between(before, day.repair.accidents, [2])
    == Map.of_pairs([(1, Event.ended), (2, Event.dismissed)])
}
