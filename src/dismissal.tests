import ./samples { code, column_sorted, dragged, fabric, filled, price, stock, zeros_stripped }
import ./session { saves }

test "an accident that's dismissed counts as an edit" {
  sorted = column_sorted(stock(), price)
  both = dragged(sorted, price, 2, 7)
  var day = saves([stock(), sorted, both])
  var other_day = copy day
  day.repair.dismiss([1], both)
  expect day.slips().size == 1 and day.repaired() == sorted
  other_day.repair.dismiss([2], both)
  expect other_day.repaired() == filled(stock(), price, 3, 7, "9.75")
}

test "dismissing the loss of zeros leaves a sort of the same codes to be repaired" {
  sorted = column_sorted(stock(), code)
  var day = saves([stock(), sorted, zeros_stripped(sorted)])
  day.repair.dismiss([2], day.latest)
  expect day.slips() == [(:sorted, code)]
  expect zeros_stripped(day.repaired()) == zeros_stripped(stock())
}

test "dismissing one column's accident leaves another's to be repaired" {
  sorted = column_sorted(stock(), price)
  var day = saves([stock(), sorted, dragged(sorted, fabric, 2, 7)])
  expect day.repair.dismiss([2, 3], day.latest) fails NoSuchAccident { number: 3 }
  day.repair.dismiss([2], day.latest)
  expect day.slips() == [(:sorted, price)] and day.repaired() == dragged(stock(), fabric, 2, 7)
}
