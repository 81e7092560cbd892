import ./days { Day }
import ./samples {
  catalog, code, colour, column_sorted, dragged, fabric, file_of, metres, numbered, price,
  row_deleted, row_inserted, rows_sorted, shifted, typed, zeros_stripped,
}
import ./sheet { Sheet }

// Semicolons allow for decimal commas.
fn played(sheets: [Sheet]) -> Day { days.day_of(sheets, separator: ";") }

// Linen's 40 metres become 15, and then someone sells 5.
fn damaged() -> Sheet { column_sorted(catalog(), metres) }
fn sold() -> Sheet { typed(damaged(), 1, metres, "10") }
fn repaired() -> Sheet { typed(catalog(), 1, metres, "10") }
fn after_sale(later: [Sheet]) -> Day { played([catalog(), damaged(), sold()] + later) }

fn linen(cell: Str, has: Str, figure: Str) -> Text {
  "1. {cell} (0110) has \"{has}\". It had \"40\" before accident 1. "
    + "The edits since would make that {figure}."
}

test "an edit of a damaged cell is listed, and the copy keeps it" {
  day = after_sale([])
  expect day.lines() == [linen("E2", "10", "35")]
  expect day.known.repaired_copy() == file_of(repaired().rows, ";").bytes
}

test "a cell that's put right, cleared, given a new format or never damaged isn't listed" {
  (column, text) = each((metres, "40.0"), (metres, ""), (metres, "15.00"), (price, "7"))
  expect played([catalog(), damaged(), typed(damaged(), 1, column, text)]).lines().is_empty()
}

test "a cell that a second accident has put right isn't damaged" {
  first = dragged(catalog(), metres, 1, 5)
  second = shifted(typed(first, 1, metres, "15"), [metres], 1, 1)
  day = played([
    catalog(),
    first,
    typed(first, 1, metres, "15"),
    second,
    typed(second, 2, metres, "9"),
  ])
  expect day.known.repair.alarms == 2 and day.lines().is_empty()
}

test "typing over a spill opens no item, and typing into a gap opens one with no figure" {
  slid = shifted(catalog(), [price], 3, 1)
  day = played([catalog(), slid, typed(typed(slid, 11, price, "3"), 3, price, "9")])
  expect day.lines() == [`1. D4 (0340) has "9". It had "9.45" before accident 1.`]
}

test "items are numbered by row and then column, and no number is used again" {
  both = column_sorted(damaged(), price)
  edits = typed(typed(typed(both, 5, price, "1"), 2, metres, "2"), 2, price, "3")
  var day = played([catalog(), damaged(), both, edits])
  expect day.lines().map(line => copy line[..5]) == ["1. D3", "2. E3", "3. D6"]
  day.save(typed(typed(edits, 5, price, "18.75"), 1, metres, "4"))
  expect day.lines().map(line => copy line[..5]) == ["1. D3", "2. E3", "4. E2"]
}

test "an item outlasts the alarm, and counts each edit but no new format" {
  day = after_sale([repaired(), typed(repaired(), 1, metres, "10.00")])
  expect day.known.repair.accidents.is_empty() and day.lines() == [linen("E2", "10.00", "35")]
  expect after_sale([repaired(), typed(repaired(), 1, metres, "7,5")]).lines()
    == [linen("E2", "7,5", "32,5")]
}

test "an item follows its cell as rows and columns move" {
  var moved = rows_sorted(row_inserted(row_deleted(sold(), 3), 1, "0300,Felt,red,6,11"), fabric)
  for edit cells in moved.rows { cells.swap(colour, metres) }
  expect after_sale([moved, numbered(moved)]).lines() == [linen("D5", "10", "35")]
}

test "an item's product is labelled as it is in the copy" {
  expect after_sale([zeros_stripped(sold())]).lines() == [linen("E2", "10", "35")]
  expect after_sale([shifted(sold(), [code, fabric], 1, 1)]).lines() == [linen("E3", "18", "35")]
}

test "an item closes when its cell gets the figure or its old value, in any format" {
  base = each(sold(), repaired())
  expect after_sale([base, typed(base, 1, metres, each("35", "£35.00", "40", "40,0"))])
    .lines()
    .is_empty()
  expect after_sale([damaged()]).lines() == [linen("E2", "15", "40")]
  expect after_sale([catalog()]).lines().is_empty()
}

test "an item closes when its cell is cleared, or its product or column deleted" {
  narrow = Sheet { rows: sold().rows.map(cells => copy cells[..metres]) }
  gone = each(typed(sold(), 1, metres, ""), row_deleted(sold(), 1), narrow)
  expect after_sale([gone]).lines().is_empty()
}

test "a figure that's been left out doesn't come back" {
  expect after_sale([typed(sold(), 1, metres, "ask"), sold(), typed(sold(), 1, metres, "35")])
      .lines()
    == [`1. E2 (0110) has "35". It had "40" before accident 1.`]
}

test "a later accident and its repair aren't edits, whatever they leave in the cell" {
  again = each(
    dragged(repaired(), metres, 5, 1),
    shifted(repaired(), [metres], 1, 1),
    column_sorted(repaired(), metres, is_falling: true),
  )

  var day = after_sale([repaired(), again])
  expect day.known.repair.alarms == 2 and day.lines().size == 1
  expect day.lines()[0].ends_with("before accident 1. The edits since would make that 35.")
  day.save(repaired())
  expect day.lines() == [linen("E2", "10", "35")]
}

test "an edit on top of a later accident goes to the same item, and undoing that accident doesn't" {
  again = column_sorted(repaired(), metres, is_falling: true)
  var day = after_sale([repaired(), again, typed(again, 1, metres, "88")])
  expect day.lines() == [linen("E2", "88", "33")]
  day.save(again)
  day.save(repaired())
  expect day.lines() == [linen("E2", "10", "35")]
  expect after_sale([repaired(), again, typed(again, 1, metres, "35")]).lines().is_empty()
}

test "a cell that was in two accidents is listed with what it had before the first" {
  again = column_sorted(damaged(), metres, is_falling: true)
  var day = played([catalog(), damaged(), again, typed(again, 1, metres, "88")])
  expect day.lines() == [linen("E2", "88", "38")]
  day.save(damaged())
  expect day.lines() == [linen("E2", "15", "38")]
}

test "a ticked item stays closed, whatever its cell is then given" {
  var day = after_sale([typed(sold(), 2, metres, "1")])
  expect day.known.tick([:item(1), :item(3)]) fails NoSuchItem { number: 3 }
  expect day.lines().size == 2
  day.known.tick([:item(1), :item(1)])
  day.save(typed(typed(sold(), 2, metres, "1"), 1, metres, "9"))
  expect day.known.checklist.items.keys() == [2]
  day.known.tick([:all])
  expect day.lines().is_empty()
}

test "a dismissal closes the items of its own accident, and leaves the figures of others" {
  again = column_sorted(repaired(), metres, is_falling: true)
  var day = after_sale([repaired(), again, typed(again, 2, metres, "1")])
  expect day.lines().size == 2
  day.known.dismiss([2])
  expect day.lines() == [linen("E2", "90", "35")]
}

// Velvet's price is retyped in the same save as the prices are sorted.
fn doubted() -> Sheet { typed(column_sorted(catalog(), price), 4, price, "13") }

const velvet = `1. D5 (0470) has "13". It was "24.95", and became "13" along with accident 1.`

test "a cell that changed along with an accident is listed until it's edited" {
  taken = typed(catalog(), 4, price, "13")
  var day = played([catalog(), doubted()])
  expect day.lines() == [velvet]
  for sheet in [taken, column_sorted(taken, price), taken] {
    day.save(sheet)
    expect day.lines().size == 1 and day.lines()[0].ends_with("along with accident 1.")
  }

  day.save(typed(taken, 4, price, each("14", "24.95", "")))
  expect day.lines().is_empty()
}

test "a ticked cell of an explanation isn't listed again while its alarm lasts" {
  var day = played([catalog(), doubted()])
  day.known.tick([:all])
  day.save(rows_sorted(doubted(), fabric))
  expect day.lines().is_empty()
}

test "an explanation's cell that's damaged later, and then edited, gets a new item" {
  taken = typed(catalog(), 4, price, "13")
  again = dragged(taken, price, 1, 6)
  expect played([catalog(), doubted(), taken, again, typed(again, 4, price, "12")]).lines() == [
    `2. D5 (0470) has "12". It had "13" before accident 2. The edits since would make that 12.75.`,
  ]
}

test "a damaged cell that's edited along with another accident has one item, with its figure" {
  again = typed(column_sorted(damaged(), metres, is_falling: true), 1, metres, "10")
  day = played([catalog(), damaged(), again])
  expect day.known.repair.accidents[1].doubts.size == 1 and day.lines() == [linen("E2", "10", "35")]
}

test "a new product's item keeps the values that the repair took out" {
  added = column_sorted(row_inserted(catalog(), 11, "0300,Jersey,teal,11.25,50"), code)
  taken = row_inserted(catalog(), 1, "0960,Jersey,teal,11.25,50")
  expect played([catalog(), added, taken]).lines() == [
    `1. A2 (Jersey) has "0960". The product was added along with accident 1, and had "0960" here. `
      + `Its own value may be one that the repair takes out of the column: "0300".`,
  ]
}

test "a great many values that were taken out are listed once" {
  rows = List.filled_by(900, at => {
    cells: List<Text> = ["c{at}", "cloth {at}", "{at * 379 % 1999}"]
    cells
  })

  lines = played([Sheet { rows: copy rows[..700] }, column_sorted(Sheet { rows }, 2)]).lines()
  expect lines.size > 100 and lines[0].count(", ") > 100
  expect lines[1..].all(line => line.ends_with("as listed in item 1."))
}

test "the cells that a product keeps from a gap are listed, each until it's edited" {
  slid = shifted(catalog(), [code, fabric], 3, 1)
  named = typed(typed(slid, 3, code, "0300"), 3, fabric, "Jersey")
  var day = played([catalog(), slid, named])
  expect day.lines() == [
    `1. C4 (0300) has "blue". The product was typed beside "blue", which accident 1 had left here.`,
    `2. D4 (0300) has "9.45". The product was typed beside "9.45", which accident 2 had left here.`,
    `3. E4 (0300) has "90". The product was typed beside "90", which accident 3 had left here.`,
  ]

  day.save(typed(named, 3, colour, "teal"))
  expect day.known.checklist.items.keys() == [2, 3]
}

// The table without Linen's metres, in each way that they can go.
fn without_linen(sheet: Sheet) -> Sheet {
  narrow = Sheet { rows: sheet.rows.map(cells => copy cells[..metres]) }
  cut_short = Sheet { rows: copy sheet.rows[..1] }
  each(typed(sheet, 1, metres, ""), row_deleted(sheet, 1), narrow, cut_short)
}

test "an item returns with its number if the very next save brings its cell back" {
  base = each(sold(), repaired())
  var day = after_sale([base, without_linen(base)])
  expect day.lines().is_empty() and day.known.tick([:item(1)]) fails NoSuchItem { .. }
  var later = copy day
  day.save(rows_sorted(base, fabric))
  expect day.lines() == [linen("E5", "10", "35")]

  later.save(typed(later.known.file.sheet, 0, colour, "shade"))
  later.save(base)
  expect later.lines().is_empty()
}

test "a product that comes back with another edit keeps its item" {
  back = typed(repaired(), 1, metres, "7")
  expect after_sale([repaired(), row_deleted(repaired(), 1), back]).lines()
    == [linen("E2", "7", "32")]
}

test "an item doesn't return for a cell that's typed anew, or for another product or column" {
  narrow = Sheet { rows: repaired().rows.map(cells => copy cells[..metres]) }
  (between, next) = each(
    (typed(repaired(), 1, metres, ""), typed(repaired(), 1, metres, "7")),
    (row_deleted(repaired(), 1), typed(typed(repaired(), 1, code, "0111"), 1, fabric, "Felt")),
    (narrow, typed(typed(narrow, 0, metres, "shelf"), 1, metres, "7")),
  )

  expect after_sale([repaired(), between, next]).lines().is_empty()
}

test "an item returns even if the save between raised an alarm" {
  between = column_sorted(row_deleted(repaired(), 1), price)
  day = after_sale([repaired(), between, row_inserted(between, 1, "0110,Linen,navy,12.25,10")])
  expect day.known.repair.alarms == 2 and day.lines() == [linen("E2", "10", "35")]
}

test "an item that was ticked or dismissed doesn't come back with the others" {
  both = typed(sold(), 2, metres, "1")
  var day = after_sale([both, row_deleted(both, 1)])
  var dismissed = copy day
  day.known.tick([each(Choice.all, Choice.item(2))])
  day.save(both)
  expect day.lines() == [linen("E2", "10", "35")]
  dismissed.known.dismiss([1])
  dismissed.save(both)
  expect dismissed.lines().is_empty()
}

test "an item that's opened by a save that's passed over keeps its number, or stays ticked" {
  var day = played([catalog(), damaged(), row_deleted(sold(), 3)])
  var ticked = copy day
  day.save(sold())
  expect day.lines() == [linen("E2", "10", "35")]
  ticked.known.tick([:item(1)])
  ticked.save(sold())
  expect ticked.lines().is_empty()
}

test "a damaged cell that's left out, and comes back edited, is listed" {
  expect played([catalog(), damaged(), Sheet { rows: copy damaged().rows[..1] }, sold()]).lines()
    == [linen("E2", "10", "35")]
}

test "a save that's cut short in the middle of a cell isn't an edit of it" {
  cut_short = Sheet { rows: copy typed(damaged(), 1, metres, "1").rows[..2] }
  expect played([catalog(), damaged(), cut_short, damaged()]).lines().is_empty()

  again = column_sorted(repaired(), metres, is_falling: true)
  cut_again = Sheet { rows: copy typed(again, 1, metres, "9").rows[..2] }
  expect after_sale([repaired(), again, cut_again, again]).lines() == [linen("E2", "90", "35")]
}

test "the cells that a product keeps aren't listed twice when their save is passed over" {
  slid = shifted(catalog(), [code, fabric], 3, 1)
  named = typed(typed(slid, 3, code, "0300"), 3, fabric, "Jersey")
  var day = played([catalog(), slid, row_deleted(named, 6)])
  day.known.tick([:item(2)])
  day.save(named)
  expect day.known.checklist.items.keys().sorted() == [1, 3]
}

test "a product that comes back with its figure isn't listed anew, though it was damaged again" {
  again = column_sorted(repaired(), metres, is_falling: true)
  cut_short = Sheet { rows: copy again.rows[..1] }
  expect after_sale([repaired(), again, cut_short, typed(again, 1, metres, "35")])
    .lines()
    .is_empty()
}
