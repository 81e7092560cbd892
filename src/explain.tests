import ./events { Event }
import ./samples {
  numbered, catalog, code, row_inserted, colour, column_sorted, dragged, fabric, part_sorted, price,
  shifted, stock, typed, zeros_stripped,
}
import ./session { saves }

fn explained(after: Sheet, max_cells: Size) -> Text {
  accidents(saves([stock(), after]).repair, after, Zone.new_utc(), [], max_cells)
}

fn summary(after: Sheet) -> Text { copy explained(after, 0).lines()[1].trim() }

test "a report has the accident, its cells and the edits that may be part of it" {
  effect = "which left values beside the wrong products in rows 2 to 9"
  expect explained(typed(column_sorted(stock(), price), 4, price, "13"), 2) == """
    Accident 1, seen 1970-01-01 at 00:00
      It looks as if column D (price) was sorted without the rest of its rows, {effect}.
      The repair changes 7 cells:
        D2 (0412): "4.10" goes back to "12.50"
        D3 (0077): "9.75" goes back to "31"
        and 5 more
      These also changed in that save, and were left alone. Please check them:
        D5 (0003) was "24", and became "13"


    """
}

fn lines_to_check(after: Sheet) -> List<Text> {
  lines = accidents(saves([catalog(), after]).repair, after, Zone.new_utc(), [], none).lines()
  lines
    .filter(line => not line.contains("goes back"))
    .map(line => copy line.trim())[3..]
    .filter(line => line != "")
}

const new_products = "These products were new in that save, and were left alone. Please check them:"

const values_taken =
  "The repair takes these values out of the column. They may be the new products':"

test "a report lists the new products in a sort or a shift, and the values that were theirs" {
  added = row_inserted(catalog(), 11, "0300,Jersey,teal,11.25,50")
  expect lines_to_check(column_sorted(added, code))
    == [new_products, `A12 (Jersey) has "0960"`, values_taken, `"0300"`]
  expect lines_to_check(shifted(added, [price], 4, 1))
    == [new_products, `D12 (0300) has "10.75"`, values_taken, `"11.25"`]
}

test "a product that was plainly typed in after a slip isn't listed" {
  damaged = each(column_sorted(catalog(), price), shifted(catalog(), [price], 2, 1))
  expect lines_to_check(row_inserted(damaged, 5, "0300,Jersey,teal,99,50")).is_empty()
}

test "a row is named by its code, and not by its line number" {
  after = numbered(column_sorted(stock(), price))
  repair = saves([numbered(stock()), after]).repair
  expect accidents(repair, after, Zone.new_utc(), [], 1).contains("E2 (0412): ")
}

test "each kind of accident has its own words" {
  expect summary(dragged(stock(), fabric, 2, 6))
    == "It looks as if \"Silk\" was dragged over rows 4 to 7 of column B (fabric)."
  expect summary(shifted(stock(), [price], 3, 1)).ends_with("in rows 4 to 10 slid down by 1 row.")
  expect summary(shifted(stock(), [price], 3, -2)).contains("cells were deleted in column D")
  expect summary(shifted(stock(), [code, fabric], 3, 1))
    .contains("the codes and names were shifted down without column C (colour)")
  expect summary(zeros_stripped(stock())).contains("column A (code) were read as numbers")
  expect summary(part_sorted(stock(), [code, fabric, colour, price], 1, 8))
    .contains("the rows were sorted without column E (metres)")
  expect summary(typed(stock(), 3, code, "1.25E+3")).ends_with("and lost their last digits.")
  expect explained(part_sorted(stock(), [fabric, colour], 1, 8), 0)
    .contains("C (colour) was caught")
}

test "a cell can't break a line or reach the terminal" {
  expect not shown("a\u{1b}[2J\r\nb").chars.any(char => char.is_unsafe_to_print())
}

test "columns are lettered as in a spreadsheet" {
  expect [0, 25, 26, 701, 702].map(column_letters) == ["A", "Z", "AA", "ZZ", "AAA"]
}

test "a cell to check is named by its product, since its row may move" {
  damaged = typed(column_sorted(catalog(), price), 4, price, "13")
  expect lines_to_check(damaged).has(`D5 (0470) was "24.95", and became "13"`)
}

test "a report lists the cells that a drag may have covered and the repair leaves" {
  added = row_inserted(catalog(), 5, "0300,Jersey,teal,11.25,50")
  expect lines_to_check(dragged(added, price, 2, 8)) == [new_products, `D6 (0300) has "31.75"`]
  expect lines_to_check(dragged(typed(catalog(), 8, price, "5"), price, 8, 2))
    .has(`D3 (0230) was "31.75", and became "5"`)
}

test "the log's lines go by the accident's number, and have the local time" {
  happened = Map.of_pairs([
    (10, Event.opened(27, "")),
    (9, Event.ended),
    (2, Event.opened(3, "metres")),
    (3, Event.dismissed),
  ])
  behind = zone.parse_posix("EST5") else panic("that's a zone")
  expect log_lines(happened, "stock.csv", Moment.epoch() + 5m, behind) == """
    1969-12-31 19:05 stock.csv: accident 2 opened in column D (metres).
    1969-12-31 19:05 stock.csv: accident 3 dismissed.
    1969-12-31 19:05 stock.csv: accident 9 ended.
    1969-12-31 19:05 stock.csv: accident 10 opened in column AB.

    """
}

test "no name or heading can break a line of the log" (name: Text, heading: Text) {
  happened = Map.of_pairs([(1, Event.opened(0, "{heading}\r\n"))])
  line = log_lines(happened, "{name}\n", Moment.epoch(), Zone.new_utc())
  expect line.count("\n") == 1 and line.ends_with(").\n") and not line.has('\r')
}
