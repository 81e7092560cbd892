import ./samples { catalog, row_deleted, row_inserted, sheet_of, typed }

// Returns the row that each row of `after` came from, with a dash for a new one.
fn origins_of(before: Str, after: Str) -> Text {
  pair(sheet_of(before), sheet_of(after)).plain.rows
    .map(origin => if origin is some(row) { "{row}" } else { "-" })
    .join(" ")
}

const stock = "code,name,price,left / 01,silk,9,40 / 02,wool,7,10 / 03,lace,8,25"

test "rows are followed through a sort, edits, an insertion and a deletion" {
  after = "code,name,price,left / 03,lace,8.5,20 / 09,felt,3,10 / 1,silk,9,40"
  expect origins_of(stock, after) == "0 3 - 1"
}

test "a row is known by its code when all the rest is edited" {
  after = "code,name,price,left / 02,tweed,17,11 / 03,lace,8,25 / 01,silk,9,40"
  expect origins_of(stock, after) == "0 2 3 1"
}

test "rows stay with a column that stands still, however many others move" {
  after = "code,name,price,left / 01,lace,8,25 / 02,silk,9,40 / 03,wool,7,10"
  expect origins_of(stock, after) == "0 1 2 3"
}

test "rows don't follow a code that was sorted alone, even if the rest repeats" {
  before = "code,left / d,1 / c,2 / b,1 / a,2"
  expect origins_of(before, "code,left / a,1 / b,2 / c,1 / d,2") == "0 1 2 3 4"
}

test "rows that are sorted within their groups are followed" {
  before = "kind,name / silk,b / silk,a / wool,d / wool,c"
  expect origins_of(before, "kind,name / silk,a / silk,b / wool,c / wool,d") == "0 2 1 4 3"
}

test "of two columns that disagree, the one that keeps its order is believed" {
  before = "price,code / 9,a / 7,b / 8,c / 6,d"
  expect origins_of(before, "price,code / 1,z / 6,a / 7,b / 8,c / 9,d") == "0 - 1 2 3 4"
}

test "rows that a whole row was dragged over are the same rows" {
  after = "code,name,price,left / 01,silk,9,40 / 01,silk,9,40 / 01,silk,9,40"
  expect origins_of(stock, after) == "0 1 2 3"
}

test "codes that differ only in their zeros aren't mixed up" {
  expect origins_of("code,name / 7,silk / 007,silk", "code,name / 007,silk / 7,silk") == "0 2 1"
}

test "a row near the end isn't taken for an edit of the one that was added or deleted above it" {
  expect origins_of("a,1 / b,1 / c,1", "a,1 / c,1") == "0 2"
  expect origins_of("a,1 / c,1", "a,1 / b,1 / c,1") == "0 - 1"
}

table Word | text: Str {
  blank    | ""
  seven    | "7"
  padded   | "007"
  silk     | "silk"
}

test "sorted rows are each paired with their equal" (lines: List<(Word, Word, Word, u8)>) {
  before = Sheet { rows: lines.map(((a, b, c, _)) => [copy a.text, copy b.text, copy c.text]) }
  order = indexes(lines.size).sorted_by(row => lines[row].3)
  after = Sheet { rows: order.map(row => before.rows[row]) }
  for row, origin in pair(before, after).plain.rows {
    expect origin is some(from) and before.rows[from] == after.rows[row]
  }
}

test "no row is taken for two" (old_rows: List<List<Word>>, new_rows: List<List<Word>>) {
  before = Sheet { rows: old_rows.map(words => words.map(word => copy word.text)) }
  after = Sheet { rows: new_rows.map(words => words.map(word => copy word.text)) }
  Pairings { plain, rivals } = pair(before, after)
  for pairing in [plain] + rivals {
    taken = pairing.kept_rows()
    expect Set.of(taken).size == taken.size
  }
}

test "of two edited rows that a drag made alike, the one that kept its code is itself" {
  before = "code,name,shade / 01,silk,red / 02,silk,red / 03,wool,tan"
  expect origins_of(before, "code,name,shade / 01,lace,red / 09,silk,red / 03,wool,tan")
    == "0 1 2 3"
}

test "a row is known by its code, though another code was dragged over some rows" {
  dragged = "code,name,shade / 01,silk,red / 01,wool,tan / 01,lace,red / 04,felt,tan"
  expect origins_of("{dragged} / 05,cord,red", "{dragged} / 05,jute,teal") == "0 1 2 3 4 5"
}

test "a new product that shares one cell with the one that stood there is new, wherever it is" {
  set_time_limit(120s)
  (row, shared, is_deleted) = (each(1..=10), each(1..5), each(true, false))
  var after = if is_deleted {
    row_deleted(catalog(), row)
  } else {
    typed(catalog(), row, shared, "7")
  }

  after = row_inserted(after, row, "0300,Jersey,teal,11.25,50")
  after = typed(after, row, shared, catalog().cell(row, shared))
  for other in [2, 5, 8].filter(other => other != row).first_items(each(0..=3)) {
    after = typed(after, other, 4, "{other}00")
  }

  for at, origin in pair(catalog(), after).plain.rows {
    expect origin == catalog().rows.find_where(cells => cells[0] == after.cell(at, 0))
  }
}
