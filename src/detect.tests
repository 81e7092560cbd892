// Plays random working days on random tables. Each test knows what the assistants meant to do, and
// keeps its own copy of the table with no accidents in it.
import random { Rng }
import ./desk { Mishap, Seed, colours }
import ./samples {
  code, colour, column_sorted, dragged, fabric, metres, price, row_deleted, row_inserted,
  rows_sorted, sheet_of, shifted, typed, zeros_stripped,
}
import ./session { Session, saves }

const fabrics = ["Linen", "Silk", "Denim", "Velvet", "Tweed", "Muslin", "Chiffon", "Satin", "Felt"]

fn random_price(edit rng: Rng) -> Text { "{rng.between(3, 60)}.{rng.between(1, 9)}5" }

// No two products have the same `serial`, and so they don't have the same code.
fn random_row(edit rng: Rng, serial: Int) -> Text {
  name = fabrics[rng.below(fabrics.size)]
  shade = colours[rng.below(colours.size)]
  cost = random_price(edit rng)
  "{(serial * 379 % 1999).zero_pad(5)},{name},{shade},{cost},{rng.below(40)}"
}

fn random_table(edit rng: Rng) -> Sheet {
  var text = "code,fabric,colour,price,metres"
  for serial in 1..=rng.between(15, 60) { text.add("/{random_row(edit rng, serial)}") }
  sheet_of(text)
}

fn random_product(edit rng: Rng, sheet: Sheet) -> Size { rng.between(1, sheet.rows.size - 1) }

type Work = reprice | recount | add_product | drop_product | sort_rows

fn worked_on(edit rng: Rng, sheet: Sheet, work: Work, serial: Int) -> Sheet {
  row = random_product(edit rng, sheet)
  match work {
    :reprice => typed(sheet, row, price, random_price(edit rng))
    :recount => typed(sheet, row, metres, "{rng.below(40)}")
    :add_product => row_inserted(sheet, row, random_row(edit rng, serial))
    :drop_product => row_deleted(sheet, row)
    :sort_rows => rows_sorted(sheet, rng.below(5))
  }
}

test "ordinary work raises no alarm" (seed: Seed) {
  set_time_limit(120s)
  var rng = random.new(seed)
  before = random_table(edit rng)
  var after = copy before
  for step in 0..rng.between(1, 8) {
    work = Work.all[rng.below(Work.all.size)]
    after = worked_on(edit rng, after, work, 100 + step)
  }

  expect saves([before, after]).repair.alarms == 0
}

test "a stocktake and then a sort of the rows raises no alarm" (seed: Seed) {
  set_time_limit(120s)
  var rng = random.new(seed)
  before = random_table(edit rng)
  var after = copy before
  for row in 1..after.rows.size { after = typed(after, row, metres, "{rng.below(40)}") }
  expect saves([before, rows_sorted(after, rng.below(5))]).repair.alarms == 0
}

fn damaged(edit rng: Rng, sheet: Sheet, mishap: Mishap) -> Sheet {
  column = rng.below(5)
  row = rng.between(1, 5)
  match mishap {
    :sort => column_sorted(sheet, column, rng.chance(0.5))
    :shift => shifted(sheet, [column], row, rng.between(1, 3))
    // In a column of few values, a drag may change too few cells to tell from edits.
    :drag =>
      dragged(sheet, if column < colour { code } else { price }, row, row + rng.between(6, 9))
    :strip => zeros_stripped(sheet)
  }
}

// The table as it's saved, and as it would be with no accident. Their rows are kept in step, so the
// second has a blank row wherever cells have spilled into the first.
data Twins { saved: Sheet, meant: Sheet }

fn Twins.work(edit self, edit rng: Rng, work: Work, serial: Int) {
  row = random_product(edit rng, @saved)
  match work {
    :reprice | :recount => {
      column = if work is :reprice { price } else { metres }
      value = if work is :reprice { random_price(edit rng) } else { "{rng.below(40)}" }
      if value == @saved.cell(row, column) or @meant.filled_cells(row) == 0 { return }
      self = Twins {
        saved: typed(@saved, row, column, value),
        meant: typed(@meant, row, column, value),
      }
    }
    :add_product => {
      cells = random_row(edit rng, serial)
      self = Twins {
        saved: row_inserted(@saved, row, cells),
        meant: row_inserted(@meant, row, cells),
      }
    }
    :drop_product => self = Twins {
      saved: row_deleted(@saved, row),
      meant: row_deleted(@meant, row),
    }
    :sort_rows => {
      column = rng.below(5)
      sources = List
        .filled_by(@saved.rows.size, at => at)
        .sorted_by(at => (at > 0, @saved.cell(at, column)))
      self = Twins {
        saved: Sheet { rows: sources.map(at => @saved.rows[at]) },
        meant: Sheet { rows: sources.map(at => @meant.rows[at]) },
      }
    }
  }
}

test "after an accident, the repaired copy is the table as it would have been without it" (
  seed: Seed,
  mishap: Mishap,
) {
  set_time_limit(120s)
  var rng = random.new(seed)
  original = random_table(edit rng)
  var twins = Twins { saved: damaged(edit rng, original, mishap), meant: original }
  twins.meant.rows.grow_to(twins.saved.rows.size, List.filled(5, ""))
  var day = saves([original, twins.saved])
  for step in 0..6 {
    expect day.repair.alarms == 1
    expect day.repaired().rows == twins.meant.rows.filter(cells => not cells[0].is_empty())
    work = Work.all[rng.below(Work.all.size)]
    twins.work(edit rng, work, 100 + step)
    day.save(twins.saved)
  }
}

test "a title above the headings makes no difference to the repair" (seed: Seed, mishap: Mishap) {
  set_time_limit(120s)
  var rng = random.new(seed)
  size = if mishap is :sort { rng.between(3, 8) } else { 16 }
  before = Sheet { rows: copy random_table(edit rng).rows[..size] }
  after = damaged(edit rng, before, mishap)
  title = sheet_of(if rng.chance(0.5) { "Stock" } else { "Stock / January,,,2027" }).rows
  day = saves([Sheet { rows: title + before.rows }, Sheet { rows: title + after.rows }])
  expect day.repaired().rows == title + saves([before, after]).repaired().rows
}

table Word | text: Str {
  blank    | ""
  seven    | "7"
  padded   | "007"
  eight    | "8.50"
  nine     | "9"
  silk     | "silk"
}

test "any series of saves leaves a repair that fits the last" (tables: List<List<List<Word>>>) {
  var day = Session { latest: Sheet { rows: [] } }
  for lines in tables {
    day.save(Sheet { rows: lines.map(words => words.map(word => copy word.text)) })
    expect day.repair.losses.all((place, _) => place.row < lines.size)
  }
}
