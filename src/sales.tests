// Draws working days with sales on top of damage, and compares the checklist after each save with
// one that's kept by someone who sees all that's done.
import ./days { Day, day_of }
import ./desk { Desk, Mishap, Seed }
import ./samples { as_price, code, fabric, part_sorted, price, shifted }
import ./sheet { Sheet }

// The figure is in hundredths.
data Note { number: Int, accident: Int, had: Text, figure: Int }

// The notes, and the first accident in each damaged price, go by the product's true code.
data Shop {
  desk: Desk,
  day: Day,
  notes: Map<Text, Note> = Map(),
  damage: Map<Text, Int> = Map(),
  opened: Int = 0,
  open_slips: Int = 0,
}

fn hundredths(text: Str) -> Int {
  text.replace(".", "").to_int() else panic("a price is a number")
}

fn Shop.wanted_lines(self) -> List<Text> {
  var lines = List<(Int, Text)>()
  for at, row in @desk.rows {
    :old_product(own) = row.kind else continue
    note = @notes.get(own[code]) else continue
    has = if row.cells[price] == "" { "a blank" } else { "\"{row.cells[price]}\"" }
    lines.push(
      (
        note.number,
        "{note.number}. D{at + 2} ({own[code]}) has {has}. It had \"{note.had}\" before accident "
          + "{note.accident}. The edits since would make that {as_price(note.figure)}.",
      )
    )
  }

  lines.sorted().map(((_, line)) => line)
}

// A second slip can leave a cell that the repair is unsure of, and keeps. The notes then no longer
// know the copy's prices, so the day ends.
fn Shop.is_in_doubt(self) -> Bool {
  @day.known.repair.accidents.any(accident => not accident.doubts.is_empty())
}

// Types a price that no cell has had, or the figure, for one product in the top rows.
fn Shop.sell(edit self) {
  @desk.serial += 1
  (at, types_figure, serial) = (@desk.rng.below(12), @desk.rng.chance(0.2), @desk.serial)
  edit row = @desk.rows[at]
  if row.cells[price] == "" { return }
  :old_product(own) = edit row.kind else return
  var amount = 10_001 + 10 * serial
  if edit @notes.get(own[code]) is some(note) {
    if types_figure { amount = note.figure }
    if amount == note.figure or amount == hundredths(note.had) {
      _ = @notes.swap_remove(own[code])
    } else {
      note.figure += amount - hundredths(row.cells[price])
    }
  } else if row.cells[price] != own[price] {
    @opened += 1
    figure = hundredths(own[price]) + amount - hundredths(row.cells[price])
    @notes[own[code]] = Note {
      number: @opened,
      accident: @damage[own[code]],
      had: own[price],
      figure,
    }
  }

  _ = @damage.swap_remove(own[code])
  own[price] = as_price(amount)
  row.cells[price] = as_price(amount)
}

fn Shop.slip(edit self, mishap: Mishap, column: Size) {
  @desk.slip(mishap, column, @desk.rng.between(1, 8))
  @open_slips += 1
  for row in @desk.rows {
    if row.kind is :old_product(own) and own[price] != row.cells[price] {
      _ = @damage.get_or_insert(own[code], @day.known.repair.alarms + 1)
    }
  }
}

fn Shop.take_repair(edit self) {
  @desk.rows.retain(row => row.kind is not :spill)
  for edit row in @desk.rows {
    if row.kind is :old_product(own) { row.cells = copy own }
  }

  (@damage, @open_slips) = (Map(), 0)
}

// Makes a save that the next one undoes. Returns whether that one may have a sale too. If the only
// damaged product to be cut off came back changed, the repair would take it for a new one.
fn Shop.lapse(edit self) -> Bool {
  var rows = @desk.sheet().rows
  (sheet, top) = (@desk.sheet(), @desk.rng.between(1, 12))
  kind = @desk.rng.below(if @open_slips == 0 { 6 } else { 4 })
  match kind {
    0 => rows.truncate(top)
    1 => rows.remove_range(top, top + @desk.rng.between(1, 5))
    2 => for edit cells in rows { _ = cells.remove(price) }
    3 => for row in top..top + @desk.rng.between(1, 5) { rows[row][price] = "" }
    4 => rows = shifted(sheet, [code, fabric], top, 1).rows
    else => rows = part_sorted(sheet, [fabric, code], 1, rows.size - 1, is_falling: true).rows
  }

  cut_off = Set.of(
    @day.known.repair.losses.keys().map(place => place.row).filter(row => row >= top)
  ).difference(@day.known.repair.spills())
  @day.save(Sheet { rows })
  kind == 0 and cut_off.size != 1
}

fn Shop.work(edit self) {
  match @desk.rng.below(10) {
    0 | 1 if @open_slips < 2 =>
      @slip(Mishap.all[@desk.rng.below(4)], if @desk.rng.chance(0.8) { price } else { fabric })
    2 => @take_repair()
    3 => {
      by = @desk.any_column()
      @desk.rows.sort_by(row => row.cells[by])
    }
    4 => @desk.add_and_delete(3)
    5 => {
      may_sell = @lapse()
      if may_sell and @desk.rng.chance(0.3) { @sell() }
    }
    6 => if @day.known.checklist.items.keys().min() is some(number) and @desk.rng.chance(0.3) {
      @day.known.tick([:item(number)])
      @notes.retain((_, note) => note.number != number)
    }
    else => @sell()
  }
}

fn check_day(seed: Seed) {
  var desk = Desk.new(seed)
  if desk.headings.size <= price { return }
  var shop = Shop { desk, day: day_of([desk.sheet()]) }
  shop.slip(Mishap.all[shop.desk.rng.below(3)], price)
  for _ in 0..16 {
    shop.day.save(shop.desk.save())
    if shop.open_slips == 2 and shop.is_in_doubt() { return }
    expect shop.day.lines() == shop.wanted_lines()
    shop.work()
  }
}

test "each edit on top of damage stays listed with its product, its number and its figure" (
  seed: Seed,
) {
  set_time_limit(120s)
  check_day(seed)
}

test "the same holds on some set days" {
  set_time_limit(120s)
  check_day(u32(each(0..300)))
}
