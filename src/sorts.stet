// Finds a column whose values have changed places among rows that stayed where they were.
import ./evidence { Cell, Column, Deleted, Finding, rows_of }
import ./order { Order }
import ./values

// Any two values that are swapped are in order one way or the other, so a sort of part of a column
// has to have moved more.
const min_moved_in_part = 4

// Without an order to show for it, it takes this many different values to rule out chance.
const min_values_scrambled = 5

// How many of the changed cells have each value, spelled loosely.
type Tally = Map<Text, Int>

// The values that were taken out of cells, and the ones that were put in.
data Exchange { taken_out: Tally, put_in: Tally }

fn Exchange.new(cells: [Cell], deleted: [Deleted]) -> Exchange {
  var taken_out = Map<Text, Int>(), put_in = Map<Text, Int>()
  for cell in cells {
    if not cell.is_changed() { continue }
    taken_out.increment(values.loose(cell.was))
    put_in.increment(values.loose(cell.now))
  }

  for value in Set.of(deleted.map(row => copy row.value)) { taken_out.increment(value) }
  Exchange { taken_out, put_in }
}

fn Exchange.changed(self) -> Int { @put_in.values().sum() }

// How many of the changed cells can have got their value from another.
fn Exchange.moved(self) -> Int {
  @put_in.map((value, count) => min(count, @taken_out.get(value) else 0)).sum()
}

fn Exchange.different_moved(self) -> Int { @put_in.count((value, _) => @taken_out.has(value)) }

// If a value was put in more often than it was taken out, one of those cells was edited. There's no
// telling which, so none is blamed.
fn Exchange.has_surely_moved(self, cell: Cell) -> Bool {
  value = values.loose(cell.now)
  cell.is_changed() and @put_in[value] <= (@taken_out.get(value) else 0)
}

// Whether the changes mostly moved values around. It isn't enough that one value went to a blank
// cell, or that two among other edits look swapped.
fn Exchange.is_mostly_moves(self) -> Bool {
  moved = @moved()
  blanks = min(@put_in.get("") else 0, @taken_out.get("") else 0)
  is_most = if moved == 2 { @changed() == 2 } else { 2 * moved > @changed() }
  is_most and moved - blanks >= 2 and @different_moved() >= 2
}

pub fn find_sorted(column: Column) -> Finding? {
  cells = column.cells
  exchange = Exchange.new(cells, column.deleted)
  if not exchange.is_mostly_moves() { return none }

  // The sort covered the whole column, but for a heading that's still there, or else just the part
  // where values have moved.
  var ranges: List<[Cell]> = [if cells[0].is_changed() { cells } else { cells[1..] }]
  if cells.find_where(cell => exchange.has_surely_moved(cell)) is some(first)
      and cells.find_last_where(cell => exchange.has_surely_moved(cell)) is some(last) {
    part = cells[first..last + 1]
    moved = Exchange.new(part, column.deleted).moved()
    if moved >= min_moved_in_part and 2 * moved > exchange.changed() { ranges.push(part) }
  }

  readings = ranges.flat_map(range => {
    Order.all.filter_map(by => rows_sorted_by(by, range, column.deleted))
  })

  Finding { slip: :sorted, column: column.index, rows: try readings.max_by(rows => rows.size) }
}

// Returns the rows to blame, if these cells were sorted in this order.
fn rows_sorted_by(by: Order, cells: [Cell], deleted: [Deleted]) -> List<Size>? {
  ranks = by.ranks(cells.map(cell => cell.was) + cells.map(cell => cell.now))
  (old_ranks, new_ranks) = (ranks[..cells.size], ranks[cells.size..])

  // Only the values that are in both saves are judged. One that was typed in may be anywhere.
  known = Set.of(cells.map(cell => copy values.loose(cell.was)))
  surviving = Set.of(cells.map(cell => copy values.loose(cell.now)))
  var old_order = List<Int>(), new_order = List<Int>()
  for at, cell in cells {
    if surviving.has(values.loose(cell.was)) { old_order.push(old_ranks[at]) }
    if known.has(values.loose(cell.now)) { new_order.push(new_ranks[at]) }
  }

  exchange = Exchange.new(cells, deleted)
  out_of_order = order.disorder(new_order)
  if 4 * out_of_order > exchange.moved() or order.disorder(old_order) <= out_of_order {
    return none
  }

  expected = old_ranks.sorted()
  var rows = List<Size>()
  for at, cell in cells {
    is_as_sorted = new_ranks[at] == expected[at] and known.has(values.loose(cell.now))
    if (cell.is_changed() and is_as_sorted) or exchange.has_surely_moved(cell) {
      rows.push(cell.row)
    }
  }

  if rows.size >= 2 { rows } else { none }
}

// Finds values that have changed places, but not into an order that we know. That's what's left by
// a sort of dates, or by one that the rows' own sort has since hidden.
pub fn find_scrambled(column: Column) -> Finding? {
  cells = column.cells
  exchange = Exchange.new(cells, column.deleted)
  (moved, changed, different) = (exchange.moved(), exchange.changed(), exchange.different_moved())

  // A stocktake also puts in much the same small numbers as it takes out. So where values repeat,
  // they have to match exactly.
  is_match = moved == changed or (10 * moved >= 9 * changed and 2 * different >= moved)
  if different < min_values_scrambled or not is_match or keeps_ranking(cells) { return none }
  blamed = cells.filter(cell => exchange.has_surely_moved(cell))
  if blamed.is_empty() { return none }
  Finding { slip: :scrambled, column: column.index, rows: rows_of(blamed) }
}

// Whether the higher values are still the higher ones, as when every price goes up a step.
fn keeps_ranking(cells: [Cell]) -> Bool {
  changed = cells.filter(cell => cell.is_changed())
  old_ranks = Order.rising.ranks(changed.map(cell => cell.was))
  new_ranks = Order.rising.ranks(changed.map(cell => cell.now))
  pairs = List.filled_by(changed.size, at => (old_ranks[at], new_ranks[at])).sorted()
  10 * order.disorder(pairs.map(((_, rank)) => rank)) < changed.size
}

// Finds a column that was selected along with `leader` when that was sorted. Its values are in no
// order, but each is still beside the same one of the leader's.
pub fn find_carried(column: Column, leader: Column) -> Finding? {
  old_pairs =
    List.filled_by(column.cells.size, at => joined(leader.cells[at].was, column.cells[at].was))
  new_pairs =
    List.filled_by(column.cells.size, at => joined(leader.cells[at].now, column.cells[at].now))
  var pairs = List<Cell>()
  for at, cell in column.cells {
    pairs.push(Cell { row: cell.row, was: old_pairs[at], now: new_pairs[at] })
  }

  exchange = Exchange.new(pairs, [])
  var rows = List<Size>()
  for at, cell in column.cells {
    if cell.is_changed() and exchange.has_surely_moved(pairs[at]) { rows.push(cell.row) }
  }

  if rows.size < 2 or not exchange.is_mostly_moves() { return none }
  Finding { slip: :carried, column: column.index, rows }
}

// No file that we read has a zero byte in it.
fn joined(a: Str, b: Str) -> Text { "{values.loose(a)}\u{0}{values.loose(b)}" }
