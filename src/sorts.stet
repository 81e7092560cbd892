// Finds a column whose values have changed places among rows that stayed where they were.
import ./evidence { Added, Cell, Column, Finding, rows_of }
import ./lists { Tally, overlap }
import ./order { Order }
import ./values

// Any two values that are swapped are in order one way or the other, so a sort of part of a column
// has to have moved more.
const min_moved_in_part = 4

// Without an order to show for it, it takes this many different values to rule out chance.
const min_values_scrambled = 5

// The values that were taken out of the changed cells, and the ones that were put in, spelled
// loosely.
data Exchange { taken_out: Tally, put_in: Tally }

fn Exchange.new(cells: [Cell], deleted: [Str]) -> Exchange {
  var taken_out = Map<Text, Int>(), put_in = Map<Text, Int>()
  for cell in cells {
    if not cell.is_changed() { continue }
    taken_out.increment(values.loose(cell.was))
    put_in.increment(values.loose(cell.now))
  }

  for value in deleted { taken_out.increment(value) }
  Exchange { taken_out, put_in }
}

fn Exchange.changed(self) -> Int { @put_in.values().sum() }

// How many of the changed cells can have got their value from another.
fn Exchange.moved(self) -> Int { overlap(@taken_out, @put_in) }

// How many can't, and so hold something that was typed.
fn Exchange.surplus(self) -> Int { @changed() - @moved() }

// The cells of new rows that hold values which the old rows have lost.
fn Exchange.takers(self, added: [Cell]) -> List<Cell> {
  var lost = copy @taken_out
  for value, count in @put_in { lost.get_or_insert(value, 0) -= count }
  added.filter(cell => {
    edit left = lost.get(values.loose(cell.now)) else return false
    left -= 1
    left >= 0
  })
}

// Each new row that took an old value gave up one that was typed for it. If those are enough to
// account for the surplus, every changed cell has got its value from another.
fn Exchange.with_new_rows(self, added: [Cell]) -> Exchange {
  if @surplus() > @takers(added).size { return self }
  var taken_out = copy @taken_out
  for value, count in @put_in { taken_out[value] = max(count, taken_out.get(value) else 0) }
  Exchange { ..self, taken_out }
}

fn Exchange.different_moved(self) -> Int { @put_in.count((value, _) => @taken_out.has(value)) }

// If a value was put in more often than it was taken out, one of those cells was edited. There's no
// telling which, so none is blamed.
fn Exchange.has_surely_moved(self, cell: Cell) -> Bool {
  value = values.loose(cell.now)
  cell.is_changed() and @put_in[value] <= (@taken_out.get(value) else 0)
}

// Whether the changes mostly moved values around. It isn't enough that one value went to a blank
// cell, or that two among other edits look swapped.
fn Exchange.is_mostly_moves(self) -> Bool {
  moved = @moved()
  blanks = min(@put_in.get("") else 0, @taken_out.get("") else 0)
  is_most = if moved == 2 { @changed() == 2 } else { 2 * moved > @changed() }
  is_most and moved - blanks >= 2 and @different_moved() >= 2
}

fn deleted_values(column: Column) -> List<Str> { column.deleted.map(row => values.loose(row.was)) }

fn cells_of(added: [Added]) -> List<Cell> { added.map(row => row.cell) }

// All the cells, but for a heading and any title that are still there.
fn whole_column(column: Column) -> List<Cell> {
  column.cells.filter(cell => cell.row > column.heading_row or cell.is_changed())
}

pub fn find_sorted(column: Column) -> Finding? {
  find_among_other_rows(column) else find_among_kept_rows(column)
}

// Rows that were added or deleted may have been in the sort. Then the rows that are in both saves
// needn't have kept their values among them, and may have been in order before it too.
fn find_among_other_rows(column: Column) -> Finding? {
  if column.added.is_empty() and column.deleted.is_empty() { return none }
  cells = column.cells
  exchange = Exchange.new(cells, deleted_values(column))
  unaccounted = exchange.surplus() - exchange.takers(cells_of(column.added)).size
  if exchange.changed() < 2 or 4 * unaccounted > exchange.changed() { return none }

  whole = whole_column(column)
  first = try cells.find_where(cell => cell.is_changed())
  last = try cells.find_last_where(cell => cell.is_changed())

  // This is much quicker than judging every cell, when a few have been edited.
  new_values = cells.filter(cell => cell.is_changed()).map(cell => cell.now)
  orders = Order.all.filter(by => 4 * order.disorder(by.ranks(new_values)) <= new_values.size)
  readings = orders.filter_map(by => sorted_with_others(by, whole, column))
    + orders
      .filter_map(by => sorted_with_others(by, cells[first..last + 1], column))
      .filter(finding => finding.rows.size >= min_moved_in_part)
  copy readings.max_by(finding => finding.rows.size)
}

fn sorted_with_others(by: Order, range: [Cell], column: Column) -> Finding? {
  (added, deleted) = (column.added, column.deleted)
  ranks = by.ranks(range.map(cell => cell.now) + added.map(row => row.cell.now))
  (new_ranks, added_ranks) = (ranks[..range.size], ranks[range.size..])

  // A cell that breaks the order by itself was typed in afterwards, and so was such a new row.
  var cells = List<Cell>(), cell_ranks = List<Int>(), gone = deleted_values(column)
  for at, cell in range {
    if cell.is_changed() and is_stray(new_ranks, at) {
      gone.push(values.loose(cell.was))
    } else {
      cells.push(cell)
      cell_ranks.push(new_ranks[at])
    }
  }

  in_order = those_in_order(cells, cell_ranks, added.map(row => row.above), added_ranks)
  sorted_in = in_order.map(at => added[at].cell)
  among_old_rows = Exchange.new(cells, gone)
  exchange = among_old_rows.with_new_rows(sorted_in)
  blamed = cells.filter(cell => exchange.has_surely_moved(cell))
  out_of_order = order.disorder(new_ranks)
  misfits = max(out_of_order, range.count(cell => cell.is_changed()) - blamed.size)
  if blamed.size < 2 or 4 * misfits > blamed.size { return none }

  // An old product's value has to be seen on another row, or else several of deleted ones.
  arrived = Set.of((blamed + sorted_in).map(cell => values.loose(cell.now)))
  is_seen = blamed.any(cell => not cell.was.is_empty() and arrived.has(values.loose(cell.was)))
  if not is_seen and among_old_rows.different_moved() < 3 { return none }

  // And something has to have been out of place, or there was nothing to sort.
  if among_old_rows.takers(sorted_in).is_empty() {
    earlier = by.ranks(range.map(cell => cell.was) + deleted.map(row => row.was))
    (old_ranks, deleted_ranks) = (earlier[..range.size], earlier[range.size..])
    in_place = those_in_order(range, old_ranks, deleted.map(row => row.above), deleted_ranks)
    if order.disorder(old_ranks) <= out_of_order and in_place.size == deleted.size { return none }
  }

  // A new row with an old product's value is worth checking, wherever it is.
  doubted = sorted_in + Exchange.new(cells, []).takers(cells_of(added))
  new_rows = Set.of(rows_of(doubted)).keys()
  Finding { slip: :sorted, column: column.index, rows: rows_of(blamed), new_rows }
}

// Whether this rank is out of order with its neighbors, which are in order without it.
fn is_stray(ranks: [Int], at: Int) -> Bool {
  (low, high) = neighbors(ranks, at - 1, at + 1)
  low <= high and not low <= ranks[at] <= high
}

fn neighbors(ranks: [Int], before: Int, after: Int) -> (Int, Int) {
  (ranks.get(before) else Int.min_value(), ranks.get(after) else Int.max_value())
}

// Which of some other rows are in order among these cells, given the row above each and its rank.
// If whole rows were sorted since, there's no telling where they were, so they all may have been.
fn those_in_order(cells: [Cell], ranks: [Int], above: [Size?], other_ranks: [Int]) -> List<Size> {
  rows = rows_of(cells)
  is_known = rows.is_sorted()
  var found = List<Size>()
  for at, rank in other_ranks {
    next = rows.partition_point(row => row <= (above[at] else -1))
    (low, high) = neighbors(ranks, next - 1, next)
    if not is_known or low <= rank <= high { found.push(at) }
  }

  found
}

fn find_among_kept_rows(column: Column) -> Finding? {
  (cells, deleted) = (column.cells, Set.of(deleted_values(column)).keys())
  exchange = Exchange.new(cells, deleted)
  if not exchange.is_mostly_moves() { return none }

  // The sort covered the whole column, or else just the part where values have moved.
  whole = whole_column(column)
  var ranges: List<[Cell]> = [whole]
  if cells.find_where(cell => exchange.has_surely_moved(cell)) is some(first)
      and cells.find_last_where(cell => exchange.has_surely_moved(cell)) is some(last) {
    part = cells[first..last + 1]
    moved = Exchange.new(part, deleted).moved()
    if moved >= min_moved_in_part and 2 * moved > exchange.changed() { ranges.push(part) }
  }

  readings = ranges.flat_map(range => {
    Order.all.filter_map(by => rows_sorted_by(by, range, deleted))
  })

  Finding {
    slip: :sorted,
    column: column.index,
    rows: try readings.max_by(rows => rows.size),
    new_rows: rows_of(exchange.takers(cells_of(column.added))),
  }
}

// Returns the rows to blame, if these cells were sorted in this order.
fn rows_sorted_by(by: Order, cells: [Cell], deleted: [Str]) -> List<Size>? {
  ranks = by.ranks(cells.map(cell => cell.was) + cells.map(cell => cell.now))
  (old_ranks, new_ranks) = (ranks[..cells.size], ranks[cells.size..])

  // Only the values that are in both saves are judged. One that was typed in may be anywhere.
  known = Set.of(cells.map(cell => copy values.loose(cell.was)))
  surviving = Set.of(cells.map(cell => copy values.loose(cell.now)))
  var old_order = List<Int>(), new_order = List<Int>()
  for at, cell in cells {
    if surviving.has(values.loose(cell.was)) { old_order.push(old_ranks[at]) }
    if known.has(values.loose(cell.now)) { new_order.push(new_ranks[at]) }
  }

  exchange = Exchange.new(cells, deleted)
  out_of_order = order.disorder(new_order)
  if 4 * out_of_order > exchange.moved() or order.disorder(old_order) <= out_of_order {
    return none
  }

  expected = old_ranks.sorted()
  var rows = List<Size>()
  for at, cell in cells {
    is_as_sorted = new_ranks[at] == expected[at] and known.has(values.loose(cell.now))
    if (cell.is_changed() and is_as_sorted) or exchange.has_surely_moved(cell) {
      rows.push(cell.row)
    }
  }

  if rows.size >= 2 { rows } else { none }
}

// Finds values that have changed places, but not into an order that we know. That's what's left by
// a sort of dates, or by one that the rows' own sort has since hidden.
pub fn find_scrambled(column: Column) -> Finding? {
  cells = column.cells

  // If many rows were deleted or added, they'll have the missing values by chance.
  are_few = column.deleted.size < cells.count(cell => cell.is_changed())
  among_old_rows =
    Exchange.new(cells, if are_few { Set.of(deleted_values(column)).keys() } else { [] })
  takers = among_old_rows.takers(cells_of(column.added))
  exchange =
    among_old_rows.with_new_rows(if 2 * takers.size >= column.added.size { takers } else { [] })
  (moved, changed) = (exchange.moved(), exchange.changed())
  different = among_old_rows.different_moved()

  // A stocktake also puts in much the same small numbers as it takes out. So where values repeat,
  // they have to match exactly.
  is_match = moved == changed or (10 * moved >= 9 * changed and 2 * different >= moved)
  if different < min_values_scrambled or not is_match or keeps_ranking(cells) { return none }
  blamed = cells.filter(cell => exchange.has_surely_moved(cell))
  if blamed.is_empty() { return none }
  Finding {
    slip: :scrambled,
    column: column.index,
    rows: rows_of(blamed),
    new_rows: rows_of(takers),
  }
}

// Whether the higher values are still the higher ones, as when every price goes up a step.
fn keeps_ranking(cells: [Cell]) -> Bool {
  changed = cells.filter(cell => cell.is_changed())
  old_ranks = Order.rising.ranks(changed.map(cell => cell.was))
  new_ranks = Order.rising.ranks(changed.map(cell => cell.now))
  pairs = List.filled_by(changed.size, at => (old_ranks[at], new_ranks[at])).sorted()
  10 * order.disorder(pairs.map(((_, rank)) => rank)) < changed.size
}

// Two columns read as one, so that a value only counts as moved if its neighbor went with it.
data SideBySide { kept: List<JoinedCell>, added: List<JoinedCell> }

data JoinedCell { row: Size, was: Text, now: Text }

fn SideBySide.new(column: Column, leader: Column) -> SideBySide {
  SideBySide {
    kept: joined_cells(leader.cells, column.cells),
    added: joined_cells(cells_of(leader.added), cells_of(column.added)),
  }
}

fn joined_cells(leading: [Cell], cells: [Cell]) -> List<JoinedCell> {
  List.filled_by(cells.size, at => JoinedCell {
    row: cells[at].row,
    was: joined(leading[at].was, cells[at].was),
    now: joined(leading[at].now, cells[at].now),
  })
}

// No file that we read has a zero byte in it.
fn joined(a: Str, b: Str) -> Text { "{values.loose(a)}\u{0}{values.loose(b)}" }

fn as_cells(pairs: [JoinedCell]) -> List<Cell> {
  var cells = List<Cell>()
  for pair in pairs {
    cells.push(Cell { row: pair.row, was: pair.was, now: pair.now })
  }

  cells
}

// Finds a column that was selected along with `leader` when that was sorted. Its values are in no
// order, but each is still beside the same one of the leader's.
pub fn find_carried(column: Column, leader: Column) -> Finding? {
  both = SideBySide.new(column, leader)
  pairs = as_cells(both.kept)
  among_old_rows = Exchange.new(pairs, [])
  takers = among_old_rows.takers(as_cells(both.added))
  exchange = among_old_rows.with_new_rows(takers)
  var rows = List<Size>()
  for at, cell in column.cells {
    if cell.is_changed() and exchange.has_surely_moved(pairs[at]) { rows.push(cell.row) }
  }

  if rows.size < 2 or not exchange.is_mostly_moves() { return none }
  Finding { slip: :carried, column: column.index, rows, new_rows: rows_of(takers) }
}

// Finds the cells, however few, that went where those of `leader` did in a reordering that's
// already blamed.
pub fn find_moved_along(column: Column, leader: Column, reordering: Finding) -> Finding? {
  both = SideBySide.new(column, leader)
  pairs = as_cells(both.kept)
  deleted_pairs = List.filled_by(column.deleted.size, at => {
    joined(leader.deleted[at].was, column.deleted[at].was)
  })

  together = Exchange.new(pairs, deleted_pairs.map(pair => pair[..]))
  alone = Exchange.new(column.cells, deleted_values(column))
  (reordered, known, leading_known) =
    (Set.of(reordering.rows), old_values(column), old_values(leader))
  var followed = List<Cell>(), unled = List<Cell>(), misfits = 0
  for at, cell in column.cells {
    if together.has_surely_moved(pairs[at]) {
      // A value that's still where it was has been copied, and not moved.
      if cell.is_changed() and (cell.now.is_empty() or alone.has_surely_moved(cell)) {
        followed.push(cell)
      }
    } else if not leading_known.has(values.loose(leader.cells[at].now)) {
      // The leader's cell has been edited since, or came from a new product.
      if alone.has_surely_moved(cell) { unled.push(cell) }
    } else if reordered.has(cell.row) and known.has(values.loose(cell.now)) {
      misfits += 1
    }
  }

  // Cells that were only emptied were cleared, unless their values went to new or deleted rows.
  taken = Set.of(rows_of(together.takers(as_cells(both.added))))
  takers = cells_of(column.added).filter(cell => taken.has(cell.row) and not cell.now.is_empty())
  is_seen = (followed + unled + takers).any(cell => not cell.now.is_empty())
  (top, bottom) = (try reordering.rows.min(), try reordering.rows.max())
  if followed.size <= misfits
      or not followed.any(cell => top <= cell.row <= bottom)
      or (not is_seen and column.deleted.is_empty()) {
    return none
  }

  Finding {
    slip: :carried,
    column: column.index,
    rows: rows_of(followed + unled),
    new_rows: rows_of(takers),
  }
}

fn old_values(column: Column) -> Set<Str> {
  Set.of(column.cells.map(cell => values.loose(cell.was)) + deleted_values(column))
}

// Finds the columns that read just as they did, from top to bottom, though their rows have moved.
pub fn find_left_behind(columns: [Column]) -> List<Finding> {
  findings = columns.filter_map(column => {
    (old_order, new_order) = (column.cells, column.in_new_order().cells)
    for at, cell in new_order {
      if Cell { ..cell, was: old_order[at].was }.is_changed() { return none }
    }

    rows = rows_of(old_order.filter(cell => cell.is_changed()))
    if rows.is_empty() { none } else { Finding { slip: :left_behind, column: column.index, rows } }
  })

  // Two products may have been given each other's places on purpose.
  if findings.sum(finding => finding.rows.size) >= min_moved_in_part { findings } else { [] }
}
