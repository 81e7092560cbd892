// Finds one value that was dragged over its neighbors.
import ./evidence { Added, Cell, Column, Finding, rows_of }
import ./values

// Fewer cells than this are as likely to have been typed one by one.
const min_overwritten = 3

// It takes more to doubt a value that was typed and then filled down, which is usually meant, or a
// run in a column that's been retyped throughout, which may be chance.
const min_overwritten_if_unsure = 5

// A drag is followed past this many neighboring cells that were edited after it.
const max_edited_together = 3

// This many rows are few, however short the table is.
const few_rows = 10

// A deleted row's value or a new one's, along with the old row that's above it.
type Spot = (Text, Size?)

// A column, how many of its cells have changed, and how many had each value.
data DragSearch {
  column: Size,
  cells: [Cell],
  changed: Int,
  holders: Map<Str, Int>,
  deleted: Set<Spot>,
  added: Map<Spot, List<Added>>,
}

// The positions of cells that now hold one value, from the top down. Any between them were edited.
type Run = List<Size>

pub fn find(column: Column) -> List<Finding> {
  cells = column.cells
  var holders = Map<Str, Int>()
  for cell in cells { holders.increment(cell.was) }

  // If many rows were deleted, one of them will have any value by chance, and many of the cells
  // that seem edited may be those of new products.
  are_few_deleted = column.deleted.size <= max(few_rows, cells.size / 10)
  search = DragSearch {
    column: column.index,
    cells,
    changed: cells.count(cell => cell.is_changed()),
    holders,
    deleted: Set.of(
      column.deleted.filter(_ => are_few_deleted).map(row => (copy row.was, row.above))
    ),
    added: column.added.group_by(row => (copy row.cell.now, row.above)),
  }

  var findings = List<Finding>(), is_judged = List.filled(cells.size, false)
  for first, cell in cells {
    if is_judged[first] or cell.now.is_empty() { continue }
    joined = search.run_from(first)
    for at in joined { is_judged[at] = true }
    if joined.size < min_overwritten { continue }

    // The cell that it was dragged from is among these, unless that's been edited or deleted.
    dragged = joined.size - Int(joined.any(at => not cells[at].is_changed()))

    // The value may have come again by chance, beyond the edited cells.
    edited = joined[joined.size - 1] + 1 - first - joined.size
    is_chance = not are_few_deleted
      or edited >= dragged
      or search.is_retyped(joined)
      or search.is_commonplace(joined)
    for run in if is_chance { unbroken_runs(joined) } else { [joined] } {
      if search.drag_in(run) is some(finding) { findings.push(finding) }
    }
  }

  findings
}

fn DragSearch.run_from(self, first: Size) -> Run {
  var run: Run = [first], edited = 0
  for at in first + 1..@cells.size {
    if @cells[at].now == @cells[first].now {
      run.push(at)
      edited = 0
    } else {
      edited += 1
      if edited > max_edited_together or not @cells[at].is_changed() { break }
    }
  }

  run
}

fn unbroken_runs(joined: Run) -> List<Run> {
  var runs = List<Run>()
  for index, at in joined {
    if index == 0 or at != joined[index - 1] + 1 { runs.push([]) }
    runs[runs.size - 1].push(at)
  }

  runs
}

// Whether most of the column's other cells have changed too.
fn DragSearch.is_retyped(self, run: Run) -> Bool {
  2 * (@changed - run.count(at => @cells[at].is_changed())) > @cells.size - run.size
}

// Whether just a few cells were given a value that many had already, as with a colour.
fn DragSearch.is_commonplace(self, run: Run) -> Bool {
  holders = @holders.get(@cells[run[0]].now) else 0
  holders > max(1, @cells.size / 10)
    and run.count(at => @cells[at].is_changed()) < min_overwritten_if_unsure
}

fn DragSearch.drag_in(self, run: Run) -> Finding? {
  changed = run.filter(at => @cells[at].is_changed())
  if changed.size < min_overwritten { return none }
  (first, last) = (changed[0], changed[changed.size - 1])

  // These are scattered edits in a column where most cells say the same thing.
  if 2 * changed.size < run.count(at => first <= at <= last) { return none }

  // The value may have come from a cell that has since been edited or deleted.
  value = @cells[first].now
  (top, bottom) = (@edited_until(first, -1), @edited_until(last, 1))
  had_source = @cells[top..bottom + 1].any(cell => cell.was == value)
    or @spots(value, top - 1, bottom).any(spot => @deleted.has(spot))
  is_new_value = changed.size == run.size and (not had_source or @is_commonplace(run))

  // If no cell had it before, the top one is where it was typed. That may be in a new row.
  is_typed_here = is_new_value and @new_rows(value, top - 1, first - 1).is_empty()
  blamed = changed[if is_typed_here { 1 } else { 0 }..].map(at => @cells[at])

  // Filling in blanks loses nothing, and nor does a new price for a group that shared the old one.
  lost = blamed.map(cell => values.loose(cell.was)).filter(text => not text.is_empty())
  if is_new_value and lost.all(text => text == lost[0]) { return none }
  needed = if is_new_value or @is_retyped(run) {
    min_overwritten_if_unsure
  } else {
    min_overwritten
  }

  if lost.size < needed { return none }
  Finding {
    slip: :dragged(copy value),
    column: @column,
    rows: rows_of(blamed),
    // It may as well have been typed at the bottom, and dragged up.
    unexplained: if is_typed_here { [@cells[first].row] } else { [] },
    new_rows: @new_rows(value, min(top, run[0]) - 1, max(bottom, run[run.size - 1])),
  }
}

// The last of the edited cells that are next to `from`, going up or down by `step`.
fn DragSearch.edited_until(self, from: Size, step: Int) -> Size {
  var at = from
  for _ in 0..max_edited_together {
    if @cells.get(at + step)?.is_changed() != true { break }
    at += step
  }

  at
}

// This value, just below each cell from `first` through `last`. A row at the top is below -1.
fn DragSearch.spots(self, value: Str, first: Int, last: Int) -> List<Spot> {
  List.filled_by(last + 1 - first, at => (copy value, @cells.get(first + at)?.row))
}

fn DragSearch.new_rows(self, value: Str, first: Int, last: Int) -> List<Size> {
  var rows = List<Size>()
  for spot in @spots(value, first, last) {
    if @added.get(spot) is some(added) { rows.extend(added.map(row => row.cell.row)) }
  }

  rows
}
