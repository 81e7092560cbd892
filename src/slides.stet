// Finds codes and names that slid down or up together. Each row is the product whose name it has,
// so it's the other columns that seem to have shifted, the other way. They're judged as one, since
// any of them may have too few values to show it.
import ./evidence { Cell, Column, Finding, Slip, rows_of, size }
import ./pairing { Pairing }
import ./sheet { Place, Sheet }
import ./shifts { Clue }
import ./values

// A slide that shows only one of its ends takes this many moved values, in all its columns.
const min_moved = 3

// Where values repeat, many short stretches fit by chance. Only this many of the longest are
// judged.
const max_slides = 5

// The columns are those that have changed. `names` has any of the first two, and `columns` the
// rest.
data SlideSearch {
  before: read Sheet,
  after: read Sheet,
  pairing: read Pairing,
  names: List<read Column>,
  columns: List<read Column>,
}

// A column, and how each of its cells looks if it's supposed to have shifted by some distance.
data Strip { column: read Column, clues: List<Clue> }

// What the columns that were left behind say of one product, which is at `at` among their cells.
data Verdict { at: Size, slid: Int, guessed: Int, stood: Int, unsure: Int, edited: Int }

pub fn find(before: Sheet, after: Sheet, pairing: Pairing, changed: [Column]) -> List<Finding> {
  names = pairing.name_columns
  var search = SlideSearch { before, after, pairing, names: [], columns: [] }
  for column in changed {
    if names.has(column.index) { search.names.push(column) } else { search.columns.push(column) }
  }

  blocks = likely_distances(search.columns).map(distance => search.block(distance))
  var findings = List<Finding>(), blamed = Set<Size>()
  for _ in 0..max_slides {
    // Values that repeat can fit several distances, so the one that explains the most wins.
    slides = blocks.flat_map(block => search.slides(block, blamed))
    best = slides.max_by(slide => size(slide)) else break
    for finding in best {
      rows = finding.rows.filter(row => not blamed.has(row))
      if not rows.is_empty() { findings.push(Finding { ..finding, rows }) }
    }

    blamed.extend(best.flat_map(finding => finding.rows))
  }

  findings
}

// The distances that a good share of some column's changes fit. Values that came from deleted
// rows show none, so then the shortest are tried too, and those that would bring them all.
fn likely_distances(columns: [read Column]) -> List<Int> {
  var distances = List<Int>()
  for column in columns {
    cells = column.cells
    changed = List.filled_by(cells.size, at => at).filter(at => cells[at].is_changed())
    for distance in shifts.likely_distances(column) {
      fitting = changed.count(at => {
        values.loose(cells[at].now) == values.loose(cells.get(at - distance)?.was else "")
      })

      if fitting > 0 and 8 * fitting >= changed.size { distances.push_unique(distance) }
    }

    deleted = column.deleted.size
    if deleted == 0 { continue }
    distances.push_unique(1)
    if changed.size <= deleted { distances.push_unique(-1) }
    if changed.size <= deleted or changed.last() == cells.size - 1 {
      distances.push_unique(deleted)
    }
  }

  // Two slides add up, so the products between them have gone a shorter way.
  for distance in copy distances {
    for shorter in 1..min(distance.abs(), max_slides) {
      distances.push_unique(shorter * distance.sign())
    }
  }

  distances.sorted_by(distance => distance.abs())
}

// The columns that mostly fit one distance, and what they say of each product.
data Block { distance: Int, strips: List<Strip>, verdicts: List<Verdict> }

fn SlideSearch.block(self, distance: Int) -> Block {
  var all = List<Strip>()
  for column in @columns {
    all.push(Strip { column, clues: shifts.clues_of_cells(column, distance) })
  }

  strips = left_behind(all)

  var verdicts = List.filled_by(strips.first()?.clues.size else 0, at => @verdict(strips, at))
  if distance < 0 { verdicts.reverse() }
  Block { distance, strips, verdicts }
}

// Returns the findings of each slide among the rows that aren't blamed yet.
fn SlideSearch.slides(self, block: Block, blamed: Set<Size>) -> List<List<Finding>> {
  block.verdicts
    .split_where(
      verdict => verdict.stood > verdict.slid or blamed.has(@columns[0].cells[verdict.at].row)
    )
    .sorted_by(stretch => -stretch.sum(verdict => verdict.slid))
    .first_items(max_slides)
    .filter_map(stretch => @findings(try Slide.new(block.strips, stretch, block.distance)))
}

fn has_slid(clue: Clue) -> Bool { clue.sign is :moved | :moved_blank }

// The columns that mostly fit, in the rows where the one that fits best has changed.
fn left_behind(take strips: List<Strip>) -> List<Strip> {
  leader = strips.max_by(strip => strip.clues.count(has_slid)) else return []
  moved = List.filled_by(leader.clues.size, at => at).filter(at => has_slid(leader.clues[at]))
  strips.retain(strip => {
    strip.clues.count(has_slid) > moved.count(at => strip.clues[at].sign is :against)
  })

  strips
}

fn SlideSearch.verdict(self, strips: [Strip], at: Size) -> Verdict {
  clues = strips.map(strip => strip.clues[at])
  (slid, row) = (clues.count(has_slid), @columns[0].cells[at].row)
  var unsure = clues.count(clue => clue.sign is :unsure)

  // The product just below a gap has surely slid. One just above a gap needs most of its cells to.
  if @is_new_and_nameless(row - 1) { unsure = 0 }
  if @pairing.rows.get(row - 1) is some(some(_)) and @pairing.rows.get(row + 1) is some(none) {
    unsure = clues.size - slid
  }

  Verdict {
    at,
    slid,
    guessed: clues.count(clue => has_slid(clue) and clue.is_guess),
    stood: clues.count(clue => clue.sign is :against),
    unsure,
    edited: @columns.count(column => column.cells[at].is_changed()) - slid,
  }
}

// A product beside a new one may have got that one's cells, but not just one cell out of several.
fn Verdict.is_plain(self) -> Bool {
  @slid > @stood + (if @guessed == @slid { @unsure } else { 0 })
}

// Some products that seem to have others' cells. The `stretch` runs the way that the cells seem to
// have gone, and the `span` is the part of it that has changed. `strips` were left behind there.
data Slide {
  distance: Int,
  stretch: [Verdict],
  span: [Verdict],
  strips: List<Strip>,
  moves: List<Moved>,
}

fn Slide.new(block: [Strip], stretch: [Verdict], distance: Int) -> Slide? {
  first = try stretch.find_where(verdict => verdict.is_plain())
  last = try stretch.find_last_where(verdict => verdict.is_plain())
  span = stretch[first..last + 1]
  strips = block.filter(strip => span.any(verdict => has_slid(strip.clues[verdict.at])))
  moves = strips.map(strip => strip.moved(span, stretch))
  Slide { distance, stretch, span, strips, moves }
}

// Whether it's down that the names went.
fn Slide.is_down(self) -> Bool { @distance < 0 }

fn Slide.cells(self) -> [Cell] { @strips[0].column.cells }

// The rows that are near enough to these to be their gap.
fn Slide.reach(self, part: [Verdict]) -> Reach {
  rows = part.map(verdict => @cells()[verdict.at].row).sorted()
  Reach { top: rows[0] - @distance.abs(), bottom: rows[rows.size - 1] + @distance.abs() }
}

// The part of its reach that's above the changes.
fn Slide.above(self) -> Reach {
  Reach { top: @reach(@stretch).top, bottom: @reach(@span).top + @distance.abs() - 1 }
}

fn Slide.is_of_notes(self) -> Bool { @strips.all(strip => strip.has_moved_notes(@span)) }

fn Slide.filled(self) -> List<Cell> {
  @moves.flat_map(moved => moved.cells).filter(cell => not cell.now.is_empty())
}

// Returns a finding for each column, if it's more than chance.
fn SlideSearch.findings(self, slide: Slide) -> List<Finding>? {
  surplus = slide.span.sum(verdict => verdict.slid - verdict.edited)
  if surplus < 0 { return none }
  gap = @gap(slide)
  if (surplus == 0 and gap.nameless.is_empty()) or not @is_shown(slide, gap) { return none }
  if @may_be_whole_rows(slide) { return none }

  // If the gap has been deleted, it's just as if cells of the other columns had been.
  is_unseen = slide.is_down() and gap.is_unseen()
  slip: Slip = if is_unseen { :shifted(slide.distance) } else { :names_shifted(slide.is_down()) }
  @pairing.product_columns.filter_map(column => {
    var rows = @left_in(gap.nameless, column)
    if slide.moves.first_where(moved => moved.column == column) is some(moved) {
      rows.extend(rows_of(moved.cells))
      rows.extend(gap.blank)
    }

    if rows.is_empty() { none } else { Finding { slip, column, rows, new_rows: gap.typed } }
  })
}

// Where names repeat, a row can be taken for another, and then has its cells. So can a new product
// that shares just its code or its name with a deleted one.
fn SlideSearch.may_be_whole_rows(self, slide: Slide) -> Bool {
  named =
    slide.span.filter(verdict => not @names.any(column => column.cells[verdict.at].is_changed()))
  if 2 * named.size < slide.span.size { return true }
  old_columns = @pairing.product_columns.filter_map(column => @pairing.columns[column])
  new_columns = @pairing.product_columns.filter(column => @pairing.columns[column] is not none)
  old_rows = Set.of(
    List.filled_by(@before.rows.size, row => old_columns.map(column => @before.cell(row, column)))
  )
  named.all(verdict => {
    old_rows.has(new_columns.map(column => @after.cell(slide.cells()[verdict.at].row, column)))
  })
}

// What there is to show for a slide.
data Signs {
  has_start: Bool,     // The end where it starts is seen, as `starts_at` describes.
  is_long: Bool,       // It has moved enough values, and they aren't all the same.
  is_wide: Bool,       // It shows in several columns, or in the only one.
  is_lower: Bool,      // It may be the lower of two slides up, and start with the other's cells.
  is_at_bottom: Bool,  // It runs to the last product.
}

fn SlideSearch.signs(self, slide: Slide) -> Signs {
  (strips, filled) = (slide.strips, slide.filled())
  Signs {
    has_start: strips.any(strip => strip.starts_at(slide.span[0].at, slide.distance)),
    is_long: filled.size >= min_moved and filled.any(cell => cell.now != filled[0].now),
    is_wide: strips.size >= min(2, @pairing.product_columns.size - 2),
    is_lower: strips[0].column.deleted.size >= slide.distance > 1 and strips.size > 1,
    is_at_bottom: slide.stretch.any(verdict => verdict.at == slide.cells().size - 1),
  }
}

// It takes both of its ends, or one and some moved values. The gap is one end, so the less that's
// seen of it, the more else it takes.
fn SlideSearch.is_shown(self, slide: Slide, gap: Gap) -> Bool {
  signs = @signs(slide)
  if not gap.nameless.is_empty() { return slide.is_shown_with_open_gap(signs, gap) }
  if slide.is_shown_by_notes(signs, gap) { return true }
  if gap.typed.is_empty() {
    slide.is_shown_without_gap(signs)
  } else {
    slide.is_shown_with_typed_gap(signs)
  }
}

// A row with cells and no name is the surest sign, so little else is needed.
fn Slide.is_shown_with_open_gap(self, signs: Signs, gap: Gap) -> Bool {
  if @has_spilled_into(gap) { return false }
  if signs.has_start or signs.is_lower { return true }
  if @is_down() { signs.is_wide or signs.is_long } else { signs.is_wide and signs.is_long }
}

// If the last products were only emptied, and their cells are below them, it's those that slid
// down.
fn Slide.has_spilled_into(self, gap: Gap) -> Bool {
  last_row = @cells()[@span[0].at].row
  @is_down() and gap.nameless.any(row => row > last_row) and @filled().is_empty()
}

// A few notes are enough if the slide runs to the bottom, and a row was added or deleted above
// them.
fn Slide.is_shown_by_notes(self, signs: Signs, gap: Gap) -> Bool {
  if not (signs.has_start and signs.is_at_bottom and @is_of_notes()) { return false }
  if @is_down() { return not gap.is_unseen() }
  above = @above()
  @strips[0].column.deleted.any(row => above.has(row.above else above.top))
}

// Prices that each go up a step can look like a slide with no gap, but not in several columns.
fn Slide.is_shown_without_gap(self, signs: Signs) -> Bool {
  signs.has_start and signs.is_long and @strips.size > 1
}

// A product that's typed into the gap may only be a new row, so the rest has to bear the slide out.
fn Slide.is_shown_with_typed_gap(self, signs: Signs) -> Bool {
  has_moved_much = signs.is_wide and signs.is_long
  if signs.has_start { return signs.is_at_bottom or has_moved_much }
  (@is_down() or signs.is_lower) and has_moved_much and (signs.is_at_bottom or @strips.size > 1)
}

// Names that slide down leave the last product with blanks. Those that slide up leave the first
// with the cells of one that went.
fn Strip.starts_at(self, at: Size, distance: Int) -> Bool {
  if distance < 0 { return @clues[at].sign is :moved_blank }
  now = values.loose(@column.cells[at].now)
  has_slid(@clues[at]) and @column.deleted.any(row => values.loose(row.was) == now)
}

// Whether the column is mostly blank, and a value in it has gone from one product to another.
fn Strip.has_moved_notes(self, span: [Verdict]) -> Bool {
  2 * @column.cells.count(cell => cell.now.is_empty()) > @column.cells.size
    and span.any(verdict => @clues[verdict.at].sign is :moved and not @clues[verdict.at].is_guess)
    and span.any(verdict => @clues[verdict.at].sign is :moved_blank)
}

// The cells of one column that have another product's values, and the values that the gap may have.
data Moved { column: Size, cells: List<Cell>, lost: Set<Str> }

// A value that no old product had is a new one's only if those beside it are too.
fn Strip.moved(self, span: [Verdict], stretch: [Verdict]) -> Moved {
  blamed = span.filter(verdict => {
    clue = @clues[verdict.at]
    has_slid(clue) and (not clue.is_guess or 2 * verdict.guessed >= verdict.slid)
  })

  cells = blamed.map(verdict => @column.cells[verdict.at])
  changed = stretch.map(verdict => @column.cells[verdict.at]).filter(cell => cell.is_changed())
  lost = changed.map(cell => cell.was) + @column.deleted.map(row => row.was)
  Moved { column: @column.index, cells, lost: Set.of(lost.map(text => values.loose(text))) }
}

// The rows that the names slid away from. Each has been left with a product's other cells, or with
// a blank row's, and a new product may have been typed there.
data Gap { nameless: List<Size>, typed: List<Size>, blank: List<Size> }

fn Gap.is_unseen(self) -> Bool {
  @nameless.is_empty() and @typed.is_empty() and @blank.is_empty()
}

// The rows in which a gap is to be expected.
data Reach { top: Int, bottom: Int }

fn Reach.has(self, row: Int) -> Bool { @top <= row <= @bottom }

// Takes the new rows for the gap, with up to `count` blank ones.
fn SlideSearch.new_rows(self, reach: Reach, count: Size) -> Gap {
  added = List
    .filled_by(@pairing.rows.size, row => Size(row))
    .filter(row => reach.has(row) and @pairing.rows[row] is none)
  Gap {
    nameless: [],
    typed: added.filter(row => @pairing.filled_cells(@after, row) > 0),
    blank: copy added.filter(row => @pairing.filled_cells(@after, row) == 0).last_items(count),
  }
}

// Finds the gap by the values that were left in it. It may since have been sorted out of reach.
fn SlideSearch.gap(self, slide: Slide) -> Gap {
  (moves, reach) = (slide.moves, slide.reach(slide.stretch))
  slid = Set.of(moves.flat_map(moved => rows_of(moved.cells)))
  names = @pairing.name_columns
  var gap = Gap { nameless: [], typed: [], blank: [] }
  for row, origin in @pairing.rows {
    is_nameless = not @after.has_any(row, names)
    if origin is not none and (not is_nameless or slid.has(row)) { continue }
    var inherited = 0
    for moved in moves {
      text = values.loose(@after.cell(row, moved.column))
      if text != "" and moved.lost.has(text) and @is_changed(row, moved.column) { inherited += 1 }
    }

    // Below names that slid up, it may have only values that didn't seem to move.
    is_below = not slide.is_down() and reach.bottom - slide.distance < row <= reach.bottom
    if inherited == 0
        and not (is_below
          and @is_new_and_nameless(row)
          and @pairing.filled_cells(@after, row) > 0) {
      continue
    }

    if is_nameless {
      gap.nameless.push(row)
    } else if reach.has(row) or @is_new_and_nameless(row + 1) or inherited > 1 {
      gap.typed.push(row)
    }
  }

  // Notes may be too few to be left in the gap, so any new row above them stands for it.
  if gap.is_unseen() and slide.is_down() and slide.is_of_notes() {
    return @new_rows(slide.above(), slide.distance.abs())
  }

  // A blank row is only part of the gap if it's next to the rest.
  for start in gap.nameless + gap.typed {
    for step in [-1, 1] {
      var row = start + step
      while @pairing.rows.get(row) is some(none) and @pairing.filled_cells(@after, row) == 0 {
        gap.blank.push_unique(row)
        row += step
      }
    }
  }

  gap
}

fn SlideSearch.is_new_and_nameless(self, row: Int) -> Bool {
  @pairing.rows.get(row) is some(none) and not @after.has_any(row, @pairing.name_columns)
}

fn SlideSearch.is_changed(self, row: Size, column: Size) -> Bool {
  was = if @pairing.origin(Place { row, column }) is some(origin) { @before.at(origin) } else { "" }
  Cell { row, was, now: @after.cell(row, column) }.is_changed()
}

// Those of these rows in which the column has changed, and not to a value that's new to it.
fn SlideSearch.left_in(self, rows: [Size], column: Size) -> List<Size> {
  old_column = @pairing.columns[column] else return []
  changed = rows.filter(row => @is_changed(row, column))
  if changed.is_empty() { return [] }
  var known = Set.of([""])
  for row in 0..@before.rows.size { known.add(values.loose(@before.cell(row, old_column))) }
  changed.filter(row => known.has(values.loose(@after.cell(row, column))))
}
