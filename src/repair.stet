// Remembers what accidents have destroyed, and carries that from each save to the next.
part dismissal

import bytes { Bytes }
import ./accident { Accident, KeptCell, describe }
import ./barcodes
import ./copies { Past }
import ./detect
import ./evidence { Finding }
import ./formats
import ./loss { Loss, Losses }
import ./pairing { Family, Pairing }
import ./sheet { Place, Sheet }
import ./values

// The places are those of the latest save. `alarms` counts every accident so far, so that a number
// is never used twice.
pub type Repair {
  pub readonly losses: Map<Place, Losses> = Map(),
  pub readonly accidents: List<Accident> = [],
  pub readonly alarms: Int = 0,
  pub readonly families: List<Family> = [],
}
  // A cell is only blamed on open accidents. So while one needs repair, there's a copy and a
  // report.
  // allow(slow-guard): few accidents are open at once, and the report does as much for each.
  claim every _, losses in @losses {
    every loss in losses {
      any accident in @accidents { accident.number == loss.accident }
    }
  }

  claim every accident in @accidents { accident.number <= @alarms }

pub Repair is Bytes

pub fn Repair.new() -> Repair { Repair {} }

pub fn Repair.fits(self, sheet: Sheet) -> Bool {
  @losses.all((place, _) => place.row < sheet.rows.size)
    and @families.all(family => family.rows.all(row => row < sheet.rows.size))
}

// The cells in which the repaired copy differs from the latest save, and what it has there.
pub fn Repair.corrections(self, latest: Sheet) -> Map<Place, Text> {
  // A repair changes only cells that are blamed on an accident, each to what it held before that.
  claim every place, value in result {
    @losses.get(place) is some(losses) and value == losses[0].value
  }

  // And it changes every one of them that doesn't have that value.
  claim every place, losses in @losses {
    result.has(place) or values.is_same(losses[0].value, latest.at(place))
  }

  var corrections = Map<Place, Text>()
  for place, losses in @losses {
    if not values.is_same(losses[0].value, latest.at(place)) {
      corrections[place] = losses[0].value
    }
  }

  corrections
}

// The rows that are only there because of an accident, such as one that cells spilled into.
pub fn Repair.spills(self) -> Set<Size> {
  claim every row in result {
    any place, losses in @losses { place.row == row and not losses[0].is_own_row }
  }

  var rows = Set<Size>()
  for place, losses in @losses {
    if not losses[0].is_own_row { rows.add(place.row) }
  }

  rows
}

// What it takes to follow the copied rows of `latest`, which this repair is for.
pub fn Repair.past(self, latest: Sheet) -> Past {
  Past { sheet: latest, losses: @losses, families: @families }
}

// Takes in a new save. This repair is for `before`, and the result is for `after`.
pub fn Repair.following(
  self,
  before: Sheet,
  after: Sheet,
  pairing: Pairing,
  seen: Moment,
) -> Repair {
  // Sorting whole rows never raises an alarm, even along with adding rows or with deleting them.
  claim if is_permutation(before.rows, after.rows)
      or before.is_within(after)
      or after.is_within(before) {
    result.alarms == @alarms and result.accidents.all(accident => @accidents.has(accident))
  }

  // A cell is only to be repaired if this save raised an alarm that blames it, or if it was blamed
  // before and hasn't been edited since.
  claim every place, losses in result.losses {
    @alarms < losses[losses.size - 1].accident <= result.alarms
      or @is_still_damaged(before, after, pairing, place, losses[0].value)
  }

  // No value is made up, or taken from another row.
  claim every place, losses in result.losses {
    losses[0].value == @rightful_value(before, pairing, place)
  }

  // A damaged cell stays repaired while nobody edits it, unless a spilled row has become a product.
  claim every place: Place {
    if @is_left_damaged(before, after, pairing, place) {
      result.losses.has(place) or @is_changed_spill(before, after, pairing, place.row)
    }
  }

  // A product that's typed into a new, blank or spilled row keeps all its cells.
  claim every place, _ in result.losses {
    @had_own_cells(before, pairing, place.row)
      or not has_typed_cell(after, pairing, result.losses, place.row)
  }

  var next = @with_blame(before, after, pairing, seen)
  strays = next.strays(after)
  next.losses = @without_products(before, after, pairing, take next.losses)
  if not strays.is_empty() and not before.differs_by_whole_rows(after) {
    next.list_kept_cells(strays, after, pairing)
  }

  next.close_settled(after)
  next.families = copies.families(@past(before), after, pairing, next.losses, next.alarms)
  next
}

// Carries the losses on to the new save, and adds those of its accidents.
fn Repair.with_blame(self, before: Sheet, after: Sheet, pairing: Pairing, seen: Moment) -> Repair {
  claim if before.is_within(after) or after.is_within(before) {
    result.alarms == @alarms and result.accidents == @accidents
  }

  claim every place, losses in result.losses {
    @alarms < losses[losses.size - 1].accident <= result.alarms
      or @is_still_damaged(before, after, pairing, place, losses[0].value)
  }

  claim every place, losses in result.losses {
    losses[0].value == @rightful_value(before, pairing, place)
  }

  claim every place: Place {
    if @is_blamed_and_unedited(before, after, pairing, place) { result.losses.has(place) }
  }

  undone = @undone_cells(before, after, pairing)
  var next = Repair { ..self, losses: @carried_losses(before, after, pairing, undone) }
  if before.differs_by_whole_rows(after) { return next }
  (respelled, spills) = (formats.as_in(before, after), @spills())
  findings = detect.accidents(before, respelled, pairing, undone)
  for finding in barcodes.without_repeats(findings, pairing, @accidents, @losses) {
    invariant every number: Int {
      if @is_open(number) { next.accidents.any(accident => accident.number == number) }
    }

    invariant every _, list in next.losses {
      every loss in list {
        next.accidents.any(accident => accident.number == loss.accident)
      }
    }

    losses = @with_new_losses(finding, before, pairing, spills, next.alarms + 1)

    // Putting cells right by hand can look like an accident, but leaves nothing to repair.
    is_right = losses.all((place, list) => values.shows_same(list[0].value, after.at(place)))
    if is_right and not barcodes.needs_repair_anyway(finding) { continue }
    next.alarms += 1
    next.accidents.push(describe(finding, next.alarms, seen, before, respelled, pairing))
    prove every _, list in losses {
      every loss in list {
        next.accidents.any(accident => accident.number == loss.accident)
      }
    }

    for place, list in losses { next.losses[place] = list }
  }

  next
}

// The cells that have a value where there should be none, and the accident that left it in each.
fn Repair.strays(self, latest: Sheet) -> List<(Place, Int)> {
  @losses.filter_map((place, losses) => {
    is_stray = losses[0].value.is_empty() and not latest.at(place).is_empty()
    if is_stray { (place, losses[losses.size - 1].accident) } else { none }
  })
}

// Those that are no longer blamed are a new product's now, and a person has to check them.
fn Repair.list_kept_cells(edit self, strays: [(Place, Int)], latest: Sheet, pairing: Pairing) {
  kept = strays.filter(((place, _)) => not @losses.has(place))
  for edit accident in @accidents {
    for (place, number) in kept {
      if number != accident.number { continue }
      label = latest.label(place, pairing.numbering)
      accident.kept_cells.push(KeptCell { place, label, now: latest.at(place) })
    }
  }
}

// A row that had no cells of its own, and now has one that no accident explains, is a new product.
fn Repair.without_products(
  self,
  before: Sheet,
  after: Sheet,
  pairing: Pairing,
  take blamed: Map<Place, Losses>,
) -> Map<Place, Losses> {
  claim every place, losses in result { (old blamed).get(place) == losses }
  claim every place, _ in old blamed {
    result.has(place)
      == (@had_own_cells(before, pairing, place.row)
        or not has_typed_cell(after, pairing, old blamed, place.row))
  }

  var products = Set<Size>()
  for place, _ in blamed {
    invariant every row in products {
      not @had_own_cells(before, pairing, row) and has_typed_cell(after, pairing, blamed, row)
    }

    invariant every done, _ in blamed {
      _rest.has(done)
        or products.has(done.row)
        or @had_own_cells(before, pairing, done.row)
        or not has_typed_cell(after, pairing, blamed, done.row)
    }

    if @is_new_product(before, after, pairing, blamed, place.row) { products.add(place.row) }
  }

  blamed.retain((place, _) => not products.has(place.row))
  blamed
}

pub fn Repair.is_new_product(
  self,
  before: Sheet,
  after: Sheet,
  pairing: Pairing,
  blamed: Map<Place, Losses>,
  row: Size,
) -> Bool {
  claim result
    == (not @had_own_cells(before, pairing, row) and has_typed_cell(after, pairing, blamed, row))

  var is_typed_into = false
  for column, old_column in pairing.columns {
    invariant every done in 0..column {
      not is_product_column(pairing, done)
        or @rightful_value(before, pairing, Place { row, column: done }) == ""
    }

    if old_column is none or pairing.numbering.has(column) { continue }
    place = Place { row, column }
    if pairing.predecessor(place) is some(origin) {
      rightful = if @losses.get(origin) is some(earlier) {
        earlier[0].value[..]
      } else {
        before.at(origin)
      }

      if not rightful.is_empty() { return false }
    }

    if not after.at(place).is_empty() and not blamed.has(place) { is_typed_into = true }
  }

  is_typed_into
}

// Whether both saves have this column, and it isn't just their line numbers.
spec fn is_product_column(pairing: Pairing, column: Size) -> Bool {
  pairing.columns.get(column) is some(some(_)) and not pairing.numbering.has(column)
}

// Whether a row had anything in the last save, apart from what accidents had put there.
spec fn Repair.had_own_cells(self, before: Sheet, pairing: Pairing, row: Size) -> Bool {
  any column in 0..pairing.columns.size {
    is_product_column(pairing, column)
      and @rightful_value(before, pairing, Place { row, column }) != ""
  }
}

// Whether a row has a value that isn't blamed on an accident.
spec fn has_typed_cell(
  after: Sheet,
  pairing: Pairing,
  blamed: Map<Place, Losses>,
  row: Size,
) -> Bool {
  any column in 0..pairing.columns.size {
    is_product_column(pairing, column)
      and after.cell(row, column) != ""
      and not blamed.has(Place { row, column })
  }
}

// Whether a row had nothing of its own, and has been given a value that it didn't have.
spec fn Repair.is_changed_spill(
  self,
  before: Sheet,
  after: Sheet,
  pairing: Pairing,
  row: Size,
) -> Bool {
  not @had_own_cells(before, pairing, row) and any column in 0..pairing.columns.size {
    after.cell(row, column) != ""
      and is_product_column(pairing, column)
      and not @is_blamed_and_unedited(before, after, pairing, Place { row, column })
  }
}

spec fn Repair.is_blamed_and_unedited(
  self,
  before: Sheet,
  after: Sheet,
  pairing: Pairing,
  place: Place,
) -> Bool {
  origin = pairing.predecessor(place) else return false
  @losses.has(origin) and values.shows_same(before.at(origin), after.at(place))
}

// Whether nobody has edited a blamed cell, and it doesn't hold what it should.
spec fn Repair.is_left_damaged(
  self,
  before: Sheet,
  after: Sheet,
  pairing: Pairing,
  place: Place,
) -> Bool {
  @is_blamed_and_unedited(before, after, pairing, place)
    and not values.is_same(@rightful_value(before, pairing, place), after.at(place))
}

// Whether the cell at `place` was already waiting for `wanted`, and still holds something that an
// accident put there: what it had in the last save, or what a later accident had overwritten.
spec fn Repair.is_still_damaged(
  self,
  before: Sheet,
  after: Sheet,
  pairing: Pairing,
  place: Place,
  wanted: Str,
) -> Bool {
  origin = pairing.predecessor(place) else return false
  losses = @losses.get(origin) else return false
  is_unedited = values.shows_same(before.at(origin), after.at(place))
  is_undone = any at in 1..losses.size { values.shows_same(losses[at].value, after.at(place)) }
  wanted == losses[0].value and (is_unedited or is_undone)
}

// What the cell at `place` held in the last save, or before that if it was damaged then. A cell in
// a new row held nothing.
spec fn Repair.rightful_value(self, before: Sheet, pairing: Pairing, place: Place) -> Str {
  origin = pairing.predecessor(place) else return ""
  if @losses.get(origin) is some(losses) { losses[0].value } else { before.at(origin) }
}

// The cells that have gone back to what they held before an accident, along with most of that
// accident's other cells. One cell that does so alone was typed in, which is an edit.
fn Repair.undone_cells(self, before: Sheet, after: Sheet, pairing: Pairing) -> Set<Place> {
  var sizes = Map<Int, Int>(), returned = Map<Int, List<Place>>()
  for place in pairing.places() {
    origin = pairing.predecessor(place) else continue
    losses = @losses.get(origin) else continue
    is_edited = not values.shows_same(before.at(origin), after.at(place))
    for loss in losses {
      sizes.increment(loss.accident)
      if is_edited and values.shows_same(loss.value, after.at(place)) {
        returned.get_or_insert(loss.accident, []).push(place)
      }
    }
  }

  var undone = Set<Place>()
  for accident, places in returned {
    if places.size >= 2 and 4 * places.size >= 3 * sizes[accident] { undone.extend(places) }
  }

  undone
}

fn Repair.carried_losses(
  self,
  before: Sheet,
  after: Sheet,
  pairing: Pairing,
  undone: Set<Place>,
) -> Map<Place, Losses> {
  claim every place, losses in result {
    @is_still_damaged(before, after, pairing, place, losses[0].value)
  }

  claim every place: Place {
    if @is_blamed_and_unedited(before, after, pairing, place) { result.has(place) }
  }

  claim every _, losses in result {
    every loss in losses { @is_open(loss.accident) }
  }

  var carried = Map<Place, Losses>()
  places = pairing.places()
  for at, place in places {
    invariant every done in places[..at] {
      if @is_blamed_and_unedited(before, after, pairing, done) { carried.has(done) }
    }

    origin = pairing.predecessor(place) else continue
    losses = @losses.get(origin) else continue
    if values.shows_same(before.at(origin), after.at(place)) {
      carried[place] = losses
    } else if undone.has(place) {
      back_to = losses.find_where(loss => values.shows_same(loss.value, after.at(place)))
      if back_to is some(count) and count > 0 { carried[place] = copy losses[..count] }
    }
  }

  carried
}

// The losses of each cell that a finding blames, with this accident's added.
fn Repair.with_new_losses(
  self,
  finding: Finding,
  before: Sheet,
  pairing: Pairing,
  spills: Set<Size>,
  accident: Int,
) -> Map<Place, Losses> {
  claim every _, losses in result { losses[losses.size - 1].accident == accident }
  claim every _, losses in result {
    every loss in losses { loss.accident == accident or @is_open(loss.accident) }
  }

  claim every place, losses in result { losses[0].value == @rightful_value(before, pairing, place) }

  var blamed = Map<Place, Losses>()
  for row in finding.rows {
    place = Place { row, column: finding.column }
    var losses = List<Loss>(), value = "", is_own_row = false
    if pairing.predecessor(place) is some(origin) {
      (value, is_own_row) = (copy before.at(origin), not spills.has(origin.row))
      if @losses.get(origin) is some(earlier) { losses.extend(earlier) }
    }

    losses.push(Loss { accident, value, is_own_row })
    blamed[place] = losses
  }

  blamed
}

pub spec fn Repair.is_open(self, number: Int) -> Bool {
  any accident in @accidents { accident.number == number }
}

// Forgets the accidents that have no cells left.
fn Repair.close_settled(edit self, latest: Sheet) {
  claim @alarms == old @alarms and @accidents.all(accident => (old @accidents).has(accident))
  claim @losses.is_empty() or identical(@losses, old @losses)
  claim every place, losses in old @losses {
    values.is_same(losses[0].value, latest.at(place)) or identical(@losses, old @losses)
  }

  // The accidents that stay open are those that have a cell.
  claim every accident in old @accidents {
    @accidents.has(accident) == has_cells(@losses, accident.number)
  }

  if @corrections(latest).is_empty() { @losses.clear() }
  open = blamed_accidents(@losses)
  @accidents.retain(accident => open.has(accident.number))
}

spec fn has_cells(blamed: Map<Place, Losses>, accident: Int) -> Bool {
  any _, losses in blamed {
    any loss in losses { loss.accident == accident }
  }
}

fn blamed_accidents(blamed: Map<Place, Losses>) -> Set<Int> {
  claim every number: Int { result.has(number) == has_cells(blamed, number) }

  var numbers = Set<Int>()
  for _, losses in blamed {
    invariant every number in numbers { has_cells(blamed, number) }
    invariant every done, had in blamed {
      _rest.has(done) or every loss in had { numbers.has(loss.accident) }
    }

    numbers.extend(losses.map(loss => loss.accident))
  }

  numbers
}
