// Keeps the cells that a person has to check, for longer than the alarm lasts. It reads the repair,
// and has no way to change it.
import bytes { Bytes }
import ./accident { Accident }
import ./changes { Step }
import ./figures
import ./going_back { BeforeDrop }
import ./item { Item, carried, settled_cells }
import ./loss { Loss }
import ./sheet { Place, Sheet }
import ./tracing

// The open items, by number. `opened` counts every item so far, so that a number is never used
// twice. `taken_out` has the values that each accident's repair takes out of its column, which all
// the items of its new products share. going_back.stet explains `before_drop`.
pub type Checklist {
  pub readonly items: Map<Int, Item> = Map(),
  pub readonly opened: Int = 0,
  pub readonly taken_out: Map<Int, List<Text>> = Map(),
  before_drop: BeforeDrop? = none,
}
  claim every number, _ in @items { number <= @opened }
  claim if @before_drop is some(kept) {
    every number, _ in kept.items { number <= @opened }
  }

pub Checklist is Bytes { before_drop as "earlier" }

pub fn Checklist.new() -> Checklist { Checklist {} }

pub fn Checklist.fits(self, sheet: Sheet) -> Bool {
  if @before_drop is some(kept) and not kept.repair.fits(kept.sheet) { return false }
  @items.all((_, item) => item.place.row < sheet.rows.size)
}

// Takes in a new save. This checklist is for the latest save, and the result is for the new one.
// There's a step `from_fallback` if the repair has passed over the latest (see going_back.stet).
pub fn Checklist.following(self, from_latest: Step, from_fallback: Step?) -> Checklist {
  // An item stays with its cell, unless that's deleted or something is done to it that closes it.
  claim if from_fallback is none and @before_drop is none {
    every number, item in @items {
      if from_latest.destination(item.place) is some(place)
          and not item.may_close(from_latest, place) {
        result.items.get(number) is some(next) and next.place == place and next.continues(item)
      }
    }
  }

  // An edit on top of damage is listed, unless it settles an item that the cell had.
  claim if @before_drop is none {
    every origin, _ in from_latest.was.losses {
      if from_latest.destination(origin) is some(place)
          and from_latest.is_edit_on_damage(origin, place) {
        result.lists(place) or any _, item in @items { item.is_settled_at(from_latest, place) }
      }
    }
  }

  // A number that's gone for good isn't used again, and only this save's can return with the next.
  claim if result.before_drop is some(kept) { identical(kept.items, @items) }
  claim result.opened >= @opened
  claim every number: Int {
    if result.remembers(number) { @remembers(number) or number > @opened }
  }

  var next = Checklist { ..self, items: carried(@items, from_latest), before_drop: none }
  if from_fallback is not none { next.take_back_edits(from_latest) }
  var settled = settled_cells(@items, from_latest)
  if @before_drop is some(kept) {
    pairing = tracing.pair(kept.repair, kept.sheet, from_latest.after)
    from_before_drop =
      Step.new(kept.sheet, from_latest.after, pairing, kept.repair, from_latest.now)
    returning =
      kept.returning(from_before_drop, from_latest, is_passed_over: from_fallback is not none)
    next.restore(carried(returning, from_before_drop))
    settled.add_all(settled_cells(returning, from_before_drop))
  }

  next.before_drop = going_back.before_drop(from_latest, @items, next.items)
  next.open(found_in(from_latest, from_fallback, settled))
  next.update_taken_out(from_latest.now.accidents)
  next
}

// Whether an item is open, or could return with the next save.
pub spec fn Checklist.remembers(self, number: Int) -> Bool {
  @items.has(number) or (@before_drop is some(kept) and kept.items.has(number))
}

spec fn Checklist.lists(self, place: Place) -> Bool {
  any _, item in @items { item.place == place }
}

// Typing the figure into a cell that's been damaged again leaves nothing to check, so an edit of a
// `settled` cell opens no item.
fn found_in(from_latest: Step, from_fallback: Step?, settled: Set<Place>) -> List<Item> {
  claim every origin, _ in from_latest.was.losses {
    if from_latest.destination(origin) is some(place)
        and from_latest.is_edit_on_damage(origin, place) {
      settled.has(place) or any item in result { item.place == place }
    }
  }

  var edits = edits_on_damage(from_latest), asked = asked_about(from_fallback else from_latest)
  if from_fallback is some(step) {
    edits.extend(edits_on_damage(step).filter(item => from_latest.was_missing(item.place)))

    // A product that was typed in the save between has had its items, which may have been ticked.
    asked.retain(
      item => item.accident > from_latest.was.alarms or not from_latest.was_own_value(item.place)
    )
  }

  edits.filter(item => not settled.has(item.place)) + asked
}

// The repair has passed over the last save, so a cell that was edited there may be damaged again.
fn Checklist.take_back_edits(edit self, step: Step) {
  claim @opened == old @opened and identical(@before_drop, old @before_drop)
  claim every number, _ in @items { (old @items).has(number) }

  for number, item in copy @items {
    losses = step.now.losses.get(item.place) else continue
    origin = step.pairing.predecessor(item.place) else panic("a carried item has a predecessor")
    latest = losses[losses.size - 1].accident
    if latest > step.was.alarms or step.was.losses.has(origin) { continue }
    if losses[0].accident == item.accident {
      _ = @items.swap_remove(number)
    } else if item.reason is :edited(had, some(figure))
        and item.overwritten.any(loss => loss.accident == latest) {
      @items[number].reason =
        :edited(had, figure.after_edit(step.before.at(origin), step.after.at(item.place)))
    }
  }
}

// These take the place of any other items that their cells have got since.
fn Checklist.restore(edit self, returned: Map<Int, Item>) {
  proved require every number, _ in returned { number <= @opened }
  claim @opened == old @opened
  claim every number, _ in @items { (old @items).has(number) or returned.has(number) }

  places = Set.of(returned.map((_, item) => item.place))
  @items.retain((_, item) => not places.has(item.place))
  for number, item in returned { @items[number] = item }
}

fn Checklist.update_taken_out(edit self, accidents: [Accident]) {
  claim identical(self, Checklist { ..old self, taken_out: @taken_out })

  for accident in accidents { @taken_out[accident.number] = accident.taken_out }
  var needed = Set.of(@items.map((_, item) => item.accident))
  if @before_drop is some(kept) { needed.extend(kept.items.map((_, item) => item.accident)) }
  @taken_out.retain((accident, _) => needed.has(accident))
}

fn edits_on_damage(step: Step) -> List<Item> {
  claim every origin, _ in step.was.losses {
    if step.destination(origin) is some(place) and step.is_edit_on_damage(origin, place) {
      any item in result { item.place == place }
    }
  }

  var found = List<Item>()
  for origin, losses in step.was.losses {
    place = step.destination(origin) else continue
    if not step.is_edit_on_damage(origin, place) { continue }
    Loss { accident, value: had, .. } = losses[0]
    figure = figures.of(had)?.after_edit(step.before.at(origin), step.after.at(place))
    found.push(Item { place, accident, reason: :edited(had, figure), overwritten: losses })
  }

  found
}

// The cells that the explanation asks a person to check, and didn't before this save.
fn asked_about(step: Step) -> List<Item> {
  var found = List<Item>()
  for told in step.now.accidents {
    (accident, column) = (told.number, told.column)
    known = step.was.accidents.first_where(other => other.number == accident)
    for cell in told.kept_cells[(known?.kept_cells.size else 0)..] {
      found.push(Item { place: cell.place, accident, reason: :kept(cell.now) })
    }

    if known is not none { continue }
    for cell in told.doubts {
      place = Place { row: cell.row, column }
      found.push(Item { place, accident, reason: :doubted(cell.was, cell.now) })
    }

    for cell in told.new_cells {
      place = Place { row: cell.row, column }
      found.push(Item { place, accident, reason: :new_product(cell.now) })
    }
  }

  found
}

// Numbers these by row and then column. A cell only gets the first, and none if it has one already.
fn Checklist.open(edit self, found: [Item]) {
  claim every item in found { @lists(item.place) }
  claim every number, item in old @items { @items.get(number) == item }
  claim every number, _ in @items { (old @items).has(number) or number > old @opened }
  claim @opened >= old @opened and identical(@before_drop, old @before_drop)

  var listed = Set.of(@items.map((_, item) => item.place))
  in_order = found.sorted_by(item => (item.place.row, item.place.column))
  for at, item in in_order {
    invariant every place in listed { @lists(place) }
    invariant every done in in_order[..at] { listed.has(done.place) }

    if listed.has(item.place) { continue }
    listed.add(item.place)
    @opened += 1
    @items[@opened] = item
  }
}

// What a person may name to be ticked.
pub type Choice = all | item(number: Int)

pub Choice is Shown, FromText {
  misfit = "must be an item's number, or all"

  fn text(self) -> Text {
    match self {
      :all => "all"
      :item(number) => "{number}"
    }
  }

  fn read(text: Str) -> Choice? {
    if text == "all" { :all } else { :item(try text.to_int()) }
  }
}

pub data NoSuchItem { number: Int }

pub NoSuchItem is Shown {
  fn text(self) -> Text { "item {@number} isn't open, so none was ticked" }
}

pub fn Checklist.tick(edit self, choices: [Choice]) {
  // It's refused just if a number isn't open, and then changes nothing.
  claim fails == any choice in choices { choice is :item(number) and not (old @items).has(number) }
  claim if fails { identical(self, old self) }

  // The chosen items are gone for good, and the others are as they were.
  claim @opened == old @opened
  claim every number: Int {
    if @remembers(number) { (old self).remembers(number) }
  }

  claim if succeeds {
    every number, item in old @items {
      if choices.has(:all) or choices.has(:item(number)) {
        not @remembers(number)
      } else {
        @items.get(number) == item
      }
    }
  }

  for choice in choices {
    if choice is :item(number) and not @items.has(number) { fail NoSuchItem { number } }
  }

  (named, is_all) = (Set.of(choices), choices.has(:all))
  ticked = Set.of(@items.keys().filter(number => is_all or named.has(:item(number))))
  @items.retain((number, _) => not ticked.has(number))
  if edit @before_drop is some(kept) { kept.items.retain((number, _) => not ticked.has(number)) }
}

// Closes the items of these accidents.
pub fn Checklist.dismiss(edit self, accidents: [Int]) {
  claim @opened == old @opened
  claim every number: Int {
    if @remembers(number) { (old self).remembers(number) }
  }

  claim every number, item in old @items {
    if accidents.has(item.accident) { not @items.has(number) } else { @items.get(number) == item }
  }

  @items.retain((_, item) => not accidents.has(item.accident))
  if edit @before_drop is some(kept) {
    kept.items.retain((_, item) => not accidents.has(item.accident))
  }
}
