// Keeps the cells that a person has to check, for longer than the alarm lasts. It reads the repair,
// and has no way to change it.
import bytes { Bytes }
import ./changes { Change, Step }
import ./figures { Figure }
import ./formats
import ./repair { Loss }
import ./sheet { Place }

// Why a cell is listed.
pub type Reason =
  | edited(had: Text, figure: Figure?)  // It was damaged, and had this before the accident.

// The place is that of the latest save. `overwritten` has the losses that the repair forgot when
// the cell was edited, so that undoing one of those accidents isn't taken for another edit.
pub data Item { place: Place, accident: Int, reason: Reason, overwritten: List<Loss> = [] }

// The open items, by number. `opened` counts every item so far, so that a number is never used
// twice.
pub type Checklist { pub readonly items: Map<Int, Item> = Map(), pub readonly opened: Int = 0 }

pub Checklist is Bytes

pub fn Checklist.new() -> Checklist { Checklist {} }

// Takes in a new save. This checklist is for `step.before`, and the result is for `step.after`.
pub fn Checklist.following(self, step: Step) -> Checklist {
  var next = Checklist { ..self, items: carried(@items, step) }

  // Typing the figure into a cell that's been damaged again leaves nothing to check.
  settled = Set.of(@items.filter_map((_, item) => item.settled_place(step)))
  next.open(edits_on_damage(step).filter(item => not settled.has(item.place)))
  next
}

fn carried(items: Map<Int, Item>, step: Step) -> Map<Int, Item> {
  var kept = Map<Int, Item>()
  for number, item in items {
    place = step.destination(item.place) else continue
    if item.following(step, place) is some(next) { kept[number] = next }
  }

  kept
}

// Returns none if the save closes the item. Its cell is now at `place`.
fn Item.following(self, step: Step, place: Place) -> Item? {
  moved = Item { ..self, place }
  match @change(step, place) {
    :unchanged | :damaged => moved
    :put_right => if @is_settled_by(step.after.at(place)) { none } else { moved }
    :cleared => none
    :edited => if @is_settled_by(step.after.at(place)) { none } else { @edited(step, place) }
  }
}

fn Item.change(self, step: Step, place: Place) -> Change {
  change = step.change(@place, place)
  is_undone = change is :cleared | :edited and @overwritten.any(loss => {
    formats.shows_same(loss.value, step.after.at(place)) and step.ends_accident(loss.accident)
  })

  if is_undone { :put_right } else { change }
}

// Whether this is the figure, or what the cell had before the accident.
fn Item.is_settled_by(self, text: Str) -> Bool {
  match @reason {
    :edited(had, figure) => formats.shows_same(had, text) or figure?.is_shown_by(text) == true
  }
}

fn Item.settled_place(self, step: Step) -> Place? {
  place = try step.destination(@place)
  if @is_settled_by(step.after.at(place)) { place } else { none }
}

fn Item.edited(self, step: Step, place: Place) -> Item? {
  :edited(had, figure) = @reason
  var overwritten = copy @overwritten
  if step.was.losses.get(@place) is some(losses) { overwritten.extend(losses) }
  reason: Reason = :edited(had, figure?.after_edit(step.before.at(@place), step.after.at(place)))
  Item { place, accident: @accident, reason, overwritten }
}

fn edits_on_damage(step: Step) -> List<Item> {
  var found = List<Item>()
  for origin, losses in step.was.losses {
    place = step.destination(origin) else continue
    if not step.is_edit_on_damage(origin, place) { continue }
    Loss { accident, value: had, .. } = losses[0]
    figure = figures.of(had)?.after_edit(step.before.at(origin), step.after.at(place))
    found.push(Item { place, accident, reason: :edited(had, figure), overwritten: losses })
  }

  found
}

// Numbers these by row and then column. A cell that has an item already keeps that one.
fn Checklist.open(edit self, found: [Item]) {
  var listed = Set.of(@items.map((_, item) => item.place))
  for item in found.sorted_by(item => (item.place.row, item.place.column)) {
    if listed.has(item.place) { continue }
    listed.add(item.place)
    @opened += 1
    @items[@opened] = item
  }
}

// What a person may name to be ticked.
pub type Choice = all | item(number: Int)

pub Choice is Shown, FromText {
  misfit = "must be an item's number, or all"

  fn text(self) -> Text {
    match self {
      :all => "all"
      :item(number) => "{number}"
    }
  }

  fn read(text: Str) -> Choice? {
    if text == "all" { :all } else { :item(try text.to_int()) }
  }
}

pub data NoSuchItem { number: Int }

pub NoSuchItem is Shown {
  fn text(self) -> Text { "item {@number} isn't open, so none was ticked" }
}

pub fn Checklist.tick(edit self, choices: [Choice]) {
  var ticked = Set<Int>()
  for choice in choices {
    match choice {
      :all => ticked.extend(@items.keys())
      :item(number) => if @items.has(number) {
        ticked.add(number)
      } else {
        fail NoSuchItem { number }
      }
    }
  }

  @items.retain((number, _) => not ticked.has(number))
}

// Closes the items of these accidents.
pub fn Checklist.dismiss(edit self, accidents: [Int]) {
  @items.retain((_, item) => not accidents.has(item.accident))
}
