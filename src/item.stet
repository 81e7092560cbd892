// One cell on the checklist, and what a save does to its item.
import ./changes { Change, Step }
import ./figures { Figure }
import ./loss { Loss }
import ./sheet { Place }
import ./values

// Why a cell is listed.
pub type Reason =
  | edited(had: Text, figure: Figure?)  // It was damaged, and had this before the accident.
  | doubted(was: Text, now: Text)       // It changed along with the accident, but didn't fit it.
  | new_product(now: Text)              // Its product was added along with the accident.
  | kept(now: Text)                     // The accident left this where a product was then typed.

// The place is that of the latest save. `overwritten` has the losses that the repair forgot when
// the cell was edited, so that undoing one of those accidents isn't taken for another edit.
pub data Item { place: Place, accident: Int, reason: Reason, overwritten: List<Loss> = [] }

// Whether something other than an accident has changed the cell, in a way that can close its item.
pub spec fn Item.may_close(self, step: Step, place: Place) -> Bool {
  text = step.after.at(place)
  not values.shows_same(step.before.at(@place), text)
    and not step.now.losses.has(place)
    and (text == "" or @is_settled_by(text) or @reason is not :edited(_, _))
}

// Whether this says what `earlier` did, apart from the figure.
pub spec fn Item.continues(self, earlier: Item) -> Bool {
  @accident == earlier.accident
    and if earlier.reason is :edited(had, _) {
      @reason is :edited(still, _) and still == had
    } else {
      @reason == earlier.reason
    }
}

pub spec fn Item.is_settled_at(self, step: Step, place: Place) -> Bool {
  step.destination(@place) == place and @is_settled_by(step.after.at(place))
}

pub fn carried(items: Map<Int, Item>, step: Step) -> Map<Int, Item> {
  claim every number, _ in result { items.has(number) }
  claim every number, item in items {
    if step.destination(item.place) is some(place) and not item.may_close(step, place) {
      result.get(number) is some(next) and next.place == place and next.continues(item)
    }
  }

  var kept = Map<Int, Item>()
  for number, item in items {
    place = step.destination(item.place) else continue
    if item.following(step, place) is some(next) { kept[number] = next }
  }

  kept
}

// Returns none if the save closes the item. Its cell is now at `place`.
fn Item.following(self, step: Step, place: Place) -> Item? {
  claim if result is some(next) {
    next.place == place and next.continues(self)
  } else {
    @may_close(step, place)
  }

  moved = Item { ..self, place }
  match @change(step, place) {
    :unchanged | :damaged => moved
    :put_right => if @is_settled_by(step.after.at(place)) { none } else { moved }
    :cleared => none
    :edited => if @is_settled_by(step.after.at(place)) { none } else { @edited(step, place) }
  }
}

pub fn Item.change(self, step: Step, place: Place) -> Change {
  change = step.change(@place, place)
  is_undone = change is :cleared | :edited and @overwritten.any(loss => {
    values.shows_same(loss.value, step.after.at(place)) and step.ends_accident(loss.accident)
  })

  if is_undone { :put_right } else { change }
}

// Whether this is the figure, or what the cell had before the accident.
fn Item.is_settled_by(self, text: Str) -> Bool {
  match @reason {
    :edited(had, figure) => values.shows_same(had, text) or figure?.is_shown_by(text) == true
    :doubted(was, _) => values.shows_same(was, text)
    :new_product(_) | :kept(_) => false
  }
}

pub fn settled_cells(items: Map<Int, Item>, step: Step) -> Set<Place> {
  claim every place in result {
    any _, item in items { item.is_settled_at(step, place) }
  }

  var settled = Set<Place>()
  for _, item in items {
    place = step.destination(item.place) else continue
    if item.is_settled_by(step.after.at(place)) { settled.add(place) }
  }

  settled
}

// An explanation's item is closed by any edit.
fn Item.edited(self, step: Step, place: Place) -> Item? {
  :edited(had, figure) = @reason else return none
  var overwritten = copy @overwritten
  if step.was.losses.get(@place) is some(losses) { overwritten.extend(losses) }
  reason: Reason = :edited(had, figure?.after_edit(step.before.at(@place), step.after.at(place)))
  Item { place, accident: @accident, reason, overwritten }
}
