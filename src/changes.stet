// Tells what one save did to each cell, by the repairs from before and after it.
import ./lists { positions }
import ./pairing { Pairing }
import ./repair { Repair }
import ./sheet { Place, Sheet }
import ./values

// The way from one save to a later one. `was` is the repair for `before`, and `now` for `after`.
pub data Step {
  before: read Sheet,
  after: read Sheet,
  pairing: read Pairing,
  was: read Repair,
  now: read Repair,
  new_rows: Map<Size, Size>,
  new_columns: Map<Size, Size>,
}

pub fn Step.new(before: Sheet, after: Sheet, pairing: Pairing, was: Repair, now: Repair) -> Step {
  // A cell is followed to a place that came from it, and is only deleted if there's none.
  claim every origin: Place {
    if result.destination(origin) is some(place) {
      pairing.predecessor(place) == origin
    } else {
      every place: Place { pairing.predecessor(place) != origin }
    }
  }

  (new_rows, new_columns) = (positions(pairing.rows), positions(pairing.columns))
  Step { before, after, pairing, was, now, new_rows, new_columns }
}

// Where a cell has gone, or none if its row or its column was deleted.
pub fn Step.destination(self, origin: Place) -> Place? {
  Place { row, column } = @pairing.traded(origin)
  Place { row: try @new_rows.get(row), column: try @new_columns.get(column) }
}

pub type Change =
  | unchanged  // It may be in a new format.
  | damaged    // An accident left this value, perhaps before a later one that's been undone.
  | put_right  // It was damaged, and has its own value again.
  | cleared
  | edited

// What happened to the cell that went from `origin` to `place`.
pub fn Step.change(self, origin: Place, place: Place) -> Change {
  text = @after.at(place)
  if values.shows_same(@before.at(origin), text) { return :unchanged }
  if @now.losses.has(place) { return :damaged }
  if @was.losses.get(origin) is some(losses) and values.shows_same(losses[0].value, text) {
    return :put_right
  }

  if text.is_empty() { :cleared } else { :edited }
}

// A blamed cell may have had its own value all the same, as when a second accident brought it back.
pub fn Step.is_edit_on_damage(self, origin: Place, place: Place) -> Bool {
  losses = @was.losses.get(origin) else return false
  @change(origin, place) is :edited
    and not values.shows_same(losses[0].value, @before.at(origin))
    and not @was.is_new_product(@before, @after, @pairing, @now.losses, place.row)
}

pub fn Step.ends_accident(self, number: Int) -> Bool {
  @was.accidents.any(accident => accident.number == number)
    and not @now.accidents.any(accident => accident.number == number)
}

// Whether the earlier save lacked this cell, or had it blank.
pub fn Step.was_missing(self, place: Place) -> Bool {
  origin = @pairing.predecessor(place) else return true
  @before.at(origin).is_empty()
}

// Whether the earlier save had this cell as it is now, and didn't blame it on an accident.
pub fn Step.was_own_value(self, place: Place) -> Bool {
  origin = @pairing.predecessor(place) else return false
  not @was.losses.has(origin) and @change(origin, place) is :unchanged
}

// Whether a row has the code or the name that it had, or still has neither.
pub fn Step.keeps_name(self, row: Size) -> Bool {
  names = @pairing.name_columns.filter_map(column => {
    place = Place { row, column }
    (@before.at(try @pairing.predecessor(place)), @after.at(place))
  })

  names.all(((was, now)) => was == now)
    or names.any(((was, now)) => was != "" and values.loose(was) == values.loose(now))
}

pub fn Step.columns_with_same_heading(self) -> List<Size> {
  (old_row, new_row) = (@before.heading_row(), @after.heading_row())
  @new_columns.filter_map((origin, column) => {
    if @before.cell(old_row, origin) == @after.cell(new_row, column) { column } else { none }
  })
}
