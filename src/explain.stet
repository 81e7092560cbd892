// Puts accidents, their repair, the checklist and the log into plain words.
import printf
import zone { Zone }
import ./accident { Accident, Doubt, NewCell }
import ./checklist { Checklist }
import ./events { Events }
import ./item { Item }
import ./line_numbers
import ./repair { Repair }
import ./sheet { Place, Sheet }

// Describes the open accidents that aren't among those `told`, with up to `max_cells` of the cells
// of each, or else all.
pub fn accidents(
  repair: Repair,
  latest: Sheet,
  local: Zone,
  told: [Accident],
  max_cells: Size?,
) -> Text {
  corrections = repair.corrections(latest)
  repaired = latest.with_cells(corrections)
  numbering = line_numbers.find(latest)
  var text = ""
  for accident in repair.accidents {
    if told.any(other => other.is_same(accident)) { continue }
    places = corrections.keys()
      .filter(place => repair.losses[place].any(loss => loss.accident == accident.number))
      .sorted_by(place => place.row)

    text.add("Accident {accident.number}, seen {moment(accident.seen, local)}\n")
    text.add("  {what_happened(accident)}\n")
    text.add("  The repair changes {places.size.with_noun("cell", "cells")}:\n")
    add_list(edit text, places, max_cells, place => correction(place, latest, repaired, numbering))
    if not accident.doubts.is_empty() {
      text.add("  These also changed in that save, and were left alone. Please check them:\n")
      add_list(edit text, accident.doubts, max_cells, doubt => doubtful(doubt, accident.column))
    }

    if not accident.new_cells.is_empty() {
      text.add("  These products were new in that save, and were left alone. Please check them:\n")
      add_list(edit text, accident.new_cells, max_cells, cell => new_cell(cell, accident.column))
    }

    if not accident.taken_out.is_empty() {
      text.add(
        "  The repair takes these values out of the column. They may be the new products':\n"
      )
      add_list(edit text, accident.taken_out, max_cells, value => shown(value))
    }

    if not accident.kept_cells.is_empty() {
      text.add("  These products were typed beside values that it left there. Please check them:\n")
      add_list(edit text, accident.kept_cells, max_cells, cell => {
        "{labeled(cell.place, cell.label)} has {shown(cell.now)}"
      })
    }

    if not accident.gone.is_empty() {
      text.add("  These products went in that save, and count as deleted:\n")
      add_list(edit text, accident.gone, max_cells, name => printable(name))
    }

    text.add("\n")
  }

  text
}

pub fn advice(table_name: Str, copy_name: Str) -> Text {
  """
    {copy_name} is a repaired copy that has every later edit.
    If it's right, copy it over {table_name}.
    If a change was meant, run `sheet-alarm dismiss` with the table and the accident's number.

    """
}

// A line for each item, by number.
pub fn items(list: Checklist, repair: Repair, latest: Sheet) -> List<Text> {
  if list.items.is_empty() { return [] }
  repaired = latest.with_cells(repair.corrections(latest))
  numbering = line_numbers.find(latest)
  var lines = List<Text>(), first_items = Map<Int, Int>()
  for number in list.items.keys().sorted() {
    item = list.items[number]
    cell = labeled(item.place, repaired.label(item.place, numbering))
    var line = "{number}. {cell} has {shown(latest.at(item.place))}. {why_listed(item)}"
    if item.reason is :new_product(_) and list.taken_out.get(item.accident) is some(values) {
      first = first_items.get_or_insert(item.accident, number)
      line.add(taken_out(values, listed_in: if first == number { none } else { first }))
    }

    lines.push(line)
  }

  lines
}

// With thousands of new products, every line can't list a value for each of them.
const max_values_repeated = 100

fn taken_out(values: [Text], listed_in: Int? = none) -> Text {
  if values.is_empty() { return "" }
  start = " Its own value may be one that the repair takes out of the column"
  if values.size > max_values_repeated and listed_in is some(number) {
    return "{start}, as listed in item {number}."
  }

  "{start}: {values.map(value => shown(value)).join(", ")}."
}

fn why_listed(item: Item) -> Text {
  accident = "accident {item.accident}"
  match item.reason {
    :edited(had, none) => "It had {shown(had)} before {accident}."
    :edited(had, some(figure)) =>
      "It had {shown(had)} before {accident}. The edits since would make that {figure}."
    :doubted(was, now) => "It was {shown(was)}, and became {shown(now)} along with {accident}."
    :new_product(now) => "The product was added along with {accident}, and had {shown(now)} here."
    :kept(now) => "The product was typed beside {shown(now)}, which {accident} had left here."
  }
}

// A line for each event, by its accident's number.
pub fn log_lines(events: Events, table_name: Str, at: Moment, local: Zone) -> Text {
  start = "{local.to_local(at).date} {time_of_day(at, local)} {printable(table_name)}: accident"
  var text = ""
  for number in events.keys().sorted() {
    text.add(match events[number] {
      :opened(column, heading) => "{start} {number} opened in {named_column(column, heading)}.\n"
      :ended => "{start} {number} ended.\n"
      :dismissed => "{start} {number} dismissed.\n"
    })
  }

  text
}

fn add_list<T>(edit text: Text, items: [T], limit: Size?, line: fn(T) -> Text) {
  max_items = limit else items.size
  for item in items.first_items(max_items) { text.add("    {line(item)}\n") }
  if items.size > max_items {
    text.add("    and {(items.size - max_items).with_commas()} more\n")
  }
}

fn what_happened(accident: Accident) -> Text {
  column = named_column(accident.column, accident.heading)
  rows = if accident.first_row == accident.last_row {
    "row {accident.first_row + 1}"
  } else {
    "rows {accident.first_row + 1} to {accident.last_row + 1}"
  }

  misplaced = "which left values beside the wrong products in {rows}"
  match accident.slip {
    :sorted => "It looks as if {column} was sorted without the rest of its rows, {misplaced}."
    :carried => "It looks as if {column} was caught up in a sort of only some columns, {misplaced}."
    :scrambled => "It looks as if {column} was reordered without the rest of its rows, {misplaced}."
    :left_behind => "It looks as if the rows were sorted without {column}, {misplaced}."
    :shifted(distance) => {
      (cause, way) = if distance > 0 { ("inserted", "down") } else { ("deleted", "up") }
      "It looks as if cells were {cause} in {column} alone, so that those in {rows} slid {way} by "
        + "{distance.abs().with_noun("row", "rows")}."
    }
    :names_shifted(is_down) => {
      way = if is_down { "down" } else { "up" }
      "It looks as if the codes and names were shifted {way} without {column}, {misplaced}."
    }
    :dragged(value) => "It looks as if {shown(value)} was dragged over {rows} of {column}."
    :zeros_lost =>
      "It looks as if the codes in {column} were read as numbers, and lost their leading zeros."
    :digits_lost =>
      "It looks as if the codes in {column} were read as numbers, and lost their last digits."
  }
}

fn named_column(column: Size, heading: Str) -> Text {
  name = "column {column_letters(column)}"
  if heading.is_empty() { name } else { "{name} ({printable(heading)})" }
}

fn correction(place: Place, latest: Sheet, repaired: Sheet, numbering: [Size]) -> Text {
  cell = labeled(place, repaired.label(place, numbering))
  "{cell}: {shown(latest.at(place))} goes back to {shown(repaired.at(place))}"
}

fn new_cell(cell: NewCell, column: Size) -> Text {
  "{labeled(Place { row: cell.row, column }, cell.label)} has {shown(cell.now)}"
}

fn labeled(place: Place, label: Str) -> Text {
  if label.is_empty() { address(place) } else { "{address(place)} ({printable(label)})" }
}

fn doubtful(doubt: Doubt, column: Size) -> Text {
  cell = labeled(Place { row: doubt.row, column }, doubt.label)
  "{cell} was {shown(doubt.was)}, and became {shown(doubt.now)}"
}

fn shown(value: Str) -> Text {
  if value.is_empty() { "a blank" } else { "\"{printable(value)}\"" }
}

// A cell mustn't be able to break a line or send commands to a terminal.
fn printable(text: Str) -> Text { printf.replace_control_chars(text) }

fn address(place: Place) -> Text { "{column_letters(place.column)}{place.row + 1}" }

fn column_letters(column: Int) -> Text {
  letter = Char(u8(Int('A') + column % 26))
  if column < 26 { "{letter}" } else { "{column_letters(column / 26 - 1)}{letter}" }
}

fn moment(at: Moment, local: Zone) -> Text {
  "{local.to_local(at).date} at {time_of_day(at, local)}"
}

fn time_of_day(at: Moment, local: Zone) -> Text {
  time = local.to_local(at).time
  "{time.hour.zero_pad(2)}:{time.minute.zero_pad(2)}"
}
