// A drawn table for assistants to work on. Each row carries what the copy should show for it, so no
// test has to work out which row is which.
import random { Rng }
import ./samples {
  code, colour, column_sorted, dragged, fabric, price, sheet_of, shifted, zeros_stripped,
}
import ./sheet { Sheet }

pub type Seed = u32

// An old product gets its own cells back, a new one stays as saved, and a spill is left out.
// A product holds what was typed for it.
pub type Kind = old_product(List<Text>) | new_product(List<Text>) | spill

pub data Row { cells: List<Text>, kind: Kind, last_saved: List<Text> = [] }

// `serial` counts the products so far, so that each has a code, a name and a price of its own. A
// new product that shared most cells with a deleted one couldn't be told from an edit of it.
pub data Desk { rng: Rng, headings: List<Text>, rows: List<Row> = [], serial: Int = 0 }

pub const colours = ["white", "red", "blue", "grey", "green"]

// The table has three to five columns, and may be kept in the order of one of them.
pub fn Desk.new(seed: Seed) -> Desk {
  var rng = random.new(seed)
  width = rng.between(3, 5)
  headings = copy sheet_of("code,fabric,colour,price,metres").rows[0][..width]
  var desk = Desk { rng, headings }
  for _ in 0..desk.rng.between(30, 60) {
    cells = desk.next_product()
    desk.rows.push(Row { cells, kind: :old_product(cells), last_saved: cells })
  }

  if desk.rng.chance(0.5) {
    column = desk.any_column()
    desk.rows.sort_by(row => row.cells[column])
  }

  desk
}

pub fn Desk.next_product(edit self) -> List<Text> {
  @serial += 1
  cells: List<Text> = [
    (@serial * 379 % 1999).zero_pad(5),
    "cloth {@serial * 53 % 997}",
    copy colours[@rng.below(colours.size)],
    "{10 + @serial * 37 % 89}.{@rng.between(1, 9)}5",
    "{@rng.between(10, 40)}",
  ]

  if @headings.last() == "note" { return cells[..@headings.size - 1] + [Text()] }
  copy cells[..@headings.size]
}

pub fn Desk.any_column(edit self) -> Size { @rng.below(@headings.size) }

// In a column of few values, a slip may change too few cells to tell from edits.
pub fn Desk.varied_column(edit self) -> Size {
  [code, fabric, price][@rng.below(if @headings.has("price") { 3 } else { 2 })]
}

// Much of the work is done at the ends of the table and near `focus`, where it can meet the slip.
pub fn Desk.any_position(edit self, focus: Int, end: Int) -> Size {
  match @rng.below(5) {
    0 => end - @rng.below(3)
    1 => @rng.below(2)
    2 => focus + @rng.below(3)
    else => @rng.between(0, end)
  }
}

pub fn Desk.add_and_delete(edit self, focus: Int) {
  for _ in 0..@rng.below(4) {
    if @rng.chance(0.5) {
      cells = @next_product()
      at = @any_position(focus, @rows.size)
      @rows.insert(at, Row { cells, kind: :new_product(cells) })
    } else {
      at = @any_position(focus, @rows.size - 1)
      if @rows[at].kind is :old_product(_) { _ = @rows.remove(at) }
    }
  }
}

pub fn Desk.sheet(self) -> Sheet { Sheet { rows: [@headings] + @rows.map(row => row.cells) } }

// `damaged` is this table after a slip, which may have pushed cells into new rows.
pub fn Desk.suffer(edit self, damaged: Sheet) {
  @rows.grow_to(damaged.rows.size - 1, Row { cells: [], kind: :spill })
  for at, cells in damaged.rows[1..] { @rows[at].cells = cells }
}

// What the repaired copy should hold.
pub fn Desk.meant(self) -> List<List<Text>> {
  var wanted: List<List<Text>> = [@headings]
  for row in @rows {
    match row.kind {
      :old_product(cells) => wanted.push(cells)
      :new_product(_) => wanted.push(row.cells)
      :spill => {}
    }
  }

  wanted
}

// Types a value that no cell has had, in a product near `focus` or anywhere.
pub fn Desk.retype(edit self, focus: Int, column: Size) {
  anywhere = @rng.below(@rows.size)
  at = if @rng.chance(0.6) { min(focus + @rng.below(8), @rows.size - 1) } else { anywhere }
  @serial += 1
  text = match column {
    samples.fabric | samples.colour => "{@headings[column]} {@serial}"
    else => "{2000 + @serial}"
  }

  edit row = @rows[at]
  match edit row.kind {
    :old_product(own) | :new_product(own) => own[column] = text
    :spill => return
  }

  row.cells[column] = text
}

// Types a product into a row that cells have spilled into, if there is one. It may lack some cells.
pub fn Desk.type_into_spill(edit self) {
  (cells, count) = (@next_product(), @rng.between(1, @headings.size))
  edit row = @rows.first_where(row => row.kind is :spill) else return
  blanks = List.filled_by(cells.size, at => at).filter(at => row.cells[at].is_empty())
  for column in blanks.first_items(count) { row.cells[column] = cells[column] }
  row.kind = :new_product(row.cells)
}

// Edits, adds and deletes a few products, mostly in this column and just below `focus`.
pub fn Desk.work(edit self, focus: Int, column: Size) {
  for _ in 0..@rng.below(3) {
    @retype(focus, if @rng.chance(0.5) { column } else { @any_column() })
  }

  @add_and_delete(focus + @rng.below(6))
}

pub fn agreement(cells: [Text], others: [Text]) -> Int {
  List
    .filled_by(min(cells.size, others.size), at => cells[at] == others[at])
    .count(is_same => is_same)
}

// Whether no save could show which product some row is. It may have kept neither a code of its own
// nor half of its cells, or look as much like another that has since been changed or deleted.
pub fn Desk.has_stranger(self, before: Sheet) -> Bool {
  var gone = copy before.rows[1..]
  for row in @rows {
    if row.cells == row.last_saved and gone.find(row.cells) is some(at) { _ = gone.remove(at) }
  }

  @rows.any(row => {
    if row.kind is not :old_product(_) { return false }
    kept = agreement(row.cells, row.last_saved)
    has_code = row.cells[code] == row.last_saved[code]
      and before.rows.count(cells => cells.get(code) == row.cells[code]) == 1
    lookalikes = gone.count(cells => agreement(row.cells, cells) >= kept)
    not has_code and (2 * kept < row.cells.size or lookalikes > Int(row.cells != row.last_saved))
  })
}

// Saves the table. From then on a new product is an old one, whose cells are those that were saved.
pub fn Desk.save(edit self) -> Sheet {
  for edit row in @rows {
    if row.kind is :new_product(_) { row.kind = :old_product(row.cells) }
    row.last_saved = row.cells
  }

  @sheet()
}

pub type Mishap = sort | shift | drag | strip

pub fn Desk.slip(edit self, mishap: Mishap, column: Size, top: Size) {
  (sheet, bottom) = (@sheet(), top + @rng.between(6, 9))
  match mishap {
    :sort => @suffer(column_sorted(sheet, column, @rng.chance(0.5)))
    :shift => @suffer(shifted(sheet, [column], top, [1, 1, 2, 3, -1, -2][@rng.below(6)]))
    :strip => @suffer(zeros_stripped(sheet))
    :drag => {
      (from, to) = if @rng.chance(0.5) { (top, bottom) } else { (bottom, top) }

      // Clearing cells is an edit, and so is changing only a few in a run of one value.
      value = sheet.cell(from, column)
      if value != "" and sheet.rows.count(cells => cells.get(column) == value) == 1 {
        @suffer(dragged(sheet, column, from, to))
      }
    }
  }
}
