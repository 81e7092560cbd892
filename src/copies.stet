// Follows a product whose row has been copied. No save shows which of two identical rows is the
// original, so one stands for the product until their codes differ. Then it's the one that kept it.
import ./detect
import ./lists { indexes, positions }
import ./loss { Losses, once_held }
import ./pairing { Family, Members, Pairing }
import ./sheet { Place, Sheet }
import ./values

type Code = List<Str>

// The last save, with its damaged cells and its copied rows.
pub data Past { sheet: read Sheet, losses: read Map<Place, Losses>, families: [Family] }

// The rows that are copies, and don't stand for their product.
fn Past.copies(self) -> Set<Size> { Set.of(@families.flat_map(family => family.rows[1..])) }

// The last save and a new one. `blamed` has the cells that the new one's accidents have changed.
data CopySearch {
  past: Past,
  after: read Sheet,
  pairing: Pairing,
  code_columns: List<Size>,
  blamed: Set<Place> = Set(),
}

fn CopySearch.new(past: Past, after: Sheet, take pairing: Pairing) -> CopySearch {
  CopySearch { past, after, code_columns: code_columns(past, pairing), pairing }
}

// A product's code is its first cell, or as many as it takes to tell most products apart.
fn code_columns(past: Past, pairing: Pairing) -> List<Size> {
  before = past.sheet
  copied = past.copies()
  products = indexes(before.rows.size).filter(row => {
    not copied.has(row) and 2 * before.filled_cells(row) > pairing.product_columns.size
  })

  var columns = List<Size>(), groups = products.map(_ => 0)
  for column in pairing.product_columns {
    old_column = pairing.columns[column] else continue
    columns.push(column)
    var seen = Map<(Int, Str), Int>()
    for at, row in products {
      place = Place { row, column: old_column }
      text = if past.losses.get(place) is some(losses) {
        losses[0].value[..]
      } else {
        before.at(place)
      }

      unused = seen.size
      groups[at] = seen.get_or_insert((groups[at], text), unused)
    }

    if 5 * seen.size >= 4 * products.size { break }
  }

  columns
}

fn CopySearch.old_place(self, from: Size, column: Size) -> Place? {
  Place { row: from, column: try @pairing.columns[column] }
}

fn CopySearch.old_text(self, from: Size, column: Size) -> Str {
  if @old_place(from, column) is some(place) { @past.sheet.at(place) } else { "" }
}

fn CopySearch.old_code(self, from: Size) -> Code {
  @code_columns.map(column => values.loose(@old_text(from, column)))
}

fn CopySearch.code(self, row: Size) -> Code {
  @code_columns.map(column => values.loose(@after.cell(row, column)))
}

// Whether a row has what old row `from` had in this column, now or before an accident.
fn CopySearch.has_kept(self, from: Size, row: Size, column: Size) -> Bool {
  (place, text) = (@old_place(from, column) else return true, @after.cell(row, column))
  values.shows_same(values.loose(@past.sheet.at(place)), values.loose(text))
    or (@past.losses.get(place) is some(losses) and once_held(losses, text))
}

fn CopySearch.has_kept_all(self, from: Size, row: Size, columns: [Size]) -> Bool {
  columns.all(column => @has_kept(from, row, column) or @blamed.has(Place { row, column }))
}

// Whether a row has at least half of the cells that it or `other` has filled in.
fn CopySearch.is_like(self, row: Size, other: fn(Size) -> Text) -> Bool {
  filled =
    @pairing.product_columns.filter(column => @after.cell(row, column) != "" or other(column) != "")
  2 * filled.count(column => @after.cell(row, column) == other(column)) >= filled.size
}

// Corrects a pairing, so that each product's past goes to a row that has kept its code.
pub fn follow(past: Past, after: Sheet, take pairing: Pairing) -> Pairing {
  if past.families.is_empty() and not pairing.rows.has(none) { return pairing }
  var search = CopySearch.new(past, after, pairing)
  (claimants, new_rows) = (search.claimants(), positions(pairing.rows))
  doubtful = claimants.keys() + past.families.flat_map(family => family.rows)

  // A code that an accident has changed isn't a new one.
  if doubtful.any(from => new_rows.get(from) is some(row) and not search.keeps_code(from, row)) {
    findings = detect.accidents(past.sheet, after, pairing, Set())
    search.blamed = Set.of(findings.flat_map(finding => finding.places()))
  }

  // A row may be copied, and one of the two given a new code, in the same save.
  copied = Set.of(past.families.flat_map(family => family.rows))
  for from, claimant in claimants {
    if new_rows.get(from) is some(row) {
      if search.keeps_code(from, row) { continue }
      pairing.rows[row] = none
    } else if not copied.has(from) {
      continue
    }

    pairing.rows[claimant] = from
  }

  found = positions(pairing.rows)
  for family in past.families { search.hand_on(family, found, edit pairing) }
  pairing
}

fn CopySearch.keeps_code(self, from: Size, row: Size) -> Bool {
  @has_kept_all(from, row, @code_columns)
}

// For each old product, a row that seems new but has its code and is like it.
fn CopySearch.claimants(self) -> Map<Size, Size> {
  copied = @past.copies()
  owners = indexes(@past.sheet.rows.size)
    .filter(from => not copied.has(from))
    .group_by(from => @old_code(from))
  var claimants = Map<Size, Size>()
  for row, origin in @pairing.rows {
    if origin is not none or not @after.has_any(row, @code_columns) { continue }
    some([from]) = owners.get(@code(row)) else continue

    // A row that has lost its name may only hold cells that slid there.
    is_named = @pairing.name_columns.all(column => @after.cell(row, column) != "")
    if is_named and @is_like(row, column => @old_text(from, column)) { claimants[from] = row }
  }

  claimants
}

// Gives the product's past to one of the rows that keep its code. That's the one that has changed
// least, so that typing over a copy's cells doesn't end the repair.
fn CopySearch.hand_on(self, family: Family, new_rows: Map<Size, Size>, edit pairing: Pairing) {
  holder = family.rows[0]
  left = family.rows.filter(from => new_rows.has(from))
  needed = @code_columns + if new_rows.has(holder) { [] } else { @pairing.name_columns }
  are_alike = left.size > 1 and left.all(from => @code(new_rows[from]) == @code(new_rows[left[0]]))
  keepers = left.filter(
    from => (are_alike and left[0] == holder) or @has_kept_all(from, new_rows[from], needed)
  )
  damaged = @pairing.product_columns.filter(column => {
    @old_place(holder, column) is some(place) and shares_damage(family, @past.losses, place)
  })

  heir = keepers.max_by(from => {
    row = new_rows[from]
    kept = damaged.count(column => @has_kept_all(holder, row, [column]))
    (kept, @has_kept_all(holder, row, @pairing.product_columns), from == holder)
  }) else {
    // No row has the code any more, so the product has gone.
    if new_rows.get(holder) is some(row) { pairing.rows[row] = none }
    return
  }

  others = left.filter(
    from => from != heir and (keepers.has(from) or @code(new_rows[from]) == @code(new_rows[heir]))
  )
  if Members.of(([heir] + others).map(from => new_rows[from])) is some(members) {
    pairing.families.push(Family { ..family, rows: members })
  }

  if heir == holder { return }

  // Each row keeps the cells that only a later accident has damaged.
  for column in @pairing.columns.filter_map(origin => origin) {
    (ours, theirs) = (Place { row: holder, column }, Place { row: heir, column })
    is_later = @past.losses.has(ours) or @past.losses.has(theirs)
    if is_later and not shares_damage(family, @past.losses, ours) { continue }
    pairing.trades[ours] = theirs
    pairing.trades[theirs] = ours
  }
}

// Whether a cell of a family's first row was damaged before it was copied.
fn shares_damage(family: Family, blamed: Map<Place, Losses>, place: Place) -> Bool {
  blamed.get(place) is some(losses) and losses[0].accident <= family.alarms
}

// The families of the new save, including any rows that it has copied. `losses` and `alarms` are
// those of its own repair.
pub fn families(
  past: Past,
  after: Sheet,
  pairing: Pairing,
  losses: Map<Place, Losses>,
  alarms: Int,
) -> List<Family> {
  damaged = losses.keys().group_by(place => place.row)

  // Rows that have only been damaged since the copy each have a past of their own.
  var found = pairing.families.filter(family => {
    not family.rows.any(row => damaged.has(row))
      or damaged.get(family.rows[0])?.any(place => shares_damage(family, losses, place)) == true
  })

  var owners = Map<Size, Size>()
  for at, family in found {
    for row in family.rows { owners[row] = at }
  }

  search = CopySearch.new(past, after, pairing)
  for (original, row) in search.pasted(row => not damaged.has(row) and not owners.has(row)) {
    if owners.get(original) is some(at) {
      found[at].rows.push(row)
    } else {
      owners[original] = found.size
      found.push(Family { rows: [original, row], alarms })
    }
  }

  found
}

// The rows that have just got another's code and are like it, each after that other.
fn CopySearch.pasted(self, is_free: fn(Size) -> Bool) -> List<(Size, Size)> {
  var arrived = List<Size>(), stayed = List<Size>()
  for row, origin in @pairing.rows {
    if not @after.has_any(row, @pairing.product_columns) { continue }
    if is_free(row) and not (origin is some(from) and @keeps_code(from, row)) {
      arrived.push(row)
    } else if origin is not none {
      stayed.push(row)
    }
  }

  if arrived.is_empty() { return [] }
  by_cells = Map.of(stayed, row => (@cells(row), row))
  coded = stayed.filter(row => @after.has_any(row, @code_columns))
  by_code = Map.of(coded, row => (@code(row), row))
  arrived.filter_map(row => {
    original = try (by_cells.get(@cells(row)) else by_code.get(@code(row)))
    if @is_like(row, column => @after.cell(original, column)) { (original, row) } else { none }
  })
}

fn CopySearch.cells(self, row: Size) -> List<Str> {
  @pairing.product_columns.map(column => @after.cell(row, column))
}
