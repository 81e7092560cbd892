// Chooses among the ways to pair two saves' rows, by which tells the simplest story.
import ./by_names
import ./detect
import ./evidence { Cell, Finding }
import ./formulas
import ./pairing { Pairing }
import ./rows { Pairings }
import ./sheet { Place, Sheet }

// Moving three notes changes this many cells.
const few_cells = 6

pub fn likeliest(before: Sheet, after: Sheet, numbering: [Size]) -> Pairing {
  // A column that's worked out from others tells no more of its row than they do, and would make
  // a slip of one of them look like two.
  worked_out = formulas.columns(before, after).filter(column => not numbering.has(column))
  first = simplest(before, after, rows.pair(before, after, numbering, set_aside: worked_out))
  best =
    by_shifted_names(before, after, first) else by_sorted_names(before, after, first) else first
  best.with_nothing_set_aside()
}

// People's later work goes by a product's code and name. So if both were shifted, it's the other
// columns that are beside the wrong ones, and however many those are, it was one slip.
fn by_shifted_names(before: Sheet, after: Sheet, pairing: Pairing) -> Pairing? {
  names = pairing.name_columns
  could_differ =
    pairing.rows.has(none) or names.any(column => has_changed(before, after, pairing, column))
  if pairing.product_columns.size == names.size or not could_differ { return none }
  other = by_names.pair(before, after, pairing)
  if other == pairing or 2 * other.kept_names(before, after) <= other.kept_rows().size {
    return none
  }

  findings = detect.accidents(before, after, other, Set())
  shifts = findings.filter(finding => finding.slip.is_shift())
  if shifts.is_empty() or shifts.any(finding => names.has(finding.column)) { return none }
  Effort { cost: total, accidents, .. } = effort(before, after, other, findings)
  extra = max(shifts.count(finding => finding.slip is :shifted(_)) - 1, 0)
  needed = total - cost_of_accidents(accidents) + cost_of_accidents(accidents - extra)
  if needed <= cost(before, after, pairing) { other } else { none }
}

// Likewise if both were in a sort, it's the other columns that are beside the wrong ones.
fn by_sorted_names(before: Sheet, after: Sheet, pairing: Pairing) -> Pairing? {
  columns = pairing.product_columns
  names = pairing.name_columns
  if not names.all(column => has_changed(before, after, pairing, column)) { return none }
  findings = detect.accidents(before, after, pairing, Set())
  moved = findings
    .filter(finding => finding.slip is :sorted | :carried | :scrambled)
    .map(finding => finding.column)
  still = columns.filter(column => not moved.has(column))
  if still.is_empty() or names.any(column => still.has(column)) { return none }

  other = rows.pair_without(before, after, pairing, left_out: still)
  other_findings = detect.accidents(before, after, other, Set())
  explains_as_much = not other_findings.is_empty()
    and other.kept_rows().size >= pairing.kept_rows().size
    and effort(before, after, other, other_findings).edits
      <= effort(before, after, pairing, findings).edits
  if explains_as_much { other } else { none }
}

fn has_changed(before: Sheet, after: Sheet, pairing: Pairing, column: Size) -> Bool {
  for row in 0..pairing.rows.size {
    origin = pairing.origin(Place { row, column }) else continue
    if before.at(origin) != after.cell(row, column) { return true }
  }

  false
}

fn simplest(before: Sheet, after: Sheet, pairings: Pairings) -> Pairing {
  if pairings.rivals.is_empty() { return pairings.plain }
  var best = pairings.plain
  plain_findings = detect.accidents(before, after, best, Set())
  var least = effort(before, after, best, plain_findings)
  for rival in pairings.rivals {
    findings = detect.accidents(before, after, rival, Set())
    if not findings.any(
      finding => finding.slip is :sorted | :scrambled or finding.slip.is_shift()
    ) {
      continue
    }

    needed = effort(before, after, rival, findings)

    // If they agree on what slipped, the rival is better at telling look-alike rows apart.
    agrees = findings.map(found => found.column) == plain_findings.map(found => found.column)
    if needed < least or (needed == least and agrees) or is_tidier(needed, least) {
      (best, least) = (rival, needed)
    }
  }

  best
}

// Accidents that explain every change beat fewer that leave some over, which the copy would keep.
fn is_tidier(needed: Effort, least: Effort) -> Bool {
  needed.cost == cost_of_accidents(needed.accidents) and least.accidents > 0 and least.edits > 0
}

// How many things someone must have done, if this pairing is right.
pub fn cost(before: Sheet, after: Sheet, pairing: Pairing) -> Int {
  effort(before, after, pairing, detect.accidents(before, after, pairing, Set())).cost
}

// The cost of a pairing. Then, to settle a tie, how many of those things were accidents, and how
// many were edits.
data Effort { cost: Int, accidents: Int, edits: Int }

Effort is Ordered

fn effort(before: Sheet, after: Sheet, pairing: Pairing, findings: [Finding]) -> Effort {
  blamed = Set.of(findings.flat_map(finding => finding.places()))
  slipped = Set.of(findings.map(finding => finding.column))
  columns = pairing.product_columns
  width = columns.size
  var edits = 0, additions = 0
  for row, origin in pairing.rows {
    var typed = 0, typed_elsewhere = 0
    for column in columns {
      place = Place { row, column }
      was = if pairing.origin(place) is some(old_place) { before.at(old_place) } else { "" }
      if Cell { row, was, now: after.at(place) }.is_changed() and not blamed.has(place) {
        typed += 1
        if not slipped.has(column) { typed_elsewhere += 1 }
      }
    }

    if origin is not none {
      // A row that's alike only by a value that slipped may as well be one deleted and one added.
      is_unlike = not slipped.is_empty() and 2 * typed_elsewhere >= max(width - slipped.size, 1)
      edits += if is_unlike { max(typed, 2) } else { typed }
    } else if typed > 0 {
      // A lone cell is seldom a new product. It's what a shift of all the other columns leaves.
      additions += if pairing.filled_cells(after, row) == 1 { 2 * width } else { 1 }
    }
  }

  // Rows that were next to each other can be deleted at a stroke. Blank ones at the bottom, as
  // where a repair has emptied a spill, may just not have been saved.
  kept = Set.of(pairing.kept_rows())
  var deletions = 0
  last = before.rows.find_last_where(cells => cells.any(text => text != "")) else -1
  for row in 0..=last {
    if not kept.has(row) and (row == 0 or kept.has(row - 1)) { deletions += 1 }
  }

  most_rows = findings.map(finding => finding.rows.size).max() else 0

  // Calling a column scrambled is a last resort. A few notes that went along with a sort are free,
  // and the names slide past all their columns at once.
  accidents = Int(findings.any(finding => finding.slip is :names_shifted(_)))
    + findings.sum(finding => match finding.slip {
      :scrambled => 2
      :names_shifted(_) => 0
      :carried if finding.rows.size <= few_cells and 2 * finding.rows.size < most_rows => 0
      else => 1
    })

  Effort { cost: cost_of_accidents(accidents) + edits + additions + deletions, accidents, edits }
}

// A second accident is rarer than an edit.
fn cost_of_accidents(count: Int) -> Int { max(2 * count - 1, 0) }
