// Chooses among the ways to pair two saves' rows, by which tells the simplest story.
import ./detect
import ./evidence { Cell, Finding }
import ./rows { Pairing }
import ./sheet { Place, Sheet }

pub fn likeliest(before: Sheet, after: Sheet, numbering: [Size]) -> Pairing {
  pairings = rows.pair(before, after, numbering)
  if pairings.rivals.is_empty() { return pairings.plain }
  var best = pairings.plain
  plain_findings = detect.accidents(before, after, best, Set())
  var least = effort(before, after, best, plain_findings)
  for rival in pairings.rivals {
    findings = detect.accidents(before, after, rival, Set())
    if not findings.any(finding => finding.slip is :sorted | :scrambled | :shifted(_)) { continue }
    needed = effort(before, after, rival, findings)

    // If they agree on what slipped, the rival is better at telling look-alike rows apart.
    agrees = findings.map(found => found.column) == plain_findings.map(found => found.column)
    if needed < least or (needed == least and agrees) or is_tidier(needed, least) {
      (best, least) = (rival, needed)
    }
  }

  best
}

// Accidents that explain every change beat fewer that leave some over, which the copy would keep.
fn is_tidier(needed: Effort, least: Effort) -> Bool {
  ((total, accidents, _), (_, other_accidents, other_edits)) = (needed, least)
  total == cost_of_accidents(accidents) and other_accidents > 0 and other_edits > 0
}

// How many things someone must have done, if this pairing is right.
pub fn cost(before: Sheet, after: Sheet, pairing: Pairing) -> Int {
  effort(before, after, pairing, detect.accidents(before, after, pairing, Set())).0
}

// The cost of a pairing. Then, to settle a tie, how many of those things were accidents, and how
// many were edits.
type Effort = (Int, Int, Int)

fn effort(before: Sheet, after: Sheet, pairing: Pairing, findings: [Finding]) -> Effort {
  blamed = Set.of(findings.flat_map(finding => finding.places()))
  slipped = Set.of(findings.map(finding => finding.column))
  columns = pairing.product_columns()
  width = columns.size
  var edits = 0, additions = 0
  for row, origin in pairing.rows {
    var typed = 0, typed_elsewhere = 0
    for column in columns {
      place = Place { row, column }
      was = if pairing.origin(place) is some(old_place) { before.at(old_place) } else { "" }
      if Cell { row, was, now: after.at(place) }.is_changed() and not blamed.has(place) {
        typed += 1
        if not slipped.has(column) { typed_elsewhere += 1 }
      }
    }

    if origin is not none {
      // A row that's alike only by a value that slipped may as well be one deleted and one added.
      is_unlike = not slipped.is_empty() and 2 * typed_elsewhere >= max(width - slipped.size, 1)
      edits += if is_unlike { max(typed, 2) } else { typed }
    } else if typed > 0 {
      // A lone cell is seldom a new product. It's what a shift of all the other columns leaves.
      additions += if pairing.filled_cells(after, row) == 1 { 2 * width } else { 1 }
    }
  }

  // Rows that were next to each other can be deleted at a stroke.
  kept = Set.of(pairing.kept_rows())
  var deletions = 0
  for row in 0..before.rows.size {
    if not kept.has(row) and (row == 0 or kept.has(row - 1)) { deletions += 1 }
  }

  // Calling a column scrambled is a last resort.
  accidents = findings.sum(finding => if finding.slip is :scrambled { 2 } else { 1 })
  (cost_of_accidents(accidents) + edits + additions + deletions, accidents, edits)
}

// A second accident is rarer than an edit.
fn cost_of_accidents(count: Int) -> Int { max(2 * count - 1, 0) }
