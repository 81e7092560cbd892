// Works out which row of the last save each row of a new one is. No column can be trusted as a key,
// since an accident can hit any of them, so this goes from the surest evidence to the weakest.
import ./lists { indexes }
import ./matcher { Matcher }
import ./pairing { Pairing }
import ./sheet { Sheet }

// The likeliest pairing, going by how alike the rows are. Adding or deleting rows along with a slip
// can mislead it, and so can a sort of several columns. So each of its rivals supposes that one
// column or one block of them has slipped, and goes by the rest.
pub data Pairings { plain: Pairing, rivals: List<Pairing> }

pub fn pair(
  before: Sheet,
  after: Sheet,
  numbering: [Size] = [],
  set_aside: [Size] = [],
) -> Pairings {
  unpaired = pairing.of_columns(before, after, numbering, set_aside)
  var matcher = match_alike(before, after, unpaired, left_out: [])
  plain = Pairing { ..unpaired, rows: matcher.origins }
  changed = matcher.changed_columns()
  if changed == 0 { return Pairings { plain, rivals: [] } }

  // A column that goes up a step also looks as if the others had shifted past it. So if the rows
  // can be read with just one column changed, a rival mustn't need more of them added or deleted.
  kept = plain.kept_rows()
  min_kept = if changed == 1 and kept.is_sorted() { kept.size } else { 0 }
  var rivals = List<Pairing>()
  in_place = Pairing { ..plain, rows: indexes(after.rows.size).map(row => some(row)) }
  if in_place != plain and matcher.has_moved_as_block() { rivals.push(in_place) }
  for column in 0..min(matcher.width, 2) {
    if matcher.origins_by(column) is some(rows) { rivals.push(Pairing { ..plain, rows }) }
  }

  for column in matcher.suspect_columns() {
    if not matcher.pair_afresh_without(column) { continue }
    rival = Pairing { ..plain, rows: matcher.origins }
    if rival != plain and rival.kept_rows().size >= min_kept { rivals.push(rival) }
  }

  Pairings { plain, rivals }
}

// Pairs the rows of `other` afresh, without looking at these columns.
pub fn pair_without(before: Sheet, after: Sheet, other: Pairing, left_out: [Size]) -> Pairing {
  Pairing { ..other, rows: match_alike(before, after, other, left_out).origins }
}

// Goes by the product columns of `layout`, apart from those that are left out.
fn match_alike(before: Sheet, after: Sheet, layout: Pairing, left_out: [Size]) -> Matcher {
  compared = layout.product_columns.filter(column => not left_out.has(column))
  ignored = layout.numbering + layout.set_aside + left_out
  var matcher = Matcher.new(before, after, layout.columns, compared)
  matcher.pair_rows_that_stayed()
  matcher.pair_equal_rows(
    spellings(before, ignored.filter_map(column => layout.columns[column])),
    spellings(after, ignored),
  )
  matcher.pair_edited_rows()
  matcher.pair_by_neighbors()
  matcher
}

// Each row as it's written, without these columns.
fn spellings(sheet: Sheet, left_out: [Size]) -> List<List<Str>> {
  sheet.rows.map(cells => {
    indexes(cells.size).filter(column => not left_out.has(column)).map(column => cells[column][..])
  })
}
