// Pairs rows by their codes and names alone, for when those may have slid past the other cells.
import ./matcher { Matcher, Pair }
import ./pairing { Pairing }
import ./sheet { Sheet }

// `other` is the pairing that goes by all the cells. A nameless row has neither a code nor a name.
data NameMatcher {
  before: read Sheet,
  after: read Sheet,
  other: read Pairing,
  matcher: Matcher,
  old_nameless: Set<Size>,
  new_nameless: Set<Size>,
}

// Pairs each row with the one whose code and name it has. Rows that have neither go by their
// neighbors. Any that are left are as in `other`, such as one whose code and name were both
// retyped.
pub fn pair(before: Sheet, after: Sheet, other: Pairing) -> Pairing {
  var names = with_named_rows_paired(before, after, other)
  names.pair_footers()
  names.matcher.pair_by_neighbors()
  names.pair_rest_as_other(new_products: names.rows_above_slides())
  names.pair_gaps()
  names.pairing()
}

fn with_named_rows_paired(before: Sheet, after: Sheet, other: Pairing) -> NameMatcher {
  var matcher = Matcher.new(before, after, other.columns, other.name_columns)
  matcher.pair_loosely_equal_rows()
  matcher.pair_edited_rows()
  (old_nameless, new_nameless) = matcher.free_blank_rows()
  NameMatcher { before, after, other, matcher, old_nameless, new_nameless }
}

fn NameMatcher.pairing(self) -> Pairing { Pairing { ..@other, rows: @matcher.origins } }

// The names can slide into the rows below the last of them, such as a total, but not past those.
fn NameMatcher.pair_footers(edit self) {
  for up in 1..=min(@before.rows.size, @after.rows.size) {
    (from, to) = (@before.rows.size - up, @after.rows.size - up)
    if not @new_nameless.has(to) or @before.rows[from] != @after.rows[to] { break }
    @matcher.join(Pair { from, to })
  }
}

// Unknown names just above a slide are new products', which slid into the place of some that went.
fn NameMatcher.rows_above_slides(self) -> Set<Size> {
  so_far = @pairing()
  var rows = Set<Size>(), is_sliding = false
  for to in reverse 0..@after.rows.size {
    if so_far.rows[to] is not none {
      is_sliding = so_far.rows[to] != @other.rows[to] or so_far.changes(@before, @after, to) > 1
    } else if is_sliding and not @new_nameless.has(to) {
      rows.add(to)
    }
  }

  rows
}

// A row with a name also has to be in line with a neighbor.
fn NameMatcher.pair_rest_as_other(edit self, new_products: Set<Size>) {
  for to in 0..@other.rows.size {
    from = @other.rows[to] else continue
    if new_products.has(to) { continue }
    is_in_line = [-1, 1].any(
      step => @matcher.origins.get(to + step) is some(some(beside)) and beside == from + step
    )
    if @old_nameless.has(from) == @new_nameless.has(to)
        and (is_in_line or @old_nameless.has(from)) {
      @matcher.join(Pair { from, to })
    }
  }
}

// If the names have slid into a row that had cells of its own, the gap is the only row left for
// those.
fn NameMatcher.pair_gaps(edit self) {
  extras = @other.numbering.size + @other.set_aside.size
  homeless = @old_nameless.keys()
    .filter(row => not @matcher.is_taken[row] and @before.filled_cells(row) > extras)
  gaps = @new_nameless.keys().filter(row => @matcher.origins[row] is none)
  for at in 0..min(homeless.size, gaps.size) {
    @matcher.join(Pair { from: homeless[at], to: gaps[at] })
  }
}
