// The kinds of evidence that two rows are the same one. Each step pairs some of the rows that are
// still free, and rows.stet and by_names.stet put the steps in order.
import diff
import ./lists { indexes, overlap, tally }
import ./sheet { Sheet }
import ./values

// A row's cells in the columns that both saves have. Values that are loosely equal have one number.
type Codes = List<Int>

const blank = 0

// A row of the last save, and one of the new.
pub data Pair { from: Size, to: Size }

pub type Matcher {
  before: List<Codes>,
  after: List<Codes>,
  pub readonly width: Size,
  pub readonly origins: List<Size?>,
  pub readonly is_taken: List<Bool>,
  suspect: Size? = none,  // A column whose cells say nothing of their rows.
}

// It looks only at the `compared` columns of the new save, and only at those that the last had too.
pub fn Matcher.new(
  before: Sheet,
  after: Sheet,
  column_origins: [Size?],
  compared: [Size],
) -> Matcher {
  old_columns = compared.filter_map(column => column_origins[column])
  new_columns = compared.filter(column => column_origins[column] is not none)
  var numbers = Map.of_pairs([(Text(), blank)])
  Matcher {
    before: encode(before, old_columns, edit numbers),
    after: encode(after, new_columns, edit numbers),
    width: new_columns.size,
    origins: List.filled(after.rows.size, none),
    is_taken: List.filled(before.rows.size, false),
  }
}

fn encode(sheet: Sheet, kept: [Size], edit numbers: Map<Text, Int>) -> List<Codes> {
  List.filled_by(sheet.rows.size, row => kept.map(column => {
    unused = numbers.size
    numbers.get_or_insert(values.loose(sheet.cell(row, column)), unused)
  }))
}

// Does nothing if either row is paired already.
pub fn Matcher.join(edit self, pair: Pair) {
  if @is_taken[pair.from] or @origins[pair.to] is not none { return }
  @is_taken[pair.from] = true
  @origins[pair.to] = pair.from
}

// Frees the rows that are blank in all the compared columns. Returns those of each save.
pub fn Matcher.free_blank_rows(edit self) -> (Set<Size>, Set<Size>) {
  (old_rows, new_rows) = (blank_rows(@before), blank_rows(@after))
  for from in old_rows { @is_taken[from] = false }
  for to in new_rows { @origins[to] = none }
  (old_rows, new_rows)
}

fn blank_rows(rows: [Codes]) -> Set<Size> {
  Set.of(indexes(rows.size).filter(row => rows[row].all(code => code == blank)))
}

// When some columns move and others stand still, the rows are where the still ones say, even if
// most of each row has gone elsewhere.
pub fn Matcher.pair_rows_that_stayed(edit self) {
  size = min(@before.size, @after.size)
  differing = indexes(size).filter(row => @before[row] != @after[row])
  still = indexes(@width).filter(column => {
    4 * differing.count(row => @before[row][column] == @after[row][column]) >= 3 * differing.size
  })

  if differing.is_empty() or still.is_empty() { return }
  old_keys = @before.map(codes => still.map(column => codes[column]))
  new_keys = @after.map(codes => still.map(column => codes[column]))
  (old_counts, new_counts) = (tally(old_keys), tally(new_keys))

  // Rows that look the same in the still columns may have been sorted among themselves.
  is_one_column = still.size == @width - 1 and @has_changed_alone(differing, still)
  stayed = indexes(size).filter(row => {
    key = old_keys[row]

    // Rows that cells spilled into are blank there, so they'd seem still after a deletion above
    // them.
    if @after.size < @before.size and key.all(code => code == blank) { return false }
    key == new_keys[row] and (is_one_column or (old_counts[key] == 1 and new_counts[key] == 1))
  })

  newcomer = if is_one_column { none } else { @lone_newcomer(stayed) }
  for row in stayed {
    if newcomer != row { @join(Pair { from: row, to: row }) }
  }
}

// Codes that move change several rows, or leave a gap. So if just one of these rows has another
// code, it's likelier a product that shares a value with the one that stood there.
fn Matcher.lone_newcomer(self, stayed: [Size]) -> Size? {
  label = try @label_column()
  [row] = stayed.filter(row => @before[row][label] != @after[row][label]) else return none
  if @after[row][label] == blank { none } else { row }
}

// Whether the one column that isn't `still` has changed by itself, and not by the moving of rows
// that differ in nothing else.
fn Matcher.has_changed_alone(self, differing: [Size], still: [Size]) -> Bool {
  size = min(@before.size, @after.size)
  old_rows = Set.of(differing.map(row => @before[row]) + @before[size..])
  new_rows = Set.of(differing.map(row => @after[row]) + @after[size..])
  intact = max(
    differing.count(row => old_rows.has(@after[row])),
    differing.count(row => new_rows.has(@before[row])),
  )

  if 2 * intact < differing.size { return true }

  // Where the other columns say little, many rows look intact by chance. But moving rows would have
  // left them all so, unless something new was typed.
  is_perfectly_still = differing.all(row => {
    still.all(column => @before[row][column] == @after[row][column])
  })

  if intact == differing.size or not is_perfectly_still { return false }
  moving = indexes(@width).find_where(column => not still.has(column)) else panic("one isn't still")
  old_values = @before.map(codes => codes[moving]).filter(code => code != blank)
  new_values = @after.map(codes => codes[moving]).filter(code => code != blank)
  old_values.sorted() == new_values.sorted() or is_subsequence(new_values, old_values)
}

fn is_subsequence(part: [Int], whole: [Int]) -> Bool {
  var found = 0
  for code in whole {
    if part.get(found) == code { found += 1 }
  }

  found == part.size
}

// Rows that are spelled the same go first, so that a code 007 isn't taken for a code 7.
pub fn Matcher.pair_equal_rows(edit self, old_rows: [List<Str>], new_rows: [List<Str>]) {
  @pair_equal_keys(old_rows, new_rows)
  @pair_loosely_equal_rows()
}

pub fn Matcher.pair_loosely_equal_rows(edit self) { @pair_equal_keys(@before, @after) }

fn Matcher.pair_equal_keys<K: Key + Copy>(edit self, old_keys: [K], new_keys: [K]) {
  // If copies of a row were added or deleted, the ones that haven't moved are the likeliest pairs.
  (old_counts, new_counts) = (tally(old_keys), tally(new_keys))
  for row in 0..min(old_keys.size, new_keys.size) {
    key = old_keys[row]
    if key == new_keys[row] and old_counts[key] != new_counts[key] {
      @join(Pair { from: row, to: row })
    }
  }

  for found in @free_pairs(old_keys, new_keys) { @join(found) }
}

// Lines up the unpaired rows that have the same key, first with first.
fn Matcher.free_pairs<K: Key + Copy>(self, old_keys: [K], new_keys: [K]) -> List<Pair> {
  var waiting = Map<K, List<Size>>()
  for from, key in reverse old_keys {
    if not @is_taken[from] { waiting.get_or_insert(key, []).push(from) }
  }

  var pairs = List<Pair>()
  for to, key in new_keys {
    if @origins[to] is not none { continue }
    edit candidates = waiting.get(key) else continue
    if candidates.pop() is some(from) { pairs.push(Pair { from, to }) }
  }

  pairs
}

// `steadiness` counts the pairs that came from the same evidence and are still next to each other.
// It settles a tie in favor of the reading in which fewer rows have moved.
data Candidate { pair: Pair, agreement: Int, steadiness: Int }

// Pairs rows that differ in just one column, or share a value that no other row has.
pub fn Matcher.pair_edited_rows(edit self) {
  if not @is_taken.has(false) or not @origins.has(none) { return }
  (old_hashes, new_hashes) = (@before.map(row_hash), @after.map(row_hash))
  label = @label_column()
  var candidates = Map<Pair, Candidate>(), by_unique_value = Set<Pair>()
  for column in 0..@width {
    (old_rests, new_rests) = (rests(@before, old_hashes, column), rests(@after, new_hashes, column))
    @propose(edit candidates, @free_pairs(old_rests, new_rests), is_sure: false)
    unique = @pairs_by_unique_value(column)
    @propose(edit candidates, unique, is_sure: label == column)
    by_unique_value.extend(unique)
  }

  // A value that no other row has says more than one that was dragged over several.
  ranked = candidates.values().sorted_by(candidate => {
    (-candidate.agreement, -candidate.steadiness, not by_unique_value.has(candidate.pair))
  })

  for candidate in ranked { @join(candidate.pair) }
}

fn Matcher.pairs_by_unique_value(self, column: Size) -> List<Pair> {
  (old_cells, new_cells) = (@before.map(row => row[column]), @after.map(row => row[column]))
  (old_counts, new_counts) = (tally(old_cells), tally(new_cells))
  @free_pairs(old_cells, new_cells).filter(pair => {
    code = old_cells[pair.from]
    code != blank and old_counts[code] == 1 and new_counts[code] == 1
  })
}

fn Matcher.propose(self, edit candidates: Map<Pair, Candidate>, pairs: [Pair], is_sure: Bool) {
  var steadiness = 0
  for at in 1..pairs.size {
    if pairs[at].from == pairs[at - 1].from + 1 { steadiness += 1 }
  }

  for pair in pairs {
    if edit candidates.get(pair) is some(known) {
      known.steadiness = max(known.steadiness, steadiness)
    } else if is_sure or @are_alike(pair) {
      candidates[pair] = Candidate { pair, agreement: @agreement(pair), steadiness }
    }
  }
}

// The first column that tells nearly all rows apart, which is usually the product's code. One value
// may have been dragged over up to half of it.
fn Matcher.label_column(self) -> Size? {
  filled = @before.count(codes => codes.any(code => code != blank))
  indexes(@width).find_where(column => {
    counts = tally(@before.map(codes => codes[column]))
    dragged = counts.map((code, count) => if code == blank { 0 } else { count - 1 }).max() else 0
    10 * counts.size >= 9 * (filled - min(dragged, filled / 2))
  })
}

// Pairs a row with the one that stood beside its neighbor, if they're alike, if that neighbor was
// dragged over it, or if only its blank cells have changed.
pub fn Matcher.pair_by_neighbors(edit self) {
  for to in 1..@after.size {
    if @origins[to - 1] is some(above) and above + 1 < @before.size {
      @join_beside(Pair { from: above + 1, to }, to - 1)
    }
  }

  for to in reverse 1..@after.size {
    if @origins[to] is some(below) and below > 0 {
      @join_beside(Pair { from: below - 1, to: to - 1 }, to)
    }
  }
}

fn Matcher.join_beside(edit self, pair: Pair, neighbor: Size) {
  is_dragged_over = indexes(@width).all(column => {
    code = @after[pair.to][column]
    code == @before[pair.from][column] or code == @after[neighbor][column]
  })

  is_filled_in = indexes(@width).all(column => {
    code = @before[pair.from][column]
    code == blank or code == @after[pair.to][column]
  })

  if is_dragged_over or is_filled_in or @are_alike(pair) { @join(pair) }
}

// In how many columns the paired rows differ.
pub fn Matcher.changed_columns(self) -> Int {
  indexes(@width).count(column => {
    for to, origin in @origins {
      if origin is some(from) and @before[from][column] != @after[to][column] { return true }
    }

    false
  })
}

// Whether some columns are just as they were, and the cells of the others have changed rows
// together. The still ones needn't tell the rows apart.
pub fn Matcher.has_moved_as_block(self) -> Bool {
  if @before.size != @after.size { return false }
  moving = indexes(@width).filter(column => {
    indexes(@before.size).any(row => @before[row][column] != @after[row][column])
  })

  if not 1 < moving.size < @width { return false }
  tally(@before.map(codes => moving.map(column => codes[column])))
    == tally(@after.map(codes => moving.map(column => codes[column])))
}

// A row that got most of another's cells in a sort looks more like that one. If up to half the rows
// are paired against their code or their name, this is how they'd be paired by that column.
pub fn Matcher.origins_by(self, column: Size) -> List<Size?>? {
  strays = indexes(@after.size).count(to => {
    @origins[to] is some(from) and @before[from][column] != @after[to][column]
  })

  if strays == 0 or 2 * strays > @after.size { return none }
  var other = copy self
  other.origins.fill(none)
  other.is_taken.fill(false)
  for found in other.pairs_by_unique_value(column) { other.join(found) }
  for to, origin in @origins {
    if origin is some(from) { other.join(Pair { from, to }) }
  }

  if other.origins == @origins { none } else { other.origins }
}

// The columns that keep the most rows from matching.
pub fn Matcher.suspect_columns(self) -> List<Size> {
  (old_hashes, new_hashes) = (@before.map(row_hash), @after.map(row_hash))
  intact = overlap(tally(old_hashes), tally(new_hashes))
  gains = List.filled_by(@width, column => {
    (old_rests, new_rests) = (rests(@before, old_hashes, column), rests(@after, new_hashes, column))
    overlap(tally(old_rests), tally(new_rests)) - intact
  })

  indexes(@width)
    .filter(column => gains[column] > 0 and gains.all(gain => gain <= 2 * gains[column]))
}

// Lines the rows up by all but one column. Returns whether they can be read so: in their old order,
// with some added or deleted.
pub fn Matcher.pair_afresh_without(edit self, column: Size) -> Bool {
  old_rests = rests(@before, @before.map(row_hash), column)
  new_rests = rests(@after, @after.map(row_hash), column)
  var old_rows = List<Size>(), new_rows = List<Size>()
  for change in diff.items(old_rests, new_rests) {
    :same(from, to) = change else continue
    old_rows.push(from)
    new_rows.push(to)
  }

  // A row that has plainly moved mustn't be taken for one deleted and another added.
  (old_counts, new_counts) = (tally(old_rests), tally(new_rests))
  lined_up = Set.of(old_rows.map(row => old_rests[row]))
  has_moved = old_counts.any((rest, count) => {
    count == 1 and new_counts.get(rest) == 1 and not lined_up.has(rest)
  })

  if has_moved or 4 * old_rows.size < 3 * overlap(old_counts, new_counts) { return false }
  (old_cells, new_cells) = (@before.map(row => row[column]), @after.map(row => row[column]))
  old_rows = among_twins(old_rows, old_rests, old_cells, Set.of(new_cells))
  new_rows = among_twins(new_rows, new_rests, new_cells, Set.of(old_cells))

  @suspect = column
  @origins.fill(none)
  @is_taken.fill(false)
  for at, from in old_rows { @join(Pair { from, to: new_rows[at] }) }
  if @label_column() is some(label) and label != column {
    for found in @pairs_by_unique_value(label) { @join(found) }
  }

  @pair_by_neighbors()
  @origins.has(none) or @is_taken.has(false)
}

// Of neighbors that are the same but for one cell, any could be the one that was added or deleted.
// This keeps as many as `rows` does, and prefers those whose cell is `known` to the other save.
fn among_twins(rows: [Size], keys: [u64], cells: [Int], known: Set<Int>) -> List<Size> {
  chosen = Set.of(rows)
  indexes(keys.size).chunks_by(row => keys[row]).flat_map(twins => {
    likeliest = twins.sorted_by(row => (not known.has(cells[row]), not chosen.has(row)))
    likeliest[..twins.count(row => chosen.has(row))].sorted()
  })
}

fn Matcher.agreement(self, pair: Pair) -> Int {
  var count = 0
  for column, code in @before[pair.from] {
    if code != blank and code == @after[pair.to][column] and @suspect != column { count += 1 }
  }

  count
}

// Whether two rows agree in at least half of the cells that either has filled in.
fn Matcher.are_alike(self, pair: Pair) -> Bool {
  var filled = 0
  for column, code in @before[pair.from] {
    if code != blank or @after[pair.to][column] != blank { filled += 1 }
  }

  2 * @agreement(pair) >= filled
}

// A row's hash is the sum of its cells', so that one cell can be left out by subtracting it. A
// collision only proposes a pair, which then has to be alike.
fn row_hash(codes: Codes) -> u64 {
  var sum: u64 = 0
  for column, code in codes { sum = sum +% hash(column, code) }
  sum
}

fn rests(rows: [Codes], hashes: [u64], column: Size) -> List<u64> {
  List.filled_by(rows.size, at => hashes[at] -% hash(column, rows[at][column]))
}

fn hash(column: Size, code: Int) -> u64 {
  mixed = (u64(code) +% (u64(column) <<% 32)) *% 0x9e37_79b9_7f4a_7c15
  (mixed ^ (mixed >> 29)) *% 0xbf58_476d_1ce4_e5b9
}
