// Settles where each row and column of a new save came from. rows.stet proposes pairings, and
// readings.stet picks one. This adds what only the repair knows: that the save may have been made
// from the repaired copy, and which rows are copies of others.
import ./copies
import ./formats
import ./line_numbers
import ./pairing { Pairing }
import ./readings
import ./repair { Repair }
import ./sheet { Sheet }

// The repair is that for `before`.
pub fn pair(repair: Repair, before: Sheet, after: Sheet) -> Pairing {
  like_last = formats.as_in(before, after)
  copies.follow(repair.past(before), like_last, likeliest(repair, before, after, like_last))
}

// The new save may descend from the repaired copy, and not from the last save. `like_last` is the
// new save in the last one's formats.
fn likeliest(repair: Repair, before: Sheet, after: Sheet, like_last: Sheet) -> Pairing {
  numbering = line_numbers.in_both(before, after)
  direct = readings.likeliest(before, like_last, numbering)
  if repair.losses.is_empty() or before.differs_by_whole_rows(after) { return direct }
  repaired = before.with_cells(repair.corrections(before))
  like_copy = formats.as_in(repaired, after)
  by_copy = readings.likeliest(repaired, like_copy, numbering)
  is_by_copy = by_copy != direct
    and (by_copy.agreement(repaired, like_copy) > direct.agreement(before, like_last)
      // Codes and names may have been shifted one save apart.
      or by_copy.kept_names(repaired, like_copy) > direct.kept_names(before, like_last))
    // One column's shift after another's also looks like the copy with a third one shifted.
    and readings.cost(repaired, like_copy, by_copy) <= readings.cost(before, like_last, direct)
  if not is_by_copy { return direct }

  // The copy has nothing in the spilled rows, so only the last save can say which those are.
  spills = repair.spills().filter(row => repaired.filled_cells(row) == 0)
  var pairing = by_copy
  for row, edit origin in pairing.rows {
    if origin is some(from) and not spills.has(from) { continue }
    origin = if direct.rows[row] is some(from) and spills.has(from) { from } else { none }
  }

  pairing
}
