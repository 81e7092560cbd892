// Plays a series of saves to a Repair, with no files.
import ./evidence { Slip }
import ./repair { Repair }
import ./sheet { Sheet }
import ./tracing

pub data Session { latest: Sheet, repair: Repair = Repair.new() }

pub fn saves(sheets: [Sheet]) -> Session {
  var session = Session { latest: sheets[0] }
  for sheet in sheets[1..] { session.save(sheet) }
  session
}

pub fn Session.save(edit self, sheet: Sheet) {
  @repair = @repair.following(@latest, sheet, tracing.pair(@repair, @latest, sheet), Moment.epoch())
  @latest = sheet
}

// What the open accidents are, and their columns.
pub fn Session.slips(self) -> List<(Slip, Int)> {
  @repair.accidents.map(accident => (accident.slip, Int(accident.column)))
}

// Leaves out the spilled rows that are empty, as the repaired copy does. It also leaves out blank
// rows at the bottom, which `shifted` adds even if nothing spills into them.
pub fn Session.repaired(self) -> Sheet {
  (whole, spills) = (@latest.with_cells(@repair.corrections(@latest)), @repair.spills())
  kept = List
    .filled_by(whole.rows.size, row => row)
    .filter(row => not spills.has(row) or whole.filled_cells(row) > 0)
  last = kept.find_last_where(row => whole.filled_cells(row) > 0) else -1
  Sheet { rows: kept[..last + 1].map(row => whole.rows[row]) }
}
