// Plays a series of saves to a Repair, with no files.
import ./evidence { Slip }
import ./repair { Repair }
import ./sheet { Sheet }

pub data Session { latest: Sheet, repair: Repair = Repair.new() }

pub fn saves(sheets: [Sheet]) -> Session {
  var session = Session { latest: sheets[0] }
  for sheet in sheets[1..] { session.save(sheet) }
  session
}

pub fn Session.save(edit self, sheet: Sheet) {
  @repair = @repair.following(@latest, sheet, Moment.epoch())
  @latest = sheet
}

// What the open accidents are, and their columns.
pub fn Session.slips(self) -> List<(Slip, Int)> {
  @repair.accidents.map(accident => (accident.slip, Int(accident.column)))
}

// Leaves out the rows that are empty, as the repaired copy does.
pub fn Session.repaired(self) -> Sheet {
  rows = @latest.with_cells(@repair.corrections(@latest)).rows
  Sheet { rows: rows.filter(cells => cells.any(text => not text.is_empty())) }
}
