// Plays a day's saves to a Memory. What's known goes through the saved state after each, as it does
// at a restart. A test that needs only the repair can use the quicker session.tests.
import ./explain
import ./memory { Memory }
import ./samples { file_of }
import ./sheet { Sheet }

// Sheets are saved with this `separator`.
pub data Day { known: Memory, separator: Text = "," }

fn after_restart(known: Memory?, file: [u8]) -> Memory {
  state = memory.take_in(known, file, Moment.epoch()).encode([])
  (memory.decode(state) else panic("the state can't be read")).0
}

pub fn Day.new(first_file: [u8]) -> Day { Day { known: after_restart(none, first_file) } }

pub fn day_of(sheets: [Sheet], separator: Str = ",") -> Day {
  var day = Day { ..Day.new(file_of(sheets[0].rows, separator)), separator }
  for sheet in sheets[1..] { day.save(sheet) }
  day
}

pub fn Day.save_file(edit self, file: [u8]) { @known = after_restart(@known, file) }

pub fn Day.save(edit self, sheet: Sheet) { @save_file(file_of(sheet.rows, @separator)) }

// The repaired copy, or the table itself if there's nothing to repair.
pub fn Day.copy_text(self) -> Text {
  (@known.repaired_copy() else copy @known.source).utf8_lossy()
}

// The checklist's lines.
pub fn Day.lines(self) -> List<Text> {
  explain.items(@known.checklist, @known.repair, @known.file.sheet)
}
