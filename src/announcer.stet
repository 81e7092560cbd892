// Tells the person at the terminal what has changed since they were last told.
import io
import zone { Zone }
import ./accident { Accident }
import ./explain
import ./folder { Folder }
import ./keeper { Outcome }
import ./memory { Memory }

// The report beside the table lists them all.
const max_cells_printed = 5

pub type Announcer { local: Zone, told: List<Accident>, status: Text = "", complaint: Text = "" }

pub fn Announcer.new(local: Zone, told: [Accident] = []) -> Announcer {
  Announcer { local, told: copy told }
}

pub fn Announcer.announce(edit self, folder: Folder, outcome: Outcome) {
  (name, copy_name) = (folder.table_name, folder.name_of(:repaired_copy))
  (repair, sheet) = (outcome.memory.repair, outcome.memory.file.sheet)
  if outcome.set_aside is some(kept) { Console.print(set_aside_notice(folder, kept)) }

  news = explain.accidents(repair, sheet, @local, @told, max_cells_printed)
  @told = repair.accidents
  if not news.is_empty() { Console.print("ALARM in {name}\n\n{news.trim_end()}\n") }
  if outcome.write_failure is not none { return }

  @complaint = ""
  status = status_lines(folder, outcome.memory)
  if status != @status or not news.is_empty() { Console.print(status) }
  if not news.is_empty() { Console.print(explain.advice(name, copy_name).trim_end()) }
  @status = status
}

// Standard output gets only the items and the status, so that it can be printed out or piped.
pub fn print_checklist(folder: Folder, outcome: Outcome) {
  if outcome.set_aside is some(kept) { io.print_error(set_aside_notice(folder, kept)) }
  known = outcome.memory
  for line in explain.items(known.checklist, known.repair, known.file.sheet) { Console.print(line) }
  Console.print(status_lines(folder, known))
}

fn set_aside_notice(folder: Folder, kept: Str) -> Text {
  "Someone had changed {folder.name_of(:repaired_copy)}. Their version is now {kept}."
}

fn status_lines(folder: Folder, known: Memory) -> Text {
  name = folder.table_name
  cells = known.repair.corrections(known.file.sheet).size.with_noun("cell", "cells")
  status = if known.repair.accidents.is_empty() {
    "{name}: nothing to repair."
  } else {
    "{name}: {cells} to repair, listed in {folder.name_of(:report)}."
  }

  if known.checklist.items.is_empty() { return status }
  items = known.checklist.items.size.with_noun("cell", "cells")
  "{status}\n{name}: {items} to check, listed in {folder.name_of(:checklist)}."
}

// Each of these may have lost a line, so it's reported even if the last was the same.
pub fn report_log_failure(outcome: Outcome) {
  if outcome.log_failure is some(e) { io.print_error("sheet-alarm: {e}") }
}

// Trouble that lasts is reported once, and the status is given again when it's over.
pub fn Announcer.complain(edit self, message: Str) {
  if message != @complaint { io.print_error("sheet-alarm: {message}") }
  (@complaint, @status) = (copy message, "")
}
