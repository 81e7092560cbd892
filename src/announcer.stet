// Tells the person at the terminal what has changed since they were last told.
import zone { Zone }
import ./explain
import ./folder { Folder }
import ./keeper { Outcome }
import ./repair { Accident }

// The report beside the table lists them all.
const max_cells_printed = 5

pub type Announcer { local: Zone, told: List<Accident>? = none }

pub fn Announcer.new(local: Zone) -> Announcer { Announcer { local } }

pub fn Announcer.announce(edit self, folder: Folder, outcome: Outcome) {
  (name, copy_name) = (folder.table_name, folder.name_of(:repaired_copy))
  (repair, sheet) = (outcome.memory.repair, outcome.memory.file.sheet)
  if outcome.set_aside is some(kept) {
    Console.print("Someone had changed {copy_name}. Their version is now {kept}.")
  }

  news = explain.accidents(repair, sheet, @local, @told else [], max_cells_printed)
  if not news.is_empty() {
    Console.print("ALARM in {name}\n\n{news.trim_end()}\n")
    if outcome.write_failure is none {
      Console.print(explain.advice(name, copy_name).trim_end())
      Console.print("Every cell is listed in {folder.name_of(:report)}.")
    }
  } else if repair.accidents.is_empty() {
    Console.print("{name}: nothing to repair.")
  }

  @told = repair.accidents
}
