// Takes in a settled save, and brings the files beside the table, and any log, up to date.
import io
import system
import zone { Zone }
import ./checklist { Choice }
import ./events { Events }
import ./explain
import ./folder { Folder }
import ./logbook { Logbook, Unusable }
import ./memory { Digest, Memory }

pub data DamagedState { name: Text }

pub DamagedState is Shown {
  fn text(self) -> Text {
    "{@name} is damaged, or is from a later version. Remove it to start afresh"
  }
}

pub data NeverSeen {}

pub NeverSeen is Shown {
  fn text(self) -> Text { "it hasn't been watched or checked yet" }
}

// The table isn't as it was when it settled.
pub data SavedAgain {}

// An accident is worth telling even if the files couldn't be written, so those failures are in
// here.
pub data Outcome {
  memory: Memory,
  set_aside: Text? = none,
  write_failure: io.Error? = none,
  log_failure: Unusable? = none,
}

// `settled` is how the table looked when it was found to have settled.
pub fn take_in_save(
  folder: Folder,
  settled: system.Stat?,
  local: Zone,
  log: Logbook? = none,
) -> Outcome {
  // The files are made from the table as it was just read, and from the state that was on the disk.
  claim before write_files(known: written) {
    last Folder.read_table returned table_bytes and written.source == table_bytes
  }

  claim before write_files(known: written) {
    any memory.take_in(known: given) returned taken {
      identical(taken, written) and last recall returned recalled and identical(recalled.0, given)
    }
  }

  claim if succeeds { write_files called }

  // The news is how the state on the disk differs from the one that replaces it.
  claim before record(known: written, news: told) {
    last recall returned recalled
      and identical(
        told.events,
        events.between(recalled.0?.repair.accidents else [], written.repair.accidents, []),
      )
  }

  // The table is read under the lock, so that two runs can't take in its saves out of order.
  _lock = folder.lock()
  source = folder.read_table()
  if folder.table_stat() != settled { fail SavedAgain {} }

  (known, own_copies) = recall(folder)
  now = Clock.now()
  was_open = known?.repair.accidents else []
  taken = memory.take_in(known, source, now)
  news = News { events: events.between(was_open, taken.repair.accidents, []), at: now }
  record(folder, taken, own_copies, local, log, news)
}

// What a person has decided about some accidents, or some items of the checklist.
pub type Decision = dismiss(List<Int>) | tick(List<Choice>)

// This goes by the last save that was taken in, and doesn't read the table.
pub fn decide(folder: Folder, decision: Decision, local: Zone, log: Logbook?) -> Outcome {
  claim before record(known: written, news: told) {
    last recall returned recalled and recalled.0 is some(had) and match decision {
      :dismiss(numbers) => identical(
        told.events,
        events.between(had.repair.accidents, written.repair.accidents, numbers),
      )
      :tick(_) => told.events.is_empty()
    }
  }

  _lock = folder.lock()
  (recalled, own_copies) = recall(folder)
  var known = recalled else fail NeverSeen {}
  var news = News { events: Events(), at: Clock.now() }
  match decision {
    :dismiss(numbers) => {
      was_open = known.repair.accidents
      known.dismiss(numbers)
      news.events = events.between(was_open, known.repair.accidents, numbers)
    }
    :tick(choices) => known.tick(choices)
  }

  record(folder, known, own_copies, local, log, news)
}

fn recall(folder: Folder) -> (Memory?, List<Digest>) {
  // It starts afresh only if there's no state.
  claim if succeeds {
    any Folder.read(file: side_file) returned state {
      side_file is :state
        and if state is some(contents) {
          result.0 is some(recalled)
            and memory.decode(contents) is some((saved, _))
            and identical(recalled, saved)
        } else {
          result.0 is none
        }
    }
  }

  encoded = folder.read(:state) else return (none, [])
  (known, own_copies) = memory.decode(encoded)
    else fail DamagedState { name: folder.name_of(:state) }
  (known, own_copies)
}

// How the new state's accidents differ from those of the state that it replaces.
data News { events: Events, at: Moment }

// The log comes last, so that it can't hold up the repair. The folder is still locked, which keeps
// a table's lines in order.
fn record(
  folder: Folder,
  take known: Memory,
  own_copies: [Digest],
  local: Zone,
  log: Logbook?,
  news: News,
) -> Outcome {
  // The lines are tried once, and only after the state and whatever else can be written.
  claim Logbook.add.calls.size <= 1
  claim before Logbook.add(_) { Folder.put(file: :state) returned _ }
  claim before Folder.put(_) { Logbook.add never called }
  claim before Logbook.add(lines: added) {
    added == explain.log_lines(news.events, folder.table_name, news.at, local)
  }

  // If the state is saved, its news is logged or the failure is reported.
  claim if log is not none and not news.events.is_empty() and result.log_failure is none {
    Logbook.add returned _ or not Folder.put(file: :state) returned _
  }

  var outcome = Outcome { memory: known }, is_state_saved = false
  outcome.set_aside = write_files(
    folder,
    outcome.memory,
    own_copies,
    local,
    edit is_state_saved,
  ) catch e {
    outcome.write_failure = e
    none
  }

  // Until the state is saved, the next try finds the same news. After that, none does.
  if log is some(book) and is_state_saved and not news.events.is_empty() {
    lines = explain.log_lines(news.events, folder.table_name, news.at, local)
    book.add(folder, lines) catch e { outcome.log_failure = e }
  }

  outcome
}

// Returns the new name of a repaired copy that someone had edited. The state goes first, since the
// other files can be made again from it. It names both the copy that's there and the one to come,
// so that either is recognized after a crash.
fn write_files(
  folder: Folder,
  known: Memory,
  own_copies: [Digest],
  local: Zone,
  edit is_state_saved: Bool,
) -> Text? {
  claim is_state_saved == (old is_state_saved or Folder.put(file: :state) returned _)

  // Only the repair is written as the copy, and only this memory as the state.
  claim before Folder.put(file: side_file, contents: written) {
    if side_file is :repaired_copy { written == known.repaired_copy() }
  }

  claim before Folder.put(file: side_file, contents: written) {
    if side_file is :state {
      last Memory.encode(self: encoded) returned state
        and identical(encoded, known)
        and written == state
    }
  }

  // The checklist is brought up to date, or removed, or the failure is reported.
  claim if succeeds { Folder.put(file: :checklist) returned _ }
  claim before Folder.put(file: side_file, contents: written) {
    if side_file is :checklist { (written is none) == known.checklist.items.is_empty() }
  }

  // No other file is touched until the lost values are on the disk.
  claim before Folder.put(file: side_file) {
    side_file is :state or Folder.put(file: :state) returned _
  }

  // While an accident is open, the copy is brought up to date or the failure is reported.
  claim if succeeds and not known.repair.accidents.is_empty() {
    Folder.put(file: :repaired_copy) returned _
  }

  wanted = known.repaired_copy()
  present = folder.read(:repaired_copy).map(contents => memory.digest(contents))
  var next_copies = own_copies.filter(digest => present == digest)
  if wanted is some(contents) { next_copies.push_unique(memory.digest(contents)) }
  folder.put(:state, known.encode(next_copies))
  is_state_saved = true

  is_foreign = present is some(digest) and not next_copies.has(digest)
  var set_aside: Text? = none
  if is_foreign and wanted is not none { set_aside = folder.set_copy_aside() }
  if not is_foreign or wanted is not none { folder.put(:repaired_copy, wanted) }
  folder.put(:report, report(folder, known, local))
  folder.put(:checklist, checklist_file(known))
  set_aside
}

fn report(folder: Folder, known: Memory, local: Zone) -> List<u8>? {
  if known.repair.accidents.is_empty() { return none }
  details = explain.accidents(known.repair, known.file.sheet, local, [], max_cells: none)
  concat([details, explain.advice(folder.table_name, folder.name_of(:repaired_copy))])
}

fn checklist_file(known: Memory) -> List<u8>? {
  if known.checklist.items.is_empty() { return none }
  lines = explain.items(known.checklist, known.repair, known.file.sheet)
  concat([lines.join("\n"), "\n"])
}
