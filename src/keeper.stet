// Takes in a settled save, and brings the files beside the table up to date.
import io
import system
import zone { Zone }
import ./checklist { Choice }
import ./explain
import ./folder { Folder }
import ./memory { Digest, Memory }

pub data DamagedState { name: Text }

pub DamagedState is Shown {
  fn text(self) -> Text {
    "{@name} is damaged, or is from a later version. Remove it to start afresh"
  }
}

pub data NeverSeen {}

pub NeverSeen is Shown {
  fn text(self) -> Text { "it hasn't been watched or checked yet" }
}

// The table isn't as it was when it settled.
pub data SavedAgain {}

// An accident is worth telling even if the files couldn't be written, so that failure is in here.
pub data Outcome { memory: Memory, set_aside: Text? = none, write_failure: io.Error? = none }

// `settled` is how the table looked when it was found to have settled.
pub fn take_in_save(folder: Folder, settled: system.Stat?, local: Zone) -> Outcome {
  // The files are made from the table as it was just read, and from the state that was on the disk.
  claim before write_files(known: written) {
    last Folder.read_table returned table_bytes and written.source == table_bytes
  }

  claim before write_files(known: written) {
    any memory.take_in(known: given) returned taken {
      identical(taken, written) and last recall returned recalled and identical(recalled.0, given)
    }
  }

  claim if succeeds { write_files called }

  // The table is read under the lock, so that two runs can't take in its saves out of order.
  _lock = folder.lock()
  source = folder.read_table()
  if folder.table_stat() != settled { fail SavedAgain {} }

  (known, own_copies) = recall(folder)
  record(folder, memory.take_in(known, source, Clock.now()), own_copies, local)
}

// What a person has decided about some accidents, or some items of the checklist.
pub type Decision = dismiss(List<Int>) | tick(List<Choice>)

// This goes by the last save that was taken in, and doesn't read the table.
pub fn decide(folder: Folder, decision: Decision, local: Zone) -> Outcome {
  _lock = folder.lock()
  (recalled, own_copies) = recall(folder)
  var known = recalled else fail NeverSeen {}
  match decision {
    :dismiss(numbers) => known.dismiss(numbers)
    :tick(choices) => known.tick(choices)
  }

  record(folder, known, own_copies, local)
}

fn recall(folder: Folder) -> (Memory?, List<Digest>) {
  // It starts afresh only if there's no state.
  claim if succeeds {
    any Folder.read(file: side_file) returned state {
      side_file is :state
        and if state is some(contents) {
          result.0 is some(recalled)
            and memory.decode(contents) is some((saved, _))
            and identical(recalled, saved)
        } else {
          result.0 is none
        }
    }
  }

  encoded = folder.read(:state) else return (none, [])
  (known, own_copies) = memory.decode(encoded)
    else fail DamagedState { name: folder.name_of(:state) }
  (known, own_copies)
}

fn record(folder: Folder, take known: Memory, own_copies: [Digest], local: Zone) -> Outcome {
  set_aside = write_files(folder, known, own_copies, local) catch e {
    return Outcome { memory: known, write_failure: e }
  }

  Outcome { memory: known, set_aside }
}

// Returns the new name of a repaired copy that someone had edited. The state goes first, since the
// other files can be made again from it. It names both the copy that's there and the one to come,
// so that either is recognized after a crash.
fn write_files(folder: Folder, known: Memory, own_copies: [Digest], local: Zone) -> Text? {
  // Only the repair is written as the copy, and only this memory as the state.
  claim before Folder.put(file: side_file, contents: written) {
    if side_file is :repaired_copy { written == known.repaired_copy() }
  }

  claim before Folder.put(file: side_file, contents: written) {
    if side_file is :state {
      last Memory.encode(self: encoded) returned state
        and identical(encoded, known)
        and written == state
    }
  }

  // The checklist is brought up to date, or removed, or the failure is reported.
  claim if succeeds { Folder.put(file: :checklist) returned _ }
  claim before Folder.put(file: side_file, contents: written) {
    if side_file is :checklist { (written is none) == known.checklist.items.is_empty() }
  }

  // No other file is touched until the lost values are on the disk.
  claim before Folder.put(file: side_file) {
    side_file is :state or Folder.put(file: :state) returned _
  }

  // While an accident is open, the copy is brought up to date or the failure is reported.
  claim if succeeds and not known.repair.accidents.is_empty() {
    Folder.put(file: :repaired_copy) returned _
  }

  wanted = known.repaired_copy()
  present = folder.read(:repaired_copy).map(contents => memory.digest(contents))
  var next_copies = own_copies.filter(digest => present == digest)
  if wanted is some(contents) { next_copies.push_unique(memory.digest(contents)) }
  folder.put(:state, known.encode(next_copies))

  is_foreign = present is some(digest) and not next_copies.has(digest)
  var set_aside: Text? = none
  if is_foreign and wanted is not none { set_aside = folder.set_copy_aside() }
  if not is_foreign or wanted is not none { folder.put(:repaired_copy, wanted) }
  folder.put(:report, report(folder, known, local))
  folder.put(:checklist, checklist_file(known))
  set_aside
}

fn report(folder: Folder, known: Memory, local: Zone) -> List<u8>? {
  if known.repair.accidents.is_empty() { return none }
  details = explain.accidents(known.repair, known.file.sheet, local, [], max_cells: none)
  concat([details, explain.advice(folder.table_name, folder.name_of(:repaired_copy))])
}

fn checklist_file(known: Memory) -> List<u8>? {
  if known.checklist.items.is_empty() { return none }
  lines = explain.items(known.checklist, known.repair, known.file.sheet)
  concat([lines.join("\n"), "\n"])
}
