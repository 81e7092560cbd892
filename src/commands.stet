// What each command does, once its arguments have been read.
import io
import system
import zone { Zone }
import ./announcer { Announcer, report_log_failure }
import ./csv_file
import ./folder { Folder }
import ./keeper { Decision, Outcome }
import ./logbook { Logbook }
import ./settling { Saves }

// Returns whether an accident is open.
pub fn check(folder: Folder, take saves: Saves, log: Logbook?) -> Bool {
  local = zone.local(system.time_zone())
  outcome = take_in_latest(folder, saves, local, log)
  var announcer = Announcer.new(local)
  announcer.announce(folder, outcome)
  fail_if_unwritten(outcome)
  not outcome.memory.repair.accidents.is_empty()
}

// Returns whether there's anything to repair or to check.
pub fn checklist(folder: Folder, take saves: Saves, log: Logbook?) -> Bool {
  outcome = take_in_latest(folder, saves, zone.local(system.time_zone()), log)
  if outcome.write_failure is none { announcer.print_checklist(folder, outcome) }
  fail_if_unwritten(outcome)
  not outcome.memory.repair.accidents.is_empty() or not outcome.memory.checklist.items.is_empty()
}

fn take_in_latest(folder: Folder, take saves: Saves, local: Zone, log: Logbook?) -> Outcome {
  loop {
    settled = saves.next(folder) else fail folder.table_error(:canceled)
    outcome = keeper.take_in_save(folder, settled.stat, local, log) catch keeper.SavedAgain(_) {
      saves.retry()
      continue
    }

    return outcome
  }
}

pub fn decide(folder: Folder, decision: Decision, log: Logbook?) {
  local = zone.local(system.time_zone())
  outcome = keeper.decide(folder, decision, local, log)
  var announcer = Announcer.new(local, told: outcome.memory.repair.accidents)
  if outcome.write_failure is none { announcer.announce(folder, outcome) }
  fail_if_unwritten(outcome)
}

// If the log and another file have both failed, both are reported.
fn fail_if_unwritten(outcome: Outcome) {
  if outcome.write_failure is some(e) {
    report_log_failure(outcome)
    fail e
  }

  if outcome.log_failure is some(e) { fail e }
}

// Runs until it's stopped, or the folder goes away. Other trouble may pass, so it's reported and
// waited out.
pub fn watch(folder: Folder, take saves: Saves, log: Logbook?) {
  // A name that's wrong from the start won't come right by waiting.
  stat = folder.table_stat() else fail folder.table_error(:missing)
  if stat.kind is not :file {
    fail folder.table_error(if stat.kind is :link { :link } else { :not_file })
  }

  local = zone.local(system.time_zone())
  var announcer = Announcer.new(local)
  Console.print("Watching {folder.table_name}.")
  while saves.next(folder) is some(settled) {
    outcome = keeper.take_in_save(folder, settled.stat, local, log) catch e {
      match e {
        keeper.SavedAgain(_) => saves.retry()
        csv_file.Unreadable(why) =>
          announcer.complain("waiting for another save of {folder.table_name}, since {why}")
        io.Error(_) | keeper.DamagedState(_) => {
          announcer.complain("{e} (still trying)")
          saves.retry()
        }
      }

      continue
    }

    announcer.announce(folder, outcome)
    report_log_failure(outcome)
    if outcome.write_failure is some(e) {
      announcer.complain("the repair isn't up to date: {e} (still trying)")
      saves.retry()
    }
  }
}
