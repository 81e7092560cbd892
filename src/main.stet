// sheet-alarm check FILE
//
// Compares a saved table with the last one that it saw, explains any accident, and writes a
// repaired copy beside the table.
import cli
import io
import system
import zone
import ./announcer { Announcer }
import ./folder { Folder }
import ./keeper

// Recognizes accidents in a saved stock table (CSV), and keeps a repaired copy beside it.
data Options { command: Command }

type Command =
  | check(file: cli.File)  // look at the latest save once

Options is cli.Cli { command as "COMMAND" }

const all_well: u8 = 0
const needs_repair: u8 = 1
const trouble: u8 = 2

fn open_folder(file: cli.File) -> Folder {
  name = file.path().name() else fail io.error(file.path(), :is_folder)
  folder.open("{file.setting().parent_folder()}", system.decode_file_name(name.bytes))
}

fn check_once(home: Folder) -> u8 {
  local = zone.local(system.time_zone())
  outcome = keeper.take_in_save(home, home.table_stat(), local)
  var announcer = Announcer.new(local)
  announcer.announce(home, outcome)
  if outcome.write_failure is some(e) { fail e }
  if outcome.memory.repair.accidents.is_empty() { all_well } else { needs_repair }
}

fn main() -> u8 {
  options = cli.read<Options>("sheet-alarm") catch e { return cli.report(e) }
  :check(file) = options.command
  check_once(open_folder(file)) catch e {
    io.report(trouble, "sheet-alarm: {file}: {system.unquoted_line("{e}")}")
  }
}
