// sheet-alarm watch FILE [--log FILE]
// sheet-alarm check FILE [--log FILE]
// sheet-alarm checklist FILE [--log FILE]
// sheet-alarm dismiss FILE NUMBER... [--log FILE]
// sheet-alarm tick FILE NUMBER... | all
//
// Compares each settled save of a table with the last, explains any accident, and keeps a repaired
// copy beside the table.
import cli
import io
import system
import ./checklist { Choice }
import ./commands
import ./folder
import ./keeper
import ./logbook
import ./settling

// The working file is never modified. These are the only ways to change a file. `put` and
// `set_copy_aside` each claim that they don't name the table, and `append` that its file isn't it.
claim never uses files except [
  files.read,
  folder.open,
  folder.Folder.lock,
  folder.Folder.put,
  folder.Folder.set_copy_aside,
  logbook.Logbook.append,
]

// So the claims of this function cover all that's written beside the table.
claim never uses folder.Folder.put except [keeper.write_files]

// And those of this one cover all the log's lines.
claim never uses logbook.Logbook.add except [keeper.record]

// Recognizes accidents in a saved stock table (CSV), and keeps a repaired copy beside it.
data Options { command: Command }

type Command =
  | watch(file: cli.File, Looking)  // look at every save, until stopped
  | check(file: cli.File, Looking)  // look at the latest save once
  | checklist(file: cli.File, Looking)  // do that, and print the cells to check
  | dismiss(file: cli.File, numbers: Numbers, Dismissing)  // accept these accidents as deliberate
  | tick(file: cli.File, items: Choices)  // take these items off the checklist, or all

type Numbers = List<Int> where it.size > 0
type Choices = List<Choice> where it.size > 0

data Looking {
  settle: QuietTime = 2s,  // how long the file has to be left alone for a save to count
  log: cli.File?,          // add a line to this file for each accident that opens or ends
}

data Dismissing {
  log: cli.File?,  // add a line to this file for each accident that's dismissed or ends
}

type QuietTime = Duration where it > 0s, "has to be more than 0s"

Options is cli.Cli { command as "COMMAND" }
Looking is cli.Cli { settle as "--settle DURATION", log as "--log FILE" }
Dismissing is cli.Cli { log as "--log FILE" }

const all_well: u8 = 0
const needs_work: u8 = 1
const trouble: u8 = 2

fn log_file(command: Command) -> cli.File? {
  match command {
    :watch(_, options) | :check(_, options) | :checklist(_, options) => options.log
    :dismiss(_, _, options) => options.log
    :tick(_, _) => none
  }
}

fn run(command: Command, file: cli.File) -> u8 {
  // The file that the log is told from is the one that was named as the table.
  claim before logbook.open(table: guarded) { guarded == file.path() }

  name = file.path().name() else fail io.error(file.path(), :is_folder)
  path: Path = "{file.setting().parent_folder()}"
  home = folder.open(path, system.decode_file_name(name.bytes))
  log = if log_file(command) is some(named) {
    logbook.open(named.path(), file.path(), home)
  } else {
    none
  }

  match command {
    :watch(_, options) => commands.watch(home, settling.watch(path, home, options.settle), log)
    :dismiss(_, numbers, _) => commands.decide(home, :dismiss(numbers), log)
    :tick(_, items) => commands.decide(home, :tick(items), log)
    :check(_, options) => if commands.check(home, settling.watch(path, home, options.settle), log) {
      return needs_work
    }
    :checklist(_, options) => if commands.checklist(
      home,
      settling.watch(path, home, options.settle),
      log,
    ) {
      return needs_work
    }
  }

  all_well
}

fn main() -> u8 {
  Options { command } = cli.read<Options>("sheet-alarm") catch e { return cli.report(e) }
  file = match command {
    :watch(named, _)
      | :check(named, _)
      | :checklist(named, _)
      | :dismiss(named, _, _)
      | :tick(named, _) => named
  }

  run(command, file) catch e {
    io.report(trouble, "sheet-alarm: {file}: {system.unquoted_line("{e}")}")
  }
}
