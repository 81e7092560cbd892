// sheet-alarm watch FILE
// sheet-alarm check FILE
// sheet-alarm checklist FILE
// sheet-alarm dismiss FILE NUMBER...
// sheet-alarm tick FILE NUMBER... | all
//
// Compares each settled save of a table with the last, explains any accident, and keeps a repaired
// copy beside the table.
import cli
import io
import system
import ./checklist { Choice }
import ./commands
import ./folder
import ./keeper
import ./settling

// The working file is never modified. These are the only ways to change a file, and the last two
// each claim that they don't name the table.
claim never uses files except [
  files.read,
  folder.open,
  folder.Folder.lock,
  folder.Folder.put,
  folder.Folder.set_copy_aside,
]

// So the claims of this function cover all that's written beside the table.
claim never uses folder.Folder.put except [keeper.write_files]

// Recognizes accidents in a saved stock table (CSV), and keeps a repaired copy beside it.
data Options { command: Command }

type Command =
  | watch(file: cli.File, Timing)              // look at every save, until stopped
  | check(file: cli.File, Timing)              // look at the latest save once
  | checklist(file: cli.File, Timing)          // do that, and print the cells to check
  | dismiss(file: cli.File, numbers: Numbers)  // accept these accidents as deliberate
  | tick(file: cli.File, items: Choices)       // take these items off the checklist, or all

type Numbers = List<Int> where it.size > 0
type Choices = List<Choice> where it.size > 0

data Timing {
  settle: QuietTime = 2s,  // how long the file has to be left alone for a save to count
}

type QuietTime = Duration where it > 0s, "has to be more than 0s"

Options is cli.Cli { command as "COMMAND" }
Timing is cli.Cli { settle as "--settle DURATION" }

const all_well: u8 = 0
const needs_work: u8 = 1
const trouble: u8 = 2

fn run(command: Command, file: cli.File) -> u8 {
  name = file.path().name() else fail io.error(file.path(), :is_folder)
  path: Path = "{file.setting().parent_folder()}"
  home = folder.open(path, system.decode_file_name(name.bytes))
  match command {
    :watch(_, timing) => commands.watch(home, settling.watch(path, home, timing.settle))
    :dismiss(_, numbers) => commands.decide(home, :dismiss(numbers))
    :tick(_, items) => commands.decide(home, :tick(items))
    :check(_, timing) => if commands.check(home, settling.watch(path, home, timing.settle)) {
      return needs_work
    }
    :checklist(_, timing) => if commands.checklist(
      home,
      settling.watch(path, home, timing.settle),
    ) {
      return needs_work
    }
  }

  all_well
}

fn main() -> u8 {
  Options { command } = cli.read<Options>("sheet-alarm") catch e { return cli.report(e) }
  file = match command {
    :watch(named, _)
      | :check(named, _)
      | :checklist(named, _)
      | :dismiss(named, _)
      | :tick(named, _) => named
  }

  run(command, file) catch e {
    io.report(trouble, "sheet-alarm: {file}: {system.unquoted_line("{e}")}")
  }
}
