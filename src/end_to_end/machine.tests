// The tests in this folder run the real main on a simulated machine, and each file has one subject.
// These are the helpers that they share.
import server/scenarios {
  CommandResult, HostProcess, read_file, run_command, start_command, wait, write_file,
}
import ../main
import ./tables { edited, good, sorted }

pub const stock = "shop/stock.csv"
pub const repaired = "shop/stock.repaired.csv"
pub const report = "shop/stock.csv.alarm.txt"
pub const to_check = "shop/stock.csv.checklist.txt"
pub const state = "shop/.stock.csv.alarm-state"

pub const all_clear = CommandResult { stdout: "stock.csv: nothing to repair.\n" }

pub const eight_to_repair = "stock.csv: 8 cells to repair, listed in stock.csv.alarm.txt.\n"
pub const one_to_check = "stock.csv: 1 cell to check, listed in stock.csv.checklist.txt.\n"

// The item that the save `edited` opens.
pub const velvet_line =
  "1. C2 (003) has \"25\". It had \"24\" before accident 1. The edits since would make that 18.\n"

// No command here has this many file operations.
pub const last_operation = 230

pub fn with_stock(scene: fn()) {
  scenarios.run(main.main, autostart: false, files: [(stock, good)], scene)
}

pub fn with_accident(scene: fn()) {
  with_stock(() => {
    expect save_and_check(good) == CommandResult { stdout: "stock.csv: nothing to repair.\n" }
    expect save_and_check(sorted).exit_code == 1
    scene()
  })
}

pub fn with_item(scene: fn()) {
  with_accident(() => {
    expect save_and_check(edited).exit_code == 1 and read_file(to_check) == velvet_line
    scene()
  })
}

// Saves the table and runs a command, which has to leave the table as it was saved.
pub fn save_and_run(contents: Str, command_line: Str) -> CommandResult {
  write_file(stock, contents)
  outcome = run_command(command_line)
  expect read_file(stock) == contents
  outcome
}

pub fn save_and_check(contents: Str) -> CommandResult { save_and_run(contents, "check {stock}") }

pub fn save_and_list(contents: Str) -> CommandResult {
  save_and_run(contents, "checklist {stock} --settle 10ms")
}

pub fn start_watching(command_line: Str = "watch {stock}") -> HostProcess {
  watcher = start_command(command_line)
  wait(5s)
  watcher
}

pub fn save_and_wait(contents: Str) {
  write_file(stock, contents)
  wait(10s)
  expect read_file(stock) == contents
}
