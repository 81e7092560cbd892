// These tests run the real main on a simulated machine.
import server/scenarios { CommandResult, check_all_or_nothing, read_file, run_command, write_file }

const good = "code,fabric,price\n041,Linen,12\n007,Silk,31\n125,Denim,9\n003,Velvet,24\n"
const sorted = "code,fabric,price\n041,Linen,9\n007,Silk,12\n125,Denim,24\n003,Velvet,31\n"
const edited = "code,fabric,price\n003,Velvet,25\n041,Linen,9\n007,Raw silk,12\n125,Denim,24\n"

const edited_repair =
  "code,fabric,price\n003,Velvet,25\n041,Linen,12\n007,Raw silk,31\n125,Denim,9\n"

const stock = "shop/stock.csv"
const repaired = "shop/stock.repaired.csv"
const report = "shop/stock.csv.alarm.txt"
const state = "shop/.stock.csv.alarm-state"

fn with_stock(scene: fn()) {
  scenarios.run(main, autostart: false, files: [(stock, good)], scene)
}

fn save_and_check(contents: Str) -> CommandResult {
  write_file(stock, contents)
  outcome = run_command("check {stock}")
  expect read_file(stock) == contents
  outcome
}

fn with_accident(scene: fn()) {
  with_stock(() => {
    expect save_and_check(good) == CommandResult { stdout: "stock.csv: nothing to repair.\n" }
    expect save_and_check(sorted).exit_code == 1
    scene()
  })
}

test "an accident is explained, and its repair is kept current until it's taken" with scenarios {
  with_accident(() => {
    expect read_file(repaired) == good
    expect (read_file(report) else "").contains("C5 (003): \"31\" goes back to \"24\"")

    later = save_and_check(edited)
    expect later.exit_code == 1 and later.stdout.contains("column C (price) was sorted")
    expect read_file(repaired) == edited_repair

    expect save_and_check(edited_repair).exit_code == 0
    expect read_file(repaired) is none and read_file(report) is none
  })
}

test "a repaired copy that someone has edited is set aside" with scenarios {
  with_accident(() => {
    for number in 1..=2 {
      write_file(repaired, "work {number}")
      expect save_and_check(edited).stdout.contains("is now stock.repaired.edited-{number}.csv")
      expect read_file("shop/stock.repaired.edited-{number}.csv") == "work {number}"
      expect read_file(repaired) == edited_repair
    }

    write_file(repaired, "more work")
    expect save_and_check(edited_repair).exit_code == 0 and read_file(repaired) == "more work"
  })
}

test "a save that can't be read is refused, and the repair outlasts it" with scenarios {
  with_accident(() => {
    refusal = save_and_check(each("", "code,\"fab", "PK\u{0}"))
    expect refusal.exit_code == 2 and refusal.stderr.starts_with("sheet-alarm: ")
    expect save_and_check(edited).exit_code == 1 and read_file(repaired) == edited_repair
  })
}

test "a damaged state is reported, and isn't replaced" with scenarios {
  with_accident(() => {
    write_file(state, "junk")
    refusal = save_and_check(edited)
    expect refusal.exit_code == 2 and refusal.stderr.contains("is damaged")
    expect read_file(state) == "junk" and read_file(repaired) == good
  })
}

test "a table that isn't there is an error" with scenarios {
  with_stock(() => {
    refusal = run_command("check {each("shop/other.csv", "nowhere/stock.csv")}")
    expect refusal.exit_code == 2 and refusal.stderr.contains("no such file")
  })
}
