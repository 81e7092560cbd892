// The option --log, with every command that takes it.
import io
import sim
import server/scenarios {
  CommandResult, HostProcess, main_host, power_loss, read_file, read_file_bytes, run_command,
  start_command, wait, write_file,
}
import ../main
import ./machine {
  all_clear, last_operation, repaired, report, save_and_check, save_and_run, save_and_wait,
  start_watching, state, stock, to_check, with_accident, with_stock,
}
import ./tables { edited, edited_repair, eight_products, good, metres_sorted, sorted }

const log_path = "records/january.txt"

const first_line = "Kept by the stock room."

const price_opened = "stock.csv: accident 1 opened in column C (price)."

// The table has been seen once, and the log has one line, with no ending.
fn with_log(scene: fn()) {
  with_stock(() => {
    expect save_and_check(good) == all_clear
    write_file(log_path, first_line)
    scene()
  })
}

fn save_and_log(contents: Str, command: Str = "check", log: Str = log_path) -> CommandResult {
  save_and_run(contents, "{command} {stock} --settle 10ms --log {log}")
}

fn start_logging(path: Str = stock) -> HostProcess {
  start_watching("watch {path} --log {log_path}")
}

// The lines that have been added after the first, without their times.
fn logged() -> List<Text> {
  lines = (read_file(log_path) else "").lines()
  expect lines[0] == first_line
  lines[1..].map(line => copy line["2027-01-09 14:05 ".size..])
}

test "each accident is logged as it's opened, dismissed and ended" with scenarios {
  scenarios.run(main.main, autostart: false, files: [(log_path, first_line)], () => {
    expect save_and_log(eight_products) == all_clear and read_file(log_path) == first_line
    expect save_and_log(metres_sorted).exit_code == 1
    sold = metres_sorted.replace("navy,15", "navy,10")
    expect save_and_log(sold, "checklist") == CommandResult {
      exit_code: 1,
      stdout: """
        1. D2 (0110) has "10". It had "40" before accident 1. The edits since would make that 35.
        stock.csv: 6 cells to repair, listed in stock.csv.alarm.txt.
        stock.csv: 1 cell to check, listed in stock.csv.checklist.txt.

        """,
    }

    mended = eight_products.replace("navy,40", "navy,10")
    for refusal in [
      save_and_log(mended, log: "missing/january.txt"),
      run_command("dismiss {stock} 1 --log records"),
    ] {
      expect refusal.exit_code == 2 and refusal.stderr.contains("log") and refusal.stdout == ""
    }

    expect run_command("dismiss {stock} 1 --log {log_path}") == all_clear
    expect save_and_log("""
      code,fabric,colour,metres,price
      0110,Linen,navy,10,6.25
      0230,Silk,ivory,18,8.95
      0340,Denim,blue,22,9.45
      0470,Velvet,plum,35,12.25
      0520,Tweed,rust,40,14.45
      0680,Poplin,white,60,18.75
      0750,Satin,gold,75,24.95
      0890,Canvas,sage,90,31.75

      """).exit_code
      == 1
    expect save_and_log(sold) == all_clear
    expect logged() == [
      "stock.csv: accident 1 opened in column D (metres).",
      "stock.csv: accident 1 dismissed.",
      "stock.csv: accident 2 opened in column E (price).",
      "stock.csv: accident 2 ended.",
    ]
  })
}

test "an accident that comes back is logged as opened again, at that time" with scenarios {
  scenarios.run(main.main, autostart: false, settings: ["TZ=JST-9"], () => {
    write_file(log_path, "")
    expect save_and_log(good) == all_clear
    var expected = ""
    for (contents, line) in [
      (sorted, price_opened),
      ("code,fabric,price\n041,Lin", "stock.csv: accident 1 ended."),
      (sorted, price_opened),
    ] {
      wait(10m)
      in_japan = "{main_host().run_function(() => Clock.now()) + 9h}"
      expected.add("{in_japan[..16].replace("T", " ")} {line}\n")
      expect save_and_log(contents).stderr == ""
    }

    expect read_file(log_path) == expected
  })
}

test "the log isn't remembered, and an accident that's already open gets no line" with scenarios {
  with_log(() => {
    expect save_and_log(good) == all_clear and save_and_check(sorted).exit_code == 1
    expect save_and_log(edited).exit_code == 1
    expect run_command("dismiss {stock} 1 2 --log {log_path}").exit_code == 2
    expect run_command("tick {stock} 1 --log {log_path}").exit_code == 2
    expect read_file(log_path) == first_line
    expect save_and_log(edited_repair).exit_code == 0
    expect logged() == ["stock.csv: accident 1 ended."]
  })
}

test "a command whose log can't be used at the start changes nothing" with scenarios {
  with_accident(() => {
    write_file(stock, edited)
    saved = read_file_bytes(state)
    command = each("watch {stock}", "check {stock}", "checklist {stock}", "dismiss {stock} 1")
    refusal = run_command("{command} --log {each("missing/log", "shop", stock, state, to_check)}")
    expect refusal.exit_code == 2 and refusal.stdout == ""
    expect refusal.stderr.contains("the log can't be used")
    expect read_file_bytes(state) == saved and read_file(stock) == edited
    expect read_file(repaired) == good and read_file(to_check) is none
  })
}

test "if the log is moved away from a watcher, its next line starts a new one" with scenarios {
  with_log(() => {
    watcher = start_logging()
    save_and_wait(sorted)
    expect logged() == [price_opened]
    had = read_file(log_path)
    main_host().run_function(() => io.rename(log_path, "records/old.txt"))
    save_and_wait(edited)
    expect read_file(log_path) is none

    save_and_wait(edited_repair)
    expect read_file(log_path) is some(text)
      and text["2027-01-09 14:05 ".size..] == "stock.csv: accident 1 ended.\n"
    expect read_file("records/old.txt") == had and watcher.stderr() == ""
    watcher.signal(:kill)
  })
}

test "a watcher reports each failure of the log, and goes on as it would without one"
    with scenarios {
  with_log(() => {
    watcher = start_logging()
    main_host().run_function(() => io.rename("records", "away"))
    save_and_wait(sorted)
    expect read_file(repaired) == good
    save_and_wait(good)
    expect watcher.stderr().lines().map(line => line.contains("the log")) == [true, true]

    main_host().run_function(() => io.rename("away", "records"))
    save_and_wait(good)
    save_and_wait(sorted)
    expect logged() == [price_opened.replace("1", "2")]
    expect watcher.stdout().count("nothing to repair") == 2 and watcher.stderr().lines().size == 2
    watcher.signal(:kill)
  })
}

test "a log that fails after the start costs only its line and the exit code" with scenarios {
  with_log(() => {
    (command, before, status) = each(
      ("check {stock}", good, "4 cells to repair"),
      ("checklist {stock}", good, "4 cells to repair"),
      ("dismiss {stock} 1", sorted, "nothing to repair"),
    )

    _ = save_and_check(before)
    write_file(stock, sorted)
    outcome = main_host().run_function(() => {
      _lock = io.lock(log_path)
      run_command("{command} --log {log_path}")
    })

    expect outcome.exit_code == 2 and outcome.stdout.contains(status)
    expect outcome.stderr.contains("the log") and read_file(log_path) == first_line
    expect read_file(repaired) == if before == good { good } else { none }
  })
}

test "an accident is logged once, whichever file couldn't be written at first" with scenarios {
  with_log(() => {
    watcher = start_logging()
    blocked = each<Path>(repaired, report, to_check)
    main_host().run_function(() => io.make_folders(blocked))
    save_and_wait(sorted)
    expect watcher.stderr().contains("the repair isn't up to date")
    main_host().run_function(() => io.remove(blocked))
    wait(10s)
    expect read_file(repaired) == good and logged() == [price_opened]
    watcher.signal(:kill)
  })
}

test "if the log and the explanation both fail, both are reported" with scenarios {
  with_log(() => {
    outcome = main_host().run_function(() => {
      io.make_folders(report)
      _lock = io.lock(log_path)
      save_and_log(sorted)
    })

    expect outcome.exit_code == 2
    expect outcome.stderr.contains("the log") and outcome.stderr.contains("alarm.txt")
  })
}

test "watchers and checks of two tables share a log, and each line is there once" with scenarios {
  with_log(() => {
    trims = "store/trims.csv"
    write_file(trims, good)
    watchers = [start_logging(), start_logging(), start_logging(trims), start_logging(trims)]
    for contents in [sorted, good] {
      write_file(stock, contents)
      write_file(trims, contents)
      checks = [stock, trims].map(path => start_command("check {path} --log {log_path}"))
      wait(10s)
      expect checks.all(check => check.exit_code() == if contents == good { 0 } else { 1 })
    }

    for name in ["stock.csv", "trims.csv"] {
      expect logged().filter(line => line.starts_with(name))
        == ["{name}: accident 1 opened in column C (price).", "{name}: accident 1 ended."]
    }

    expect logged().size == 4
    for watcher in watchers {
      expect watcher.stderr() == ""
      watcher.signal(:kill)
    }
  })
}

// Pauses a check before each of its file operations in turn, and starts a dismissal meanwhile.
test "a dismissal is never logged ahead of its accident's opening" with scenarios {
  with_log(() => {
    write_file(stock, sorted)
    operation = each(1..=last_operation)
    (_, dismissal) = sim.pause_at_file_operation(
      operation,
      1s,
      () => run_command("check {stock} --log {log_path}"),
      _ => run_command("dismiss {stock} 1 --log {log_path}"),
    )

    if operation == last_operation { expect dismissal is none }  // So none was left out.
    expect logged()
      == if dismissal?.exit_code == 0 {
        [price_opened, "stock.csv: accident 1 dismissed."]
      } else {
        [price_opened]
      }
  })
}

test "no kill, power cut or failing disk changes what was logged, or logs anything twice"
    with scenarios {
  set_time_limit(120s)
  with_log(() => {
    (command, before, after, line) = each(
      ("check {stock}", good, sorted, "accident 1 opened"),
      ("check {stock}", sorted, good, "accident 1 ended"),
      ("dismiss {stock} 1", sorted, sorted, "accident 1 dismissed"),
    )

    _ = save_and_log(before)
    write_file(stock, after)
    had = read_file_bytes(log_path) else panic("the log has been written")
    outcome = simulate(() => run_command("{command} --log {log_path}"))
    power_loss()
    _ = run_command("{command} --log {log_path}")

    kept = read_file_bytes(log_path) else panic("the log has gone")
    times = kept.utf8_lossy().count(line)
    expect kept.starts_with(had) and times <= 1
    if outcome.exit_code is 0 | 1 { expect times == 1 }
  })
}
