// The command `dismiss`.
import server/scenarios {
  CommandResult, check_all_or_nothing, check_concurrent, read_file, run_command, write_file,
}
import ./machine {
  all_clear, repaired, report, save_and_check, save_and_wait, start_watching, stock, to_check,
  with_accident, with_item,
}
import ./tables { edited, good, sorted }

test "an accident that's dismissed stays dismissed, even for a watcher that's running"
    with scenarios {
  with_accident(() => {
    watcher = start_watching()
    refusal = run_command("dismiss {stock} 1 2")
    expect refusal.exit_code == 2 and refusal.stderr.contains("accident 2 isn't open")
    expect read_file(repaired) == good

    expect run_command("dismiss {stock} 1")
      == CommandResult { stdout: "stock.csv: nothing to repair.\n" }
    save_and_wait(edited)
    expect read_file(repaired) is none and read_file(report) is none
    watcher.signal(:kill)
  })
}

test "an accident that's dismissed doesn't come back with its rows" with scenarios {
  with_accident(() => {
    expect save_and_check(sorted.replace("041,Linen,9\n", "")).exit_code == 1
    expect run_command("dismiss {stock} 1") == all_clear and save_and_check(sorted) == all_clear
  })
}

test "a dismissal removes its accident's checklist" with scenarios {
  with_item(() => {
    expect run_command("dismiss {stock} 1") == all_clear and read_file(to_check) is none
  })
}

test "the dismissal of one of two accidents happens whole or not at all" with scenarios {
  set_time_limit(120s)
  with_accident(() => {
    expect save_and_check(sorted.replace("\n00", "\n").replace("\n0", "\n")).exit_code == 1
    check_all_or_nothing("dismiss {stock} 2", reads: ["check {stock}"])
  })
}

test "a check and a dismissal at once act as if one ran after the other" with scenarios {
  with_accident(() => {
    write_file(stock, edited)
    (first, second) =
      each(("check {stock}", "dismiss {stock} 1"), ("dismiss {stock} 1", "check {stock}"))
    check_concurrent(first, second, reads: ["check {stock}"], busy: ["busy"])
  })
}
