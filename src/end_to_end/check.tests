// The command `check`, and the files that it keeps beside the table.
import file_details
import io
import sim
import server/scenarios {
  check_all_or_nothing, main_host, power_loss, read_file, remove_file, run_command, write_file,
}
import ./machine {
  all_clear, last_operation, repaired, report, save_and_check, save_and_list, state, stock,
  with_accident, with_stock,
}
import ./tables { edited, edited_repair, eight_products, good, metres_sorted, sorted }

// Returns its mode, if it was there.
fn move_copy_away() -> Int? {
  mode = file_details.metadata(repaired, false)?.mode else return none
  io.rename(repaired, "taken.csv")
  mode
}

test "an accident is explained, and its repair is kept current until it's taken" with scenarios {
  with_accident(() => {
    expect read_file(repaired) == good
    expect (read_file(report) else "").contains("C5 (003): \"31\" goes back to \"24\"")

    later = save_and_check(edited)
    expect later.exit_code == 1 and later.stdout.contains("column C (price) was sorted")
    expect read_file(repaired) == edited_repair

    expect save_and_check(edited_repair).exit_code == 0
    expect read_file(repaired) is none and read_file(report) is none
  })
}

test "a repaired copy that someone has edited is set aside" with scenarios {
  with_accident(() => {
    for number in 1..=2 {
      write_file(repaired, "work {number}")
      expect save_and_check(edited).stdout.contains("is now stock.repaired.edited-{number}.csv")
      expect read_file("shop/stock.repaired.edited-{number}.csv") == "work {number}"
      expect read_file(repaired) == edited_repair
    }

    write_file(repaired, "more work")
    expect save_and_check(edited_repair).exit_code == 0 and read_file(repaired) == "more work"
  })
}

// Pauses a check before one of its file operations, in turn, and moves the copy away meanwhile.
test "a copy that's moved during a check is no error, and has the table's permissions"
    with scenarios {
  with_accident(() => {
    main_host().run_function(() => file_details.chmod(stock, 0o644))
    expect save_and_check(sorted).exit_code == 1
    present = each<Text?>(good, edited, none)  // The program's own, someone's changed one, or none
    if present is some(contents) { write_file(repaired, contents) } else { remove_file(repaired) }

    write_file(stock, edited)
    operation = each(1..=last_operation)
    (outcome, moved) = sim.pause_at_file_operation(
      operation,
      1m,
      () => run_command("check {stock}"),
      _ => main_host().run_function(() => move_copy_away()),
    )

    if operation == last_operation { expect moved is none }  // So none was left out.
    expect outcome.exit_code == 1 and outcome.stderr == ""
    if moved is some(some(mode)) { expect mode == 0o644 }
    expect read_file(repaired) == edited_repair or read_file("taken.csv") == edited_repair
  })
}

test "a save that can't be read is refused, and the repair outlasts it" with scenarios {
  with_accident(() => {
    refusal = save_and_check(each("", "code,\"fab", "PK\u{0}"))
    expect refusal.exit_code == 2 and refusal.stderr.starts_with("sheet-alarm: ")
    expect save_and_check(edited).exit_code == 1 and read_file(repaired) == edited_repair
  })
}

test "a save that's cut short, and then made again, loses no repair" with scenarios {
  with_accident(() => {
    expect save_and_check("code,fabric,price\n041,Lin") == all_clear
    expect save_and_check(sorted).exit_code == 1 and read_file(repaired) == good
  })
}

test "a damaged cell that's edited, and changed back in the next save, stays as it's typed"
    with scenarios {
  with_accident(() => {
    expect save_and_check(sorted.replace("Linen,9", "Linen,13")).exit_code == 1
    expect save_and_check(sorted).exit_code == 1
    expect read_file(repaired) == good.replace("Linen,12", "Linen,9")
  })
}

test "a damaged state is reported, and isn't replaced" with scenarios {
  with_accident(() => {
    write_file(state, "junk")
    refusal = save_and_check(edited)
    expect refusal.exit_code == 2 and refusal.stderr.contains("is damaged")
    expect read_file(state) == "junk" and read_file(repaired) == good
  })
}

test "a table that isn't there is an error" with scenarios {
  with_stock(() => {
    refusal = run_command("check {each("shop/other.csv", "nowhere/stock.csv")}")
    expect refusal.exit_code == 2 and refusal.stderr.contains("no such file")
  })
}

test "a kill, a power cut or a failing disk loses no repair" with scenarios {
  set_time_limit(120s)
  with_accident(() => {
    write_file(stock, each(edited, edited_repair))
    check_all_or_nothing("check {stock}", reads: ["check {stock}"])
  })
}

test "a kill, a power cut or a failing disk as an accident is found loses no value" with scenarios {
  set_time_limit(120s)
  with_stock(() => {
    expect save_and_check(good) == all_clear
    write_file(stock, sorted)
    simulate(() => { _ = run_command("check {stock}") })
    power_loss()
    expect save_and_check(sorted).exit_code == 1 and read_file(repaired) == good
    expect save_and_check(edited).exit_code == 1 and read_file(repaired) == edited_repair
  })
}

// The release of 2027-01-09 wrote this. The metres had been sorted alone, Denim's row copied and
// five metres of Satin sold, and then a save was cut short above Satin.
const old_state: [u8] = embed "cut_short.alarm-state"

test "an earlier release's state still opens, with its copied rows and the saves to go back to"
    with scenarios {
  with_stock(() => {
    write_file(state, old_state)
    colourway = "0335,Denim,blue,22,9.45\n0340,"
    whole = metres_sorted.replace("gold,75", "gold,70").replace("0340,", colourway)
    expect save_and_list(whole).stdout == """
      1. D9 (0750) has "70". It had "18" before accident 1. The edits since would make that 13.
      stock.csv: 6 cells to repair, listed in stock.csv.alarm.txt.
      stock.csv: 1 cell to check, listed in stock.csv.checklist.txt.

      """
    expect read_file(repaired)
      == eight_products.replace("gold,18", "gold,70").replace("0340,", colourway)
  })
}
