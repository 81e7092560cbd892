// The checklist's file, and the commands `checklist` and `tick`.
import server/scenarios {
  CommandResult, check_all_or_nothing, check_concurrent, read_file, run_command, start_command,
  wait, write_file,
}
import ./machine {
  all_clear, one_to_check, repaired, save_and_check, save_and_list, save_and_wait, start_watching,
  stock, to_check, velvet_line, with_accident, with_item, with_stock,
}
import ./tables { edited, edited_repair, eight_products, good, metres_sorted, sorted }

const metres_edited = """
  code,fabric,colour,metres,price
  0110,Linen,navy,10,12.25
  0230,Silk,ivory,18,31.75
  0340,Denim,blue,90,9.45
  0470,Velvet,plum,35,24.95
  0520,Tweed,rust,37.5,18.75
  0680,Poplin,white,55,6.25
  0750,Satin,gold,50,14.45
  0890,Canvas,sage,90,8.95

  """

const metres_repaired = """
  code,fabric,colour,metres,price
  0890,Canvas,sage,75,8.95
  0340,Denim,blue,90,9.45
  0110,Linen,navy,7,12.25
  0680,Poplin,white,55,6.25
  0750,Satin,gold,50,14.45
  0230,Silk,ivory,15,31.75
  0520,Tweed,rust,37.5,18.75
  0470,Velvet,plum,22,24.95

  """

test "the checklist is beside the table while an item is open, and changes no exit code"
    with scenarios {
  with_accident(() => {
    expect read_file(to_check) is none
    expect save_and_check(edited).stdout.contains("stock.csv.alarm.txt.\n{one_to_check}")
    expect read_file(to_check) == velvet_line
    expect save_and_check(edited_repair)
      == CommandResult { stdout: all_clear.stdout + one_to_check }
    expect read_file(to_check) == velvet_line
    expect save_and_check(edited_repair.replace("25\n", "18\n")) == all_clear
    expect read_file(to_check) is none
  })
}

test "the checklist command prints just the items and the status, even with a new alarm"
    with scenarios {
  with_stock(() => {
    expect save_and_list(good) == all_clear
    to_repair = "stock.csv: 4 cells to repair, listed in stock.csv.alarm.txt.\n"
    expect save_and_list(sorted) == CommandResult { exit_code: 1, stdout: to_repair }
    write_file(repaired, "work")
    expect save_and_list(edited) == CommandResult {
      exit_code: 1,
      stdout: velvet_line + to_repair.replace("4", "3") + one_to_check,
      stderr: "Someone had changed stock.repaired.csv. Their version is now stock.repaired.edited-1.csv.\n",
    }

    expect save_and_list(edited_repair)
      == CommandResult { exit_code: 1, stdout: velvet_line + all_clear.stdout + one_to_check }
    expect save_and_list("code,\"fab").exit_code == 2 and read_file(to_check) == velvet_line
  })
}

test "sales on top of sorted metres stay listed until they're put right, ticked or deleted"
    with scenarios {
  with_stock(() => {
    expect save_and_list(eight_products) == all_clear
    expect save_and_check(metres_sorted).exit_code == 1
    listed = save_and_list(metres_edited)
    expect listed.exit_code == 1 and listed.stdout == """
      1. D2 (0110) has "10". It had "40" before accident 1. The edits since would make that 35.
      2. D6 (0520) has "37.5". It had "35" before accident 1. The edits since would make that 32.5.
      3. D8 (0750) has "50". It had "18" before accident 1. The edits since would make that -7.
      stock.csv: 3 cells to repair, listed in stock.csv.alarm.txt.
      stock.csv: 3 cells to check, listed in stock.csv.checklist.txt.

      """

    outlasting = save_and_list(metres_repaired)
    expect outlasting.exit_code == 1 and outlasting.stdout == """
      1. D4 (0110) has "7". It had "40" before accident 1. The edits since would make that 32.
      2. D8 (0520) has "37.5". It had "35" before accident 1. The edits since would make that 32.5.
      3. D6 (0750) has "50". It had "18" before accident 1. The edits since would make that -7.
      stock.csv: nothing to repair.
      stock.csv: 3 cells to check, listed in stock.csv.checklist.txt.

      """

    corrected = metres_repaired.replace("navy,7,", "navy,32,")
    two_to_check = one_to_check.replace("1 cell", "2 cells")
    expect save_and_check(corrected) == CommandResult { stdout: all_clear.stdout + two_to_check }
    refusal = run_command("tick {stock} 2 1")
    expect refusal.exit_code == 2 and refusal.stderr.contains("item 1 isn't open")
    expect run_command("tick {stock} 3")
      == CommandResult { stdout: all_clear.stdout + one_to_check }
    expect read_file(stock) == corrected
    expect save_and_list(corrected.replace("0520,Tweed,rust,37.5,18.75\n", "")) == all_clear
  })
}

test "a tick goes by the last save taken in, and leaves the copy alone" with scenarios {
  with_item(() => {
    write_file(stock, good)
    for wrong in ["", "every", "0", "all 2"] {
      expect run_command("tick {stock} {wrong}").exit_code == 2
        and read_file(to_check) == velvet_line
    }

    status = CommandResult {
      stdout: "stock.csv: 3 cells to repair, listed in stock.csv.alarm.txt.\n",
    }

    expect run_command("tick {stock} {each("1", "all")}") == status
    expect read_file(to_check) is none and read_file(repaired) == edited_repair
    expect run_command("tick {stock} all") == status
  })
}

test "a tick happens whole or not at all" with scenarios {
  set_time_limit(120s)
  with_item(() => check_all_or_nothing("tick {stock} 1", reads: ["checklist {stock}"]))
}

test "a check and a tick at once act as if one ran after the other" with scenarios {
  with_item(() => {
    write_file(stock, edited.replace("Linen,9", "Linen,8"))
    (first, second) =
      each(("check {stock}", "tick {stock} all"), ("tick {stock} 1", "check {stock}"))
    check_concurrent(first, second, reads: ["checklist {stock}"], busy: ["busy"])
  })
}

test "a watcher gives the new count when items are ticked, and doesn't bring them back"
    with scenarios {
  with_item(() => {
    watchers = [start_command("watch {stock}"), start_watching()]
    save_and_wait(edited.replace("Linen,9", "Linen,8"))
    expect run_command("tick {stock} 1").exit_code == 0
    wait(10s)
    expect (read_file(to_check) else "").starts_with("2. ")
    for watcher in watchers {
      counts = watcher.stdout()
        .lines()
        .filter(line => line.contains("to check"))
        .map(line => copy line[11..12])
      expect counts == ["1", "2", "1"] and watcher.stderr() == ""
      watcher.signal(:kill)
    }
  })
}
