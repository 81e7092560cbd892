import file_details
import sim
import server/scenarios {
  check_all_or_nothing, main_host, power_loss, read_file, remove_file, run_command, write_file,
}
import ./end_to_end/machine {
  all_clear, eight_to_repair, last_operation, repaired, report, save_and_check, save_and_list,
  state, stock, with_accident, with_stock,
}
import ./end_to_end/tables {
  edited, edited_repair, eight_products, good, indented, names_shifted, sorted,
}

test "an accident is explained, and its repair is kept current until it's taken" with scenarios {
  with_accident(() => {
    expect read_file(repaired) == good
    expect (read_file(report) else "").contains("C5 (003): \"31\" goes back to \"24\"")

    later = save_and_check(edited)
    expect later.exit_code == 1 and later.stdout.contains("column C (price) was sorted")
    expect read_file(repaired) == edited_repair

    expect save_and_check(edited_repair).exit_code == 0
    expect read_file(repaired) is none and read_file(report) is none
  })
}

test "a repaired copy that someone has edited is set aside" with scenarios {
  with_accident(() => {
    for number in 1..=2 {
      write_file(repaired, "work {number}")
      expect save_and_check(edited).stdout.contains("is now stock.repaired.edited-{number}.csv")
      expect read_file("shop/stock.repaired.edited-{number}.csv") == "work {number}"
      expect read_file(repaired) == edited_repair
    }

    write_file(repaired, "more work")
    expect save_and_check(edited_repair).exit_code == 0 and read_file(repaired) == "more work"
  })
}

// Pauses a check before one of its file operations, in turn, and moves the copy away meanwhile.
test "a copy that's moved during a check is no error, and has the table's permissions"
    with scenarios {
  with_accident(() => {
    main_host().run_function(() => file_details.chmod(stock, 0o644))
    expect save_and_check(sorted).exit_code == 1
    present = each<Text?>(good, edited, none)  // The program's own, someone's changed one, or none
    if present is some(contents) { write_file(repaired, contents) } else { remove_file(repaired) }

    write_file(stock, edited)
    operation = each(1..=last_operation)
    (outcome, moved) = sim.pause_at_file_operation(
      operation,
      1m,
      () => run_command("check {stock}"),
      _ => main_host().run_function(() => move_copy_away()),
    )

    if operation == last_operation { expect moved is none }  // So none was left out.
    expect outcome.exit_code == 1 and outcome.stderr == ""
    if moved is some(some(mode)) { expect mode == 0o644 }
    expect read_file(repaired) == edited_repair or read_file("taken.csv") == edited_repair
  })
}

// Returns its mode, if it was there.
fn move_copy_away() -> Int? {
  mode = file_details.metadata(repaired, false)?.mode else return none
  io.rename(repaired, "taken.csv")
  mode
}

test "a save that can't be read is refused, and the repair outlasts it" with scenarios {
  with_accident(() => {
    refusal = save_and_check(each("", "code,\"fab", "PK\u{0}"))
    expect refusal.exit_code == 2 and refusal.stderr.starts_with("sheet-alarm: ")
    expect save_and_check(edited).exit_code == 1 and read_file(repaired) == edited_repair
  })
}

test "a save that's cut short, and then made again, loses no repair" with scenarios {
  with_accident(() => {
    expect save_and_check("code,fabric,price\n041,Lin") == all_clear
    expect save_and_check(sorted).exit_code == 1 and read_file(repaired) == good
  })
}

test "a damaged cell that's edited, and changed back in the next save, stays as it's typed"
    with scenarios {
  with_accident(() => {
    expect save_and_check(sorted.replace("Linen,9", "Linen,13")).exit_code == 1
    expect save_and_check(sorted).exit_code == 1
    expect read_file(repaired) == good.replace("Linen,12", "Linen,9")
  })
}

test "a damaged state is reported, and isn't replaced" with scenarios {
  with_accident(() => {
    write_file(state, "junk")
    refusal = save_and_check(edited)
    expect refusal.exit_code == 2 and refusal.stderr.contains("is damaged")
    expect read_file(state) == "junk" and read_file(repaired) == good
  })
}

test "a table that isn't there is an error" with scenarios {
  with_stock(() => {
    refusal = run_command("check {each("shop/other.csv", "nowhere/stock.csv")}")
    expect refusal.exit_code == 2 and refusal.stderr.contains("no such file")
  })
}

const sorted_prices = ["6.25", "8.95", "9.45", "12.25", "14.45", "18.75", "24.95", "31.75"]

// The eight products with their prices sorted alone, and each of those shown in this way.
fn with_sorted_prices(show: fn(Str) -> Text) -> Text {
  lines = eight_products.lines()
  var text = "{lines[0]}\n"
  for at, price in sorted_prices { text.add("{lines[at + 1].cut_last(',').0},{show(price)}\n") }
  text
}

fn with_prices_as_money(scene: fn()) {
  with_stock(() => {
    expect save_and_check(eight_products) == all_clear
    expect save_and_check(with_sorted_prices(price => copy price)).exit_code == 1
    expect save_and_check(with_sorted_prices(price => "£{price}")).exit_code == 1
    scene()
  })
}

test "sorted prices are still repaired once they're shown as money" with scenarios {
  with_prices_as_money(() => {
    expect read_file(repaired) == eight_products.replace("9.45", "£9.45")
  })
}

test "prices that are cleared, and then undone, get their accident and their copy back"
    with scenarios {
  with_prices_as_money(() => {
    expect save_and_check(with_sorted_prices(_ => "")) == all_clear
    alarm = save_and_check(with_sorted_prices(price => "£{price}"))
    expect alarm.exit_code == 1 and alarm.stdout.contains("Accident 1,")
    expect read_file(repaired) == eight_products.replace("9.45", "£9.45")
  })
}

test "a kill, a power cut or a failing disk loses no repair" with scenarios {
  set_time_limit(120s)
  with_accident(() => {
    write_file(stock, each(edited, edited_repair))
    check_all_or_nothing("check {stock}", reads: ["check {stock}"])
  })
}

test "a kill, a power cut or a failing disk as an accident is found loses no value" with scenarios {
  set_time_limit(120s)
  with_stock(() => {
    expect save_and_check(good) == all_clear
    write_file(stock, sorted)
    simulate(() => { _ = run_command("check {stock}") })
    power_loss()
    expect save_and_check(sorted).exit_code == 1 and read_file(repaired) == good
    expect save_and_check(edited).exit_code == 1 and read_file(repaired) == edited_repair
  })
}

// The eight products with a column of barcodes, each shown in this way. Semicolons allow for
// commas.
fn with_barcodes(show: fn(Int) -> Text) -> Text {
  lines = eight_products.lines()
  var text = "{lines[0].replace(",", ";")};barcode\n"
  for at in 1..=8 { text.add("{lines[at].replace(",", ";")};{show(at)}\n") }
  text
}

test "shortened barcodes are still repaired when they're shown in full, and not once they're rounded"
    with scenarios {
  with_stock(() => {
    real = with_barcodes(at => "50{at}12345678{at}0")
    expect save_and_list(real) == all_clear
    for form in [
      "5.0#123E+12",
      "50#1230000000",
      "5.0#123E+12",
      "5.0#123E+012",
      "5.0#123e+12",
      "5,0#123E+12",
      "50#1230000000",
    ] {
      expect save_and_list(with_barcodes(at => form.replace("#", "{at}"))).stdout == eight_to_repair
      expect read_file(repaired) == real and (read_file(report) else "").count("Accident") == 1
    }

    short = with_barcodes(at => "5.0{at}123E+12")
    if each(true, false) { expect save_and_list(short).stdout == eight_to_repair }
    expect save_and_list(short.replace("5.01123E", "5.01E")).stdout
      .starts_with(`1. F2 (0110) has "5.01E+12". It had "5011234567810" before accident 1.`)
    expect read_file(repaired) == real.replace("5011234567810", "5.01E+12")
  })
}

test "barcodes are shown in full as the names slide, in a table that starts in column C"
    with scenarios {
  with_stock(() => {
    real = indented(with_barcodes(at => "50{at}12345678{at}0").replace(";", ","), 2)
    short = indented(with_barcodes(at => "5.0{at}123E+12").replace(";", ","), 2)
    expect save_and_check(real) == all_clear and save_and_list(short).stdout == eight_to_repair

    var slid = ""
    for at, line in names_shifted.lines() {
      barcode = if at == 0 { "barcode" } else if at <= 8 { "50{at}1230000000" } else { "" }
      slid.add(",,{line},{barcode}\n")
    }

    expect save_and_list(slid).stdout == eight_to_repair.replace("8", "30")
    expect read_file(repaired) == real
    expect save_and_list(slid.replace("rust,35", "rust,20")).stdout == """
      1. F6 (0470) has "20". It had "22" before accident 3. The edits since would make that 7.
      stock.csv: 29 cells to repair, listed in stock.csv.alarm.txt.
      stock.csv: 1 cell to check, listed in stock.csv.checklist.txt.

      """
    expect read_file(repaired) == real.replace("plum,22", "plum,20")
  })
}
