// Damaged numbers that are then shown in another way.
import server/scenarios { read_file }
import ./machine {
  all_clear, eight_to_repair, repaired, report, save_and_check, save_and_list, stock, with_stock,
}
import ./tables { eight_products, indented, names_shifted }

const sorted_prices = ["6.25", "8.95", "9.45", "12.25", "14.45", "18.75", "24.95", "31.75"]

// The eight products with their prices sorted alone, and each of those shown in this way.
fn with_sorted_prices(show: fn(Str) -> Text) -> Text {
  lines = eight_products.lines()
  var text = "{lines[0]}\n"
  for at, price in sorted_prices { text.add("{lines[at + 1].cut_last(',').0},{show(price)}\n") }
  text
}

fn with_prices_as_money(scene: fn()) {
  with_stock(() => {
    expect save_and_check(eight_products) == all_clear
    expect save_and_check(with_sorted_prices(price => copy price)).exit_code == 1
    expect save_and_check(with_sorted_prices(price => "£{price}")).exit_code == 1
    scene()
  })
}

// The eight products with a column of barcodes, each shown in this way. Semicolons allow for
// commas.
fn with_barcodes(show: fn(Int) -> Text) -> Text {
  lines = eight_products.lines()
  var text = "{lines[0].replace(",", ";")};barcode\n"
  for at in 1..=8 { text.add("{lines[at].replace(",", ";")};{show(at)}\n") }
  text
}

test "sorted prices are still repaired once they're shown as money" with scenarios {
  with_prices_as_money(() => {
    expect read_file(repaired) == eight_products.replace("9.45", "£9.45")
  })
}

test "prices that are cleared, and then undone, get their accident and their copy back"
    with scenarios {
  with_prices_as_money(() => {
    expect save_and_check(with_sorted_prices(_ => "")) == all_clear
    alarm = save_and_check(with_sorted_prices(price => "£{price}"))
    expect alarm.exit_code == 1 and alarm.stdout.contains("Accident 1,")
    expect read_file(repaired) == eight_products.replace("9.45", "£9.45")
  })
}

test "shortened barcodes are still repaired when they're shown in full, and not once they're rounded"
    with scenarios {
  with_stock(() => {
    real = with_barcodes(at => "50{at}12345678{at}0")
    expect save_and_list(real) == all_clear
    for form in [
      "5.0#123E+12",
      "50#1230000000",
      "5.0#123E+12",
      "5.0#123E+012",
      "5.0#123e+12",
      "5,0#123E+12",
      "50#1230000000",
    ] {
      expect save_and_list(with_barcodes(at => form.replace("#", "{at}"))).stdout == eight_to_repair
      expect read_file(repaired) == real and (read_file(report) else "").count("Accident") == 1
    }

    short = with_barcodes(at => "5.0{at}123E+12")
    if each(true, false) { expect save_and_list(short).stdout == eight_to_repair }
    expect save_and_list(short.replace("5.01123E", "5.01E")).stdout
      .starts_with(`1. F2 (0110) has "5.01E+12". It had "5011234567810" before accident 1.`)
    expect read_file(repaired) == real.replace("5011234567810", "5.01E+12")
  })
}

test "barcodes are shown in full as the names slide, in a table that starts in column C"
    with scenarios {
  with_stock(() => {
    real = indented(with_barcodes(at => "50{at}12345678{at}0").replace(";", ","), 2)
    short = indented(with_barcodes(at => "5.0{at}123E+12").replace(";", ","), 2)
    expect save_and_check(real) == all_clear and save_and_list(short).stdout == eight_to_repair

    var slid = ""
    for at, line in names_shifted.lines() {
      barcode = if at == 0 { "barcode" } else if at <= 8 { "50{at}1230000000" } else { "" }
      slid.add(",,{line},{barcode}\n")
    }

    expect save_and_list(slid).stdout == eight_to_repair.replace("8", "30")
    expect read_file(repaired) == real
    expect save_and_list(slid.replace("rust,35", "rust,20")).stdout == """
      1. F6 (0470) has "20". It had "22" before accident 3. The edits since would make that 7.
      stock.csv: 29 cells to repair, listed in stock.csv.alarm.txt.
      stock.csv: 1 cell to check, listed in stock.csv.checklist.txt.

      """
    expect read_file(repaired) == real.replace("plum,22", "plum,20")
  })
}
