// One day that uses several commands, on a table with a title, semicolons, decimal commas and CR
// LF.
import server/scenarios { CommandResult, read_file, run_command, write_file }
import ./machine { all_clear, one_to_check, repaired, save_and_list, stock, with_stock }

const morning = """
  Stock;;;;
  code;fabric;colour;metres;price
  0110;Linen;navy;40;12,25
  0230;Silk;ivory;15;31,75
  0340;Denim;blue;90;9,45
  0470;Velvet;plum;22;24,95
  0520;Tweed;rust;35;18,75
  0680;Poplin;white;60;6,25
  0750;Satin;gold;18;14,45
  0890;Canvas;sage;75;8,95

  """.replace("\n", "\r\n")

fn without_zeros(table_text: Str) -> Text { table_text.replace("\n0", "\n") }

fn to_repair(cells: Int) -> Text {
  "stock.csv: {cells} cells to repair, listed in stock.csv.alarm.txt.\n"
}

fn velvet_item(code: Str) -> Text {
  "1. E6 ({code}) has \"32,25\". It had \"24,95\" before accident 2. "
    + "The edits since would make that 25,45.\n"
}

test "a drag and lost zeros outlast a malformed save, an edit, a changed copy and a tick"
    with scenarios {
  with_stock(() => {
    expect save_and_list(morning) == all_clear
    var damaged = without_zeros(morning)
    for price in ["9,45", "24,95", "18,75"] { damaged = damaged.replace(price, "31,75") }
    expect save_and_list(damaged) == CommandResult { exit_code: 1, stdout: to_repair(11) }
    expect read_file(repaired) == morning

    refusal = save_and_list("{damaged.cut_text("Velvet").0}\"Velv")
    expect refusal.exit_code == 2 and refusal.stderr.contains("quote")

    repriced = damaged.replace("22;31,75", "22;32,25")
    expect save_and_list(repriced)
      == CommandResult { exit_code: 1, stdout: velvet_item("0470") + to_repair(10) + one_to_check }
    expect read_file(repaired) == morning.replace("24,95", "32,25")

    meant = without_zeros(morning.replace("24,95", "32,25"))
    expect run_command("dismiss {stock} 1") == CommandResult { stdout: to_repair(2) + one_to_check }
    expect read_file(repaired) == meant

    write_file(repaired, "Someone's own work.\n")
    listed = run_command("checklist {stock} --settle 10ms")
    expect listed.exit_code == 1 and listed.stderr.contains("stock.repaired.edited-1.csv")
    expect listed.stdout == velvet_item("470") + to_repair(2) + one_to_check
    expect read_file("shop/stock.repaired.edited-1.csv") == "Someone's own work.\n"

    expect run_command("tick {stock} all") == CommandResult { stdout: to_repair(2) }
    too_late = run_command("dismiss {stock} 2 1")
    expect too_late.exit_code == 2 and too_late.stderr.contains("accident 1 isn't open")
    expect read_file(repaired) == meant and read_file(stock) == repriced
  })
}
