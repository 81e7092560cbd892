// Sorts of a column alone, which raise an alarm, and work on whole rows, which doesn't.
import server/scenarios { CommandResult, read_file }
import ./machine {
  all_clear, one_to_check, repaired, report, save_and_check, save_and_list, stock, to_check,
  with_stock,
}
import ./tables { eight_products, metres_sorted, sorted, ten_products }

const numbered_saves: List<Text> = [
  """
    no,code,fabric,colour,metres,price
    1,0110,Linen,navy,40,12.25
    2,0230,Silk,ivory,15,31.75
    3,0340,Denim,blue,90,9.45
    4,0470,Velvet,plum,22,24.95
    5,0520,Tweed,rust,35,18.75
    6,0680,Poplin,white,60,6.25
    7,0750,Satin,gold,18,14.45
    8,0890,Canvas,sage,75,8.95
    9,0910,Wool,grey,28,27.25
    10,0960,Cord,black,44,10.75

    """,
  """
    no,code,fabric,colour,metres,price
    1,0110,Linen,navy,40,12.25
    2,0230,Silk,ivory,15,31.75
    3,0340,Denim,blue,90,9.45
    4,0520,Tweed,rust,35,18.75
    5,0680,Poplin,white,60,6.25
    6,0750,Satin,gold,18,14.45
    7,0890,Canvas,sage,75,8.95
    8,0910,Wool,grey,28,27.25
    9,0960,Cord,black,44,10.75

    """,
  """
    no,code,fabric,colour,metres,price
    1,0890,Canvas,sage,75,8.95
    2,0960,Cord,black,44,10.75
    3,0340,Denim,blue,90,9.45
    4,0110,Linen,navy,40,12.25
    5,0680,Poplin,white,60,6.25
    6,0750,Satin,gold,18,14.45
    7,0230,Silk,ivory,15,31.75
    8,0520,Tweed,rust,35,18.75
    9,0910,Wool,grey,28,27.25

    """,
  """
    no,code,fabric,colour,metres,price
    1,0890,Canvas,sage,75,8.95
    2,0960,Cord,black,44,10.75
    3,0340,Denim,blue,90,9.45
    4,0300,Jersey,teal,50,11.25
    5,0110,Linen,navy,40,12.25
    6,0680,Poplin,white,60,6.25
    7,0750,Satin,gold,18,14.45
    8,0230,Silk,ivory,15,31.75
    9,0520,Tweed,rust,35,18.75
    10,0910,Wool,grey,28,27.25

    """,
]

test "codes that are sorted alone to put a new one in its place raise an alarm" with scenarios {
  with_stock(() => {
    expect save_and_check(ten_products) == all_clear
    alarm = save_and_check("""
      code,fabric,colour,metres,price
      0110,Linen,navy,40,12.25
      0230,Silk,ivory,15,31.75
      0300,Denim,blue,90,9.45
      0340,Velvet,plum,22,24.95
      0470,Tweed,rust,35,18.75
      0520,Poplin,white,60,6.25
      0680,Satin,gold,18,14.45
      0750,Canvas,sage,75,8.95
      0890,Wool,grey,28,27.25
      0910,Cord,black,44,10.75
      0960,Jersey,teal,50,11.25

      """)
    expect alarm.exit_code == 1 and alarm.stdout.count("Accident") == 1
    expect alarm.stdout.contains("column A (code) was sorted")
    for told in [alarm.stdout, read_file(report) else ""] {
      expect told.contains("A12 (Jersey) has \"0960\"\n") and told.contains("\n    \"0300\"\n")
    }

    expect read_file(repaired) == ten_products + "0960,Jersey,teal,50,11.25\n"
    expect save_and_check(read_file(repaired) else "")
      == CommandResult { stdout: all_clear.stdout + one_to_check }
    expect (read_file(to_check) else "").ends_with("out of the column: \"0300\".\n")
  })
}

test "a lone note that's sorted along with the prices goes back with them" with scenarios {
  with_stock(() => {
    noted = eight_products
      .replace("\n", ",\n")
      .replace("price,", "price,note")
      .replace("18.75,", "18.75,discontinued")
    expect save_and_check(noted) == all_clear
    expect save_and_check("""
      code,fabric,colour,metres,price,note
      0110,Linen,navy,40,18.75,discontinued
      0230,Silk,ivory,15,12.25,
      0340,Denim,blue,90,31.75,
      0470,Velvet,plum,22,9.45,
      0520,Tweed,rust,35,24.95,
      0680,Poplin,white,60,6.25,
      0750,Satin,gold,18,14.45,
      0890,Canvas,sage,75,8.95,

      """).exit_code
      == 1
    expect read_file(repaired) == noted
  })
}

test "deleting, sorting and adding rows beside line numbers raises no alarm" with scenarios {
  with_stock(() => {
    for contents in numbered_saves { expect save_and_check(contents) == all_clear }
  })
}

test "sorting and deleting rows beside the sheet's row numbers raises no alarm" with scenarios {
  with_stock(() => {
    expect save_and_check("""
      no,code,fabric,colour,metres,price
      2,0110,Linen,navy,40,12.25
      3,0230,Silk,ivory,15,31.75
      4,0340,Denim,blue,90,9.45
      5,0470,Velvet,plum,22,24.95
      6,0520,Tweed,rust,35,18.75
      7,0680,Poplin,white,60,6.25
      8,0750,Satin,gold,18,14.45
      9,0890,Canvas,sage,75,8.95

      """)
      == all_clear
    expect save_and_check("""
      no,code,fabric,colour,metres,price
      2,0890,Canvas,sage,75,8.95
      3,0340,Denim,blue,90,9.45
      4,0110,Linen,navy,40,12.25
      5,0680,Poplin,white,60,6.25
      6,0750,Satin,gold,18,14.45
      7,0230,Silk,ivory,15,31.75
      8,0520,Tweed,rust,35,18.75
      9,0470,Velvet,plum,22,24.95

      """)
      == all_clear
    expect save_and_check("""
      no,code,fabric,colour,metres,price
      2,0890,Canvas,sage,75,8.95
      3,0340,Denim,blue,90,9.45
      4,0680,Poplin,white,60,6.25
      5,0750,Satin,gold,18,14.45
      6,0230,Silk,ivory,15,31.75
      7,0520,Tweed,rust,35,18.75
      8,0470,Velvet,plum,22,24.95

      """)
      == all_clear
  })
}

test "a row that's copied to start a colourway doesn't take the repair, wherever it's pasted"
    with scenarios {
  with_stock(() => {
    expect save_and_check(eight_products) == all_clear
    expect save_and_check(metres_sorted).exit_code == 1
    (below, black) = (each("0110", "0340", "0470", "0890"), "0335,Denim,black,22,9.45\n")
    pasted = metres_sorted.replace(below, "0340,Denim,blue,22,9.45\n{below}")
    expect save_and_check(pasted).exit_code == 1
    expect save_and_list(metres_sorted.replace(below, black + below)).stdout
      == "stock.csv: 7 cells to repair, listed in stock.csv.alarm.txt.\n"
    expect read_file(repaired) == eight_products.replace(below, black + below)
  })
}
