// Shifts of one column, or of the codes and names.
import server/scenarios { read_file }
import ./machine {
  all_clear, eight_to_repair, repaired, report, save_and_check, save_and_list, with_stock,
}
import ./tables { eight_products, indented, names_shifted, ten_products }

const valued = """
  code,fabric,colour,metres,price,value
  0110,Linen,navy,40,12.25,490.00
  0230,Silk,ivory,15,31.75,476.25
  0340,Denim,blue,90,9.45,850.50
  0470,Velvet,plum,22,24.95,548.90
  0520,Tweed,rust,35,24.95,873.25
  0680,Poplin,white,60,6.25,375.00
  0750,Satin,gold,18,14.45,260.10
  0890,Canvas,sage,75,8.95,671.25

  """

const valued_shifted = """
  code,fabric,colour,metres,price,value
  0110,Linen,navy,40,12.25,490.00
  0230,Silk,ivory,,31.75,0.00
  0340,Denim,blue,15,9.45,141.75
  0470,Velvet,plum,90,24.95,2245.50
  0520,Tweed,rust,22,24.95,548.90
  0680,Poplin,white,35,6.25,218.75
  0750,Satin,gold,60,14.45,867.00
  0890,Canvas,sage,18,8.95,161.10
  ,,,75,,

  """

const valued_repair = """
  code,fabric,colour,metres,price,value
  0110,Linen,navy,40,12.25,490.00
  0230,Silk,ivory,15,31.75,0.00
  0340,Denim,blue,90,9.45,141.75
  0470,Velvet,plum,22,24.95,2245.50
  0520,Tweed,rust,35,24.95,548.90
  0680,Poplin,white,60,6.25,218.75
  0750,Satin,gold,18,14.45,867.00
  0890,Canvas,sage,75,8.95,161.10

  """

test "a row that's deleted along with a shift doesn't move the blame" with scenarios {
  with_stock(() => {
    expect save_and_check(ten_products) == all_clear
    alarm = save_and_check("""
      code,fabric,colour,metres,price
      0110,Linen,navy,40,12.25
      0340,Denim,blue,90,9.45
      0470,Velvet,plum,22,
      0520,Tweed,rust,35,24.95
      0680,Poplin,white,60,18.75
      0750,Satin,gold,18,6.25
      0890,Canvas,sage,75,14.45
      0910,Wool,grey,28,8.95
      0960,Cord,black,44,27.25
      ,,,,10.75

      """)
    expect alarm.exit_code == 1 and alarm.stdout.count("Accident") == 1
    expect alarm.stdout.contains("(price) alone, so that those in rows 4 to 11 slid down by 1 row")
    expect read_file(repaired) == ten_products.replace("0230,Silk,ivory,15,31.75\n", "")
  })
}

test "a blank row between sections stays in the copy when a shift runs through it" with scenarios {
  with_stock(() => {
    in_sections = eight_products.replace("0520,", ",,,,\n0520,")
    expect save_and_check(in_sections) == all_clear
    expect save_and_check("""
      code,fabric,colour,metres,price
      0110,Linen,navy,40,12.25
      0230,Silk,ivory,15,
      0340,Denim,blue,90,31.75
      0470,Velvet,plum,22,9.45
      ,,,,24.95
      0520,Tweed,rust,35,
      0680,Poplin,white,60,18.75
      0750,Satin,gold,18,6.25
      0890,Canvas,sage,75,14.45
      ,,,,8.95

      """).exit_code
      == 1
    expect read_file(repaired) == in_sections
  })
}

test "a shift beside a column of metres times price is one accident, though two prices are the same"
    with scenarios {
  with_stock(() => {
    expect save_and_check(valued) == all_clear
    expect save_and_list(valued_shifted).stdout == eight_to_repair
    told = read_file(report) else ""
    expect told.count("Accident") == 1 and told.contains("cells were inserted in column D")
    expect read_file(repaired) == valued_repair
  })
}

test "a colourway that's started from a shifted row, beside a column of values, stays as typed"
    with scenarios {
  with_stock(() => {
    (blue, black) = ("0340,Denim,blue,15,9.45,141.75\n", "0335,Denim,black,12,9.45,113.40\n")
    expect save_and_check(valued) == all_clear
    for above in ["", blue, black] {
      listed = save_and_list(valued_shifted.replace(blue, above + blue))
      expect listed.exit_code == 1 and listed.stdout == eight_to_repair
    }

    expect read_file(repaired) == valued_repair.replace("0340", "{black}0340")
  })
}

test "in a table that starts in column B, codes that slide alone go back" with scenarios {
  with_stock(() => {
    slid = """
      code,fabric,colour,metres,price
      0110,Linen,navy,40,12.25
      ,Silk,ivory,15,31.75
      0230,Denim,blue,90,9.45
      0340,Velvet,plum,22,24.95
      0470,Tweed,rust,35,18.75
      0520,Poplin,white,60,6.25
      0680,Satin,gold,18,14.45
      0750,Canvas,sage,75,8.95
      0890,,,,

      """
    expect save_and_check(indented(eight_products, 1)) == all_clear
    expect save_and_check(indented(slid, 1)).stdout.count("Accident") == 1
    expect save_and_check(indented(slid.replace("plum,22", "plum,20"), 1)).exit_code == 1
    expect read_file(repaired) == indented(eight_products.replace("plum,22", "plum,20"), 1)
  })
}

test "a product that's typed into a gap in the codes and names is kept, and so are the rest"
    with scenarios {
  with_stock(() => {
    expect save_and_check(eight_products) == all_clear
    if each(true, false) {
      expect save_and_check(names_shifted).exit_code == 1 and read_file(repaired) == eight_products
    }

    expect save_and_check(names_shifted.replace("\n,,", "\n0300,Jersey,")).exit_code == 1
    expect read_file(repaired) == eight_products.replace("0340", "0300,Jersey,blue,90,9.45\n0340")
    for cell in [`C4 (0300) has "blue"`, `D4 (0300) has "90"`, `E4 (0300) has "9.45"`] {
      expect (read_file(report) else "").contains(cell)
    }
  })
}

test "work after a shift of codes and names goes with the name that it was done beside"
    with scenarios {
  with_stock(() => {
    expect save_and_check(eight_products) == all_clear
    if each(true, false) { expect save_and_check(names_shifted).exit_code == 1 }
    (saved, meant) = each(("0520,Tweed,white,60,19\n", "0520,Tweed,rust,35,19\n"), ("", ""))
    expect save_and_check(names_shifted.replace("0520,Tweed,white,60,6.25\n", saved)).exit_code == 1
    expect read_file(repaired) == eight_products.replace("0520,Tweed,rust,35,18.75\n", meant)
  })
}

test "a product whose code and name went as the rest slid up is deleted, and named" with scenarios {
  with_stock(() => {
    expect save_and_check(eight_products) == all_clear
    alarm = save_and_check("""
      code,fabric,colour,metres,price
      0110,Linen,navy,40,12.25
      0230,Silk,ivory,15,31.75
      0470,Velvet,blue,90,9.45
      0520,Tweed,plum,22,24.95
      0680,Poplin,rust,35,18.75
      0750,Satin,white,60,6.25
      0890,Canvas,gold,18,14.45
      ,,sage,75,8.95

      """)
    expect read_file(repaired) == eight_products.replace("0340,Denim,blue,90,9.45\n", "")
    for told in [alarm.stdout, read_file(report) else ""] {
      expect told.contains("deleted:\n    0340, Denim\n")
    }
  })
}

test "in a table that starts in column C, a sale after a shift goes with its code and name"
    with scenarios {
  with_stock(() => {
    expect save_and_list(indented(eight_products, 2)) == all_clear
    expect save_and_list(indented(names_shifted, 2)).exit_code == 1
    sale = save_and_list(indented(names_shifted.replace("rust,35", "rust,20"), 2))
    expect read_file(repaired) == indented(eight_products.replace("plum,22", "plum,20"), 2)
    expect sale.stdout.starts_with(`1. F6 (0470) has "20". It had "22" before accident 2.`)
  })
}
