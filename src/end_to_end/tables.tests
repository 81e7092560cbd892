// The saves that the tests of several subjects start from.

// The prices are sorted alone. Then the rows are moved, and a name and a damaged price are edited.
pub const good = "code,fabric,price\n041,Linen,12\n007,Silk,31\n125,Denim,9\n003,Velvet,24\n"

pub const sorted = "code,fabric,price\n041,Linen,9\n007,Silk,12\n125,Denim,24\n003,Velvet,31\n"

pub const edited = "code,fabric,price\n003,Velvet,25\n041,Linen,9\n007,Raw silk,12\n125,Denim,24\n"

pub const edited_repair =
  "code,fabric,price\n003,Velvet,25\n041,Linen,12\n007,Raw silk,31\n125,Denim,9\n"

pub const eight_products = """
  code,fabric,colour,metres,price
  0110,Linen,navy,40,12.25
  0230,Silk,ivory,15,31.75
  0340,Denim,blue,90,9.45
  0470,Velvet,plum,22,24.95
  0520,Tweed,rust,35,18.75
  0680,Poplin,white,60,6.25
  0750,Satin,gold,18,14.45
  0890,Canvas,sage,75,8.95

  """

pub const metres_sorted = """
  code,fabric,colour,metres,price
  0110,Linen,navy,15,12.25
  0230,Silk,ivory,18,31.75
  0340,Denim,blue,22,9.45
  0470,Velvet,plum,35,24.95
  0520,Tweed,rust,40,18.75
  0680,Poplin,white,60,6.25
  0750,Satin,gold,75,14.45
  0890,Canvas,sage,90,8.95

  """

pub const names_shifted = """
  code,fabric,colour,metres,price
  0110,Linen,navy,40,12.25
  0230,Silk,ivory,15,31.75
  ,,blue,90,9.45
  0340,Denim,plum,22,24.95
  0470,Velvet,rust,35,18.75
  0520,Tweed,white,60,6.25
  0680,Poplin,gold,18,14.45
  0750,Satin,sage,75,8.95
  0890,Canvas,,,

  """

pub const ten_products = """
  code,fabric,colour,metres,price
  0110,Linen,navy,40,12.25
  0230,Silk,ivory,15,31.75
  0340,Denim,blue,90,9.45
  0470,Velvet,plum,22,24.95
  0520,Tweed,rust,35,18.75
  0680,Poplin,white,60,6.25
  0750,Satin,gold,18,14.45
  0890,Canvas,sage,75,8.95
  0910,Wool,grey,28,27.25
  0960,Cord,black,44,10.75

  """

// Puts empty columns at the left of a table.
pub fn indented(table_text: Str, columns: Size) -> Text {
  table_text.lines().map(line => "{",".repeat(columns)}{line}\n").join("")
}
