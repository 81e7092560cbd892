// Finds the columns that only number a table's lines, and so don't go where their rows go.
import ./columns
import ./sheet { Sheet }

// The columns of the new save that number the lines, and did in the last one too.
pub fn in_both(before: Sheet, after: Sheet) -> List<Size> {
  (old_columns, new_columns) = (find(before), find(after))
  if new_columns.is_empty() { return [] }
  origins = columns.origins(before, after)
  new_columns.filter(column => origins[column] is some(origin) and old_columns.has(origin))
}

pub fn find(sheet: Sheet) -> List<Size> {
  (width, headings) = (sheet.used_width(), sheet.heading_row())
  var found = List<Size>()
  for column in 0..sheet.width() {
    // The table may have no headings.
    first = headings + Int(first_number(sheet.cell(headings, column), headings) is none)
    if counts_products(sheet, column, first, width) { found.push(column) }
  }

  found
}

// Line numbers start anywhere from 0 to the number that a spreadsheet gives their first row.
fn first_number(text: Str, row: Size) -> Int? {
  number = try text.to_int()
  if 0 <= number <= row + 1 and text == "{number}" { number } else { none }
}

// Whether the column counts up by one down all the products. Other rows, such as a blank one, a
// total or one that cells spilled into, needn't have a number, and may or may not be counted.
fn counts_products(sheet: Sheet, column: Size, first: Size, width: Size) -> Bool {
  var start = 0, counted = 0, passed = 0, fullest_passed = 0
  for row in first..sheet.rows.size {
    text = sheet.cell(row, column)
    if text.to_int() is none {
      passed += 1
      others = sheet.filled_cells(row) - (if text.is_empty() { 0 } else { 1 })
      fullest_passed = max(fullest_passed, others)
      if others >= width - 1 { return false }
      continue
    }

    // Several columns can spill at once, but only below the last product.
    if 2 * fullest_passed >= width { return false }
    if counted == 0 { start = first_number(text, row) else return false }
    if text == "{start + counted}" {
      counted += 1
    } else if text == "{start + counted + passed}" {
      counted += 1 + passed
    } else {
      return false
    }

    (passed, fullest_passed) = (0, 0)
  }

  filled_rows =
    sheet.rows[min(first, sheet.rows.size)..].count(cells => cells.any(text => text != ""))
  counted > 0 and 2 * counted >= filled_rows
}
