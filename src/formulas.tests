// Draws tables of colourways that share a price, beside a column of metres times price. A shift has
// to be read as it is without that column, which stays as saved.
import random { Rng }
import ./samples { code, fabric, filled, metres, price, sheet_of, shifted, typed }
import ./session { Session, saves }
import ./sheet { Sheet }

// The last column is left for the values. Only their codes may tell a cloth's colourways apart.
fn colourways(edit rng: Rng, has_shades: Bool) -> Sheet {
  var sheet = sheet_of("code,fabric,colour,price,metres,value")
  (size, most) = (rng.between(8, 30), [2, 4, 8, 30][rng.below(4)])
  while sheet.rows.size <= size {
    (cloth, cost) = (sheet.rows.size, "{rng.between(5, 40)}.{rng.below(10)}5")
    for shade in 0..rng.between(1, most) {
      length = "{rng.between(1, 99)}{if rng.chance(0.2) { ".5" } else { "" }}"
      sheet.rows.push([
        "0{100 + sheet.rows.size}",
        "cloth {cloth}",
        if has_shades { "shade {shade}" } else { "" },
        cost,
        length,
        "",
      ])
    }
  }

  sheet
}

const value = 5

// `if_blank` is what it gives for a product that lacks one of the two.
data Formula { places: Size, currency: Str, if_blank: Str }

fn Formula.new(edit rng: Rng) -> Formula {
  Formula {
    places: [2, 2, 3, 0][rng.below(4)],
    currency: if rng.chance(0.2) { "£" } else { "" },
    if_blank: ["0.00", "0", ""][rng.below(3)],
  }
}

fn Formula.apply(self, take sheet: Sheet) -> Sheet {
  for edit cells in sheet.rows[1..] {
    if cells[code].is_empty() { continue }
    cells[value] = match (cells[metres].to_float(), cells[price].to_float()) {
      (some(length), some(cost)) => "{@currency}{(length * cost).to_fixed(@places)}"
      else => copy @if_blank
    }
  }

  sheet
}

fn without_values(sheet: Sheet) -> Sheet {
  Sheet { rows: sheet.rows.map(cells => copy cells[..value]) }
}

fn expect_alike(day: Session, plain: Session) {
  expect day.slips() == plain.slips() and day.repair.alarms == plain.repair.alarms
  expect day.repair.corrections(day.latest) == plain.repair.corrections(plain.latest)
}

fn check_shift(seed: u32) {
  var rng = random.new(seed)
  (meant, formula) = (colourways(edit rng, has_shades: seed % 2 == 0), Formula.new(edit rng))
  (column, row) =
    (if rng.chance(0.6) { metres } else { price }, rng.between(1, meant.rows.size - 3))
  slid = shifted(meant, [column], row, [1, 1, 2, 3, -1, -1, -2][rng.below(7)])
  sold = typed(slid, rng.between(1, meant.rows.size - 1), metres, "123")
  var day = saves([formula.apply(meant)]), plain = saves([without_values(meant)])
  for sheet in if rng.chance(0.7) { [slid, sold] } else { [sold, sold] } {
    day.save(formula.apply(sheet))
    plain.save(without_values(sheet))
    expect_alike(day, plain)
  }

  // The repair is taken, and the values are worked out again at once or in the next save.
  taken = day.repaired()
  for sheet in [taken, formula.apply(taken)][rng.below(2)..] {
    day.save(sheet)
    plain.save(without_values(sheet))
    expect_alike(day, plain)
  }
}

test "a shift is read as it is without the column that's worked out from it" (seed: u32) {
  set_time_limit(120s)
  check_shift(seed)
}

test "so it is in some set tables" {
  set_time_limit(120s)
  check_shift(u32(each(0..400)))
}

test "values that were left behind or moved with both the others go back with them" (seed: u32) {
  set_time_limit(120s)
  var rng = random.new(seed)
  before = Formula.new(edit rng).apply(colourways(edit rng, has_shades: true))
  columns = each<List<Size>>([code, fabric], [price, metres, value], [value])
  expect saves([before, shifted(before, columns, rng.between(1, 4), 1)]).repaired() == before
}

test "values that come out the same for several colourways weren't dragged" {
  formula = Formula { places: 2, currency: "", if_blank: "0.00" }
  meant = sheet_of(
    """
      code,fabric,colour,price,metres,value / 01,Silk,red,9,20, / 02,Silk,tan,9,20,
      / 03,Silk,sky,9,20, / 04,Silk,jet,9,20, / 05,Silk,ash,9,20, / 06,Wool,red,7,35,
      """.replace("\n", " ")
  )
  stale = filled(filled(formula.apply(meant), value, 2, 3, "63.00"), value, 4, 4, "45.00")
  expect saves([stale, formula.apply(meant)]).repair.alarms == 0
}
