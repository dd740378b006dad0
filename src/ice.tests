const spot = Point { x: 5, y: 5 }

// This ice bears 100 kg.
fn even_sheet() -> Sheet { Sheet.new(_ => new_ice(100)) }

fn ticks_to_break(grams: Size) -> Int {
  var sheet = even_sheet(), ticks = 0
  while sheet.at(spot).is_solid() {
    sheet.press([Load { at: spot, grams }])
    ticks += 1
  }

  ticks
}

test "ice bears exactly its strength, and cracks under a gram more" {
  var sheet = even_sheet()
  sheet.press([Load { at: spot, grams: 100_000 }])
  expect sheet.at(spot) is :ice(whole) and not whole.is_cracked()
  sheet.press([Load { at: spot, grams: 100_001 }])
  expect sheet.at(spot) is :ice(cracked) and cracked.is_cracked()
}

test "cracked ice cracks further under a load that it once bore" {
  var sheet = even_sheet()
  sheet.press([Load { at: spot, grams: 220_000 }])
  expect sheet.at(spot) == :ice(Ice { thickness: 100, strength: 90_000 })
  sheet.press([Load { at: spot, grams: 96_000 }])
  expect sheet.at(spot) == :ice(Ice { thickness: 100, strength: 89_500 })
}

test "loads on one cell add up, and its neighbors don't feel them" {
  var sheet = even_sheet()
  sheet.press([Load { at: spot, grams: 56_000 }, Load { at: spot, grams: 56_000 }])
  expect sheet.at(spot) == :ice(Ice { thickness: 100, strength: 99_000 })
  expect sheet.cells.count(cell => cell != new_ice(100)) == 1
}

test "a greater load breaks the ice sooner" {
  expect ticks_to_break(110_000) == 30
  expect ticks_to_break(225_000) == 8
  expect ticks_to_break(1_300_000) == 1
}

test "land, water and loads off the map change nothing" {
  cell = each(Cell.shore, Cell.pack, Cell.sea, Cell.gap)
  var sheet = Sheet.new(_ => cell)
  sheet.press([Load { at: spot, grams: 9_000_000 }, Load { at: Point { x: -1, y: 64 }, grams: 1 }])
  expect sheet.cells.all(after => after == cell)
}
