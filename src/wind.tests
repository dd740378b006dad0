import ./heading
import ./ice { Cell }

const root = Point { x: 50, y: 20 }

// Lets these cracks grow for a while, under the pull that the wind has at `ticks`.
fn blow(edit sheet: Sheet, take tips: List<Tip>, ticks: Size = 0) {
  var wind = Wind { tips }
  for _ in 0..600 {
    wind.grow_cracks(sheet)
    sheet.press(wind.loads(sheet, ticks))
  }
}

fn Sheet.gap_count(self) -> Int { @cells.count(cell => cell is :gap) }

test "a crack runs its length through thin ice" {
  var sheet = Sheet.new(_ => ice.new_ice(60))
  blow(edit sheet, [Tip { at: root, heading: each(heading.Heading.all), reach: 15 }])
  expect sheet.gap_count() == 16
}

test "thick ice stops a crack, until the wind has risen" {
  var sheet = Sheet.new(point => ice.new_ice(if point.y < 25 { 60 } else { 180 }))
  (ticks, gaps) = each((0, 5), (700, 16))
  blow(edit sheet, [Tip { at: root, heading: :south, reach: 15 }], ticks)
  expect sheet.gap_count() == gaps
}

test "a crack takes the weak way through thick ice" {
  var sheet = Sheet.new(at => ice.new_ice(if at.x - root.x == at.y - root.y { 60 } else { 250 }))
  blow(edit sheet, [Tip { at: root, heading: :south, reach: 15 }])
  expect sheet.gap_count() == 16 and sheet.at(root.plus(Point { x: 15, y: 15 })) is :gap
}

test "a crack ends where it joins another" {
  var sheet = Sheet.new(point => if point.y == 25 { :gap } else { ice.new_ice(60) })
  blow(edit sheet, [Tip { at: root, heading: :south, reach: 15 }])
  expect sheet.gap_count() == grid.width + 5
}

fn ice_bridge(point: Point) -> Cell {
  if point.x == 0 { return :shore }
  if point.x == grid.width - 1 { return :pack }
  if 20 <= point.y < 30 { ice.new_ice(60) } else { :sea }
}

test "one crack across the ice frees nothing, and two free the plate between them" {
  var sheet = Sheet.new(ice_bridge)
  blow(edit sheet, [Tip { at: root, heading: :south, reach: 15 }])
  expect not sheet.drift().has(true)
  blow(edit sheet, [Tip { at: Point { x: 90, y: 20 }, heading: :south, reach: 15 }])
  expect 300 <= sheet.drift().count(was_loose => was_loose) <= 480
}

test "cracks grow only from ice that the bear overloads" {
  sheet = Sheet.new(_ => ice.new_ice(100))
  (grams, grows) = each((100_000, false), (100_001, true))
  loads = List.filled_by(100, x => Load { at: Point { x, y: 9 }, grams })
  expect cracks.started_by(loads, sheet).is_empty() != grows
}

test "about one in five of the cells that the bear cracks starts a crack, and only the first time" {
  var sheet = Sheet.new(_ => ice.new_ice(120))
  loads = List.filled_by(1000, place => Load { at: grid.point_of(place), grams: 225_000 })
  expect 170 <= cracks.started_by(loads, sheet).size <= 230
  sheet.press(loads)
  expect cracks.started_by(loads, sheet).is_empty()
}

test "gusts start at each edge in turn, ahead of the bear" {
  sheet = Sheet.new(ice_bridge)
  expect gust(sheet, root, first_gust - ticks_per_gust) is none
  expect gust(sheet, root, first_gust + 1) is none
  (ticks, edge) = each((first_gust, 20), (first_gust + ticks_per_gust, 29))
  expect gust(sheet, root, ticks) is some(tip) and tip.at.y == edge and tip.at.x >= root.x + 15
}

test "the gale leaves even the thickest ice a wide lead away from the pack" {
  var sheet = Sheet.new(point => if point.x >= 300 { :pack } else { ice.new_ice(250) })
  for ticks in 0..deadline {
    if ticks == gale_start { expect sheet.gap_count() == 0 }
    sheet.press(Wind.new().loads(sheet, ticks))
  }

  for y in 0..grid.height {
    for x in 0..300 { expect (sheet.at(Point { x, y }) is :gap) == (x >= 280) }
  }
}

test "a crack's tip stays on the same piece of a drifting plate" {
  var sheet = Sheet.new(_ => ice.new_ice(160))
  var wind = Wind { tips: [Tip { at: root, heading: :east, reach: 15 }] }
  for _ in 0..5 {
    sheet.press(wind.loads(sheet, 700))
    was_loose = sheet.drift()
    wind.carry_tips(was_loose, sheet)
  }

  expect sheet.cells.count(cell => cell is :ice(ice) and ice.is_cracked()) == 1
}
