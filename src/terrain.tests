import ./heading { Heading }
import ./pose { Pose }
import ./scene
import ./screens { Look }

test "a seed always gives the same ice, and another seed gives other ice" {
  expect generate(7).cells == generate(7).cells
  expect generate(7).cells != generate(8).cells
}

test "the bear starts on the shore, and the pack lines the far side" (seed: Seed) {
  sheet = generate(seed)
  expect sheet.at(start) is :shore
  expect Pose.spread.underside(Heading.east, start).all(point => sheet.at(point).is_solid())
  for y in 0..grid.height { expect sheet.at(Point { x: grid.width - 1, y }) is :pack }
}

test "no straight line can be run all the way" (seed: Seed) {
  sheet = generate(seed)
  for y in 0..grid.height {
    row = List.filled_by(grid.width, x => sheet.at(Point { x, y }))
    expect row.count(cell => not cell.can_bear(81_000)) >= 30
  }
}

test "a scaled thickness is rounded down to no less than 1 mm, and has its own color" {
  (thickness, thicknesses, looks) = each<(Thickness, [Thickness; 5], [Look; 5])>(
    (160, [168, 160, 152, 144, 136], [:white, :white, :white, :pale_blue, :pale_blue]),
    (45, [47, 45, 42, 40, 38], [:gray, :gray, :gray, :gray, :nearly_black]),
    (1, [1; 5], [:nearly_black; 5]),
  )

  for at, percent in [105, 100, 95, 90, 85] {
    cell = scaled(ice.new_ice(thickness), percent)
    expect cell == ice.new_ice(thicknesses[at])
    expect screens.look_of(scene.cell_pixel(cell, start, 0).color()) == looks[at]
  }
}

test "scaling changes every cell of ice, and not the shore, the pack or the sea" (seed: Seed) {
  percent = [105, 95, 90, 85][seed % 4]
  (usual, sheet) = (generate(seed), generate(seed, percent))
  for place, cell in usual.cells {
    if cell is :ice(was) {
      expect was.thickness <= 232
      expect sheet.cells[place] == ice.new_ice(max(was.thickness * percent / 100, 1))
    } else {
      expect sheet.cells[place] == cell
    }
  }
}
