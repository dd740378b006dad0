import ./heading { Heading }
import ./pose { Pose }

test "a seed always gives the same ice, and another seed gives other ice" {
  expect generate(7).cells == generate(7).cells
  expect generate(7).cells != generate(8).cells
}

test "the bear starts on the shore, and the pack lines the far side" (seed: Seed) {
  sheet = generate(seed)
  expect sheet.at(start) is :shore
  expect Pose.spread.underside(Heading.east, start).all(point => sheet.at(point).is_solid())
  for y in 0..grid.height { expect sheet.at(Point { x: grid.width - 1, y }) is :pack }
}

test "no straight line can be run all the way" (seed: Seed) {
  sheet = generate(seed)
  for y in 0..grid.height {
    row = List.filled_by(grid.width, x => sheet.at(Point { x, y }))
    expect row.count(cell => not cell.can_bear(81_000)) >= 30
  }
}
