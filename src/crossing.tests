import random
import ./ice { Cell }
import ./terrain

const start = Point { x: 5, y: 20 }

// A shore up to x = 10 and a pack from `pack_x` on, with `between` giving the rest.
fn channel(pack_x: Int, between: fn(Point) -> Cell) -> Crossing {
  sheet = Sheet.new(point => {
    if point.x < 10 { :shore } else if point.x >= pack_x { :pack } else { between(point) }
  })

  Crossing.new(sheet, start)
}

fn Crossing.wait(edit self, ticks: Int) {
  for _ in 0..ticks { @tick() }
}

test "a run over thick ice arrives dry, and the clock stops" {
  var crossing = channel(60, _ => ice.new_ice(200))
  crossing.switch_to(:run)
  crossing.wait(300)
  expect crossing.outcome == :arrived and crossing.plunges().is_empty()

  // It takes 30 ticks to get up to speed, in 9.3 cells, and 76 for the other 45.2.
  expect crossing.time() == 5300ms
}

test "a bear that only sprawls is too late" {
  var crossing = channel(300, _ => ice.new_ice(200))
  crossing.wait(deadline - 1)
  expect crossing.outcome is none
  crossing.wait(5)
  expect crossing.outcome == :too_late and crossing.time() == 70s
}

test "each fall counts as one swim, however long it lasts" {
  var crossing = channel(90, point => {
    if point.y < 60 and (20 <= point.x < 30 or 50 <= point.x < 70) {
      :sea
    } else {
      ice.new_ice(200)
    }
  })

  for _ in 0..deadline {
    crossing.switch_to(:run)
    crossing.tick()
  }

  expect crossing.outcome == :arrived
  expect crossing.plunges().map(plunge => plunge.x / 10) == [2, 5]
}

test "a loose plate carries the bear, and fast ice doesn't" {
  (gap_x, rows_carried) = each((11, 10), (200, 0))
  sheet = channel(300, point => {
    if point.x == gap_x or point.x == 250 { :gap } else { ice.new_ice(200) }
  }).sheet

  var crossing = Crossing.new(sheet, Point { x: 50, y: 20 })
  crossing.switch_to(each(Gait.run, Gait.sprawl))
  crossing.wait(10 * ticks_per_drift)
  expect crossing.bear.center().y == 20 + rows_carried
  expect crossing.is_adrift == (rows_carried > 0) and crossing.plunges().is_empty()
}

// Finds the loose ice by a search of its own, over points and not places.
fn loose_ice(sheet: Sheet) -> Set<Point> {
  points = List.filled_by(grid.cell_count, place => grid.point_of(place))
  var held = points.filter(point => sheet.at(point) is :shore | :pack), is_held = Set.of(held)
  while held.pop() is some(point) {
    for (x, y) in [(1, 0), (-1, 0), (0, 1), (0, -1)] {
      next = Point { x: point.x + x, y: point.y + y }
      if sheet.at(next) is :ice(_) and not is_held.has(next) {
        is_held.add(next)
        held.push(next)
      }
    }
  }

  Set.of(points.filter(point => sheet.at(point) is :ice(_) and not is_held.has(point)))
}

// Checks one tick against the three rules in SPEC.md.
fn check_tick(before: Crossing, after: Crossing) {
  var drifted = before.sheet
  if before.trail.size % ticks_per_drift == 0 {
    was_loose = drifted.drift()
    loose = loose_ice(before.sheet)
    expect was_loose.count(is_loose => is_loose) == loose.size
    expect loose.all(point => point.place() is some(place) and was_loose[place])
  }

  weight = after.bear.loads(drifted)
  center = after.bear.center()
  expect weight.sum(load => load.grams) == 450_000
  expect weight.all(load => (load.at.x - center.x).abs() <= 6 and (load.at.y - center.y).abs() <= 6)
  expect after.bear.is_in_water() or weight.all(load => drifted.at(load.at).is_solid())

  loads = weight + after.wind.loads(drifted, before.trail.size)
  for place, cell in drifted.cells {
    if after.sheet.cells[place] != cell {
      grams = loads.filter(load => load.at.place() == place).sum(load => load.grams)
      expect cell is :ice(ice) and grams > ice.strength
    }
  }

  for load in weight {
    if drifted.at(load.at) is :ice(ice) and load.grams > ice.strength {
      expect not after.sheet.at(load.at).can_bear(ice.strength)
    }
  }
}

test "the rules hold in every tick of a whole crossing, whatever the player does" {
  seed = u32(each(0..6))
  var crossing = Crossing.new(terrain.generate(seed), terrain.start), rng = random.new(seed)
  crossing.switch_to(:run)
  while crossing.outcome is none {
    if rng.chance(0.05) { crossing.steer(Heading.all[rng.below(8)]) }
    if rng.chance(0.05) { crossing.steer(:east) }
    if rng.chance(0.1) {
      crossing.switch_to([Gait.run, :run, :run, :slide, :sprawl][rng.below(5)])
    }

    before = crossing
    crossing.tick()
    check_tick(before, crossing)
  }
}
