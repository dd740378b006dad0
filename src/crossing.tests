import ./ice { Cell }

const start = Point { x: 5, y: 20 }

// A shore up to x = 10 and a pack from `pack_x` on, with `between` giving the rest.
fn channel(pack_x: Int, between: fn(Point) -> Cell) -> Crossing {
  sheet = Sheet.new(point => {
    if point.x < 10 { :shore } else if point.x >= pack_x { :pack } else { between(point) }
  })

  Crossing.new(sheet, start)
}

fn Crossing.wait(edit self, ticks: Int) {
  for _ in 0..ticks { @tick() }
}

test "a run over thick ice arrives dry, and the clock stops" {
  var crossing = channel(60, _ => ice.new_ice(200))
  crossing.switch_to(:run)
  crossing.wait(300)
  expect crossing.outcome == :arrived and crossing.plunges().is_empty()

  // It takes 30 ticks to get up to speed, in 9.3 cells, and 76 for the other 45.2.
  expect crossing.time() == 5300ms
}

test "a bear that only sprawls is too late" {
  var crossing = channel(300, _ => ice.new_ice(200))
  crossing.wait(deadline - 1)
  expect crossing.outcome is none
  crossing.wait(5)
  expect crossing.outcome == :too_late and crossing.time() == 70s
}

test "each fall counts as one swim, however long it lasts" {
  var crossing = channel(90, point => {
    if point.y < 60 and (20 <= point.x < 30 or 50 <= point.x < 70) {
      :sea
    } else {
      ice.new_ice(200)
    }
  })

  for _ in 0..deadline {
    crossing.switch_to(:run)
    crossing.tick()
  }

  expect crossing.outcome == :arrived
  expect crossing.plunges().map(plunge => plunge.x / 10) == [2, 5]
}

test "a loose plate carries the bear, and fast ice doesn't" {
  (gap_x, rows_carried) = each((11, 10), (200, 0))
  sheet = channel(300, point => {
    if point.x == gap_x or point.x == 250 { :gap } else { ice.new_ice(200) }
  }).sheet

  var crossing = Crossing.new(sheet, Point { x: 50, y: 20 })
  crossing.switch_to(each(Gait.run, Gait.sprawl))
  crossing.wait(10 * ticks_per_drift)
  expect crossing.bear.center().y == 20 + rows_carried
  expect crossing.is_adrift == (rows_carried > 0) and crossing.plunges().is_empty()
}
