import ./grid { Point }

// Runs over solid ground to a pack that's `distance` cells away.
fn App.arrive(edit self, distance: Int) {
  sheet = Sheet.new(point => if point.x < distance { :shore } else { :pack })
  @crossing = Crossing.new(sheet, Point { x: 0, y: 9 })
  @act(:run_or_slide)
  while @phase is :playing { @tick() }
}

test "the best time lasts through retries, and is forgotten on new ice" {
  var app = App.new(1)
  for (distance, best) in [(55, 5300ms), (100, 5300ms), (25, 2800ms)] {
    app.arrive(distance)
    expect app.best == best
    app.act(:retry)
  }

  app.act(:next_ice)
  expect app.best is none
}

test "the last seed is followed by the first" {
  var app = App.new(u32.max_value())
  app.act(:next_ice)
  expect app.seed == 0
}
