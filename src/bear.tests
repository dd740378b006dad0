const start = Point { x: 20, y: 32 }

fn even_ice(thickness: ice.Thickness) -> Sheet { Sheet.new(_ => ice.new_ice(thickness)) }

// Lets the bear go on for some ticks, with its weight on the ice.
fn Bear.go(edit self, edit sheet: Sheet, ticks: Int) {
  for _ in 0..ticks {
    @advance(sheet)
    sheet.press(@loads(sheet))
  }
}

fn at_full_speed(sheet: Sheet) -> Bear {
  var bear = Bear { motion: Motion { ..Motion.resting_at(start), speed: Pace.run.cruise } }
  bear.switch_to(:run, sheet)
  bear
}

fn distance_in(gait: Gait, ticks: Int) -> Int {
  var sheet = even_ice(200), bear = at_full_speed(sheet)
  bear.switch_to(gait, sheet)
  bear.go(edit sheet, ticks)
  bear.center().x - start.x
}

fn grams_in(gait: Gait, sheet: Sheet) -> List<Int> {
  var bear = at_full_speed(sheet)
  bear.switch_to(gait, sheet)
  bear.loads(sheet).map(load => load.grams)
}

test "running is quick, a slide runs down, and sprawling barely moves" {
  expect distance_in(:run, 70) == 42
  expect distance_in(:slide, 70) == 27
  expect distance_in(:sprawl, 70) == 7
}

test "running loads two paws, sliding the belly, and sprawling the limbs too" {
  expect grams_in(:run, even_ice(200)) == [225_000, 225_000]
  expect grams_in(:slide, even_ice(200)) == List.filled(15, 30_000)
  expect grams_in(:sprawl, even_ice(200)) == List.filled(30, 15_000)
}

test "what hangs over water leaves its share to the rest" {
  ledge = Sheet.new(point => if point.y > start.y { :sea } else { ice.new_ice(200) })
  expect grams_in(:slide, ledge) == List.filled(10, 45_000)
  narrower = Sheet.new(point => if point.y >= start.y { :sea } else { ice.new_ice(200) })
  expect grams_in(:run, narrower) == [450_000]
}

test "a slide needs speed, and ends in a sprawl" {
  var sheet = even_ice(200), resting = Bear.new(start), moving = at_full_speed(sheet)
  resting.switch_to(:slide, sheet)
  expect resting.stance is :sprawling

  moving.switch_to(:slide, sheet)
  moving.go(edit sheet, 75)
  expect moving.stance is :sliding
  moving.go(edit sheet, 10)
  expect moving.stance is :sprawling
}

test "a run turns sharply, and a slide hardly at all" {
  var sheet = even_ice(200), bear = at_full_speed(sheet)
  (gait, sideways) = each((Gait.run, 4), (Gait.slide, 1))
  bear.switch_to(gait, sheet)
  bear.turn_toward(:north)
  bear.go(edit sheet, 10)
  expect start.y - bear.center().y == sideways
}

test "each step on middling ice leaves a crack under each paw" {
  var sheet = even_ice(120), bear = at_full_speed(sheet)
  bear.go(edit sheet, 10 * stride_ticks - 1)
  expect sheet.cells.count(cell => cell is :ice(ice) and ice.is_cracked()) == 20
}

test "a paw steps over a narrow crack" {
  crack = each(25..31)
  var sheet = Sheet.new(point => if point.x == crack { :gap } else { ice.new_ice(200) })
  var bear = at_full_speed(sheet)
  for _ in 0..40 {
    bear.go(edit sheet, 1)
    expect bear.touched(sheet).size == 2
  }
}

test "the bear stays on the map" {
  var sheet = even_ice(250), bear = at_full_speed(sheet)
  goal = each(Heading.all)
  for _ in 0..4 { bear.turn_toward(goal) }
  bear.go(edit sheet, 700)
  expect 0.0 <= bear.motion.position.x <= 319.0 and 0.0 <= bear.motion.position.y <= 63.0
}
