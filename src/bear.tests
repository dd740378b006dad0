const start = Point { x: 20, y: 32 }

fn even_ice(thickness: ice.Thickness) -> Sheet { Sheet.new(_ => ice.new_ice(thickness)) }

// Lets the bear go on for some ticks, with its weight on the ice.
fn Bear.go(edit self, edit sheet: Sheet, ticks: Int) {
  for _ in 0..ticks {
    @advance(sheet)
    sheet.press(@loads(sheet))
  }
}

fn at_full_speed(sheet: Sheet) -> Bear {
  var bear = Bear { motion: Motion { ..Motion.resting_at(start), speed: Pace.run.cruise } }
  bear.start_stride(true, none, sheet)
  bear
}

fn distance_in(gait: Gait, ticks: Int) -> Int {
  var sheet = even_ice(200), bear = at_full_speed(sheet)
  bear.switch_to(gait, sheet)
  bear.go(edit sheet, ticks)
  bear.center().x - start.x
}

fn grams_in(gait: Gait, sheet: Sheet) -> List<Int> {
  var bear = at_full_speed(sheet)
  bear.switch_to(gait, sheet)
  bear.loads(sheet).map(load => load.grams)
}

test "running is quick, a slide runs down, and sprawling barely moves" {
  expect distance_in(:run, 70) == 42
  expect distance_in(:slide, 70) == 27
  expect distance_in(:sprawl, 70) == 7
}

test "running loads two paws, sliding the belly, and sprawling the limbs too" {
  expect grams_in(:run, even_ice(200)) == [225_000, 225_000]
  expect grams_in(:slide, even_ice(200)) == List.filled(15, 30_000)
  expect grams_in(:sprawl, even_ice(200)) == List.filled(30, 15_000)
}

test "what hangs over water leaves its share to the rest" {
  ledge = Sheet.new(point => if point.y > start.y { :sea } else { ice.new_ice(200) })
  expect grams_in(:slide, ledge) == List.filled(10, 45_000)
  narrower = Sheet.new(point => if point.y >= start.y { :sea } else { ice.new_ice(200) })
  expect grams_in(:run, narrower) == [450_000]
}

test "a slide needs speed, and ends in a sprawl" {
  var sheet = even_ice(200), resting = Bear.new(start), moving = at_full_speed(sheet)
  resting.switch_to(:slide, sheet)
  expect resting.stance is :sprawling

  moving.switch_to(:slide, sheet)
  moving.go(edit sheet, 75)
  expect moving.stance is :sliding
  moving.go(edit sheet, 10)
  expect moving.stance is :sprawling
}

test "a run turns sharply, and a slide hardly at all" {
  var sheet = even_ice(200), bear = at_full_speed(sheet)
  (gait, sideways) = each((Gait.run, 4), (Gait.slide, 1))
  bear.switch_to(gait, sheet)
  bear.turn_toward(:north)
  bear.go(edit sheet, 10)
  expect start.y - bear.center().y == sideways
}

test "each step on middling ice leaves a crack under each paw" {
  var sheet = even_ice(120), bear = at_full_speed(sheet)
  bear.go(edit sheet, 10 * stride_ticks - 1)
  expect sheet.cells.count(cell => cell is :ice(ice) and ice.is_cracked()) == 20
}

test "a paw steps over a narrow crack" {
  crack = each(25..31)
  var sheet = Sheet.new(point => if point.x == crack { :gap } else { ice.new_ice(200) })
  var bear = at_full_speed(sheet)
  for _ in 0..40 {
    bear.go(edit sheet, 1)
    expect bear.touched(sheet).size == 2
  }
}

test "the bear stays on the map" {
  var sheet = even_ice(250), bear = at_full_speed(sheet)
  goal = each(Heading.all)
  for _ in 0..4 { bear.turn_toward(goal) }
  bear.go(edit sheet, 700)
  expect 0.0 <= bear.motion.position.x <= 319.0 and 0.0 <= bear.motion.position.y <= 63.0
}

// Thick ice, with a band of `cell` across the way.
fn band_of(cell: ice.Cell, length: Int) -> Sheet {
  Sheet.new(point => if 30 <= point.x < 30 + length { cell } else { ice.new_ice(200) })
}

// Crosses a band in one gait, and returns the ticks that took and whether the bear got wet.
fn cross(edit sheet: Sheet, length: Int, gait: Gait, speed: F64 = Pace.run.cruise) -> (Int, Bool) {
  var bear = Bear { motion: Motion { ..Motion.resting_at(Point { x: 27, y: 32 }), speed } }
  bear.switch_to(gait, sheet)
  var ticks = 0, is_wet = false
  while bear.center().x < 33 + length or bear.is_in_water() {
    bear.go(edit sheet, 1)
    ticks += 1
    is_wet = is_wet or bear.is_in_water()
    expect ticks < 1000
  }

  (ticks, is_wet)
}

fn falls_in(cell: ice.Cell, length: Int, gait: Gait, speed: F64 = Pace.run.cruise) -> Bool {
  var sheet = band_of(cell, length)
  cross(edit sheet, length, gait, speed).1
}

test "a run breaks through ice that a slide or a sprawl crosses" {
  expect falls_in(ice.new_ice(60), 14, :run)
  expect not falls_in(ice.new_ice(60), 14, each(Gait.slide, Gait.sprawl))
}

test "a fast slide crosses ice that a slow one breaks" {
  expect not falls_in(ice.new_ice(45), 10, :slide)
  expect falls_in(ice.new_ice(45), 10, :slide, speed: 0.35)
}

test "a slide skims a narrow lead, but not a wide one" {
  expect not falls_in(:sea, 3, :slide)
  expect falls_in(:sea, 6, :slide)
}

test "a bear that falls in always gets out, whatever the ice, and a swim costs time" {
  thickness = each(1..100)
  var sheet = band_of(ice.new_ice(thickness), 14), firm = band_of(ice.new_ice(200), 14)
  (ticks, is_wet) = cross(edit sheet, 14, :run)
  expect is_wet == (thickness < 79)
  if is_wet { expect ticks > cross(edit firm, 14, :run).0 + 100 }
}

test "a swimmer can't run or slide out of the water" {
  var sheet = Sheet.new(_ => :sea), bear = Bear.new(start)
  bear.go(edit sheet, each(1, 50))
  bear.switch_to(each(Gait.all), sheet)
  expect bear.is_in_water()
}

// A held Space key does this.
test "flicking between a run and a slide doesn't carry the bear over thin ice" {
  var sheet = band_of(ice.new_ice(60), 100), bear = at_full_speed(sheet)
  ticks_per_flick = each(1..=8)
  while bear.center().x < 130 and not bear.is_in_water() {
    bear.switch_to(if bear.stance is :running(_) { :slide } else { :run }, sheet)
    bear.go(edit sheet, ticks_per_flick)
  }

  expect bear.is_in_water()
}

test "a gait that's chosen during the first stride begins when that ends" {
  var sheet = even_ice(200), bear = Bear.new(start)
  bear.switch_to(:run, sheet)
  bear.switch_to(:sprawl, sheet)
  bear.go(edit sheet, stride_ticks - 1)
  expect bear.stance is :running(_)
  bear.go(edit sheet, 1)
  expect bear.stance is :sprawling
}

test "a runner plants a forepaw on one side and a hind paw on the other, and then changes sides" {
  var sheet = even_ice(200), bear = at_full_speed(sheet)
  expect bear.touched(sheet) == [Point { x: 23, y: 30 }, Point { x: 19, y: 34 }]
  bear.go(edit sheet, stride_ticks)
  expect bear.touched(sheet).map(paw => paw.y) == [34, 30]
}

test "a runner falls in only when both paws have lost their footing" {
  var bear = at_full_speed(even_ice(200))
  holding = each(0, 1)
  paws = bear.touched(even_ice(200))
  bear.advance(Sheet.new(point => if paws[..holding].has(point) { :shore } else { :sea }))
  expect bear.is_in_water() == (holding == 0)
}

// Open water, but for this ice under the first `count` cells of a sprawl.
fn ice_under_sprawl(count: Int, thickness: ice.Thickness) -> Sheet {
  cells = Pose.spread.underside(:east, start)[..count]
  Sheet.new(point => if cells.has(point) { ice.new_ice(thickness) } else { :sea })
}

test "a bear that's lying down falls in when fewer than 6 cells hold it" {
  holding = each(0..=8)
  var bear = Bear.new(start)
  bear.advance(ice_under_sprawl(holding, 250))
  expect bear.is_in_water() == (holding < 6)
}

test "a fall begins with 1.5 s of floundering on the spot, and then the bear swims" {
  var sheet = Sheet.new(_ => :sea), bear = Bear.new(start)
  bear.go(edit sheet, 30)
  expect bear.stance is :floundering(_) and bear.center() == start
  bear.go(edit sheet, 1)
  expect bear.stance is :swimming
  bear.go(edit sheet, 100)
  expect bear.center().x == start.x + 11
}

fn in_water(stance: Stance) -> Bear { Bear { motion: Motion.resting_at(start), stance } }

test "a floundering bear claws at 4 cells, and a swimmer weighs on all 15 that it floats in" {
  sheet = even_ice(20)
  expect in_water(:floundering(0)).loads(sheet).map(load => load.grams) == List.filled(4, 112_500)
  expect in_water(:swimming).loads(sheet).map(load => load.grams) == List.filled(15, 30_000)
}

test "a swimmer breaks a channel through thin ice" {
  var sheet = even_ice(20), bear = in_water(:swimming)
  bear.go(edit sheet, 200)
  expect bear.is_in_water() and bear.center().x >= start.x + 12
  for x in start.x..bear.center().x { expect sheet.at(Point { x, y: start.y }) is :gap }
}

test "ice that's in its way halves a swimmer's speed" {
  sheet = even_ice(20)
  var bear = in_water(:swimming)
  for _ in 0..100 { bear.advance(sheet) }
  expect bear.center().x == start.x + 6
}

test "a swimmer spreads its weight over 30 cells on gray ice, and on no other" {
  (thickness, cells) = each((38, 15), (39, 30), (54, 30), (55, 15))
  sheet = Sheet.new(point => if point.x > start.x { ice.new_ice(thickness) } else { :sea })
  var bear = in_water(each(Stance.floundering(flounder_ticks - 1), :swimming, :climbing))
  bear.advance(sheet)
  expect bear.is_in_water()
  expect bear.loads(sheet).map(load => load.grams) == List.filled(cells, 450_000 / cells)
}

test "a swimmer climbs out once 22 cells or more would bear it between them" {
  (count, thickness, climbs_out) = each(
    (22, 46, true),
    (21, 250, false),
    (22, 45, false),
    (23, 45, true),
    (29, 39, false),
    (30, 39, true),
    (30, 38, false),
  )

  var bear = in_water(:swimming)
  bear.advance(ice_under_sprawl(count, thickness))
  expect (bear.stance is :sprawling) == climbs_out
}

// A swim toward a straight edge of ice, which faces the bear or is an eighth of a circle off that.
// The bear starts `tenths` of a cell off the grid.
data Approach { heading: Heading, slant: Slant, tenths: (Tenths, Tenths) = (0, 0) }

type Slant = Int where -1 <= it <= 1
type Tenths = Int where 0 <= it <= 9
type GrayThickness = Int where 39 <= it <= 54

// How many cells past the edge this one is.
fn Approach.depth(self, at: Point) -> F64 {
  inward = @heading.turned(@slant).step
  F64((at.x - start.x) * inward.x + (at.y - start.y) * inward.y)
    / motion.position_of(inward).length()
}

fn Approach.sheet(self, ice_at: fn(Point) -> ice.Cell) -> Sheet {
  Sheet.new(at => if @depth(at) < 0.0 { :sea } else { ice_at(at) })
}

// Returns the bear as soon as it's out of the water, or else 8 cells past the edge.
fn Approach.swim(self, edit sheet: Sheet) -> Bear {
  position = motion.position_of(start)
    - motion.position_of(@heading.step) * 8.0
    + motion.position_of(Point { x: @tenths.0, y: @tenths.1 }) / 10.0
  var bear = Bear { motion: Motion { position }, heading: @heading, stance: :swimming }
  while bear.is_in_water() and @depth(bear.center()) < 8.0 {
    bear.go(edit sheet, 1)
    loads = bear.loads(sheet)
    expect loads.sum(load => load.grams) == 450_000
    expect loads.map(load => load.at) == bear.touched(sheet)
  }

  bear
}

// The bear has to come out sprawling, and crawl on for 5 s, and leave the ice unharmed.
fn Approach.expect_safe_climb(self, ice_at: fn(Point) -> ice.Cell) {
  fresh = @sheet(ice_at)
  var sheet = copy fresh
  var bear = @swim(edit sheet)
  expect @depth(bear.center()) < 8.0 and bear.stance is :sprawling
  bear.go(edit sheet, 100)
  is_unmarked = sheet == fresh
  expect bear.stance is :sprawling and is_unmarked
}

test "from any heading, a swimmer climbs onto ice exactly when that bears a sprawl" {
  approach = Approach { heading: each(Heading.all), slant: each(-1, 0, 1) }
  thickness = each(1, 20, 38, 39, 40, 42, 45, 46, 54, 55, 90, 250)
  if thickness >= 39 {
    approach.expect_safe_climb(_ => ice.new_ice(thickness))
  } else {
    var sheet = approach.sheet(_ => ice.new_ice(thickness))
    expect approach.swim(edit sheet).is_in_water()
  }
}

test "gray ice takes a swimmer however its thickness varies" (
  approach: Approach,
  rim: GrayThickness,
  inside: GrayThickness,
  rim_width: Tenths,
) {
  approach.expect_safe_climb(at => {
    ice.new_ice(if approach.depth(at) < F64(rim_width) { rim } else { inside })
  })
}

test "a thick rim doesn't lure a swimmer out too soon for the thinnest gray ice" {
  approach = Approach { heading: each(Heading.east, Heading.north_east), slant: each(-1, 0, 1) }
  rim_width = F64(each(3..8))
  approach.expect_safe_climb(
    at => ice.new_ice(if approach.depth(at) < rim_width { 54 } else { 39 })
  )
}

test "cracked ice takes a swimmer just as whole ice of its strength does" (approach: Approach) {
  approach.expect_safe_climb(_ => :ice(ice.Ice { thickness: 200, strength: 15_000 }))
  var sheet = approach.sheet(_ => :ice(ice.Ice { thickness: 200, strength: 14_999 }))
  expect approach.swim(edit sheet).is_in_water()
}

test "where there's no water, no bear falls in, and a swimmer climbs out" {
  land = Sheet.new(_ => :shore)
  (stance, gait) = (each(Stance.sprawling, Stance.swimming), each(Gait.all))
  for x in [0, 1, 2, 3, 4, 160, 315, 316, 317, 318, 319] {
    for y in [0, 1, 2, 3, 4, 32, 59, 60, 61, 62, 63] {
      for heading in Heading.all {
        motion = Motion { ..Motion.resting_at(Point { x, y }), speed: Pace.run.cruise }
        var bear = Bear { motion, heading, stance }
        bear.switch_to(gait, land)
        for _ in 0..10 {
          bear.advance(land)
          expect not bear.is_in_water()
        }
      }
    }
  }
}
