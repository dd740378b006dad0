import random
import ./cracks { Tip }
import ./ice { Cell }
import ./terrain

const start = Point { x: 5, y: 20 }

// A shore up to x = 10 and a pack from `pack_x` on, with `between` giving the rest.
fn channel(pack_x: Int, between: fn(Point) -> Cell) -> Crossing {
  sheet = Sheet.new(point => {
    if point.x < 10 { :shore } else if point.x >= pack_x { :pack } else { between(point) }
  })

  Crossing.new(sheet, start)
}

fn Crossing.wait(edit self, ticks: Int) {
  for _ in 0..ticks { @tick() }
}

test "a run over thick ice arrives dry, and the clock stops" {
  var crossing = channel(60, _ => ice.new_ice(200))
  crossing.switch_to(:run)
  crossing.wait(300)
  expect crossing.outcome == :arrived and crossing.swims().is_empty()

  // It takes 30 ticks to get up to speed, in 9.3 cells, and 76 for the other 45.2.
  expect crossing.time() == 5300ms
}

test "a bear that only sprawls is too late" {
  var crossing = channel(300, _ => ice.new_ice(200))
  crossing.wait(deadline - 1)
  expect crossing.outcome is none
  crossing.wait(5)
  expect crossing.outcome == :too_late and crossing.time() == 70s
}

test "each fall counts as one swim, however long it lasts" {
  var crossing = channel(90, point => {
    if point.y < 60 and (20 <= point.x < 30 or 50 <= point.x < 70) {
      :sea
    } else {
      ice.new_ice(200)
    }
  })

  for _ in 0..deadline {
    crossing.switch_to(:run)
    crossing.tick()
  }

  expect crossing.outcome == :arrived
  expect crossing.swims().map(fall => fall.x / 10) == [2, 5]
}

// Runs off the shore into 10 columns of open water, with whole ice beyond them from column 24.
fn swim_toward(thickness: ice.Thickness) -> Crossing {
  sheet = Sheet.new(at => match at.x {
    0..14 => :shore
    14..24 => :sea
    24..304 => ice.new_ice(thickness)
    else => :pack
  })

  var crossing = Crossing.new(sheet, terrain.start)
  crossing.switch_to(:run)
  while not crossing.bear.is_in_water() { crossing.tick() }
  crossing
}

fn Crossing.wait_until_out(edit self) {
  while @bear.is_in_water() and @outcome is none { @tick() }
}

test "a swimmer climbs onto gray ice, and stays out" {
  var crossing = swim_toward(each(39, 45, 54))
  crossing.wait_until_out()
  expect crossing.bear.center().x < 32 and crossing.bear.stance is :sprawling
  crossing.wait(40)
  expect not crossing.bear.is_in_water() and crossing.swims().size == 1
}

test "a swimmer climbs onto the thinnest gray ice at a slant" {
  var crossing = swim_toward(39)
  while crossing.time() < 3s { crossing.tick() }
  crossing.steer(each(Heading.north_east, Heading.south_east))
  crossing.wait_until_out()
  expect crossing.bear.center().x < 32 and crossing.bear.stance is :sprawling
}

test "a swimmer is out on blue ice by 8.55 s" {
  var crossing = swim_toward(70)
  crossing.wait_until_out()
  expect crossing.time() <= 8550ms
}

test "a swimmer doesn't climb onto nearly black ice" {
  var crossing = swim_toward(38)
  crossing.wait_until_out()
  expect crossing.time() > 30s
}

test "a slide in the corner of the shore isn't a swim" {
  var crossing = Crossing.new(terrain.generate(7), terrain.start)
  crossing.switch_to(:run)
  for _ in 0..3 { crossing.steer(:north_west) }
  crossing.wait(100)
  for _ in 0..2 { crossing.steer(:north_east) }
  crossing.switch_to(:slide)
  crossing.wait(5)
  expect crossing.swims() == []
}

test "a loose plate carries the bear, and fast ice doesn't" {
  (gap_x, rows_carried) = each((11, 10), (200, 0))
  sheet = channel(300, point => {
    if point.x == gap_x or point.x == 250 { :gap } else { ice.new_ice(200) }
  }).sheet

  var crossing = Crossing.new(sheet, Point { x: 50, y: 20 })
  crossing.switch_to(each(Gait.run, Gait.sprawl))
  crossing.wait(10 * ticks_per_drift)
  expect crossing.bear.center().y == 20 + rows_carried
  expect crossing.is_adrift == (rows_carried > 0) and crossing.swims().is_empty()
}

// Cuts the ice along the row `gap_y`, so that what's south of it is a loose plate.
fn cut_along(gap_y: Int, hole: Point? = none) -> Sheet {
  channel(300, at => {
    is_cut = at.y == gap_y or (at.y > gap_y and at.x is 10 | 299) or at == hole
    if is_cut { :gap } else { ice.new_ice(250) }
  }).sheet
}

test "a plate carries a bear only if more than half of what it touches is on the plate" {
  // A hole takes away the tip of one hind limb.
  (gap_y, hole_y, on_plate, off_plate) = each(
    (23, 24, 1, 24),
    (21, 0, 8, 17),
    (20, 24, 12, 13),
    (20, 0, 13, 13),
    (20, 16, 13, 12),
    (17, 16, 24, 1),
  )

  hole = Point { x: 46, y: hole_y }
  var crossing = Crossing.new(cut_along(gap_y, hole), Point { x: 50, y: 20 })
  touched = crossing.bear.touched(crossing.sheet)
  expect touched.count(at => at.y > gap_y) == on_plate and touched.size == on_plate + off_plate
  crossing.tick()
  expect crossing.is_adrift == (on_plate > off_plate)
  expect crossing.bear.center() == Point { x: 50, y: if on_plate > off_plate { 21 } else { 20 } }
}

test "a plate carries a runner's two paws with it, but not a runner that has one paw on it" {
  (gap_y, rows_carried) = each((15, 1), (20, 0))
  var crossing = Crossing.new(cut_along(gap_y), Point { x: 50, y: 20 })
  crossing.switch_to(:run)
  paws = crossing.bear.touched(crossing.sheet)
  crossing.tick()
  expect crossing.bear.center().y == 20 + rows_carried
  expect crossing.is_adrift == (rows_carried > 0)
  if rows_carried > 0 {
    expect crossing.bear.touched(crossing.sheet) == paws.map(paw => Point { ..paw, y: paw.y + 1 })
  }
}

// The cells that aren't as they were in `before`.
fn Crossing.changed_since(self, before: Sheet) -> List<Point> {
  List
    .filled_by(grid.cell_count, place => grid.point_of(place))
    .filter(point => @sheet.at(point) != before.at(point))
}

test "the wind grows the bear's cracks, far beyond its paws" {
  (thickness, grows) = each((120, true), (200, false))
  var crossing = channel(300, _ => ice.new_ice(thickness))
  fresh = crossing.sheet
  crossing.switch_to(:run)
  crossing.wait(200)  // There's no gust this early.
  changed = crossing.changed_since(fresh)
  expect changed.is_empty() != grows
  expect changed.any(at => crossing.sheet.at(at) is :gap and (at.y - start.y).abs() > 10) == grows
}

test "from 14 s on, a gust every 3.5 s starts a crack at the edge of the ice, ahead of the bear" {
  var crossing = channel(300, _ => ice.new_ice(60)), gusts = List<(Duration, Int)>()
  while crossing.time() < 25s {
    before = crossing
    crossing.tick()
    for y in [0, 63] {
      for x in 10..300 {
        at = Point { x, y }
        if before.sheet.at(at) == ice.new_ice(60) and crossing.sheet.at(at) != ice.new_ice(60) {
          gusts.push((before.time(), y))
          expect 15 <= x - crossing.bear.center().x < 50
        }
      }
    }
  }

  expect gusts == [(14s, 0), (17500ms, 63), (21s, 0), (24500ms, 63)]
}

test "a gust's crack runs in from the edge" {
  var crossing = channel(300, _ => ice.new_ice(60))
  fresh = crossing.sheet
  crossing.wait(350)
  expect crossing.changed_since(fresh).map(at => at.y).sorted() == List.filled_by(20, y => y)
}

test "in the last 6 s, a gale opens a lead along the pack that keeps widening" {
  var crossing = channel(300, _ => ice.new_ice(250))
  for (time, lead_width) in [(64s, 0), (64050ms, 1), (67s, 10), (70s, 20)] {
    while crossing.time() < time { crossing.tick() }
    for y in 0..grid.height {
      for x in 250..300 {
        expect (crossing.sheet.at(Point { x, y }) is :gap) == (x >= 300 - lead_width)
      }
    }
  }
}

test "a bear that swims the gale's lead in time still wins" {
  (pack_x, outcome) = each((114, Outcome.arrived), (122, Outcome.too_late))
  var crossing = channel(pack_x, _ => ice.new_ice(250))
  crossing.wait(deadline)
  expect crossing.outcome == outcome and crossing.time() > 64s and crossing.swims().size == 1
}

fn Crossing.cracked_ice(self) -> List<Cell> {
  @sheet.cells.filter(cell => cell is :ice(ice) and ice.is_cracked())
}

test "a crack deepens on a drifting plate just as it does on fast ice" {
  var fast = channel(300, _ => ice.new_ice(170))
  var loose = channel(300, at => if 12 <= at.x < 99 and at.y < 9 { ice.new_ice(170) } else { :sea })
  fast.wait(280)
  loose.wait(280)

  // The first gust's crack takes longer than three drifts to break this ice.
  for _ in 0..3 {
    fast.wait(ticks_per_drift)
    loose.wait(ticks_per_drift)
    expect fast.cracked_ice().size == 1 and loose.cracked_ice() == fast.cracked_ice()
  }
}

fn Crossing.ice_count(self) -> Int { @sheet.cells.count(cell => cell is :ice(_)) }

test "a gust's crack runs right through a drifting plate" {
  var crossing =
    channel(300, at => if 12 <= at.x < 99 and at.y < 15 { ice.new_ice(45) } else { :sea })
  crossing.wait(280)
  before = crossing.ice_count()
  crossing.wait(69)
  expect before - crossing.ice_count() == 15
}

// `starts_broken` is for a crack that begins where a paw went right through.
data Crack { heading: Heading, reach: Reach, delay: Delay, starts_broken: Bool }

type Reach = Int where 0 <= it <= 15
type Delay = Int where 0 <= it <= 8

fn Crossing.total_strength(self) -> Int {
  @sheet.cells.sum(cell => if cell is :ice(ice) { ice.strength } else { 0 })
}

// The strength that a floe has lost to this crack after each second. A bridge may hold it fast.
fn damage_by(crack: Crack, thickness: ice.Thickness, has_bridge: Bool) -> List<Int> {
  root = Point { x: 60, y: 20 }
  var crossing = channel(300, at => {
    if at == root and crack.starts_broken { return :gap }
    is_ice = (40 <= at.x < 80 and at.y < 40) or (has_bridge and at.y == 0)
    if is_ice { ice.new_ice(thickness) } else { :sea }
  })

  crossing.wind =
    Wind.new([Tip { at: root, heading: crack.heading, reach: crack.reach, delay: crack.delay }])
  at_first = crossing.total_strength()
  var damage = List<Int>()
  for _ in 0..5 {
    crossing.wait(20)
    damage.push(at_first - crossing.total_strength())
  }

  damage
}

test "any crack does to a drifting plate just what it does to fast ice" (
  crack: Crack,
  thickness: ice.Thickness,
) {
  expect damage_by(crack, thickness, false) == damage_by(crack, thickness, true)
}

test "a crack that goes under with its plate doesn't come up in fast ice" {
  var crossing = channel(300, at => {
    is_plate = 40 <= at.x < 80 and at.y < 20
    if is_plate or at.y > 20 { ice.new_ice(60) } else { :gap }
  })

  fresh = crossing.sheet
  tip = Tip { at: Point { x: 60, y: each(15..20) }, heading: :south, reach: 15, delay: each(0..=8) }
  crossing.wind = Wind.new([tip])
  crossing.wait(40)
  expect crossing.changed_since(fresh).filter(at => at.y > 20) == []
}

// Finds the loose ice by a search of its own, over points and not places.
fn loose_ice(sheet: Sheet) -> Set<Point> {
  points = List.filled_by(grid.cell_count, place => grid.point_of(place))
  var held = points.filter(point => sheet.at(point) is :shore | :pack), is_held = Set.of(held)
  while held.pop() is some(point) {
    for (x, y) in [(1, 0), (-1, 0), (0, 1), (0, -1)] {
      next = Point { x: point.x + x, y: point.y + y }
      if sheet.at(next) is :ice(_) and not is_held.has(next) {
        is_held.add(next)
        held.push(next)
      }
    }
  }

  Set.of(points.filter(point => sheet.at(point) is :ice(_) and not is_held.has(point)))
}

// Checks one tick against the three rules in SPEC.md.
fn check_tick(before: Crossing, after: Crossing) {
  var drifted = before.sheet
  if before.trail.size % ticks_per_drift == 0 {
    was_loose = drifted.drift()
    loose = loose_ice(before.sheet)
    expect was_loose.count(is_loose => is_loose) == loose.size
    expect loose.all(point => point.place() is some(place) and was_loose[place])
  }

  weight = after.bear.loads(drifted)
  center = after.bear.center()
  expect weight.sum(load => load.grams) == 450_000
  expect weight.all(load => (load.at.x - center.x).abs() <= 6 and (load.at.y - center.y).abs() <= 6)
  expect after.bear.is_in_water() or weight.all(load => drifted.at(load.at).is_solid())

  loads = weight + after.wind.loads(drifted, before.trail.size)
  for place, cell in drifted.cells {
    if after.sheet.cells[place] != cell {
      grams = loads.filter(load => load.at.place() == place).sum(load => load.grams)
      expect cell is :ice(ice) and grams > ice.strength
    }
  }

  for load in weight {
    if drifted.at(load.at) is :ice(ice) and load.grams > ice.strength {
      expect not after.sheet.at(load.at).can_bear(ice.strength)
    }
  }
}

test "the rules hold in every tick of a whole crossing, whatever the player does" {
  seed = u32(each(0..6))
  var crossing = Crossing.new(terrain.generate(seed), terrain.start), rng = random.new(seed)
  crossing.switch_to(:run)
  while crossing.outcome is none {
    if rng.chance(0.05) { crossing.steer(Heading.all[rng.below(8)]) }
    if rng.chance(0.05) { crossing.steer(:east) }
    if rng.chance(0.1) {
      crossing.switch_to([Gait.run, :run, :run, :slide, :sprawl][rng.below(5)])
    }

    before = crossing
    crossing.tick()
    check_tick(before, crossing)
  }
}

// Whether cracks are growing, and the bear is floundering on a plate that drifts.
pub fn is_in_turmoil(crossing: Crossing) -> Bool {
  crossing.wind != Wind.new() and crossing.is_adrift and crossing.bear.stance is :floundering(_)
}

// Whether cracks are growing while a plate drifts.
pub fn is_breaking_up(crossing: Crossing) -> Bool {
  crossing.wind != Wind.new() and not loose_ice(crossing.sheet).is_empty()
}
