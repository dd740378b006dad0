// One attempt to cross, from the shore until the bear arrives or the water opens.
import bytes { Bytes }
import ./bear { Bear, Gait }
import ./grid { Point }
import ./heading { Heading }
import ./ice { Load, Sheet, total_on }
import ./plates
import ./pose { Pose }
import ./wind { Wind, deadline }

pub const tick_length = 50ms

const ticks_per_drift = 8

pub type Outcome = arrived | too_late

// Where the bear was at the end of a tick, and how it was moving.
pub data Footprint { at: Point, pose: Pose }

pub type Crossing {
  pub readonly sheet: Sheet,
  pub readonly bear: Bear,
  wind: Wind,
  // One footprint for each tick so far. The time and the swims are read from it.
  pub readonly trail: List<Footprint> = [],
  pub readonly outcome: Outcome? = none,
  // Whether the last drift took the bear with it.
  pub readonly is_adrift: Bool = false,
}
  claim @trail.size <= deadline
  claim @outcome is none or @trail.size > 0
  claim if @outcome is none { @trail.size < deadline }
  claim if @outcome == :too_late { @trail.size == deadline }
  claim if @outcome is some(outcome) { (outcome is :arrived) == is_on_pack(@bear, @sheet) }
  claim @bear.keeps_paws_near(0.0)
  claim ends_wet(@trail) == @bear.is_in_water()

  // Only a tick changes the ice, or anything else but the bear's heading and gait.
  claim every method except [tick] {
    identical(self, Crossing { ..old self, bear: @bear })
      and identical(@bear.motion, old @bear.motion)
  }

pub Crossing is Bytes

pub fn Crossing.new(take sheet: Sheet, start: Point) -> Crossing {
  Crossing { sheet, bear: Bear.new(start), wind: Wind.new() }
}

fn is_on_pack(bear: Bear, sheet: Sheet) -> Bool { sheet.at(bear.center()) is :pack }

pub fn Crossing.time(self) -> Duration {
  claim result.ms() == 50 * @trail.size

  tick_length * @trail.size
}

spec fn ends_wet(trail: [Footprint]) -> Bool { trail.last() is some(last) and last.pose.is_wet() }

spec fn falls_in(trail: [Footprint]) -> [Point] {
  last = trail.last() else return []
  before = trail[..trail.size - 1]
  if ends_wet(trail) and not ends_wet(before) {
    falls_in(before) + [last.at]
  } else {
    falls_in(before)
  }
}

// Returns the place where each swim began, with a fall into the water.
pub fn Crossing.swims(self) -> List<Point> {
  claim result == falls_in(@trail)

  var places = List<Point>(), was_wet = false
  for done, footprint in @trail {
    invariant places == falls_in(@trail[..done]) and was_wet == ends_wet(@trail[..done])

    is_wet = footprint.pose.is_wet()
    if is_wet and not was_wet { places.push(footprint.at) }
    was_wet = is_wet
  }

  places
}

pub fn Crossing.steer(edit self, goal: Heading) {
  if @outcome is none { @bear.turn_toward(goal) }
}

pub fn Crossing.switch_to(edit self, gait: Gait) {
  if @outcome is none { @bear.switch_to(gait, @sheet) }
}

// The plates drift in the first tick, and every 0.4 s from then on.
spec fn Crossing.is_drift_due(self) -> Bool { @trail.size * tick_length.ms() % 400 == 0 }

// The ice that the next tick's loads will press on.
spec fn Crossing.ground(self) -> Sheet {
  if @is_drift_due() { @sheet.drifted() } else { @sheet }
}

pub fn Crossing.tick(edit self) {
  claim if old @outcome is not none { identical(self, old self) }
  claim if old @outcome is none {
    @trail == old @trail + [Footprint { at: @bear.center(), pose: @bear.pose() }]
      and (@outcome == :arrived) == is_on_pack(@bear, @sheet)
  }

  // A swim is counted, where the bear is, exactly when a bear that was dry is now in the water.
  claim @swims()
    == if @bear.is_in_water() and not (old @bear).is_in_water() {
      (old self).swims() + [@bear.center()]
    } else {
      (old self).swims()
    }

  // All that a tick does to a cell: any drift that's due, and then the cracking rule, under the
  // weight of the bear where it now is and the wind as it now blows.
  claim if old @outcome is none {
    ground = (old self).ground()
    loads = @bear.loads(ground) + @wind.loads(ground, old @trail.size)
    every place in 0..grid.cell_count {
      ice.follows_cracking_rule(
        ground.cells[place],
        total_on(loads, grid.point_of(place)),
        @sheet.cells[place],
      )
    }
  }

  // The weight goes nowhere but under the bear, which is 11 cells long.
  claim if old @outcome is none {
    every load in @bear.loads((old self).ground()) { grid.are_within(load.at, @bear.center(), 8) }
  }

  // Unless the bear is in the water, none of its weight is let off on water.
  claim if old @outcome is none and not @bear.is_in_water() {
    ground = (old self).ground()
    every load in @bear.loads(ground) { ground.at(load.at).is_solid() }
  }

  // A drift carries the bear exactly when it's mostly on loose ice, and nothing else carries it.
  claim if old @outcome is none and (old self).is_drift_due() {
    @is_adrift == are_mostly_loose((old @bear).touched(old @sheet), old @sheet)
      and Bear.carry.calls.size == if @is_adrift { 1 } else { 0 }
  } else {
    Bear.carry never called
  }

  // The bear's weight is on the ice in every tick, and only once.
  claim if old @outcome is none { load_ice.calls.size == 1 and Sheet.press.calls.size == 1 }

  if @outcome is not none { return }
  @wind.grow_cracks(@sheet)
  if @trail.size % ticks_per_drift == 0 { @is_adrift = drift(edit @sheet, edit @bear, edit @wind) }
  @bear.advance(@sheet)
  @wind.start_cracks(@sheet, @bear, @trail.size)
  load_ice(edit @sheet, @bear, @wind.loads(@sheet, @trail.size))

  @trail.push(Footprint { at: @bear.center(), pose: @bear.pose() })
  if is_on_pack(@bear, @sheet) {
    @outcome = :arrived
  } else if @trail.size == deadline {
    @outcome = :too_late
  }
}

fn load_ice(edit sheet: Sheet, bear: Bear, wind_loads: [Load]) {
  claim every place in 0..grid.cell_count {
    ice.follows_cracking_rule(
      old sheet.cells[place],
      total_on(bear.loads(old sheet) + wind_loads, grid.point_of(place)),
      sheet.cells[place],
    )
  }

  sheet.press(bear.loads(sheet) + wind_loads)
}

// Whether more than half of these cells are loose ice.
spec fn are_mostly_loose(points: [Point], sheet: Sheet) -> Bool {
  loose =
    points.count(point => point.place() is some(place) and plates.is_loose(sheet.cells, place))
  loose > points.size - loose
}

// Moves the loose plates. The bear goes too if they bear most of it, and then this returns true.
fn drift(edit sheet: Sheet, edit bear: Bear, edit wind: Wind) -> Bool {
  claim sheet == (old sheet).drifted()
  claim result == are_mostly_loose((old bear).touched(old sheet), old sheet)
  claim if not result { identical(bear, old bear) }
  claim Bear.carry.calls.size == if result { 1 } else { 0 }
  claim if (old bear).keeps_paws_near(0.0) { bear.keeps_paws_near(0.001) }

  touched = bear.touched(sheet)
  was_loose = sheet.drift()
  wind.carry_tips(was_loose, sheet)
  on_loose_ice = touched.count(point => point.place() is some(place) and was_loose[place])
  is_carried = on_loose_ice * 2 > touched.size
  if is_carried { bear.carry() }
  is_carried
}
