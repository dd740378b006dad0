// The bear: how it moves, and where its weight goes.
part proofs/paws

import bytes { Bytes }
import ./grid { Point }
import ./heading { Heading }
import ./ice { Cell, Load, Sheet }
import ./motion { Motion, Pace, Vector }
import ./pose { Pose }
import ./weight { bear_weight, slide_load, sprawl_load }

// What the player can ask for.
pub type Gait = run | slide | sprawl

// A running bear has one forepaw and the opposite hind paw on the ice. They stay where they were
// planted, while the body passes over them.
//
// A bear that gets up has to finish its first stride, and `next_gait` is what it will do then.
// Otherwise a player could gain speed on any ice, with steps too brief to break it.
pub data Stride { paws: [Point; 2], ticks: Size, leads_left: Bool, next_gait: Gait? }

// A bear that falls in flounders for a while before it can swim. One that's `climbing` is still in
// the water, but has spread its limbs.
pub type Stance =
  | running(Stride)
  | sliding
  | sprawling
  | floundering(ticks: Size)
  | swimming
  | climbing

const stride_ticks = 5
const flounder_ticks = 30

// A slide that's slower than this ends in a sprawl.
const slowest_slide = 0.12

// A bear that's lying down falls in if fewer cells than this hold it up.
const least_footing = 6

// A floundering bear claws at this many cells at a time, which widens the hole.
const clawed_cells = 4

// A swimmer climbs out once this many cells, or more, would bear it between them. They're far more
// than `least_footing`, so that it doesn't fall straight back in.
const haul_out_cells = 22

pub type Bear {
  pub readonly motion: Motion,
  pub readonly heading: Heading = :east,
  pub readonly stance: Stance = :sprawling,
}
  claim @motion.is_in_bounds()

pub Bear is Bytes

pub fn Bear.new(at: Point) -> Bear {
  require at.place() is not none

  Bear { motion: Motion.resting_at(at) }
}

// A paw is planted within 5.4 cells of the bear, which then moves less than 0.63 in each tick. A
// plate may take a paw off the map, where it touches nothing. `slack` allows for the rounding in
// that move.
pub spec fn Bear.keeps_paws_near(self, slack: F64) -> Bool {
  :running(stride) = @stance else return true
  reach = 5.4 + 0.63 * F64(stride.ticks) + slack
  stride.ticks < stride_ticks
    and is_in_reach(stride.paws[0], @motion.position, reach)
    and is_in_reach(stride.paws[1], @motion.position, reach)
}

spec fn is_in_reach(paw: Point, position: Vector, reach: F64) -> Bool {
  paw.y >= grid.height
    or (paw.place() is not none and motion.are_near(motion.position_of(paw), position, reach))
}

pub fn Bear.center(self) -> Point { motion.nearest_cell(@motion.position) }

pub fn Bear.pose(self) -> Pose {
  match @stance {
    :running(_) => :upright
    :sliding => :belly
    :sprawling => :spread
    :floundering(_) | :swimming => :afloat
    :climbing => :climbing
  }
}

pub fn Bear.is_in_water(self) -> Bool { @stance is :floundering(_) | :swimming | :climbing }

pub fn Bear.turn_toward(edit self, goal: Heading) { @heading = @heading.toward(goal) }

// A bear in the water has no choice of gait.
pub fn Bear.switch_to(edit self, gait: Gait, sheet: Sheet) {
  claim @is_in_water() == (old self).is_in_water()
  claim if (old self).keeps_paws_near(0.0) { @keeps_paws_near(0.0) }

  if @is_in_water() { return }
  if @stance is :running(stride) and stride.next_gait is not none {
    @stance = :running(Stride { ..stride, next_gait: gait })
    return
  }

  match gait {
    :run => if @stance is not :running(_) { @start_stride(true, :run, sheet) }
    :slide => @stance = if @motion.speed >= slowest_slide { :sliding } else { :sprawling }
    :sprawl => @stance = :sprawling
  }
}

// Moves the bear, and any planted paws, one cell downwind with the plate that it's on.
pub fn Bear.carry(edit self) {
  claim if (old self).keeps_paws_near(0.0) { @keeps_paws_near(0.001) }

  step = Heading.south.step
  @motion.shift(motion.position_of(step))
  if @stance is :running(stride) {
    @stance =
      :running(Stride { ..stride, paws: [stride.paws[0].plus(step), stride.paws[1].plus(step)] })
  }
}

// Moves on by one tick.
pub fn Bear.advance(edit self, sheet: Sheet) {
  // No bear stands on water.
  claim @is_in_water() or @has_footing(sheet)
  claim if (old self).keeps_paws_near(0.0) { @keeps_paws_near(0.0) }
  claim if (old self).keeps_paws_near(0.001) { @keeps_paws_near(0.0) }

  @motion.advance(@pace(sheet), @heading)
  match @stance {
    :running(stride) if stride.ticks + 1 < stride_ticks => {
      @stance = :running(Stride { ..stride, ticks: stride.ticks + 1 })

      // Without these steps, the proof has to search for minutes.
      prove if (old self).keeps_paws_near(0.0) { @keeps_paws_near(0.0) }
      prove if (old self).keeps_paws_near(0.001) { @keeps_paws_near(0.0) }
    }
    :running(stride) => {
      @start_stride(not stride.leads_left, none, sheet)
      if stride.next_gait is some(gait) { @switch_to(gait, sheet) }
    }
    :sliding => if @motion.speed < slowest_slide { @stance = :sprawling }
    :sprawling => {}
    :floundering(ticks) => {
      @stance = if ticks + 1 < flounder_ticks { :floundering(ticks + 1) } else { @stroke(sheet) }
    }
    :swimming | :climbing => {
      @stance = if @can_haul_out(sheet) { :sprawling } else { @stroke(sheet) }
    }
  }

  if @has_lost_footing(sheet) { @stance = :floundering(0) }
}

fn Bear.has_lost_footing(self, sheet: Sheet) -> Bool {
  match @stance {
    :running(_) => @footing(sheet).is_empty()
    :sliding | :sprawling => {
      @footing(sheet).size < cells_needed(least_footing, @pose().underside(@heading, @center()))
    }
    :floundering(_) | :swimming | :climbing => false
  }
}

// What's under a swimmer's trunk, whether or not it has spread its limbs.
fn Bear.cells_afloat(self, sheet: Sheet) -> List<Cell> {
  Pose.afloat.underside(@heading, @center()).map(point => sheet.at(point))
}

// A swimmer weighs on each cell as a slide does, which cracks ice that bears only a sprawl.
fn Bear.is_on_frail_ice(self, sheet: Sheet) -> Bool {
  @cells_afloat(sheet).any(cell => cell.can_bear(sprawl_load) and not cell.can_bear(slide_load))
}

// A swimmer spreads its limbs on frail ice, so that it doesn't break its own way out.
fn Bear.stroke(self, sheet: Sheet) -> Stance {
  if @is_on_frail_ice(sheet) { :climbing } else { :swimming }
}

fn Bear.can_haul_out(self, sheet: Sheet) -> Bool {
  reach = Pose.spread.underside(@heading, @center())
  further = reach.map(point => point.plus(@heading.step))

  // Frail ice has nothing to spare for a limb that still hangs over water.
  can_gain_footing =
    count_bearing(further, sprawl_load, sheet) > count_bearing(reach, sprawl_load, sheet)
  if can_gain_footing and @is_on_frail_ice(sheet) { return false }

  for cells in cells_needed(haul_out_cells, reach)..=reach.size {
    if count_bearing(reach, bear_weight.ceil_div(cells), sheet) >= cells { return true }
  }

  false
}

fn count_bearing(points: [Point], grams: Int, sheet: Sheet) -> Int {
  points.count(point => sheet.at(point).can_bear(grams))
}

// At the edge of the map a body may lie on fewer cells than it usually needs, and then all of those
// will do.
fn cells_needed(usual: Int, underside: [Point]) -> Int {
  underside.count(point => point.place() is not none).clamp(1, usual)
}

fn Bear.pace(self, sheet: Sheet) -> Pace {
  match @stance {
    :running(_) => :run
    :sliding => :slide
    :sprawling => :sprawl
    :floundering(_) => :still
    :swimming | :climbing => {
      if @cells_afloat(sheet).any(cell => cell.is_solid()) { :swim_into_ice } else { :swim }
    }
  }
}

fn Bear.start_stride(edit self, leads_left: Bool, next_gait: Gait?, sheet: Sheet) {
  claim @keeps_paws_near(0.0)

  ahead = motion.direction(@heading.angle())
  side = if leads_left { -2.0 } else { 2.0 }
  aside = ahead.perpendicular() * side
  fore = @motion.position + ahead * 3.0 + aside
  hind = @motion.position - ahead * 1.5 - aside
  proof aims_are_near(@motion.position, ahead, side)
  paws = [foothold(motion.nearest_cell(fore), sheet), foothold(motion.nearest_cell(hind), sheet)]
  proof lands_in_reach(paws[0], fore, @motion.position)
  proof lands_in_reach(paws[1], hind, @motion.position)
  @stance = :running(Stride { paws, ticks: 0, leads_left, next_gait })
}

// A paw that would land in a narrow crack lands beside it.
fn foothold(aim: Point, sheet: Sheet) -> Point {
  claim grid.are_within(result, aim, 1)
  claim if aim.place() is not none { result.place() is not none }

  if sheet.at(aim).is_solid() { return aim }
  Heading.all.map(way => aim.plus(way.step)).first_where(near => sheet.at(near).is_solid()) else aim
}

// The solid cells that hold the bear up. A paw or a flank that's over water bears nothing.
fn Bear.footing(self, sheet: Sheet) -> List<Point> {
  underside = @pose().underside(@heading, @center())
  match @stance {
    :running(stride) => solid_among(stride.paws, sheet)
    :sliding | :sprawling => solid_among(underside, sheet)
    :floundering(_) => copy solid_among(underside, sheet).first_items(clawed_cells)
    :swimming | :climbing => []
  }
}

fn solid_among(points: [Point], sheet: Sheet) -> List<Point> {
  points.filter(point => sheet.at(point).is_solid())
}

// The cells under the bear's planted paws, or under its body if it isn't running.
spec fn Bear.contacts(self) -> [Point] {
  if @stance is :running(stride) {
    [stride.paws[0], stride.paws[1]]
  } else {
    @pose().underside(@heading, @center())
  }
}

pub spec fn Bear.has_footing(self, sheet: Sheet) -> Bool {
  any point in @contacts() { sheet.at(point).is_solid() }
}

// Whether nothing holds the bear, though it hasn't fallen in. That can be so only between ticks.
pub fn Bear.is_unsupported(self, sheet: Sheet) -> Bool {
  claim result == (not @is_in_water() and not @has_footing(sheet))

  not @is_in_water() and @footing(sheet).is_empty()
}

// The cells that the bear touches. With no footing, those are the ones that it floats in, so a
// swimmer breaks a channel through ice that's too thin to climb onto.
pub fn Bear.touched(self, sheet: Sheet) -> List<Point> {
  claim if @has_footing(sheet) and not @is_in_water() {
    every point: Point {
      result.has(point) == (@contacts().has(point) and sheet.at(point).is_solid())
    }
  }

  claim if @stance is :swimming | :climbing { result == @contacts() }
  claim if @stance is :floundering(_) {
    every point in result { @contacts().has(point) }
  }

  claim if @stance is not :running(_) {
    every point in result { grid.are_within(point, @center(), 5) }
  }

  claim if @keeps_paws_near(0.0) {
    every point in result { grid.are_within(point, @center(), 8) }
  }

  proof paws_are_near(self)
  footing = @footing(sheet)
  floating = if @stance is :climbing { Pose.climbing } else { Pose.afloat }
  if footing.is_empty() { floating.underside(@heading, @center()) } else { footing }
}

pub fn Bear.loads(self, sheet: Sheet) -> List<Load> {
  claim result.sum(load => load.grams) == bear_weight
  claim result.size == @touched(sheet).size
  claim every at, load in result { load.at == @touched(sheet)[at] }

  weight.divided_among(@touched(sheet))
}
