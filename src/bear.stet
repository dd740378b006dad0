// The bear: how it moves, and where its weight goes.
import ./grid { Point }
import ./heading { Heading }
import ./ice { Load, Sheet }
import ./motion { Motion, Pace }
import ./pose { Pose }
import ./weight { bear_weight }

// What the player can ask for.
pub type Gait = run | slide | sprawl

// A running bear has one forepaw and the opposite hind paw on the ice. They stay where they were
// planted, while the body passes over them.
pub data Stride { paws: [Point; 2], ticks: Size, leads_left: Bool }

pub type Stance = running(Stride) | sliding | sprawling

const stride_ticks = 5

// A slide that's slower than this ends in a sprawl.
const slowest_slide = 0.12

pub type Bear {
  pub readonly motion: Motion,
  pub readonly heading: Heading = :east,
  pub readonly stance: Stance = :sprawling,
}

pub fn Bear.new(at: Point) -> Bear { Bear { motion: Motion.resting_at(at) } }

pub fn Bear.center(self) -> Point { motion.nearest_cell(@motion.position) }

pub fn Bear.pose(self) -> Pose {
  match @stance {
    :running(_) => :upright
    :sliding => :belly
    :sprawling => :spread
  }
}

pub fn Bear.turn_toward(edit self, goal: Heading) { @heading = @heading.toward(goal) }

pub fn Bear.switch_to(edit self, gait: Gait, sheet: Sheet) {
  match gait {
    :run => if @stance is not :running(_) { @start_stride(true, sheet) }
    :slide => @stance = if @motion.speed >= slowest_slide { :sliding } else { :sprawling }
    :sprawl => @stance = :sprawling
  }
}

// Moves on by one tick.
pub fn Bear.advance(edit self, sheet: Sheet) {
  @motion.advance(@pace(), @heading)
  match @stance {
    :running(stride) if stride.ticks + 1 < stride_ticks => {
      @stance = :running(Stride { ..stride, ticks: stride.ticks + 1 })
    }
    :running(stride) => @start_stride(not stride.leads_left, sheet)
    :sliding => if @motion.speed < slowest_slide { @stance = :sprawling }
    :sprawling => {}
  }
}

fn Bear.pace(self) -> Pace {
  match @stance {
    :running(_) => :run
    :sliding => :slide
    :sprawling => :sprawl
  }
}

fn Bear.start_stride(edit self, leads_left: Bool, sheet: Sheet) {
  ahead = motion.direction(@heading.angle())
  aside = ahead.perpendicular() * if leads_left { -2.0 } else { 2.0 }
  fore = motion.nearest_cell(@motion.position + ahead * 3.0 + aside)
  hind = motion.nearest_cell(@motion.position - ahead * 1.5 - aside)
  paws = [foothold(fore, sheet), foothold(hind, sheet)]
  @stance = :running(Stride { paws, ticks: 0, leads_left })
}

// A paw that would land in a narrow crack lands beside it.
fn foothold(aim: Point, sheet: Sheet) -> Point {
  if sheet.at(aim).is_solid() { return aim }
  Heading.all.map(way => aim.plus(way.step)).first_where(near => sheet.at(near).is_solid()) else aim
}

// The solid cells that hold the bear up. A paw or a flank that's over water bears nothing.
fn Bear.footing(self, sheet: Sheet) -> List<Point> {
  reach = match @stance {
    :running(stride) => copy stride.paws[..]
    :sliding | :sprawling => @pose().underside(@heading, @center())
  }

  reach.filter(point => sheet.at(point).is_solid())
}

// The cells that the bear touches. With no footing, those are the ones that it floats in.
pub fn Bear.touched(self, sheet: Sheet) -> List<Point> {
  footing = @footing(sheet)
  if footing.is_empty() { Pose.afloat.underside(@heading, @center()) } else { footing }
}

pub fn Bear.loads(self, sheet: Sheet) -> List<Load> {
  claim result.sum(load => load.grams) == bear_weight
  claim result.size == @touched(sheet).size
  claim every at, load in result { load.at == @touched(sheet)[at] }

  weight.divided_among(@touched(sheet))
}
