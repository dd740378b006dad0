// Makes the ice for one crossing: old floes of all thicknesses, frozen together by young ice, and
// cut across by wide leads that have only just frozen over.
import random { Rng }
import shading
import vectors { vec2 }
import ./grid { Point }
import ./ice { Cell, Sheet, Thickness }
import ./motion { Vector }

// The number by which a player can ask for the same ice again.
pub type Seed = u32

pub const start = Point { x: 8, y: 32 }

const shore_x = 14.0
const pack_x = 304.0
const floe_length = 27.0
const floe_breadth = 19.0

// A lead runs along the west side of each of these columns of floes.
const lead_columns = [3, 5, 8, 10]

// Thicknesses are in millimeters, and 0 is open water.
data Floe { center: Vector, thickness: F64 }

data Lead { x: F64, slant: F64, half_width: F64 }

// `noise_origin` picks this crossing's part of the endless noise.
data Plan { floes: List<Floe>, leads: List<Lead>, noise_origin: Vector }

// `percent` scales the thickness of all the ice.
pub fn generate(seed: Seed, percent: Size = 100) -> Sheet {
  var rng = random.new(seed)
  plan = Plan {
    floes: scatter_floes(edit rng),
    leads: place_leads(edit rng),
    noise_origin: vec2(rng.float(), rng.float()) * 500.0,
  }

  Sheet.new(point => scaled(plan.cell_at(motion.position_of(point)), percent))
}

// No floe is over 232 mm, which leaves room for 107%.
fn scaled(cell: Cell, percent: Size) -> Cell {
  // Land and water stay as they are, and ice stays whole ice.
  claim if cell is :ice(was) {
    result is :ice(now)
      and now.thickness == max(was.thickness * percent / 100, 1)
      and not now.is_cracked()
  } else {
    result == cell
  }

  :ice(unscaled) = cell else return cell
  thickness = Thickness.of(max(unscaled.thickness * percent / 100, 1))
  ice.new_ice(thickness else panic("the thickest floe can be scaled"))
}

fn between(edit rng: Rng, low: F64, high: F64) -> F64 { low + (high - low) * rng.float() }

// From 0 at the shore to 1 at the pack. The ice gets worse on the way out.
fn progress(x: F64) -> F64 { (x - shore_x) / (pack_x - shore_x) }

// One floe in each column is sure to be fit to run on, and those make a winding chain. Without it,
// some ice would have a weak stretch that's longer than any slide.
fn scatter_floes(edit rng: Rng) -> List<Floe> {
  var floes = List<Floe>(), chain_y = F64(start.y)
  for column in 0..12 {
    x = (F64(column) + between(edit rng, 0.4, 0.6)) * floe_length
    chain_thickness = if column == 0 {
      thick_floe(edit rng)
    } else {
      strong_floe(edit rng, progress(x))
    }

    floes.push(Floe { center: vec2(x, chain_y), thickness: chain_thickness })
    for row in [-2.0, -1.0, 1.0, 2.0] {
      offset =
        vec2(between(edit rng, -11.0, 11.0), (row + between(edit rng, -0.1, 0.1)) * floe_breadth)
      floes.push(Floe {
        center: vec2(x, chain_y) + offset,
        thickness: any_floe(edit rng, progress(x)),
      })
    }

    // The chain turns less at a lead, since a bear can hardly steer as it slides.
    sway = if lead_columns.has(column + 1) { 5.0 } else { 15.0 }
    chain_y = between(edit rng, max(chain_y - sway, 17.0), min(chain_y + sway, 47.0))
  }

  floes
}

fn thick_floe(edit rng: Rng) -> F64 { between(edit rng, 165.0, 205.0) }

fn strong_floe(edit rng: Rng, progress: F64) -> F64 {
  if rng.chance(0.5 - 0.25 * progress) {
    thick_floe(edit rng)
  } else {
    between(edit rng, 105.0, 138.0)
  }
}

fn any_floe(edit rng: Rng, progress: F64) -> F64 {
  if rng.chance(0.62 - 0.15 * progress) { return strong_floe(edit rng, progress) }
  if rng.chance(0.7) { between(edit rng, 48.0, 75.0) } else { 0.0 }
}

fn place_leads(edit rng: Rng) -> List<Lead> {
  lead_columns.map(column => Lead {
    x: F64(column) * floe_length + between(edit rng, -3.0, 3.0),
    slant: between(edit rng, -0.25, 0.25),
    half_width: 4.5 + 0.35 * F64(column),
  })
}

// Smooth noise from -1 to 1, with bumps about `scale` cells apart. Each layer is unlike the others.
fn Plan.noise(self, at: Vector, scale: F64, layer: Int) -> F64 {
  spot = at / scale + @noise_origin + vec2(0.0, 97.0 * F64(layer))
  F64(shading.noise(spot.to_f32())) * 2.0 - 1.0
}

fn Plan.cell_at(self, straight: Vector) -> Cell {
  at = straight + vec2(@noise(straight, 9.0, 0), @noise(straight, 9.0, 1)) * 2.2
  if at.x < shore_x + 3.0 * @noise(at, 14.0, 2) { return :shore }
  if at.x > pack_x + 3.0 * @noise(at, 14.0, 2) { return :pack }

  from_edge = min(at.y, F64(grid.height - 1) - at.y)
  if from_edge < 5.0 + 3.5 * @noise(at, 24.0, 3) { return :sea }

  thickness = @thickness_at(at).to_int_clamped(0, 250)
  if thickness == 0 { :sea } else { ice.new_ice(thickness) }
}

fn Plan.thickness_at(self, at: Vector) -> F64 {
  young = 62.0 - 10.0 * progress(at.x) + 22.0 * @noise(at, 15.0, 4) + 3.0 * @noise(at, 3.0, 5)
  if @leads.any(lead => @is_in_lead(at, lead)) { return young }

  (floe, depth) = @floe_at(at)
  seam = 0.7 + 1.3 * progress(at.x) + 1.2 * @noise(at, 20.0, 6)
  if depth < seam { return young }
  floe.thickness * (1.0 + 0.13 * @noise(at, 8.0, 7))
}

fn Plan.is_in_lead(self, at: Vector, lead: Lead) -> Bool {
  middle = lead.x + lead.slant * (at.y - F64(start.y))
  (at.x - middle).abs() < lead.half_width * (1.0 + 0.4 * @noise(at, 18.0, 8))
}

// Returns the floe whose center is nearest, and about how far inside its edge this spot is.
fn Plan.floe_at(self, at: Vector) -> (Floe, F64) {
  var nearest = @floes[0], least = F64.infinity(), second = F64.infinity()
  for floe in @floes {
    distance = (floe.center - at).length()
    second = min(second, max(least, distance))
    if distance < least { (nearest, least) = (floe, distance) }
  }

  (nearest, (second - least) / 2.0)
}
