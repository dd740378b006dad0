// Makes the ice for one crossing: old floes of all thicknesses, frozen together by young ice, and
// cut across by wide leads that have only just frozen over.
import random { Rng }
import shading
import vectors { vec2 }
import ./grid { Point }
import ./ice { Cell, Sheet }
import ./motion { Vector }

// The number by which a player can ask for the same ice again.
pub type Seed = u32

pub const start = Point { x: 8, y: 32 }

const shore_x = 14.0
const pack_x = 304.0
const floe_length = 27.0
const floe_breadth = 21.0
const lead_count = 4

// Thicknesses are in millimeters, and 0 is open water.
data Floe { center: Vector, thickness: F64 }

data Lead { x: F64, slant: F64, half_width: F64 }

// `noise_origin` picks this crossing's part of the endless noise.
data Plan { floes: List<Floe>, leads: List<Lead>, noise_origin: Vector }

pub fn generate(seed: Seed) -> Sheet {
  var rng = random.new(seed)
  plan = Plan {
    floes: scatter_floes(edit rng),
    leads: place_leads(edit rng),
    noise_origin: vec2(rng.float(), rng.float()) * 500.0,
  }

  Sheet.new(point => plan.cell_at(motion.position_of(point)))
}

fn between(edit rng: Rng, low: F64, high: F64) -> F64 { low + (high - low) * rng.float() }

// From 0 at the shore to 1 at the pack. The ice gets worse on the way out.
fn progress(x: F64) -> F64 { (x - shore_x) / (pack_x - shore_x) }

fn scatter_floes(edit rng: Rng) -> List<Floe> {
  var floes = List<Floe>()
  for column in 0..12 {
    for row in 0..3 {
      x = (F64(column) + between(edit rng, 0.15, 0.85)) * floe_length
      y = (F64(row) + between(edit rng, 0.15, 0.85)) * floe_breadth
      floes.push(Floe { center: vec2(x, y), thickness: floe_thickness(edit rng, progress(x)) })
    }
  }

  floes
}

fn floe_thickness(edit rng: Rng, progress: F64) -> F64 {
  luck = rng.float()
  if progress < 0.08 or luck < 0.42 - 0.2 * progress {
    between(edit rng, 165.0, 205.0)
  } else if luck < 0.8 - 0.1 * progress {
    between(edit rng, 105.0, 138.0)
  } else if luck < 0.93 {
    between(edit rng, 48.0, 75.0)
  } else {
    0.0
  }
}

fn place_leads(edit rng: Rng) -> List<Lead> {
  List.filled_by(lead_count, index => Lead {
    x: 68.0 + 66.0 * F64(index) + between(edit rng, -9.0, 9.0),
    slant: between(edit rng, -0.4, 0.4),
    half_width: 5.0 + 1.5 * F64(index),
  })
}

// Smooth noise from -1 to 1, with bumps about `scale` cells apart. Each layer is unlike the others.
fn Plan.noise(self, at: Vector, scale: F64, layer: Int) -> F64 {
  spot = at / scale + @noise_origin + vec2(0.0, 97.0 * F64(layer))
  F64(shading.noise(spot.to_f32())) * 2.0 - 1.0
}

fn Plan.cell_at(self, straight: Vector) -> Cell {
  at = straight + vec2(@noise(straight, 9.0, 0), @noise(straight, 9.0, 1)) * 2.2
  if at.x < shore_x + 3.0 * @noise(at, 14.0, 2) { return :shore }
  if at.x > pack_x + 3.0 * @noise(at, 14.0, 2) { return :pack }

  from_edge = min(at.y, F64(grid.height - 1) - at.y)
  if from_edge < 5.0 + 3.5 * @noise(at, 24.0, 3) { return :sea }

  thickness = @thickness_at(at).to_int_clamped(0, 250)
  if thickness == 0 { :sea } else { ice.new_ice(thickness) }
}

fn Plan.thickness_at(self, at: Vector) -> F64 {
  young = 62.0 - 10.0 * progress(at.x) + 22.0 * @noise(at, 15.0, 4) + 3.0 * @noise(at, 3.0, 5)
  if @leads.any(lead => @is_in_lead(at, lead)) { return young }

  (floe, depth) = @floe_at(at)
  seam = 0.7 + 1.3 * progress(at.x) + 1.2 * @noise(at, 20.0, 6)
  if depth < seam { return young }
  floe.thickness * (1.0 + 0.13 * @noise(at, 8.0, 7))
}

fn Plan.is_in_lead(self, at: Vector, lead: Lead) -> Bool {
  middle = lead.x + lead.slant * (at.y - F64(start.y))
  (at.x - middle).abs() < lead.half_width * (1.0 + 0.5 * @noise(at, 18.0, 8))
}

// Returns the floe whose center is nearest, and about how far inside its edge this spot is.
fn Plan.floe_at(self, at: Vector) -> (Floe, F64) {
  var nearest = @floes[0], least = F64.infinity(), second = F64.infinity()
  for floe in @floes {
    distance = (floe.center - at).length()
    second = min(second, max(least, distance))
    if distance < least { (nearest, least) = (floe, distance) }
  }

  (nearest, (second - least) / 2.0)
}
