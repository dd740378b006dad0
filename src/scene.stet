// Paints the ice and the bear, as seen from above.
import colors { ColorSupport }
import extra/tui { Frame }
import ./bear { Bear }
import ./crossing { Crossing }
import ./grade { Grade }
import ./grid { Point }
import ./heading { Heading }
import ./ice { Cell, Ice, full_strength }
import ./motion
import ./picture { Paint, Pixel }
import ./pose { Part }
import ./weight { bear_weight, run_load, slide_load, sprawl_load }

pub table paint_of(grade: Grade) -> Paint {
  :thick => :thick
  :firm  => :firm
  :thin  => :thin
  :frail => :frail
  :skim  => :skim
}

fn cracked_paint(strength: Size) -> Paint {
  if strength >= run_load { return :cracked_run }
  if strength >= slide_load { return :cracked_slide }
  if strength >= sprawl_load { :cracked_sprawl } else { :cracked_swim }
}

// Within its grade, thicker ice is a little lighter.
fn ice_pixel(ice: Ice) -> Pixel {
  if ice.is_cracked() { return Pixel { paint: cracked_paint(ice.strength) } }

  ice_grade = grade.grade_of(ice.thickness)
  steps_above = (ice.thickness - ice_grade.thinnest) * 8 / max(ice_grade.thinnest, 39)
  Pixel { paint: paint_of(ice_grade), light: 96 + 3 * min(steps_above, 3) }
}

// A fixed number from 0 to 99 for each cell, to give it a texture.
fn grain(x: Int, y: Int) -> Int { Point { x, y }.scatter(100) }

pub fn cell_pixel(cell: Cell, at: Point, ticks: Int) -> Pixel {
  // Water is painted as water and land as land, and nothing else is.
  claim (result.paint is :gap | :sea) == not cell.is_solid()
  claim (result.paint is :shore | :pack) == cell.is_land()

  // Ice is painted as cracked or as whole, and for the hardest gait that it bears unharmed.
  claim (result.paint is :cracked_run | :cracked_slide | :cracked_sprawl | :cracked_swim)
    == (cell is :ice(ice) and ice.strength < full_strength(ice.thickness))
  claim if cell is :ice(ice) and ice.strength < full_strength(ice.thickness) {
    (result.paint is :cracked_run) == cell.can_bear(225_000)
      and (result.paint is :cracked_run | :cracked_slide) == cell.can_bear(30_000)
      and (result.paint is :cracked_swim) == not cell.can_bear(15_000)
  }

  claim if cell is :ice(ice) and ice.strength == full_strength(ice.thickness) {
    (result.paint is :thick) == cell.can_bear(bear_weight / 2)
      and (result.paint is :thick | :firm | :thin) == cell.can_bear(bear_weight / 15)
      and (result.paint is :thick | :firm | :thin | :frail) == cell.can_bear(bear_weight / 30)
      and (result.paint is :skim) == not cell.can_bear(bear_weight / 30)
  }

  match cell {
    :ice(ice) => ice_pixel(ice)
    :gap => Pixel { paint: :gap }
    :shore => Pixel { paint: :shore, light: 85 + grain(at.x / 2, at.y) / 25 * 10 }
    :pack => Pixel {
      paint: :pack,
      light: if grain((at.x + at.y) / 3, at.y) < 18 { 86 } else { 100 },
    }

    // Waves travel downwind.
    :sea => {
      is_wave = grain(at.x.floor_div(3), at.y - ticks / 5) < 4
      Pixel { paint: :sea, light: if is_wave { 165 } else { 100 } }
    }
  }
}

table part_paint(part: Part) -> Paint {
  :contact or :fur => :fur
  :submerged       => :wet
  :ear             => :paw
  :nose            => :nose
}

fn bear_pixels(bear: Bear, ticks: Int) -> Map<Point, Pixel> {
  var pixels = Map<Point, Pixel>()
  if bear.stance is :floundering(age) { add_splash(edit pixels, bear.center(), age) }
  add_rim(edit pixels, bear)
  if bear.stance is :running(stride) {
    for paw in stride.paws { pixels[paw] = Pixel { paint: :paw } }
  }

  for cell in bear.pose().body(bear.heading) {
    // The spine catches the light, and a swimmer's back ripples.
    ripple = if cell.part is :submerged {
      (cell.at.x + cell.at.y + ticks / 4).floor_mod(2) * 25
    } else {
      0
    }

    from_spine = (cell.at.x * bear.heading.step.y - cell.at.y * bear.heading.step.x).abs()
    light = 108 - 7 * min(from_spine, 3) - ripple
    pixels[bear.center().plus(cell.at)] = Pixel { paint: part_paint(cell.part), light }
  }

  pixels
}

// A ring of spray, which widens and thins out.
fn add_splash(edit pixels: Map<Point, Pixel>, center: Point, age: Int) {
  for drop in age..40 {
    reach = motion.direction(F64(drop) * 2.4) * (3.5 + F64(age) * 0.2)
    at = motion.nearest_cell(motion.position_of(center) + reach)
    pixels[at] = Pixel { paint: :foam }
  }
}

// A swimmer doesn't break ice that bears it, so without this foam it would seem to lie on top.
fn add_rim(edit pixels: Map<Point, Pixel>, bear: Bear) {
  for at in bear.pose().wet_trunk(bear.heading) {
    for side in [Heading.north, :west, :east, :south] {
      pixels[bear.center().plus(at).plus(side.step)] = Pixel { paint: :foam }
    }
  }
}

// Shows a part of the map, with `focus` in the middle unless the map ends too soon for that. A
// large frame shows it enlarged.
pub fn draw_around(
  edit frame: Frame,
  palette: ColorSupport,
  focus: Point,
  pixel_at: fn(Point) -> Pixel,
) {
  zoom = max(1, min(frame.columns / 80, frame.rows / 20))
  left = window_start(focus.x, frame.columns / zoom, grid.width)
  top = window_start(focus.y, frame.rows * 2 / zoom, grid.height)
  picture.fill(edit frame, palette, (x, y) => pixel_at(Point {
    x: left + x / zoom,
    y: top + y / zoom,
  }))
}

fn window_start(focus: Int, window: Int, whole: Int) -> Int {
  if window >= whole { (whole - window) / 2 } else { (focus - window / 2).clamp(0, whole - window) }
}

// Follows the bear, and leaves most of the frame for the ice ahead of it.
pub fn draw(edit frame: Frame, palette: ColorSupport, crossing: Crossing) {
  ticks = crossing.trail.size
  sprite = bear_pixels(crossing.bear, ticks)
  shadow = shadow_of(crossing.bear)
  focus = crossing.bear.center().plus(Point { x: min(frame.columns / 5, 16), y: 0 })
  draw_around(edit frame, palette, focus, at => sprite.get(at) else {
    cell = crossing.sheet.at(at)
    ground = cell_pixel(cell, at, ticks)

    // A darker purple would say that the crack bears less than it does.
    is_cracked = cell is :ice(ice) and ice.is_cracked()
    if is_cracked {
      ground
    } else {
      Pixel { ..ground, light: ground.light - (shadow.get(at) else 0) }
    }
  })
}

// How much to darken each cell around the bear, which would be hard to see on white ice otherwise.
fn shadow_of(bear: Bear) -> Map<Point, Int> {
  var shadow = Map<Point, Int>()
  for (side, depth) in [
    (Heading.north, 20),
    (Heading.west, 20),
    (Heading.east, 20),
    (Heading.south, 36),
  ] {
    for cell in bear.pose().body(bear.heading) {
      shadow[bear.center().plus(cell.at).plus(side.step)] = depth
    }
  }

  shadow
}
