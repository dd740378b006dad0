import ./bear { Gait }
import ./ice { Sheet }
import ./pose { Pose }
import ./screens { Shade, look_of, true_look }

const origin = Point { x: 0, y: 0 }

test "ice has its grade's color until it cracks, and then it never does" (
  thickness: ice.Thickness,
) {
  whole = Ice { thickness, strength: full_strength(thickness) }
  expect cell_pixel(:ice(whole), origin, 0).paint == paint_of(grade.grade_of(thickness))
  expect cell_pixel(
    :ice(Ice { ..whole, strength: whole.strength - 1 }),
    origin,
    0,
  ).paint is :cracked_run | :cracked_slide | :cracked_sprawl | :cracked_swim
}

fn left_with(thickness: ice.Thickness, strength: Size) -> Cell { :ice(Ice { thickness, strength }) }

test "a crack's shade says what it still bears, and not what share is left" {
  (cell, shade) = each<(Cell, Shade)>(
    (left_with(200, 240_000), :lightest),
    (left_with(45, 12_150), :darkest),
    (left_with(200, 225_000), :lightest),
    (left_with(200, 224_999), :light),
    (left_with(200, 30_000), :light),
    (left_with(200, 29_999), :dark),
    (left_with(200, 15_000), :dark),
    (left_with(200, 14_999), :darkest),
  )

  expect look_of(cell_pixel(cell, origin, 0).color()) == :purple(shade)
  expect look_of(shown_in_256_colors([cell])[0]) == :purple(shade)
}

test "thicker ice is never darker" {
  thickness = each(1..250)
  expect brightness(ice.new_ice(thickness)) <= brightness(ice.new_ice(thickness + 1))
}

fn brightness(cell: Cell) -> Int {
  pixel = cell_pixel(cell, origin, 0)
  (red, green, blue) = pixel.paint.rgb
  (Int(red) + Int(green) + Int(blue)) * pixel.light
}

test "the bear is in view wherever it is" {
  at = Point { x: each(0, 160, 319), y: each(0, 32, 63) }
  var frame = Frame.new(each((30, 8), (80, 21), (170, 45), (400, 30)))
  draw(edit frame, :true_color, Crossing.new(Sheet.new(_ => :sea), at))
  spine = Pixel { paint: :fur, light: 108 }.color()
  expect frame.runs()
    .any(row => row.any(run => run.style.color == spine or run.style.background == spine))
}

fn cracked(thickness: ice.Thickness, percent: Int) -> Cell {
  :ice(Ice { thickness, strength: full_strength(thickness) * percent / 100 })
}

// From the safest to the least safe.
const samples: List<Cell> = [
  :pack,
  :shore,
  ice.new_ice(200),
  left_with(200, 240_000),
  ice.new_ice(120),
  ice.new_ice(70),
  left_with(120, 60_000),
  ice.new_ice(45),
  left_with(120, 20_000),
  ice.new_ice(20),
  left_with(45, 12_150),
  :sea,
  :gap,
]

test "every cell is drawn in its true color, and in its true place around the bear" {
  patchwork = Sheet.new(at => samples[at.scatter(samples.size)])
  crossing = Crossing.new(patchwork, Point { x: each(0, 160, 310), y: each(0, 31, 63) })
  var frame = Frame.new(each((30, 8), (80, 21), (170, 45), (340, 33)))
  draw(edit frame, :true_color, crossing)
  screens.check_scene(screens.pixels(frame.runs()), crossing)
}

test "a bear that's climbing out is drawn on every cell that it weighs on" {
  sheet =
    Sheet.new(at => if at.x < 164 { :sea } else if at.x < 300 { ice.new_ice(45) } else { :pack })
  var crossing = Crossing.new(sheet, Point { x: 159, y: 32 })
  for _ in 0..80 { crossing.tick() }
  expect crossing.bear.stance is :climbing
  var frame = Frame.new((80, 21))
  draw(edit frame, :true_color, crossing)
  screens.check_scene(screens.pixels(frame.runs()), crossing)
}

// The bear falls into a hole of its own size in this ice, and then has `ticks` to get out.
fn after_a_fall(cell: Cell, heading: Heading, ticks: Int) -> Crossing {
  center = Point { x: 160, y: 32 }
  hole = Pose.spread.underside(heading, center)
  sheet = Sheet.new(at => if at.x > 300 { :pack } else if hole.has(at) { :gap } else { cell })
  var crossing = Crossing.new(sheet, center)
  for _ in 0..4 { crossing.steer(heading) }
  for _ in 0..ticks { crossing.tick() }
  crossing
}

test "a swimmer has a rim of foam around its trunk, on any ice and from every heading" {
  (cell, stance) = each<(Cell, bear.Stance)>(
    (ice.new_ice(200), :swimming),
    (left_with(200, 60_000), :swimming),
    (ice.new_ice(45), :climbing),
    (:sea, :swimming),
  )

  var crossing = after_a_fall(cell, each(Heading.all), 31)
  while crossing.bear.stance != stance and crossing.bear.is_in_water() { crossing.tick() }
  expect crossing.bear.stance == stance
  var frame = Frame.new((80, 21))
  draw(edit frame, :true_color, crossing)
  screens.check_scene(screens.pixels(frame.runs()), crossing)
}

test "the rim is there from the fall until the bear is out, with few colors too" {
  var crossing = after_a_fall(ice.new_ice(200), each(Heading.east, Heading.north_west), 0)
  for _ in 0..150 {
    var frame = Frame.new((80, 21))
    draw(edit frame, :no_color, crossing)
    drops = frame.text().count("*")
    expect if crossing.bear.is_in_water() { drops >= 5 } else { drops == 0 }
    crossing.tick()
  }

  expect crossing.swims().size == 1 and not crossing.bear.is_in_water()
}

test "most of the view is ahead of the bear, and a splash hides only what's near it" {
  var crossing = Crossing.new(Sheet.new(_ => :sea), Point { x: 160, y: 32 })
  for _ in 0..each(1, 15, 30) { crossing.tick() }
  var frame = Frame.new((80, 21))
  draw(edit frame, :true_color, crossing)
  for y, row in screens.pixels(frame.runs()) {
    for x, color in row {
      if (x - 24).abs() > 10 or (y - 21).abs() > 10 { expect look_of(color) is :navy }
    }
  }
}

test "the bear's outline never makes the ice look stronger" {
  var frame = Frame.new((80, 21))
  cell = ice.new_ice(each(20, 45, 70, 120))
  draw(edit frame, :true_color, Crossing.new(Sheet.new(_ => cell), Point { x: 160, y: 32 }))
  :rgb(_, _, plain_blue) = cell_pixel(cell, origin, 0).color() else panic("ice has a color")
  for color in screens.pixels(frame.runs()).flat_map(row => row) {
    is_bear = look_of(color) is :brown
    expect is_bear or (color is :rgb(_, _, blue) and blue <= plain_blue)
  }
}

type Fate = unharmed | cracks | falls_in

// What comes of running off the shore onto this ice, and going on for 4 s in this gait.
fn fate_on(cell: Cell, gait: Gait) -> Fate {
  var sheet = Sheet.new(at => if at.x < 30 { :shore } else { cell })
  var bear = Bear.new(Point { x: if gait is :sprawl { 40 } else { 10 }, y: 32 })
  for _ in 0..110 {
    bear.switch_to(if bear.center().x < 24 { :run } else { gait }, sheet)
    bear.advance(sheet)
    sheet.press(bear.loads(sheet))
    if bear.is_in_water() { return :falls_in }
  }

  if sheet.cells.all(after => after is :shore or after == cell) { :unharmed } else { :cracks }
}

test "ice of each color bears what README.md says it does" {
  cell = ice.new_ice(each(1..=250))
  match look_of(cell_pixel(cell, origin, 0).color()) {
    :white => expect fate_on(cell, :run) is :unharmed
    :pale_blue => expect fate_on(cell, :run) is :cracks
    :blue => expect fate_on(cell, :slide) is :unharmed and fate_on(cell, :run) is not :unharmed
    :gray => expect fate_on(cell, :sprawl) is :unharmed and fate_on(cell, :slide) is not :unharmed
    :nearly_black => expect fate_on(cell, :sprawl) is :falls_in
    else => panic("that's no color of whole ice")
  }
}

test "cracked ice of each shade bears what README.md says it does" {
  cell = left_with(250, each(1, 14_999, 15_000, 29_999, 30_000, 224_999, 225_000, 624_999))
  :purple(shade) = look_of(cell_pixel(cell, origin, 0).color()) else panic("a crack is purple")
  unharmed_by = Gait.all.map(gait => fate_on(cell, gait) is :unharmed)
  expect unharmed_by == [shade is :lightest, shade is :lightest | :light, shade is not :darkest]
}

// Every thickness, cracks of every depth, and enough land and water to show all of their textures.
fn all_kinds_of_cell() -> List<Cell> {
  List.filled_by(250, index => ice.new_ice(index + 1))
    + List.filled_by(100, percent => cracked(200, percent))
    + List.filled_by(800, index => [Cell.shore, :pack, :sea, :gap][index % 4])
    + [cracked(120, 10)]  // A 256-color terminal once showed this deep crack as gray.
}

test "no shade or texture takes a cell out of its true color" {
  for x, cell in all_kinds_of_cell() {
    expect look_of(cell_pixel(cell, Point { x, y: 0 }, x).color()) == true_look(cell)
  }
}

// Returns the color that a 256-color terminal is told to give each of these cells.
fn shown_in_256_colors(cells: [Cell]) -> List<tui.Color> {
  var frame = Frame.new((cells.size, 1))
  picture.fill(edit frame, :ansi256, (x, _) => cell_pixel(cells[x], Point { x, y: 0 }, 0))
  var display = tui.Display.new(tui.Modes { palette: :ansi256 })
  var terminal = tui.Pane.new(cells.size, 1, 0)
  _ = terminal.push(display.draw(frame))
  screens.pixels(terminal.frame(0).runs())[0]
}

test "a 256-color terminal shows every cell in its true color" {
  cells = all_kinds_of_cell()
  var wrong = Set<(screens.Look, screens.Look)>()
  for x, color in shown_in_256_colors(cells) {
    if look_of(color) != true_look(cells[x]) { wrong.add((true_look(cells[x]), look_of(color))) }
  }

  expect wrong.keys() == []
}

test "a 256-color terminal shows no two kinds of ice, or ice and water, in the same color" {
  cells = all_kinds_of_cell().filter(cell => not cell.is_land())
  var meanings = Map<tui.Color, screens.Look>()
  shown = shown_in_256_colors(cells)
  for x, cell in cells {
    expect shown[x] is :numbered(_)
    expect meanings.get_or_insert(shown[x], true_look(cell)) == true_look(cell)
  }
}

test "each purple is easy to tell from the others, and from any other cell" {
  cells = all_kinds_of_cell()
  shown = each(
    List.filled_by(cells.size, x => cell_pixel(cells[x], Point { x, y: 0 }, 0).color()),
    shown_in_256_colors(cells),
  )

  looks = Map.of_pairs(List.filled_by(cells.size, x => (shown[x], true_look(cells[x]))))
  expect looks.values().count(look => look is :purple(_)) == 4
  for purple, look in looks {
    if look is not :purple(_) { continue }
    for other in looks.keys() {
      expect other == purple or screens.difference(purple, other) > 0.1
    }
  }
}

fn glyph_for(upper: Cell, lower: Cell) -> Text {
  var frame = Frame.new((1, 1))
  picture.fill(
    edit frame,
    :no_color,
    (_, y) => cell_pixel(if y == 0 { upper } else { lower }, origin, 0),
  )
  frame.text().trim()
}

test "with few colors, a character shows the less safe of its two cells" {
  glyphs = ["^", "#", "█", "&", "▓", "▒", "%", "░", "x", ".", ":", "~", ""]
  (upper, lower) = (each(0..13), each(0..13))
  expect glyph_for(samples[upper], samples[lower]) == glyphs[max(upper, lower)]
}

test "with few colors, a crack that bears a slide hides blue ice, but not gray" {
  expect glyph_for(left_with(200, 60_000), ice.new_ice(70)) == "%"
  expect glyph_for(left_with(200, 60_000), ice.new_ice(45)) == "░"
}
