// Reads a frame back as a player sees it. The colors are named as README.md names them, and nothing
// here comes from the paints or the grades, so a slip in those can't also be in what's expected.
import colors
import extra/tui { Color, Run }
import ./crossing { Crossing }
import ./grid { Point }
import ./ice { Cell }
import ./pose { BodyCell }

pub type Shade = lightest | light | dark | darkest

pub type Look =
  | white
  | pale_blue
  | blue
  | gray
  | nearly_black
  | purple(Shade)
  | navy
  | brown
  | black
  | orange
  | green
  | yellow
  | red
  | other

pub fn look_of(color: Color) -> Look {
  if color is :numbered(number) { return look_of_number(Int(number)) }
  :rgb(r, g, b) = color else return :other
  (red, green, blue) = (Int(r), Int(g), Int(b))
  if red + green + blue == 0 { return :black }
  if min(red, min(green, blue)) > 205 { return :white }
  if green > max(red, blue) + 80 { return :green }
  if red > blue + 150 {
    return if green < 90 { :red } else if green < 190 { :orange } else { :yellow }
  }

  if red >= green > blue { return :brown }
  if blue > red > green { return :purple(shade_of(red + green + blue)) }
  if not (blue > green > red) { return :other }
  if blue > 3 * green { return :navy }
  if blue - red > 50 {
    return if red > 140 { :pale_blue } else { :blue }
  }

  if blue > 150 { :other } else if blue > 80 { :gray } else { :nearly_black }
}

table shade_of(red_green_and_blue: Int) -> Shade {
  0..300   => :darkest
  300..450 => :dark
  450..600 => :light
  else     => :lightest
}

// A 256-color terminal has 16 colors of its user's own, then 6 levels each of red, green and blue,
// and then 24 grays.
fn channels_of_number(number: Int) -> (Int, Int, Int) {
  require 16 <= number < 256

  gray = 8 + 10 * (number - 232)
  if number >= 232 { return (gray, gray, gray) }
  levels = [0, 95, 135, 175, 215, 255]
  mix = number - 16
  (levels[mix / 36], levels[mix / 6 % 6], levels[mix % 6])
}

fn look_of_number(number: Int) -> Look {
  if number < 16 { return :other }
  (red, green, blue) = channels_of_number(number)
  if red == green and green == blue { return look_of_gray(red) }
  if red >= green > blue { return :brown }
  if blue > red > green { return :purple(shade_of(red + green + blue)) }
  if red + green == 0 { return :navy }
  if not (blue >= green > red) { return :other }
  if green > 205 { :pale_blue } else { :blue }
}

table look_of_gray(level: Int) -> Look {
  1..=60    => :nearly_black
  70..=150  => :gray
  206..=255 => :white
  else      => :other
}

fn oklab_of(color: Color) -> (F64, F64, F64) {
  if color is :rgb(red, green, blue) { return colors.rgb(red, green, blue).to_oklab() }
  :numbered(number) = color else panic("it's one of the user's own colors")
  (red, green, blue) = channels_of_number(Int(number))
  colors.rgb(u8(red), u8(green), u8(blue)).to_oklab()
}

// How different two colors look. Black is 1 from white, and the eye can just see about 0.02.
pub fn difference(a: Color, b: Color) -> F64 {
  (first, second) = (oklab_of(a), oklab_of(b))
  (
    (first.0 - second.0).powi(2) + (first.1 - second.1).powi(2) + (first.2 - second.2).powi(2)
  ).sqrt()
}

pub fn true_look(cell: Cell) -> Look {
  match cell {
    :shore => :brown
    :pack => :white
    :gap | :sea => :navy
    :ice(ice) if ice.strength < 10 * ice.thickness * ice.thickness => match ice.strength {
      0..15_000 => :purple(:darkest)
      15_000..30_000 => :purple(:dark)
      30_000..225_000 => :purple(:light)
      else => :purple(:lightest)
    }
    :ice(ice) => match ice.strength {
      0..15_000 => :nearly_black
      15_000..30_000 => :gray
      30_000..81_000 => :blue
      81_000..225_000 => :pale_blue
      else => :white
    }
  }
}

// Returns two rows of pixels for each row of characters. Text has no color there.
pub fn pixels(rows: [List<Run>]) -> List<List<Color>> {
  var all = List<List<Color>>()
  for row in rows {
    var upper = List<Color>(), lower = List<Color>()
    for run in row {
      for letter in run.text.chars {
        upper.push(if letter == '▀' { run.style.color } else { :usual })
        lower.push(if letter == '▀' { run.style.background } else { :usual })
      }
    }

    all.extend([upper, lower])
  }

  all
}

// Returns the color of each swatch in a legend, and the words after it and any that it's joined to.
pub fn legend_entries(runs: [Run]) -> List<(Look, Text)> {
  var entries = List<(Look, Text)>()
  for at, run in runs {
    if run.text == "██" {
      words =
        runs[at..].first_where(next => next.text.starts_with(" ")) else panic("it has no words")
      entries.push((look_of(run.style.color), words.text.trim()))
    }
  }

  entries
}

// Returns the pixels that have this color, row by row.
fn find_all(picture: [List<Color>], color: Color) -> List<Point> {
  var found = List<Point>()
  for y, row in picture {
    for x, pixel in row {
      if pixel == color { found.push(Point { x, y }) }
    }
  }

  found
}

const foam: Color = :rgb(190, 225, 255)

fn is_beside(at: Point, cells: Set<Point>) -> Bool {
  [(1, 0), (-1, 0), (0, 1), (0, -1)].any(((x, y)) => cells.has(at.plus(Point { x, y })))
}

// A swimmer's trunk is all of it but its limbs, and its head, which is within 3 cells of its nose.
fn wet_trunk(drawing: [BodyCell], nose: BodyCell) -> List<BodyCell> {
  if not drawing.any(cell => cell.part is :submerged) { return [] }
  drawing.filter(cell => {
    from_nose = max((cell.at.x - nose.at.x).abs(), (cell.at.y - nose.at.y).abs())
    cell.part is :submerged or (cell.part is :fur and from_nose > 3)
  })
}

// Finds the bear by its black nose, and checks each pixel against the cell that's so far from that.
pub fn check_scene(picture: [List<Color>], crossing: Crossing) {
  bear = crossing.bear
  drawing = bear.pose().body(bear.heading)
  var body = Set.of(drawing.map(cell => bear.center().plus(cell.at)) + bear.touched(crossing.sheet))
  if bear.stance is :running(stride) { body.extend(stride.paws) }
  nose = drawing.first_where(cell => cell.part is :nose) else panic("the bear has a nose")
  trunk = Set.of(wet_trunk(drawing, nose).map(cell => bear.center().plus(cell.at)))
  nose_pixels = find_all(picture, :rgb(0, 0, 0))
  zoom = nose_pixels.size.isqrt()
  expect zoom >= 1

  for y, row in picture {
    for x, color in row {
      at = bear.center().plus(nose.at).plus(Point {
        x: (x - nose_pixels[0].x).floor_div(zoom),
        y: (y - nose_pixels[0].y).floor_div(zoom),
      })

      look = true_look(crossing.sheet.at(at))
      if body.has(at) {
        expect look_of(color) is :brown | :black
      } else if is_beside(at, trunk) {
        expect color == foam or color is :usual
      } else if (not is_beside(at, body) or look is :purple(_)) and color is not :usual {
        expect look_of(color) == look
      }
    }
  }
}

// Checks that no text hides a bear that faces east, or the 40 cells past its nose, for 8 to each
// side.
pub fn check_way_is_clear(picture: [List<Color>]) {
  [nose] = find_all(picture, :rgb(0, 0, 0)) else panic("the bear is hidden")
  for row in picture[nose.y - 8..=nose.y + 8] {
    expect row[nose.x - 10..=nose.x + 40].all(color => color is not :usual)
  }
}
