// A grid of square pixels, which the terminal shows two to a character.
import colors { ColorSupport }
import extra/tui { Color, Frame, Run, Style }

// A terminal with few colors or none shows `glyph` in the `basic` color. Then there's one glyph for
// two pixels, and the paint that's lower in this table wins. So the ground goes from the safest to
// the least safe, and a character never promises more than either of its cells will bear. Cracked
// ice is named for the hardest gait that it still bears, and follows the whole ice that bears that.
//
// A 256-color terminal rounds a dull color to a gray, which is the color of frail ice. The purples
// are among its own colors, so it shows them as they are.
pub table Paint  | rgb: (u8, u8, u8) | glyph: Str | basic: Color {
  pack           | (244, 244, 255)   | "^"        | :white
  shore          | (150, 136, 100)   | "#"        | :green
  thick          | (226, 238, 246)   | "█"        | :white
  cracked_run    | (215, 175, 255)   | "&"        | :magenta
  firm           | (160, 204, 220)   | "▓"        | :white
  thin           | (84, 146, 176)    | "▒"        | :cyan
  cracked_slide  | (175, 95, 255)    | "%"        | :magenta
  frail          | (76, 89, 104)     | "░"        | :cyan
  cracked_sprawl | (135, 0, 215)     | "x"        | :magenta
  skim           | (44, 48, 56)      | "."        | :cyan
  cracked_swim   | (95, 0, 135)      | ":"        | :magenta
  sea            | (4, 20, 72)       | "~"        | :blue
  gap            | (2, 16, 64)       | " "        | :blue
  foam           | (190, 225, 255)   | "*"        | :white
  wet            | (160, 160, 136)   | "o"        | :yellow
  fur            | (250, 230, 176)   | "@"        | :yellow
  paw            | (190, 150, 96)    | "o"        | :yellow
  nose           | (0, 0, 0)         | "•"        | :yellow
  ran            | (255, 140, 0)     | "R"        | :yellow
  slid           | (30, 200, 90)     | "="        | :green
  crept          | (255, 225, 40)    | "+"        | :yellow
  swam           | (255, 40, 80)     | "W"        | :red
}

// `light` is a percentage of the paint's own brightness.
pub data Pixel { paint: Paint, light: Int = 100 }

pub fn Pixel.color(self) -> Color {
  (red, green, blue) = @paint.rgb
  :rgb(lit(red, @light), lit(green, @light), lit(blue, @light))
}

fn lit(channel: u8, light: Int) -> u8 { u8((Int(channel) * light / 100).clamp(0, 255)) }

pub fn Paint.color(self) -> Color { Pixel { paint: self }.color() }

pub fn has_many_colors(palette: ColorSupport) -> Bool { palette is :ansi256 | :true_color }

// A sample of the paint, for a legend.
pub fn Paint.swatch(self, palette: ColorSupport) -> Run {
  if has_many_colors(palette) {
    Run { text: "██", style: Style { color: @color() } }
  } else {
    Run { text: @glyph.repeat(2), style: Style { color: @basic } }
  }
}

// Fills the frame. `pixel_at` is given a column, and a row counted in half characters.
pub fn fill(edit frame: Frame, palette: ColorSupport, pixel_at: fn(Int, Int) -> Pixel) {
  for row in 0..frame.rows {
    for column in 0..frame.columns {
      upper = pixel_at(column, 2 * row)
      lower = pixel_at(column, 2 * row + 1)
      if has_many_colors(palette) {
        frame.put(column, row, "▀", Style { color: upper.color(), background: lower.color() })
      } else {
        paint = if Int(upper.paint) > Int(lower.paint) { upper.paint } else { lower.paint }
        frame.put(column, row, paint.glyph, Style { color: paint.basic })
      }
    }
  }
}

test "a character shows the upper pixel in front, and the lower one behind" {
  var frame = Frame.new((1, 1))
  fill(edit frame, :true_color, (_, y) => Pixel {
    paint: :shore,
    light: if y == 0 { 50 } else { 200 },
  })

  style = Style { color: :rgb(75, 68, 50), background: :rgb(255, 255, 200) }
  expect frame.runs() == [[Run { text: "▀", style }]]
}

test "with few colors, each grade has its own glyph and a crack isn't hidden" {
  var frame = Frame.new((9, 1))
  paints: [Paint; 9] = [
    :thick,
    :firm,
    :thin,
    :frail,
    :skim,
    :cracked_run,
    :cracked_slide,
    :cracked_sprawl,
    :cracked_swim,
  ]
  fill(edit frame, each(ColorSupport.ansi16, ColorSupport.no_color), (x, y) => Pixel {
    paint: if y == 0 { :thick } else { paints[x] },
  })

  expect frame.text().trim() == "█▓▒░.&%x:"
}
