// A grid of square pixels, which the terminal shows two to a character.
import extra/tui { Color, Frame, Style }

pub table Paint | rgb: (u8, u8, u8) {
  sea           | (4, 20, 72)
  gap           | (2, 16, 64)
  skim          | (44, 48, 56)
  frail         | (72, 90, 112)
  thin          | (84, 146, 176)
  firm          | (160, 204, 220)
  thick         | (226, 238, 246)
  shore         | (128, 112, 96)
  pack          | (244, 244, 255)
  crack         | (122, 96, 150)
  foam          | (190, 225, 255)
  wet           | (160, 160, 136)
  fur           | (250, 230, 176)
  paw           | (190, 150, 96)
  nose          | (0, 0, 0)
  ran           | (255, 140, 0)
  slid          | (30, 200, 90)
  crept         | (255, 225, 40)
  swam          | (255, 40, 80)
}

// `light` is a percentage of the paint's own brightness.
pub data Pixel { paint: Paint, light: Int = 100 }

pub fn Pixel.color(self) -> Color {
  (red, green, blue) = @paint.rgb
  :rgb(lit(red, @light), lit(green, @light), lit(blue, @light))
}

fn lit(channel: u8, light: Int) -> u8 { u8((Int(channel) * light / 100).clamp(0, 255)) }

pub fn Paint.color(self) -> Color { Pixel { paint: self }.color() }

// Fills the frame. `pixel_at` is given a column, and a row counted in half characters.
pub fn fill(edit frame: Frame, pixel_at: fn(Int, Int) -> Pixel) {
  for row in 0..frame.rows {
    for column in 0..frame.columns {
      upper = pixel_at(column, 2 * row)
      lower = pixel_at(column, 2 * row + 1)
      frame.put(column, row, "▀", Style { color: upper.color(), background: lower.color() })
    }
  }
}

test "a character shows the upper pixel in front, and the lower one behind" {
  var frame = Frame.new((1, 1))
  fill(edit frame, (_, y) => Pixel { paint: :shore, light: if y == 0 { 50 } else { 200 } })
  style = Style { color: :rgb(64, 56, 48), background: :rgb(255, 224, 192) }
  expect frame.runs() == [[tui.Run { text: "▀", style }]]
}
