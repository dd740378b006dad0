// The screen after a crossing: the time, the swims and the broken trail.
import colors { ColorSupport }
import extra/term_ui as ui
import extra/tui { Frame, Run, Style }
import ./app { App }
import ./crossing { Crossing, Outcome }
import ./grid { Point }
import ./hud
import ./picture { Paint, Pixel }
import ./pose { Pose }
import ./scene

table headline(outcome: Outcome) -> Run {
  :arrived  => Run { text: "Safe on the pack!", style: Style { color: :green, bold: true } }
  :too_late => Run { text: "The wind has opened the water.", style: Style { color: :red, bold: true } }
}

table trail_paint(pose: Pose) -> Paint {
  :upright  => :ran
  :belly    => :slid
  :spread   => :crept
  :afloat   => :swam
  :climbing => :swam
}

// A journey's finish has no record, since its best is that of all five legs.
pub fn show(app: App, palette: ColorSupport, shows_record: Bool) {
  top_line(app.crossing, if shows_record { record(app) } else { [] })
  maps(app.crossing, app.crossing.trail[app.viewed].at, palette)
  legend(palette)
}

fn top_line(crossing: Crossing, record_runs: [Run]) {
  outcome = crossing.outcome else panic("a finish comes after its crossing has ended")
  swims = crossing.swims().size.with_noun("swim", "swims")
  var runs: List<Run> = [
    Run { text: " " },
    headline(outcome),
    Run { text: "  {hud.seconds(crossing.time())}, {swims}" },
  ]

  runs.extend(record_runs)
  ui.styled_text(runs, wraps: false)
}

// Says whether this was practice, and gives any best time.
fn record(app: App) -> List<Run> {
  // There's no room in 80 columns for both "practice" and the longer words.
  (practice, best_words) = if app.is_practice {
    ("  practice", "best")
  } else {
    ("", "best on this ice")
  }

  best = if app.best is some(time) { "  ({best_words} {hud.seconds(time)})" } else { "" }
  [Run { text: practice, style: hud.strong }, Run { text: best, style: hud.muted }]
}

// The whole map, a pointer to `focus` on it, and a close-up around that.
fn maps(crossing: Crossing, focus: Point, palette: ColorSupport) {
  trail = trail_pixels(crossing)
  ui.with_size((columns, rows) => {
    // The whole map gets at most half of the room.
    scale = max(grid.width.ceil_div(max(columns, 1)), grid.height.ceil_div(max(rows, 1)))
    height = grid.height.ceil_div(2 * scale)
    ui.canvas(
      height: :fixed(height),
      (edit frame) => draw_overview(edit frame, palette, crossing, trail, scale),
    )
    ui.canvas(height: :fixed(1), (edit frame) => {
      frame.put(overview_margin(frame, scale) + focus.x / scale, 0, "▲", Style {})
    })

    ui.canvas((edit frame) => scene.draw_around(edit frame, palette, focus, at => {
      trail.get(at) else scene.cell_pixel(crossing.sheet.at(at), at, 0)
    }))
  })
}

fn legend(palette: ColorSupport) {
  hud.legend(palette, [
    ([:ran], "ran"),
    ([:slid], "slid"),
    ([:crept], "sprawled"),
    ([:swam], "swam"),
    ([:cracked_run, :cracked_slide, :cracked_sprawl, :cracked_swim], "cracked"),
    ([:gap], "broken"),
  ])
}

// The bear's path, colored by its gait, with a cross at each fall.
fn trail_pixels(crossing: Crossing) -> Map<Point, Pixel> {
  var pixels = Map<Point, Pixel>()
  for footprint in crossing.trail {
    pixels[footprint.at] = Pixel { paint: trail_paint(footprint.pose) }
  }

  for fall in crossing.swims() {
    for arm in -2..=2 {
      pixels[fall.plus(Point { x: arm, y: arm })] = Pixel { paint: :swam }
      pixels[fall.plus(Point { x: arm, y: -arm })] = Pixel { paint: :swam }
    }
  }

  pixels
}

fn overview_margin(frame: Frame, scale: Int) -> Int {
  (frame.columns - grid.width.ceil_div(scale)) / 2
}

// Shows the whole map, with one pixel for each square of `scale` by `scale` cells.
fn draw_overview(
  edit frame: Frame,
  palette: ColorSupport,
  crossing: Crossing,
  trail: Map<Point, Pixel>,
  scale: Int,
) {
  margin = overview_margin(frame, scale)
  picture.fill(edit frame, palette, (x, y) => {
    square = List.filled_by(scale * scale, index => Point {
      x: (x - margin) * scale + index % scale,
      y: y * scale + index / scale,
    })

    square_pixel(square, palette, crossing, trail)
  })
}

// The trail and the breaks are only a cell wide, so they come before whatever fills the square.
fn square_pixel(
  square: [Point],
  palette: ColorSupport,
  crossing: Crossing,
  trail: Map<Point, Pixel>,
) -> Pixel {
  on_trail = square.filter_map(at => trail.get(at))
  if on_trail.any(pixel => pixel.paint is :swam) { return Pixel { paint: :swam } }
  if on_trail.last() is some(pixel) { return pixel }

  middle = square[square.size / 2]
  ground = scene.cell_pixel(crossing.sheet.at(middle), middle, 0)
  is_broken = ground.paint is not :sea | :gap and square.any(at => crossing.sheet.at(at) is :gap)
  if not is_broken { return ground }

  // A glyph can't be darkened, so there the break takes the whole square.
  if picture.has_many_colors(palette) {
    Pixel { ..ground, light: 55 }
  } else {
    Pixel { paint: :gap }
  }
}
