import ./app
import ./bear { Gait }
import ./ice { Cell, Sheet }
import ./players
import ./screens { Look, look_of, true_look }

fn finish_frame(
  crossing: Crossing,
  size: (Int, Int),
  viewed: Size = 0,
  best: Duration? = none,
  palette: ColorSupport = :true_color,
  is_practice: Bool = false,
) -> Frame {
  finished = app.at_the_finish(crossing, viewed, best, is_practice)
  var session = ui.Session.new(size)
  session.render((edit provider) => with ui.View = edit provider {
    show(finished, palette, shows_record: true)
  })
}

fn shows(rows: [List<Run>], paint: Paint) -> Bool {
  rows.any(
    row => row.any(run => run.style.color == paint.color() or run.style.background == paint.color())
  )
}

// Runs over `ground` toward a pack that's `distance` cells away, and returns the finish's top line.
fn top_line_of_a_run(ground: Cell, distance: Int) -> Text {
  sheet = Sheet.new(point => if point.x < distance { ground } else { :pack })
  var crossing = Crossing.new(sheet, Point { x: 0, y: 9 })
  crossing.switch_to(:run)
  while crossing.outcome is none { crossing.tick() }
  finish_frame(crossing, (80, 23)).text().lines()[0].trim()
}

expect top_line_of_a_run(:shore, 55) == "Safe on the pack!  5.30 s, 0 swims"
expect top_line_of_a_run(:sea, 300) == "The wind has opened the water.  70.00 s, 1 swim"

test "the whole map shows each gait that was used, and no other" {
  crossing = players.play(1, each(players.Style.only_runs, players.Style.careful(32)))
  map_rows = copy finish_frame(crossing, (80, 23)).runs()[1..9]
  for pose in [Pose.upright, Pose.belly, Pose.afloat] {
    expect shows(map_rows, trail_paint(pose))
      == crossing.trail.any(footprint => footprint.pose == pose)
  }
}

test "the finish can be drawn at any size" {
  crossing = players.play(1, :careful(32))
  for columns in [0, 1, 2, 33, 80, 81, 170, 400] {
    for rows in [0, 1, 2, 3, 9, 24, 90] {
      expect finish_frame(crossing, (columns, rows)).rows == rows
    }
  }
}

// Runs east along row 30, to a pack at x = 200. `gait_at` may choose another gait for a column.
fn cross(ground: fn(Point) -> Cell, gait_at: fn(Int) -> Gait) -> Crossing {
  sheet = Sheet.new(at => if at.x < 200 { ground(at) } else { :pack })
  var crossing = Crossing.new(sheet, Point { x: 0, y: 30 })
  while crossing.outcome is none {
    crossing.switch_to(gait_at(crossing.bear.center().x))
    crossing.tick()
  }

  crossing
}

test "the finish counts every swim, and gives the time and the best time exactly" {
  (leads, swims) = each((2, "2 swims"), (3, "3 swims"), (5, "5 swims"))
  crossing =
    cross(at => if at.x < 30 * leads and at.x % 30 >= 20 { :sea } else { :shore }, _ => :run)
  time = (F64(crossing.trail.size) * 0.05).to_fixed(2)
  expect finish_frame(crossing, (80, 23), best: 9050ms).text().lines()[0]
    == " Safe on the pack!  {time} s, {swims}  (best on this ice 9.05 s)"
}

test "the longest top line fits in 80 columns, in practice too" {
  sheet = Sheet.new(at => if at.x % 19 >= 10 { :sea } else { :shore })  // There's no pack.
  var crossing = Crossing.new(sheet, Point { x: 0, y: 30 })
  while crossing.outcome is none {
    crossing.switch_to(:run)
    crossing.tick()
  }

  (is_practice, ending) =
    each((false, "(best on this ice 69.95 s)"), (true, "practice  (best 69.95 s)"))
  screen = finish_frame(crossing, (80, 23), best: 69950ms, is_practice: is_practice).text()
  expect screen.lines()[0] == " The wind has opened the water.  70.00 s, 9 swims  {ending}"
  expect screen.lines()[0].size < 80  // A tenth swim would take one more.
}

test "the trail has the color that the legend gives to what the bear did there" {
  crossing = cross(
    at => if 120 <= at.x < 140 { :sea } else { :shore },
    x => match x {
      40..60 => :slide
      60..80 => :sprawl
      else => :run
    },
  )

  (x, look, word) = each(
    (20, Look.orange, "ran"),
    (50, Look.green, "slid"),
    (70, Look.yellow, "sprawled"),
    (130, Look.red, "swam"),
  )

  rows = finish_frame(crossing, (80, 23)).runs()
  expect look_of(screens.pixels(rows[1..9])[30 / 4][x / 4]) == look
  expect screens.legend_entries(rows[22]).has((look, word))
  expect screens.legend_entries(rows[22])[4..] == [
    (:purple(:lightest), "cracked"),
    (:purple(:light), "cracked"),
    (:purple(:dark), "cracked"),
    (:purple(:darkest), "cracked"),
    (:navy, "broken"),
  ]
}

table look_of_pose(pose: Pose) -> Look {
  :upright  => :orange
  :belly    => :green
  :spread   => :yellow
  :afloat   => :red
  :climbing => :red
}

// The last gait in each cell of the path, under a red cross for each fall.
fn trail_looks(crossing: Crossing) -> Map<Point, Look> {
  var looks = Map.of(crossing.trail, footprint => (footprint.at, look_of_pose(footprint.pose)))
  for tick, footprint in crossing.trail {
    was_dry = tick == 0 or look_of_pose(crossing.trail[tick - 1].pose) is not :red
    if was_dry and look_of_pose(footprint.pose) is :red {
      for step in block(Point { x: -2, y: -2 }, 5) {
        if step.x.abs() == step.y.abs() { looks[footprint.at.plus(step)] = :red }
      }
    }
  }

  looks
}

fn block(corner: Point, side: Int) -> List<Point> {
  List.filled_by(side * side, n => Point { x: corner.x + n / side, y: corner.y + n % side })
}

test "the close-up shows the true trail over the true ice, wherever the player looks" {
  crossing = players.play(1, each(players.Style.only_runs, players.Style.careful(32)))
  trail = trail_looks(crossing)
  for viewed in 0..crossing.trail.size by 97 {
    focus = crossing.trail[viewed].at
    frame = finish_frame(crossing, (80, 23), viewed)
    expect frame.text().lines()[9] == " ".repeat(focus.x / 4) + "▲"

    corner = Point { x: (focus.x - 40).clamp(0, 240), y: (focus.y - 12).clamp(0, 40) }
    for y, row in screens.pixels(frame.runs()[10..22]) {
      for x, color in row {
        at = corner.plus(Point { x, y })
        expect look_of(color) == (trail.get(at) else true_look(crossing.sheet.at(at)))
      }
    }
  }
}

test "the close-up shows what cracked ice still bears" {
  (strength, shade) = each<(Size, screens.Shade)>(
    (240_000, :lightest),
    (60_000, :light),
    (20_000, :dark),
    (12_150, :darkest),
  )

  cracked: Cell = :ice(ice.Ice { thickness: 200, strength })
  crossing = cross(at => if at.y < 24 { cracked } else { :shore }, _ => :run)
  close_up = screens.pixels(finish_frame(crossing, (80, 23)).runs()[10..22])
  expect close_up[0].all(color => look_of(color) == :purple(shade))
}

test "each pixel of the whole map shows a swim, or else the path, or else the ice that's there" {
  crossing = players.play(1, each(players.Style.only_runs, players.Style.careful(32)))
  trail = trail_looks(crossing)
  (size, scale, margin) = each(((80, 23), 4, 0), ((170, 45), 2, 5), ((320, 70), 1, 0))
  whole_map = screens.pixels(finish_frame(crossing, size).runs()[1..1 + 32 / scale])
  for y, row in whole_map {
    for x, color in row {
      square = block(Point { x: (x - margin) * scale, y: y * scale }, scale)
      on_trail = square.filter_map(at => trail.get(at))
      if on_trail.has(:red) {
        expect look_of(color) is :red
      } else if not on_trail.is_empty() {
        expect on_trail.has(look_of(color))
      } else if not square.any(at => crossing.sheet.at(at) is :gap) {
        expect square.any(at => true_look(crossing.sheet.at(at)) == look_of(color))
      }
    }
  }
}

// Thick ice, with one broken cell in the square that the whole map shows at pixel (10, 2).
fn cross_beside_a_break(step: Point) -> Crossing {
  broken = Point { x: 40, y: 8 }.plus(step)
  cross(
    at => if at == broken { :gap } else if at.y < 24 { ice.new_ice(250) } else { :shore },
    _ => :run,
  )
}

test "the whole map shows a break of one cell, wherever it is in its square" {
  step = Point { x: each(0..4), y: each(0..4) }
  crossing = cross_beside_a_break(step)

  // A square is drawn as one of its cells, and darkened if the break is in another.
  shown: Look = if step == (Point { x: 0, y: 2 }) { :navy } else { :gray }
  whole_map = screens.pixels(finish_frame(crossing, (80, 23)).runs()[1..9])
  expect whole_map[2][9..12].map(color => look_of(color)) == [:white, shown, :white]

  glyphs = finish_frame(crossing, (80, 23), palette: :no_color).text().lines()[2]
  expect glyphs.char_list()[9..12] == ['█', ' ', '█']
}
