import ./ice { Cell, Sheet }
import ./players

fn finish_frame(crossing: Crossing, size: (Int, Int)) -> Frame {
  outcome = crossing.outcome else panic("it hasn't finished")
  var session = ui.Session.new(size)
  session.render((edit provider) => with ui.View = edit provider {
    show(crossing, outcome, 0, none, :true_color)
  })
}

fn shows(rows: [List<Run>], paint: Paint) -> Bool {
  rows.any(
    row => row.any(run => run.style.color == paint.color() or run.style.background == paint.color())
  )
}

// Runs over `ground` toward a pack that's `distance` cells away, and returns the finish's top line.
fn top_line(ground: Cell, distance: Int) -> Text {
  sheet = Sheet.new(point => if point.x < distance { ground } else { :pack })
  var crossing = Crossing.new(sheet, Point { x: 0, y: 9 })
  crossing.switch_to(:run)
  while crossing.outcome is none { crossing.tick() }
  finish_frame(crossing, (80, 23)).text().lines()[0].trim()
}

expect top_line(:shore, 55) == "Safe on the pack!  5.30 s, 0 swims"
expect top_line(:sea, 300) == "The wind has opened the water.  70.00 s, 1 swim"

test "the whole map shows each gait that was used, and no other" {
  crossing = players.play(1, each(players.Style.only_runs, players.Style.careful(32)))
  map_rows = copy finish_frame(crossing, (80, 23)).runs()[1..9]
  for pose in [Pose.upright, Pose.belly, Pose.afloat] {
    expect shows(map_rows, trail_paint(pose))
      == crossing.trail.any(footprint => footprint.pose == pose)
  }
}

test "the finish can be drawn at any size" {
  crossing = players.play(1, :careful(32))
  for columns in [0, 1, 2, 33, 80, 81, 170, 400] {
    for rows in [0, 1, 2, 3, 9, 24, 90] {
      expect finish_frame(crossing, (columns, rows)).rows == rows
    }
  }
}
