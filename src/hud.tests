import ./bear { Gait }
import ./grid { Point }
import ./ice { Cell, Sheet }

fn status(crossing: Crossing) -> Text {
  var session = ui.Session.new((80, 1))
  frame = session.render((edit provider) => with ui.View = edit provider { status_line(crossing) })
  frame.text().trim()
}

fn set_out(ground: fn(Point) -> Cell) -> Crossing {
  Crossing.new(Sheet.new(ground), Point { x: 0, y: 9 })
}

fn Crossing.run_for(edit self, ticks: Int) {
  for _ in 0..ticks {
    @switch_to(:run)
    @tick()
  }
}

test "the status line follows the bear through two swims" {
  var crossing = set_out(at => if at.x < 100 and at.x % 50 >= 30 { :sea } else { :shore })
  var stages = List<Text>()
  for _ in 0..700 {
    crossing.run_for(1)
    line = status(crossing)
    stages.push("{line.cut(' ').0} {line.cut_last(' ').1 else panic("it has several words")}")
  }

  stages.dedup()
  expect stages.join(", ")
    == "RUN 0, SPLASH 1, SWIM 1, SPRAWL 1, RUN 1, SPLASH 2, SWIM 2, SPRAWL 2, RUN 2"
}

test "a runner whose paws have both gone through isn't said to be on its belly" {
  var crossing = set_out(at => if at.x < 319 { ice.new_ice(20) } else { :pack })
  crossing.run_for(1)
  expect status(crossing).starts_with("RUN    ······ no footing  pack")
}

fn solid_cells_under_bear(crossing: Crossing) -> Int {
  bear = crossing.bear
  under: List<Point> = if bear.stance is :running(stride) {
    [stride.paws[0], stride.paws[1]]
  } else {
    bear.pose().underside(bear.heading, bear.center())
  }

  under.count(at => crossing.sheet.at(at).is_solid())
}

test "out of the water, the load that's shown is on the solid cells under the bear" {
  (thickness, gait) = (each(1, 20, 45, 60, 80, 120), each(Gait.all))
  var crossing = set_out(at => if at.x < 20 { :shore } else { ice.new_ice(thickness) })
  for _ in 0..120 {
    crossing.switch_to(if crossing.bear.center().x < 19 { :run } else { gait })
    crossing.tick()
    if crossing.bear.is_in_water() { continue }
    cells = solid_cells_under_bear(crossing)
    load = if cells == 0 { "no footing" } else { "{450 / cells} kg x {cells}" }
    expect status(crossing).contains(" {load} ")
  }
}

test "the gauges show how far the bear has come, and how far the wind has risen" {
  var crossing = set_out(_ => :shore)
  (ticks, gauges) = each(
    (0, "pack ··········  wind ·········· 70 s left"),
    (280, "pack █████·····  wind ██········ 56 s left"),
    (1399, "pack ██████████  wind ██████████  1 s left"),
  )

  crossing.run_for(ticks)
  expect status(crossing).contains(gauges)
}

test "the gale is announced as it begins, and not before" {
  var crossing = set_out(_ => :shore)
  crossing.run_for(1279)
  expect warning(crossing) is none
  crossing.run_for(1)
  expect warning(crossing) == "Gale! The water is opening at the pack"
}

test "a bear that's adrift is told so" {
  var crossing = set_out(_ => ice.new_ice(250))
  crossing.run_for(1)
  expect warning(crossing) == "Adrift! Get off this plate"
}

test "every time is shown exactly" {
  for ticks in 0..=wind.deadline {
    expect seconds(tick_length * ticks) == "{(F64(ticks) * 0.05).to_fixed(2)} s"
  }
}
