import ./players
import ./terrain

fn Journey.crossing(self) -> Crossing { (@app else panic("it's at the summary")).crossing }

fn Journey.do(edit self, actions: [Action], ticks: Int = 0) {
  for action in actions { _ = @act(action) }
  for _ in 0..ticks { _ = @tick() }
}

// Sprawls for 2 s, and gives up.
pub fn give_up(edit journey: Journey) {
  journey.do([:switch_to(:sprawl)], 40)
  journey.do([:pause, :retry])
}

// Plays the try to its finish as a careful player does.
pub fn win(edit journey: Journey) {
  _ = players.win(edit journey)
  expect journey.phase() == :finished
}

// Runs straight ahead until the water opens.
pub fn miss_the_deadline(edit journey: Journey) {
  journey.do([:switch_to(:run)], 1400)
  expect journey.crossing().outcome == :too_late
}

// What comes after these tries.
pub fn after(take logbook: Logbook) -> Journey { going_on_from(logbook) }

test "a journey begins on leg 1, with three lives and no time" {
  journey = Journey.new(7)
  expect journey.leg() == 1 and journey.logbook.lives() == 3 and journey.total().time() == 0s
  expect journey.phase() == :ready and journey.crossing().sheet == terrain.generate(7, 105)
}

test "leg 2 is the next seed's ice, and the same keys give the same crossing" {
  var journey = Journey.new(7), alone = App.new(8)
  win(edit journey)
  expect journey.leg() == 1 and journey.act(:go_on) and journey.leg() == 2
  expect journey.crossing() == alone.crossing
  for action in [Action.run_or_slide, :steer(:north), :run_or_slide, :steer(:east), :run_or_slide] {
    journey.do([action], 60)
    alone.act(action)
    for _ in 0..60 { alone.tick() }
    expect journey.crossing() == alone.crossing
  }
}

test "r and n do nothing before a try or in play, and nor does Enter" {
  var journey = Journey.new(7)
  if each(false, true) { journey.do([:switch_to(:sprawl)], 10) }
  before = copy journey
  expect not journey.act(each<Action>(:retry, :next_ice, :go_on)) and journey == before
}

test "n and Enter do nothing in a pause" {
  var journey = Journey.new(7)
  journey.do([:switch_to(:sprawl), :pause])
  before = copy journey
  expect not journey.act(each<Action>(:next_ice, :go_on)) and journey == before
}

test "m and b do nothing in a journey, so no time, swim or life comes back" {
  var marked = Journey.new(7), plain = Journey.new(7)
  for (action, ticks) in [
    (Action.switch_to(:run), 80),
    (:pause, 0),
    (:pause, 80),
    (:steer(:east), 1400),
    (:go_on, 0),
  ] {
    marked.do([action], ticks)
    plain.do([action], ticks)
    expect not marked.act(:go_back) and not marked.act(:mark) and marked == plain
  }

  expect marked.logbook.lives() == 2
    and marked.total() == (Tally { tries: 1, ticks: 1400, swims: 1 })
}

test "giving up costs a life and its time, and the last life ends the journey" {
  var journey = Journey.new(7)
  give_up(edit journey)
  expect journey.phase() == :ready and journey.crossing() == Journey.new(7).crossing()
  journey.do([:retry])
  expect journey.leg() == 1 and journey.logbook.lives() == 2 and journey.total().time() == 2s

  give_up(edit journey)
  give_up(edit journey)
  expect journey.app is none and journey.logbook.fate() == :lost and journey.logbook.best is none
  expect journey.total() == (Tally { tries: 3, ticks: 120, swims: 0 })
  expect journey.logbook.total_on(1) == journey.total()
}

test "the swims of a try that's given up count, as they did while it went on" {
  var journey = Journey.new(7)
  journey.do([:switch_to(:run)])
  while journey.crossing().swims().is_empty() { journey.do([], 1) }
  total = Tally { tries: 1, ticks: journey.crossing().trail.size, swims: 1 }
  expect journey.total() == total
  journey.do([:pause, :retry])
  expect journey.total() == total and journey.logbook.lives() == 2
}

test "a missed deadline costs one life and 70 s, once, and Enter brings fresh ice" {
  var journey = Journey.new(7)
  miss_the_deadline(edit journey)
  total = Tally { tries: 1, ticks: 1400, swims: journey.crossing().swims().size }
  journey.do([:retry, :next_ice, :pause, :retry, :run_or_slide], 10)
  expect journey.phase() == :finished and journey.logbook.lives() == 2 and journey.total() == total

  journey.do([:go_on, :go_on])
  expect journey.leg() == 1 and journey.logbook.lives() == 2 and journey.total() == total
  expect journey.crossing() == Journey.new(7).crossing()
}

test "five wins lead to the summary, and their sum is the best" {
  set_time_limit(120s)
  var journey = Journey.new(7), ticks = 0, swims = 0
  for leg in 1..=5 {
    expect journey.leg() == leg and journey.logbook.best is none
    win(edit journey)
    ticks += journey.crossing().trail.size
    swims += journey.crossing().swims().size
    expect journey.leg() == leg and not journey.act(:next_ice) and journey.act(:go_on)
  }

  expect journey.app is none and journey.logbook.fate() == :won and journey.logbook.lives() == 3
  expect journey.total() == (Tally { tries: 5, ticks, swims })
  expect journey.logbook.best == logbook.Best { number: 7, ticks }
}

test "at the summary, r begins the same journey and n the next, and both keep the best" {
  (number, action, next) =
    each<(Seed, Action, Seed)>((7, :retry, 7), (7, :next_ice, 12), (4294967295, :next_ice, 4))
  ended = logbook.won_with_a_loss(number)
  var journey = after(ended)
  journey.do([:go_on, :run_or_slide, :pause], 5)
  expect journey.app is none and journey.act(action)
  expect journey.logbook == Logbook.new(next, ended.best) and journey.app == Journey.new(next).app
}
