import ./crossing
import ./grid { Point }

// Runs over solid ground to a pack that's `distance` cells away.
fn App.arrive(edit self, distance: Int) {
  sheet = Sheet.new(point => if point.x < distance { :shore } else { :pack })
  @crossing = Crossing.new(sheet, Point { x: 0, y: 9 })
  @act(:run_or_slide)
  while @phase is :playing { @tick() }
}

// A sitting that's at the finish of this crossing.
pub fn at_the_finish(
  take crossing: Crossing,
  viewed: Size,
  best: Duration?,
  is_practice: Bool,
) -> App {
  App { seed: 1, crossing, phase: :finished, best, viewed, is_practice }
}

test "the best time lasts through retries, and is forgotten on new ice" {
  var app = App.new(1)
  for (distance, best) in [(55, 5300ms), (100, 5300ms), (25, 2800ms)] {
    app.arrive(distance)
    expect app.best == best
    app.act(:retry)
  }

  app.act(:next_ice)
  expect app.best is none
}

test "the last seed is followed by the first" {
  var app = App.new(u32.max_value())
  app.act(:next_ice)
  expect app.seed == 0
}

fn App.do(edit self, actions: [Action], ticks: Int = 0) {
  for action in actions { @act(action) }
  for _ in 0..ticks { @tick() }
}

// Plays for 10 s, with some turns and changes of gait. Returns the crossing after each tick.
fn App.wander(edit self) -> List<Crossing> {
  var moments = List<Crossing>()
  for action in [
    Action.steer(:north),
    :switch_to(:run),
    :steer(:south),
    :run_or_slide,
    :steer(:east),
  ] {
    @act(action)
    for _ in 0..40 {
      @tick()
      moments.push(@crossing)
    }
  }

  moments
}

test "from a mark among growing cracks and a drifting plate, the same keys give the same 10 s" {
  var app = App.new(7)
  app.act(:switch_to(:run))
  while not crossing.is_breaking_up(app.crossing) {
    expect app.phase is :playing
    app.tick()
  }

  app.act(:mark)
  first = app.wander()
  expect app.phase is :playing
  for _ in 0..2 {
    app.do([:go_back, :pause])
    expect app.wander() == first
  }
}

test "a mark at the very start goes back to no time at all, paused" {
  var app = App.new(7)
  app.do([:switch_to(:run), :mark], 40)
  app.do([:go_back], 5)
  expect app.phase is :paused
    and app.crossing.time() == 0s
    and app.crossing.sheet == App.new(7).crossing.sheet
}

const moves: List<Action> = [
  :run_or_slide,
  :switch_to(:sprawl),
  :steer(:north),
  :steer(:south),
  :pause,
  :mark,
  :go_back,
]

// These are too few to reach a finish, which the model knows nothing of.
type Steps = List<(u8, u8)> where it.size <= 16

// The model is a second game with no marks, which plays only the keys and ticks that aren't
// forgotten.
test "marking and going back, at any moments, is as if the forgotten keys had never been pressed" (
  steps: Steps,
) {
  set_time_limit(120s)
  var app = App.new(7), kept = List<(List<Action>, Int)>(), kept_at_mark: Size? = none
  app.act(:switch_to(:run))
  for (key, ticks) in steps {
    action = moves[key % moves.size]
    if action is :mark {
      kept_at_mark = kept.size
      kept.push(([], ticks % 30))
    } else if action is :go_back and kept_at_mark is some(size) {
      kept.truncate(size)
      was_paused = kept.count(step => step.0.has(:pause)) % 2 == 1
      if not was_paused { kept.push(([:pause], 0)) }
    } else {
      kept.push((if action is :go_back { [] } else { [action] }, ticks % 30))
    }

    app.do([action], ticks % 30)
  }

  var model = App.new(7)
  model.act(:switch_to(:run))
  for (actions, ticks) in kept { model.do(actions, ticks) }
  expect app.crossing == model.crossing and app.phase == model.phase
}

test "a crossing that has gone back sets no best, even by no time or with a new mark" {
  var app = App.new(1)
  app.do([:switch_to(:run), :mark, :go_back, :pause])
  if each(false, true) { app.do([:mark, :pause, :pause]) }
  app.arrive(25)
  expect app.crossing.outcome == :arrived and app.is_practice and app.best is none
}
