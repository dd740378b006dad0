// Players for the tests. They see only the grades of the ice, and do only what the keys can.
import ./app { App }
import ./bear { Gait }
import ./crossing { Crossing }
import ./grade
import ./grid { Point }
import ./heading { Heading }
import ./journey { Journey }
import ./logbook
import ./terrain { Seed }
import ./wind

// A `careful` player picks a line and a gait, and likes to keep near the row `lane`. The others go
// straight across.
pub type Style = careful(lane: Int) | only_runs | only_sprawls

// A player decides five times a second.
const ticks_per_decision = 4

// Anything that has a crossing to play.
pub trait Playable {
  in_play(self) -> read Crossing
  steer(edit self, goal: Heading)
  switch_to(edit self, gait: Gait)
  tick(edit self)
}

pub Crossing is Playable {
  fn in_play(self) -> read Crossing { self }
  fn steer(edit self, goal: Heading) { @steer(goal) }
  fn switch_to(edit self, gait: Gait) { @switch_to(gait) }
  fn tick(edit self) { @tick() }
}

pub App is Playable {
  fn in_play(self) -> read Crossing { @crossing }
  fn steer(edit self, goal: Heading) { @act(:steer(goal)) }
  fn switch_to(edit self, gait: Gait) { @act(:switch_to(gait)) }
  fn tick(edit self) { @tick() }
}

pub Journey is Playable {
  fn in_play(self) -> read Crossing { (@app else panic("it's at the summary")).crossing }
  fn steer(edit self, goal: Heading) { _ = @act(:steer(goal)) }
  fn switch_to(edit self, gait: Gait) { _ = @act(:switch_to(gait)) }
  fn tick(edit self) { _ = @tick() }
}

// Plays for this many ticks, or to the finish if that's sooner. Returns how many it played.
fn play_on(edit game: any Playable, style: Style, ticks: Int) -> Int {
  for played in 0..ticks {
    if game.in_play().outcome is not none { return played }
    if played % ticks_per_decision == 0 {
      if style is :careful(lane) { game.steer(best_heading(game.in_play(), lane)) }
      game.switch_to(match style {
        :careful(_) => best_gait(game.in_play())
        :only_runs => :run
        :only_sprawls => :sprawl
      })
    }

    game.tick()
  }

  ticks
}

// Goes on to the pack as a careful player does, from play or from the briefing. Returns how many
// ticks that took.
pub fn win(edit game: any Playable) -> Int {
  ticks = play_on(edit game, :careful(32), wind.deadline)
  expect game.in_play().outcome == :arrived
  ticks
}

fn go_on(take crossing: Crossing, style: Style, ticks: Int) -> Crossing {
  _ = play_on(edit crossing, style, ticks)
  crossing
}

fn set_out(seed: Seed, percent: Size) -> Crossing {
  Crossing.new(terrain.generate(seed, percent), terrain.start)
}

pub fn play(seed: Seed, style: Style, percent: Size = 100) -> Crossing {
  go_on(set_out(seed, percent), style, wind.deadline)
}

// Plays as one who has learned this ice, by trying each stretch in several lanes first.
pub fn play_with_practice(seed: Seed, percent: Size = 100) -> Crossing {
  var crossing = set_out(seed, percent)
  while crossing.outcome is none {
    lane = [32, 22, 42, 12, 52].max_by(lane => go_on(crossing, :careful(lane), 140).bear.center().x)
      else panic("there are five lanes")
    crossing = go_on(crossing, :careful(lane), 28)
  }

  crossing
}

// Plays as one who has studied this ice key by key. Every 0.4 s it tries running and sliding on
// three headings, and follows up the `breadth` most promising results that aren't alike.
pub fn play_with_study(seed: Seed, percent: Size, breadth: Size) -> Crossing {
  var ways: List<Crossing> = [set_out(seed, percent)]
  while ways[0].outcome is none {
    var results = List<Crossing>()
    for way in ways {
      for heading in [Heading.east, :north_east, :south_east] {
        for gait in [Gait.run, :slide] {
          var next = copy way
          next.steer(heading)
          next.switch_to(gait)
          for _ in 0..2 * ticks_per_decision { next.tick() }
          if next.outcome == :arrived { return next }
          results.push(next)
        }
      }
    }

    results.sort_by(result => -promise(result))
    var kinds = Set<(Int, Int, Int)>()
    ways.clear()
    for result in take results {
      at = result.bear.center()
      is_new = kinds.add((at.x / 4, at.y / 4, Int(result.bear.pose())))
      if is_new and ways.size < breadth { ways.push(result) }
    }
  }

  ways[0]
}

// About how far east the bear will be in a second.
fn promise(crossing: Crossing) -> F64 {
  motion = crossing.bear.motion
  motion.position.x + if crossing.bear.is_in_water() { -10.0 } else { 20.0 * motion.speed }
}

// From 0 for ground that's fit to run on, to 12 for water.
fn danger(crossing: Crossing, point: Point) -> Int {
  match crossing.sheet.at(point) {
    :shore | :pack => 0
    :gap | :sea => 12
    :ice(ice) => match grade.grade_of(ice.thickness) {
      :thick | :firm => 0
      :thin => 1
      :frail => 3
      :skim => 10
    }
  }
}

// The danger of each cell in a strip as wide as the bear, from `near` to `far` cells ahead.
fn dangers_ahead(crossing: Crossing, heading: Heading, near: Int, far: Int) -> List<Int> {
  var dangers = List<Int>()
  side = heading.turned(2).step
  for distance in near..far {
    for offset in -2..=2 by 2 {
      step = Point {
        x: heading.step.x * distance + side.x * offset,
        y: heading.step.y * distance + side.y * offset,
      }

      dangers.push(danger(crossing, crossing.bear.center().plus(step)))
    }
  }

  dangers
}

fn best_heading(crossing: Crossing, lane: Int) -> Heading {
  ways: [Heading; 3] = [:east, :north_east, :south_east]
  ways.min_by(way => {
    off_lane = (crossing.bear.center().y + 8 * way.step.y - lane).abs()
    dangers_ahead(crossing, way, 2, 22).sum() + 20 * way.step.y.abs() + 3 * off_lane
  }) else panic("there are three ways")
}

fn best_gait(crossing: Crossing) -> Gait {
  underfoot = dangers_ahead(crossing, crossing.bear.heading, -1, 5)
  if underfoot.count(danger => danger > 0) * 2 < underfoot.size { :run } else { :slide }
}

test "a careful player usually gets across at the first try" {
  expect List
      .filled_by(20, seed => play(u32(seed), :careful(32)).outcome == :arrived)
      .count(won => won)
    >= 18
}

// A careful player has lost on each of these at the first try.
test "even hard ice can be crossed with practice" {
  expect play_with_practice(u32(each(0, 45, 57, 59, 61, 95))).outcome == :arrived
}

test "one gait alone doesn't get the bear across ordinary ice" {
  expect play(u32(each(0..4)), each(Style.only_runs, Style.only_sprawls)).outcome == :too_late
}

test "on every leg of a journey, a careful player mostly gets across at the first try" {
  set_time_limit(120s)
  (leg, least_wins) = each((1, 9), (3, 8), (4, 7), (5, 6))
  percent = logbook.percents[leg - 1]
  outcomes = List.filled_by(10, seed => play(u32(seed), :careful(32), percent).outcome)
  expect outcomes.count(outcome => outcome == :arrived) >= least_wins
}

// A careful player has lost on each of these in every lane, and with practice.
test "the hardest ice of the later legs can be crossed with study" {
  set_time_limit(120s)
  (leg, seed) = each<(Int, Seed)>((3, 470), (4, 59), (4, 477), (5, 31), (5, 61), (5, 192))
  expect play_with_study(seed, logbook.percents[leg - 1], 4).outcome == :arrived
}
