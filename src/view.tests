// A Session runs the view with no terminal.
import extra/tui { Frame }
import ./crossing
import ./heading { Heading }
import ./journey
import ./logbook
import ./passes
import ./players
import ./screens

const up = "\x1b[A"
const right = "\x1b[C"

type Player { app: App, session: ui.Session }

fn Player.new(size: (Int, Int) = (80, 24)) -> Player {
  Player { app: App.new(1), session: ui.Session.new(size) }
}

fn Player.look(edit self) -> Frame {
  @session.render((edit provider) => with ui.View = edit provider {
    passes.of_crossings(edit @app, :true_color)
  })
}

// Types some keys and lets some ticks pass. Returns the text that's then on the screen.
fn Player.play(edit self, keys: Str, ticks: Int = 0) -> Text {
  @session.send_keys(keys, uses_alt: false)
  var frame = @look()
  for _ in 0..ticks {
    @session.advance(crossing.tick_length)
    frame = @look()
  }

  frame.text()
}

test "the clock waits for the first move" {
  var player = Player()
  expect player.play("", 40).contains("Ice 1. Press Space to run.")
  expect player.app.crossing.time() == 0s
  screen = player.play(" ", 21)
  expect screen.contains("69 s left") and not screen.contains("Press Space")
  expect player.app.crossing.time() == 1050ms
}

test "the briefing leaves the bear and the ice ahead of it clear" {
  var player = Player()
  player.app = App.new(each(u32(1), u32.max_value()))
  frame = player.look()
  for words in ["Reach the pack", "the water.", "over gray.", "will hold.", "Press Space to run."] {
    expect frame.text().contains(words)
  }

  picture = screens.pixels(frame.runs()[1..21])
  screens.check_way_is_clear(picture)
  screens.check_scene(picture, player.app.crossing)
}

test "Space switches between running and sliding, and the screen shows the load" {
  var player = Player()
  expect player.play(" ", 20).contains("RUN    ████·· 225 kg x 2")
  expect player.play(" ").contains("SLIDE  ████·· 30 kg x 15")
  expect player.play(" ").contains("RUN")
}

test "each gait has its own keys, whatever their case" {
  var player = Player()
  _ = player.play(" ", 20)
  expect player.play(each("x", "X", "2")).contains("SLIDE")
  expect player.play(each("c", "3")).contains("SPRAWL")
  expect player.play(each("z", "1")).contains("RUN")
}

test "an arrow turns the bear an eighth of the way round" {
  var player = Player()
  _ = player.play(" {up}")
  expect player.app.crossing.bear.heading == :north_east
  _ = player.play("w")
  expect player.app.crossing.bear.heading == :north
  _ = player.play(right.repeat(5))
  expect player.app.crossing.bear.heading == :east
}

test "each arrow, and its letter, turns the bear to that side" {
  (keys, side) = each(
    ([up, "w"], Heading.north),
    (["\x1b[B", "s"], Heading.south),
    (["\x1b[D", "a"], Heading.west),
    ([right, "d"], Heading.east),
  )

  var player = Player()
  _ = player.play(" w{keys[each(0, 1)].repeat(4)}")
  expect player.app.crossing.bear.heading == side
}

test "only a gait starts the clock, and the bear doesn't turn before that" {
  var player = Player()
  expect player.play(each("p", "pp", "w", up, "r"), 5).contains("Press Space to run.")
  expect player.app.crossing.time() == 0s and player.app.crossing.bear.heading == :east
}

test "a pause stops the clock and the bear" {
  var player = Player()
  _ = player.play(" ", 10)
  expect player.play("{each("p", "\x1b")}cw", 30).contains("Paused")
  expect player.app.crossing.time() == 500ms and player.app.crossing.bear.heading == :east
  expect player.play("p", 10).contains("RUN") and player.app.crossing.time() == 1s
}

test "Enter changes nothing at the briefing or in a pause" {
  var player = on_ice_7()
  before = player.play(each("", "cp"))
  app = player.app
  expect player.play("\r", 5) == before and player.app == app
}

test "a pause hides nothing that play shows above the keys" {
  var player = Player()
  _ = player.play(" ", each(0, 40, 200))
  in_play = player.look()
  expect not in_play.text().contains("Paused") and player.play("p").contains("Paused")
  expect player.look().runs()[..22] == in_play.runs()[..22]
}

test "the player is warned of a swim and of the gale" {
  var player = Player()
  _ = player.play(" ")
  while not player.app.crossing.bear.is_in_water() { player.app.tick() }
  expect player.play("").contains("swims 1") and player.play("").contains("Swim to ice")
  while player.app.crossing.time() < 64s { player.app.tick() }
  expect player.play("").contains("Gale!") and player.play("").contains(" 6 s left")
}

test "the screen shows the ice as it is, while the bear cracks it and plates drift" {
  var player = Player()
  _ = player.play(" ")
  while player.app.phase is :playing {
    bear = player.app.crossing.bear

    // A splash hides some of the ice.
    if bear.stance is not :floundering(_) {
      screens.check_scene(screens.pixels(player.look().runs()[1..21]), player.app.crossing)
    }

    player.app.act(:switch_to(:run))
    for _ in 0..37 { player.app.tick() }
  }
}

test "the legend gives each color its own advice" {
  var player = Player()
  expect screens.legend_entries(player.look().runs()[21]) == [
    (:white, "run"),
    (:purple(:lightest), "run"),
    (:pale_blue, "run, cracks"),
    (:blue, "slide"),
    (:purple(:light), "slide"),
    (:gray, "sprawl"),
    (:purple(:dark), "sprawl"),
    (:nearly_black, "swim"),
    (:purple(:darkest), "swim"),
  ]

  expect player.look().text().lines()[21]
    == " whole/cracked ██/██ run  ██ run, cracks  ██/██ slide  ██/██ sprawl  ██/██ swim"
}

test "with few colors, the legend gives each glyph its own advice" {
  var app = App.new(1), session = ui.Session.new((80, 24))
  frame = session.render((edit provider) => with ui.View = edit provider {
    passes.of_crossings(edit app, :ansi16)
  })

  expect frame.text().lines()[21]
    == " whole/cracked ██/&& run  ▓▓ run, cracks  ▒▒/%% slide  ░░/xx sprawl  ../:: swim"
}

test "r starts the same ice again, and n starts other ice" {
  var player = Player()
  _ = player.play(" ", 60)
  (key, seed) = each(("r", u32(1)), ("n", u32(2)))
  expect player.play(key).contains("70 s left")
  expect player.app.crossing.sheet.cells == App.new(seed).crossing.sheet.cells
}

test "a screen of any size can be drawn" (columns: u8, rows: u8) {
  var player = Player((Int(columns), Int(rows)))
  _ = player.play(" ", 1)
}

// Types some keys, and then lets the crossing run to its end.
fn Player.finish(edit self, keys: Str) -> Text {
  _ = @play(keys)
  while @app.phase is :playing { @app.tick() }
  @play("")
}

// The two rows at the bottom of the screen.
fn Player.key_rows(edit self) -> List<Text> { @play("").lines()[22..].map(line => "{line.trim()}") }

test "each screen names the keys that work there" {
  var player = Player()
  expect player.key_rows() == ["Space run  z run  x slide  c sprawl", "n new ice  q quit"]
  _ = player.play("z")
  expect player.key_rows() == [
    "arrows steer  Space run/slide  z run  x slide  c sprawl  p pause",
    "m mark  r retry  n new ice  q quit",
  ]

  _ = player.play("p")
  expect player.key_rows() == ["Paused   p go on", "m mark  r retry  n new ice  q quit"]
  _ = player.finish("p")
  expect player.key_rows() == ["ice 1  left/right follow the trail", "r retry  n new ice  q quit"]
}

test "while there's a mark, each screen shows its time and names b" {
  var player = Player()
  _ = player.play("c")
  for _ in 0..1399 { player.app.tick() }
  for keys in ["m", "p", "b"] {
    _ = player.play(keys)
    expect player.key_rows()[1] == "mark at 69.95 s  b go back  m mark  r retry  n new ice  q quit"
  }

  _ = player.finish("p")
  expect player.key_rows()[1] == "mark at 69.95 s  b go back  r retry  n new ice  q quit"
}

test "at the finish the clock has stopped, and the arrows follow the trail" {
  var player = Player()
  expect player.finish("c").contains("70.00 s")
  expect player.play(" z", 5).contains("70.00 s") and player.app.best is none

  _ = player.play("aaad")
  expect player.app.viewed == 1399 - 40
  _ = player.play(right.repeat(9))
  expect player.app.viewed == 1399
  _ = player.play("a".repeat(99))
  expect player.app.viewed == 0
}

test "a win shows its time as the best, and the marker under the map follows the arrows" {
  var player = Player()
  _ = player.play("c")
  ticks = players.win(edit player.app)
  time = "{(F64(ticks) * 0.05).to_fixed(2)} s"
  lines = player.play("").lines().map(line => "{line}")
  expect lines[0].starts_with(" Safe on the pack!  {time},")
  expect lines[0].ends_with("(best on this ice {time})")
  expect lines[9] == " ".repeat(player.app.crossing.bear.center().x / 4) + "▲"
  expect player.play("a".repeat(99)).lines()[9] == "  ▲"
}

test "no keys can stop the game from being drawn" (steps: List<(u8, u8)>) {
  var player = Player((40, 12))
  for (key, ticks) in steps.first_items(12) {
    keys = [" ", "z", "x", "c", "p", "m", "b", "r", "n", "a", up, right, "?"]
    expect player.play(keys[Int(key) % keys.size], ticks % 4).contains(" kg x ")
  }
}

fn on_ice_7() -> Player { Player { ..Player(), app: App.new(7) } }

// Goes on as a careful player does, from play or from the briefing. Returns the finish's top line.
fn Player.win(edit self) -> Text {
  _ = players.win(edit @app)
  @play("").lines()[0]
}

test "m and b do nothing at the briefing, and nor does b with no mark" {
  var player = on_ice_7()
  briefing = player.play("")
  expect player.play("m") == briefing and player.play("b") == briefing and player.app == App.new(7)
  running = player.play("z", 40)
  expect player.play("b") == running and running.contains("RUN") and not running.contains("mark at")
  expect not player.play("", 1).contains("Paused") and player.app.crossing.time() == 2050ms
}

test "b goes back to before a fall, with all of the picture to see, and the bear falls as before" {
  set_time_limit(120s)
  var player = on_ice_7()
  _ = player.play("z", 80)
  expect player.play(each("m", "M")).contains("mark at 4.00 s")
  at_mark = player.look()
  expect player.play("", 80).contains("swims 1") and player.app.crossing.time() == 8s
  fallen = player.app.crossing

  for key in ["b", "B"] {
    lines = player.play(key, 5).lines().map(line => "{line.trim()}")
    expect lines[0].starts_with("RUN") and lines[0].ends_with("66 s left  swims 0")
    expect lines[22].starts_with("Paused") and lines[23].starts_with("mark at 4.00 s")
    expect player.look().runs()[..22] == at_mark.runs()[..22]
    _ = player.play("p", 80)
    expect player.app.crossing == fallen
  }
}

test "a mark in a pause replaces the last one, and the game stays paused" {
  var player = on_ice_7()
  _ = player.play("z", 80)
  _ = player.play("m", 80)
  paused = player.play("pm", 5)
  expect paused.contains("Paused") and paused.contains("mark at 8.00 s")
  _ = player.play("p", 80)
  expect player.app.crossing.time() == 12s and player.play("b") == paused
  expect player.app.crossing.bear.is_in_water() and paused.contains("62 s left  swims 1")
}

test "fresh ice clears the mark, and ends the practice" {
  var player = on_ice_7()
  _ = player.play("z", 20)
  (key, seed) = each(("r", u32(7)), ("n", u32(8)))
  expect not player.play("mb{key}b").contains("mark") and player.app == App.new(seed)
  expect not player.play("zb", 1).contains("mark at") and player.app.phase is :playing
}

test "going back from a missed deadline gives the same finish again, as practice" {
  var player = on_ice_7(), unmarked = on_ice_7()
  _ = player.play("z", 80)
  first = player.finish("m")
  trail = player.app.crossing.trail
  expect first.lines()[0] == " The wind has opened the water.  70.00 s, 1 swim"
  expect not first.contains("practice") and player.play("m") == first
  _ = unmarked.finish("z")
  expect player.app.crossing == unmarked.app.crossing

  expect player.play("b").contains("Paused") and player.app.crossing.time() == 4s
  expect player.finish("p").lines()[0]
    == " The wind has opened the water.  70.00 s, 1 swim  practice"
  expect player.app.crossing.trail == trail
}

test "a quicker win from the mark leaves the best, and a quicker one after r takes it" {
  set_time_limit(120s)
  var player = on_ice_7()
  _ = player.play("cm", 60)
  first = player.win()
  slow = player.app.crossing.time()
  expect first.ends_with("(best on this ice {hud.seconds(slow)})")
    and not first.contains("practice")

  _ = player.play("bp")
  second = player.win()
  quick = player.app.crossing.time()
  expect quick < slow and second.starts_with(" Safe on the pack!  {hud.seconds(quick)},")
  expect second.ends_with("  practice  (best {hud.seconds(slow)})")

  expect player.play("r") == player.play("b") and player.app.mark is none
  expect player.app.phase is :ready and player.app.best == slow
  third = player.win()
  expect player.app.crossing.time() < slow and not third.contains("practice")
  expect third.ends_with("(best on this ice {hud.seconds(player.app.crossing.time())})")
}

// `saves` has each journey that was saved. While `disk_problem` is set, they fail instead.
fn full_disk() -> Failure { :disk(:full) }

type Traveler {
  journey: Journey,
  session: ui.Session,
  saves: List<Journey> = [],
  disk_problem: Failure? = none,
  save_error: Failure? = none,
}

fn Traveler.new(take journey: Journey, size: (Int, Int) = (80, 24)) -> Traveler {
  Traveler { journey, session: ui.Session.new(size) }
}

fn Traveler.look(edit self) -> Frame {
  @session.render((edit provider) => with ui.View = edit provider {
    passes.of_journey(edit @journey, edit @save_error, :true_color, now => {
      if @disk_problem is none { @saves.push(now) }
      @disk_problem
    })
  })
}

// Types some keys and lets some ticks pass. Returns the lines that are then on the screen.
fn Traveler.play(edit self, keys: Str, ticks: Int = 0) -> List<Text> {
  @session.send_keys(keys, uses_alt: false)
  var frame = @look()
  for _ in 0..ticks {
    @session.advance(crossing.tick_length)
    frame = @look()
  }

  frame.text().lines().map(line => "{line.trim()}")
}

test "the leg, the lives, the totals and the keys that work show before, in and after a pause" {
  var traveler = Traveler(Journey.new(7))
  expect traveler.play("rn\r", 5)[22..] == [
    "journey 7  leg 1 of 5  3 lives  total 0.00 s, 0 swims",
    "Space run  z run  x slide  c sprawl  q quit",
  ]

  expect traveler.play("cmbrn\r", 40)[22..] == [
    "journey 7  leg 1 of 5  3 lives  total 2.00 s, 0 swims",
    "arrows steer  Space run/slide  z run  x slide  c sprawl  p pause  q quit",
  ]

  paused = traveler.play("pn\r", 5)
  expect paused[23] == "Paused   p go on  r give up (costs a life)  q quit"
  expect paused[22] == "journey 7  leg 1 of 5  3 lives  total 2.00 s, 0 swims"
  expect traveler.play("rr")[22] == "journey 7  leg 1 of 5  2 lives  total 2.00 s, 0 swims"
}

test "a pause in a journey hides nothing that play shows above the keys" {
  var traveler = Traveler(Journey.new(7))
  if each(false, true) { traveler.save_error = full_disk() }
  _ = traveler.play("z", 40)
  in_play = traveler.look()
  expect not in_play.text().contains("Paused") and traveler.play("p")[23].starts_with("Paused")
  expect traveler.look().runs()[..23] == in_play.runs()[..23]
}

test "on every leg, the briefing leaves the way clear, and the ice has its true colors" {
  var log = logbook.Logbook.new(4294967295)
  for _ in 0..2 { log.add(false, 1400, 30) }
  leg = each(1..=5)
  for _ in 1..leg { log.add(true, 1400, 30) }
  var traveler = Traveler(journey.after(log))
  is_unsaved = each(false, true)
  if is_unsaved { traveler.save_error = full_disk() }
  last_row = if is_unsaved { 19 } else { 20 }
  frame = traveler.look()
  expect frame.text().contains("Ice {u32.max_value() +% u32(leg - 1)}. Press Space to run.")
  totals = "total {70 + 70 * leg}.00 s, {30 + 30 * leg} swims"
  expect frame.text().lines()[last_row + 2]
    == " journey 4294967295  leg {leg} of 5  1 life  {totals}"

  picture = screens.pixels(frame.runs()[1..=last_row])
  screens.check_way_is_clear(picture)
  screens.check_scene(picture, (traveler.journey.app else panic("it goes on")).crossing)
}

test "a try's finish has no best time, and Enter goes on from it" {
  var traveler = Traveler(Journey.new(7))
  (is_won, headline, now, next) = each(
    (true, "Safe on the pack!", "leg 1 of 5  3 lives", "leg 2 of 5  3 lives"),
    (false, "The wind has opened the water.", "leg 1 of 5  2 lives", "leg 1 of 5  2 lives"),
  )

  if is_won {
    journey.win(edit traveler.journey)
  } else {
    journey.miss_the_deadline(edit traveler.journey)
  }

  lines = traveler.play("rn ")
  totals = lines[0].strip_prefix("{headline}  ") else panic("it's not the finish")
  expect not totals.contains("best") and lines[22] == "journey 7  {now}  total {totals}"
  expect lines[23] == "left/right follow the trail  Enter go on  q quit"
  expect traveler.play("a".repeat(99))[9] == "▲" and traveler.journey.app?.viewed == 0
  expect traveler.play("\r")[22] == "journey 7  {next}  total {totals}"
}

test "the summary of a lost journey" {
  var traveler = Traveler(Journey.new(7))
  for _ in 0..3 {
    _ = traveler.play("c", 40)
    _ = traveler.play("pr")
  }

  expect traveler.play("").filter(line => not line.is_empty()) == [
    "Journey 7 is lost.",
    "leg 1   3 tries     6.00 s    0 swims",
    "leg 2   0 tries     0.00 s    0 swims",
    "leg 3   0 tries     0.00 s    0 swims",
    "leg 4   0 tries     0.00 s    0 swims",
    "leg 5   0 tries     0.00 s    0 swims",
    "total   3 tries     6.00 s    0 swims",
    "no best yet",
    "r this journey again  n new journey  q quit",
  ]
}

test "the summary of a won journey, and what follows it" {
  var traveler = Traveler(journey.after(logbook.won_with_a_loss(7)))
  expect traveler.play("\r p").filter(line => not line.is_empty()) == [
    "Journey 7 is won!",
    "leg 1   1 try      30.00 s    0 swims",
    "leg 2   1 try      35.50 s    1 swim",
    "leg 3   1 try      40.00 s    0 swims",
    "leg 4   2 tries   115.25 s    5 swims",
    "leg 5   1 try      50.00 s    1 swim",
    "total   6 tries   270.75 s    7 swims",
    "best 270.75 s, on journey 7",
    "r this journey again  n new journey  q quit",
  ]

  (key, number) = each(("r", 7), ("n", 12))
  expect traveler.play(key)[22] == "journey {number}  leg 1 of 5  3 lives  total 0.00 s, 0 swims"
  lines = traveler.play("cprcprcpr")
  expect lines[0] == "Journey {number} is lost." and lines.has("best 270.75 s, on journey 7")
}

test "a journey can be drawn on a screen of any size" (columns: u8, rows: u8) {
  set_time_limit(120s)
  var traveler = Traveler(Journey.new(7), (Int(columns), Int(rows)))
  for keys in ["", "cp", "rcprcpr"] { _ = traveler.play(keys) }
  expect traveler.journey.app is none
}

test "a journey is saved once each time that it moves on, and not in between" {
  var traveler = Traveler(Journey.new(7))
  _ = traveler.play("rn\rcwpp", 3)
  expect traveler.saves.is_empty()
  _ = traveler.play("pr")
  expect traveler.saves == [traveler.journey]

  _ = traveler.play("c")
  for _ in 0..1399 { _ = traveler.journey.tick() }
  _ = traveler.play("", 5)
  expect traveler.journey.phase() == :finished and traveler.saves[1..] == [traveler.journey]
  _ = traveler.play("a\rcprn")
  expect traveler.saves[2..].map(saved => (saved.logbook.number, saved.logbook.lives()))
    == [(7, 1), (7, 0), (12, 3)]
}

test "every screen says that a save has failed, until one works" {
  var traveler = Traveler(Journey.new(7))
  traveler.disk_problem = full_disk()
  warning = "Couldn't save: the disk is full. The last good save stays."
  for keys in ["cpr", "c", "p", "r"] { expect traveler.play(keys, 2)[22] == warning }
  journey.miss_the_deadline(edit traveler.journey)
  for keys in ["", "\r"] { expect traveler.play(keys)[22] == warning }
  expect traveler.journey.app is none

  traveler.disk_problem = none
  expect not traveler.play("r").has(warning)
}
