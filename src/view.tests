// These tests read the screens of a crossing as they play it.
import ./headless { Player, finish_after, on_ice, on_journey }
import ./heading { Heading }
import ./journey
import ./logbook
import ./players
import ./screens

const up = "\x1b[A"
const right = "\x1b[C"

test "the clock waits for the first move" {
  var player = on_ice(1)
  expect player.play("", 40).contains("Ice 1. Press Space to run.")
  expect player.game.crossing.time() == 0s
  screen = player.play(" ", 21)
  expect screen.contains("69 s left") and not screen.contains("Press Space")
  expect player.game.crossing.time() == 1050ms
}

test "the briefing leaves the bear and the ice ahead of it clear" {
  var player = on_ice(each(u32(1), u32.max_value()))
  frame = player.look()
  for words in ["Reach the pack", "the water.", "over gray.", "will hold.", "Press Space to run."] {
    expect frame.text().contains(words)
  }

  picture = screens.pixels(frame.runs()[1..21])
  screens.check_way_is_clear(picture)
  screens.check_scene(picture, player.game.crossing)
}

test "Space switches between running and sliding, and the screen shows the load" {
  var player = on_ice(1)
  expect player.play(" ", 20).contains("RUN    ████·· 225 kg x 2")
  expect player.play(" ").contains("SLIDE  ████·· 30 kg x 15")
  expect player.play(" ").contains("RUN")
}

test "each gait has its own keys, whatever their case" {
  var player = on_ice(1)
  _ = player.play(" ", 20)
  expect player.play(each("x", "X", "2")).contains("SLIDE")
  expect player.play(each("c", "3")).contains("SPRAWL")
  expect player.play(each("z", "1")).contains("RUN")
}

test "an arrow turns the bear an eighth of the way round" {
  var player = on_ice(1)
  _ = player.play(" {up}")
  expect player.game.crossing.bear.heading == :north_east
  _ = player.play("w")
  expect player.game.crossing.bear.heading == :north
  _ = player.play(right.repeat(5))
  expect player.game.crossing.bear.heading == :east
}

test "each arrow, and its letter, turns the bear to that side" {
  (keys, side) = each(
    ([up, "w"], Heading.north),
    (["\x1b[B", "s"], Heading.south),
    (["\x1b[D", "a"], Heading.west),
    ([right, "d"], Heading.east),
  )

  var player = on_ice(1)
  _ = player.play(" w{keys[each(0, 1)].repeat(4)}")
  expect player.game.crossing.bear.heading == side
}

test "only a gait starts the clock, and the bear doesn't turn before that" {
  var player = on_ice(1)
  expect player.play(each("p", "pp", "w", up, "r"), 5).contains("Press Space to run.")
  expect player.game.crossing.time() == 0s and player.game.crossing.bear.heading == :east
}

test "a pause stops the clock and the bear" {
  var player = on_ice(1)
  _ = player.play(" ", 10)
  expect player.play("{each("p", "\x1b")}cw", 30).contains("Paused")
  expect player.game.crossing.time() == 500ms and player.game.crossing.bear.heading == :east
  expect player.play("p", 10).contains("RUN") and player.game.crossing.time() == 1s
}

test "Enter changes nothing at the briefing or in a pause" {
  var player = on_ice(7)
  before = player.play(each("", "cp"))
  app = player.game
  expect player.play("\r", 5) == before and player.game == app
}

test "a pause hides nothing that play shows above the keys" {
  var player = on_ice(1)
  _ = player.play(" ", each(0, 40, 200))
  in_play = player.look()
  expect not in_play.text().contains("Paused") and player.play("p").contains("Paused")
  expect player.look().runs()[..22] == in_play.runs()[..22]
}

test "the player is warned of a swim and of the gale" {
  var player = on_ice(1)
  _ = player.play(" ")
  while not player.game.crossing.bear.is_in_water() { player.game.tick() }
  expect player.play("").contains("swims 1") and player.play("").contains("Swim to ice")
  while player.game.crossing.time() < 64s { player.game.tick() }
  expect player.play("").contains("Gale!") and player.play("").contains(" 6 s left")
}

test "the screen shows the ice as it is, while the bear cracks it and plates drift" {
  var player = on_ice(1)
  _ = player.play(" ")
  while player.game.phase is :playing {
    bear = player.game.crossing.bear

    // A splash hides some of the ice.
    if bear.stance is not :floundering(_) {
      screens.check_scene(screens.pixels(player.look().runs()[1..21]), player.game.crossing)
    }

    player.game.act(:switch_to(:run))
    for _ in 0..37 { player.game.tick() }
  }
}

test "the legend gives each color its own advice" {
  var player = on_ice(1)
  expect screens.legend_entries(player.look().runs()[21]) == [
    (:white, "run"),
    (:purple(:lightest), "run"),
    (:pale_blue, "run, cracks"),
    (:blue, "slide"),
    (:purple(:light), "slide"),
    (:gray, "sprawl"),
    (:purple(:dark), "sprawl"),
    (:nearly_black, "swim"),
    (:purple(:darkest), "swim"),
  ]

  expect player.look().text().lines()[21]
    == " whole/cracked ██/██ run  ██ run, cracks  ██/██ slide  ██/██ sprawl  ██/██ swim"
}

test "with few colors, the legend gives each glyph its own advice" {
  var player = on_ice(1)
  frame = player.look(:ansi16)
  expect frame.text().lines()[21]
    == " whole/cracked ██/&& run  ▓▓ run, cracks  ▒▒/%% slide  ░░/xx sprawl  ../:: swim"
}

test "r starts the same ice again, and n starts other ice" {
  var player = on_ice(1)
  _ = player.play(" ", 60)
  (key, seed) = each(("r", u32(1)), ("n", u32(2)))
  expect player.play(key).contains("70 s left")
  expect player.game.crossing.sheet.cells == App.new(seed).crossing.sheet.cells
}

test "a screen of any size can be drawn" (columns: u8, rows: u8) {
  var player = on_ice(1, (Int(columns), Int(rows)))
  _ = player.play(" ", 1)
}

test "each screen names the keys that work there" {
  var player = on_ice(1)
  expect player.lines("")[22..] == ["Space run  z run  x slide  c sprawl", "n new ice  q quit"]
  _ = player.play("z")
  expect player.lines("")[22..] == [
    "arrows steer  Space run/slide  z run  x slide  c sprawl  p pause",
    "m mark  r retry  n new ice  q quit",
  ]

  _ = player.play("p")
  expect player.lines("")[22..] == ["Paused   p go on", "m mark  r retry  n new ice  q quit"]
  _ = finish_after(edit player, "p")
  expect player.lines("")[22..]
    == ["ice 1  left/right follow the trail", "r retry  n new ice  q quit"]
}

test "while there's a mark, each screen shows its time and names b" {
  var player = on_ice(1)
  _ = player.play("c")
  for _ in 0..1399 { player.game.tick() }
  for keys in ["m", "p", "b"] {
    _ = player.play(keys)
    expect player.lines("")[23] == "mark at 69.95 s  b go back  m mark  r retry  n new ice  q quit"
  }

  _ = finish_after(edit player, "p")
  expect player.lines("")[23] == "mark at 69.95 s  b go back  r retry  n new ice  q quit"
}

test "at the finish the clock has stopped, and the arrows follow the trail" {
  var player = on_ice(1)
  expect finish_after(edit player, "c").contains("70.00 s")
  expect player.play(" z", 5).contains("70.00 s") and player.game.best is none

  _ = player.play("aaad")
  expect player.game.viewed == 1399 - 40
  _ = player.play(right.repeat(9))
  expect player.game.viewed == 1399
  _ = player.play("a".repeat(99))
  expect player.game.viewed == 0
}

test "a win shows its time as the best, and the marker under the map follows the arrows" {
  var player = on_ice(1)
  _ = player.play("c")
  ticks = players.win(edit player.game)
  time = "{(F64(ticks) * 0.05).to_fixed(2)} s"
  lines = player.play("").lines().map(line => "{line}")
  expect lines[0].starts_with(" Safe on the pack!  {time},")
  expect lines[0].ends_with("(best on this ice {time})")
  expect lines[9] == " ".repeat(player.game.crossing.bear.center().x / 4) + "▲"
  expect player.play("a".repeat(99)).lines()[9] == "  ▲"
}

test "no keys can stop the game from being drawn" (steps: List<(u8, u8)>) {
  var player = on_ice(1, (40, 12))
  for (key, ticks) in steps.first_items(12) {
    keys = [" ", "z", "x", "c", "p", "m", "b", "r", "n", "a", up, right, "?"]
    expect player.play(keys[Int(key) % keys.size], ticks % 4).contains(" kg x ")
  }
}

// Wins as a careful player does, and returns the finish's top line.
fn win(edit player: Player<App>) -> Text {
  _ = players.win(edit player.game)
  player.play("").lines()[0]
}

test "m and b do nothing at the briefing, and nor does b with no mark" {
  var player = on_ice(7)
  briefing = player.play("")
  expect player.play("m") == briefing and player.play("b") == briefing and player.game == App.new(7)
  running = player.play("z", 40)
  expect player.play("b") == running and running.contains("RUN") and not running.contains("mark at")
  expect not player.play("", 1).contains("Paused") and player.game.crossing.time() == 2050ms
}

test "b goes back to before a fall, with all of the picture to see, and the bear falls as before" {
  set_time_limit(120s)
  var player = on_ice(7)
  _ = player.play("z", 80)
  expect player.play(each("m", "M")).contains("mark at 4.00 s")
  at_mark = player.look()
  expect player.play("", 80).contains("swims 1") and player.game.crossing.time() == 8s
  fallen = player.game.crossing

  for key in ["b", "B"] {
    lines = player.lines(key, 5)
    expect lines[0].starts_with("RUN") and lines[0].ends_with("66 s left  swims 0")
    expect lines[22].starts_with("Paused") and lines[23].starts_with("mark at 4.00 s")
    expect player.look().runs()[..22] == at_mark.runs()[..22]
    _ = player.play("p", 80)
    expect player.game.crossing == fallen
  }
}

test "a mark in a pause replaces the last one, and the game stays paused" {
  var player = on_ice(7)
  _ = player.play("z", 80)
  _ = player.play("m", 80)
  paused = player.play("pm", 5)
  expect paused.contains("Paused") and paused.contains("mark at 8.00 s")
  _ = player.play("p", 80)
  expect player.game.crossing.time() == 12s and player.play("b") == paused
  expect player.game.crossing.bear.is_in_water() and paused.contains("62 s left  swims 1")
}

test "fresh ice clears the mark, and ends the practice" {
  var player = on_ice(7)
  _ = player.play("z", 20)
  (key, seed) = each(("r", u32(7)), ("n", u32(8)))
  expect not player.play("mb{key}b").contains("mark") and player.game == App.new(seed)
  expect not player.play("zb", 1).contains("mark at") and player.game.phase is :playing
}

test "going back from a missed deadline gives the same finish again, as practice" {
  var player = on_ice(7), unmarked = on_ice(7)
  _ = player.play("z", 80)
  first = finish_after(edit player, "m")
  trail = player.game.crossing.trail
  expect first.lines()[0] == " The wind has opened the water.  70.00 s, 1 swim"
  expect not first.contains("practice") and player.play("m") == first
  _ = finish_after(edit unmarked, "z")
  expect player.game.crossing == unmarked.game.crossing

  expect player.play("b").contains("Paused") and player.game.crossing.time() == 4s
  expect finish_after(edit player, "p").lines()[0]
    == " The wind has opened the water.  70.00 s, 1 swim  practice"
  expect player.game.crossing.trail == trail
}

test "a quicker win from the mark leaves the best, and a quicker one after r takes it" {
  set_time_limit(120s)
  var player = on_ice(7)
  _ = player.play("cm", 60)
  first = win(edit player)
  slow = player.game.crossing.time()
  expect first.ends_with("(best on this ice {hud.seconds(slow)})")
    and not first.contains("practice")

  _ = player.play("bp")
  second = win(edit player)
  quick = player.game.crossing.time()
  expect quick < slow and second.starts_with(" Safe on the pack!  {hud.seconds(quick)},")
  expect second.ends_with("  practice  (best {hud.seconds(slow)})")

  expect player.play("r") == player.play("b") and player.game.mark is none
  expect player.game.phase is :ready and player.game.best == slow
  third = win(edit player)
  expect player.game.crossing.time() < slow and not third.contains("practice")
  expect third.ends_with("(best on this ice {hud.seconds(player.game.crossing.time())})")
}

const full_disk: Failure = :disk(:full)

test "the leg, the lives, the totals and the keys that work show before, in and after a pause" {
  var player = on_journey(Journey.new(7))
  expect player.lines("rn\r", 5)[22..] == [
    "journey 7  leg 1 of 5  3 lives  total 0.00 s, 0 swims",
    "Space run  z run  x slide  c sprawl  q quit",
  ]

  expect player.lines("cmbrn\r", 40)[22..] == [
    "journey 7  leg 1 of 5  3 lives  total 2.00 s, 0 swims",
    "arrows steer  Space run/slide  z run  x slide  c sprawl  p pause  q quit",
  ]

  paused = player.lines("pn\r", 5)
  expect paused[23] == "Paused   p go on  r give up (costs a life)  q quit"
  expect paused[22] == "journey 7  leg 1 of 5  3 lives  total 2.00 s, 0 swims"
  expect player.lines("rr")[22] == "journey 7  leg 1 of 5  2 lives  total 2.00 s, 0 swims"
}

test "a pause in a journey hides nothing that play shows above the keys" {
  var player = on_journey(Journey.new(7))
  if each(false, true) { player.game.warning = full_disk }
  _ = player.play("z", 40)
  in_play = player.look()
  expect not in_play.text().contains("Paused") and player.lines("p")[23].starts_with("Paused")
  expect player.look().runs()[..23] == in_play.runs()[..23]
}

test "on every leg, the briefing leaves the way clear, and the ice has its true colors" {
  var log = logbook.Logbook.new(4294967295)
  for _ in 0..2 { log.add(false, 1400, 30) }
  leg = each(1..=5)
  for _ in 1..leg { log.add(true, 1400, 30) }
  var player = on_journey(journey.after(log))
  is_unsaved = each(false, true)
  if is_unsaved { player.game.warning = full_disk }
  last_row = if is_unsaved { 19 } else { 20 }
  frame = player.look()
  expect frame.text().contains("Ice {u32.max_value() +% u32(leg - 1)}. Press Space to run.")
  totals = "total {70 + 70 * leg}.00 s, {30 + 30 * leg} swims"
  expect frame.text().lines()[last_row + 2]
    == " journey 4294967295  leg {leg} of 5  1 life  {totals}"

  picture = screens.pixels(frame.runs()[1..=last_row])
  screens.check_way_is_clear(picture)
  screens.check_scene(picture, (player.game.journey.app else panic("it goes on")).crossing)
}

test "a try's finish has no best time, and Enter goes on from it" {
  var player = on_journey(Journey.new(7))
  (is_won, headline, now, next) = each(
    (true, "Safe on the pack!", "leg 1 of 5  3 lives", "leg 2 of 5  3 lives"),
    (false, "The wind has opened the water.", "leg 1 of 5  2 lives", "leg 1 of 5  2 lives"),
  )

  if is_won {
    journey.win(edit player.game.journey)
  } else {
    journey.miss_the_deadline(edit player.game.journey)
  }

  lines = player.lines("rn ")
  totals = lines[0].strip_prefix("{headline}  ") else panic("it's not the finish")
  expect not totals.contains("best") and lines[22] == "journey 7  {now}  total {totals}"
  expect lines[23] == "left/right follow the trail  Enter go on  q quit"
  expect player.lines("a".repeat(99))[9] == "▲" and player.game.journey.app?.viewed == 0
  expect player.lines("\r")[22] == "journey 7  {next}  total {totals}"
}

test "the summary of a lost journey" {
  var player = on_journey(Journey.new(7))
  for _ in 0..3 {
    _ = player.play("c", 40)
    _ = player.play("pr")
  }

  expect player.lines("").filter(line => not line.is_empty()) == [
    "Journey 7 is lost.",
    "leg 1   3 tries     6.00 s    0 swims",
    "leg 2   0 tries     0.00 s    0 swims",
    "leg 3   0 tries     0.00 s    0 swims",
    "leg 4   0 tries     0.00 s    0 swims",
    "leg 5   0 tries     0.00 s    0 swims",
    "total   3 tries     6.00 s    0 swims",
    "no best yet",
    "r this journey again  n new journey  q quit",
  ]
}

test "the summary of a won journey, and what follows it" {
  var player = on_journey(journey.after(logbook.won_with_a_loss(7)))
  expect player.lines("\r p").filter(line => not line.is_empty()) == [
    "Journey 7 is won!",
    "leg 1   1 try      30.00 s    0 swims",
    "leg 2   1 try      35.50 s    1 swim",
    "leg 3   1 try      40.00 s    0 swims",
    "leg 4   2 tries   115.25 s    5 swims",
    "leg 5   1 try      50.00 s    1 swim",
    "total   6 tries   270.75 s    7 swims",
    "best 270.75 s, on journey 7",
    "r this journey again  n new journey  q quit",
  ]

  (key, number) = each(("r", 7), ("n", 12))
  expect player.lines(key)[22] == "journey {number}  leg 1 of 5  3 lives  total 0.00 s, 0 swims"
  lines = player.lines("cprcprcpr")
  expect lines[0] == "Journey {number} is lost." and lines.has("best 270.75 s, on journey 7")
}

test "a journey can be drawn on a screen of any size" (columns: u8, rows: u8) {
  set_time_limit(120s)
  var player = on_journey(Journey.new(7), (Int(columns), Int(rows)))
  for keys in ["", "cp", "rcprcpr"] { _ = player.play(keys) }
  expect player.game.journey.app is none
}

test "a journey is saved once each time that it moves on, and not in between" {
  var player = on_journey(Journey.new(7))
  _ = player.play("rn\rcwpp", 3)
  expect player.game.saves.is_empty()
  _ = player.play("pr")
  expect player.game.saves == [player.game.journey]

  _ = player.play("c")
  for _ in 0..1399 { _ = player.game.journey.tick() }
  _ = player.play("", 5)
  expect player.game.journey.phase() == :finished
    and player.game.saves[1..] == [player.game.journey]
  _ = player.play("a\rcprn")
  expect player.game.saves[2..].map(saved => (saved.logbook.number, saved.logbook.lives()))
    == [(7, 1), (7, 0), (12, 3)]
}

test "every screen says that a save has failed, until one works" {
  var player = on_journey(Journey.new(7))
  player.game.disk_problem = full_disk
  warning = "Couldn't save: the disk is full. The last good save stays."
  for keys in ["cpr", "c", "p", "r"] { expect player.lines(keys, 2)[22] == warning }
  journey.miss_the_deadline(edit player.game.journey)
  for keys in ["", "\r"] { expect player.lines(keys)[22] == warning }
  expect player.game.journey.app is none

  player.game.disk_problem = none
  expect not player.lines("r").has(warning)
}
