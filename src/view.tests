// These tests read the screens of a crossing as they play it.
import ./headless { finish_after, on_ice }
import ./heading { Heading }
import ./players
import ./screens

const up = "\x1b[A"
const right = "\x1b[C"

test "the clock waits for the first move" {
  var player = on_ice(1)
  expect player.play("", 40).contains("Ice 1. Press Space to run.")
  expect player.game.crossing.time() == 0s
  screen = player.play(" ", 21)
  expect screen.contains("69 s left") and not screen.contains("Press Space")
  expect player.game.crossing.time() == 1050ms
}

test "the briefing leaves the bear and the ice ahead of it clear" {
  var player = on_ice(each(u32(1), u32.max_value()))
  frame = player.look()
  for words in ["Reach the pack", "the water.", "over gray.", "will hold.", "Press Space to run."] {
    expect frame.text().contains(words)
  }

  picture = screens.pixels(frame.runs()[1..21])
  screens.check_way_is_clear(picture)
  screens.check_scene(picture, player.game.crossing)
}

test "Space switches between running and sliding, and the screen shows the load" {
  var player = on_ice(1)
  expect player.play(" ", 20).contains("RUN    ████·· 225 kg x 2")
  expect player.play(" ").contains("SLIDE  ████·· 30 kg x 15")
  expect player.play(" ").contains("RUN")
}

test "each gait has its own keys, whatever their case" {
  var player = on_ice(1)
  _ = player.play(" ", 20)
  expect player.play(each("x", "X", "2")).contains("SLIDE")
  expect player.play(each("c", "3")).contains("SPRAWL")
  expect player.play(each("z", "1")).contains("RUN")
}

test "an arrow turns the bear an eighth of the way round" {
  var player = on_ice(1)
  _ = player.play(" {up}")
  expect player.game.crossing.bear.heading == :north_east
  _ = player.play("w")
  expect player.game.crossing.bear.heading == :north
  _ = player.play(right.repeat(5))
  expect player.game.crossing.bear.heading == :east
}

test "each arrow, and its letter, turns the bear to that side" {
  (keys, side) = each(
    ([up, "w"], Heading.north),
    (["\x1b[B", "s"], Heading.south),
    (["\x1b[D", "a"], Heading.west),
    ([right, "d"], Heading.east),
  )

  var player = on_ice(1)
  _ = player.play(" w{keys[each(0, 1)].repeat(4)}")
  expect player.game.crossing.bear.heading == side
}

test "only a gait starts the clock, and the bear doesn't turn before that" {
  var player = on_ice(1)
  expect player.play(each("p", "pp", "w", up, "r"), 5).contains("Press Space to run.")
  expect player.game.crossing.time() == 0s and player.game.crossing.bear.heading == :east
}

test "a pause stops the clock and the bear" {
  var player = on_ice(1)
  _ = player.play(" ", 10)
  expect player.play("{each("p", "\x1b")}cw", 30).contains("Paused")
  expect player.game.crossing.time() == 500ms and player.game.crossing.bear.heading == :east
  expect player.play("p", 10).contains("RUN") and player.game.crossing.time() == 1s
}

test "Enter changes nothing at the briefing or in a pause" {
  var player = on_ice(7)
  before = player.play(each("", "cp"))
  app = player.game
  expect player.play("\r", 5) == before and player.game == app
}

test "a pause hides nothing that play shows above the keys" {
  var player = on_ice(1)
  _ = player.play(" ", each(0, 40, 200))
  in_play = player.look()
  expect not in_play.text().contains("Paused") and player.play("p").contains("Paused")
  expect player.look().runs()[..22] == in_play.runs()[..22]
}

test "the player is warned of a swim and of the gale" {
  var player = on_ice(1)
  _ = player.play(" ")
  while not player.game.crossing.bear.is_in_water() { player.game.tick() }
  expect player.play("").contains("swims 1") and player.play("").contains("Swim to ice")
  while player.game.crossing.time() < 64s { player.game.tick() }
  expect player.play("").contains("Gale!") and player.play("").contains(" 6 s left")
}

test "the screen shows the ice as it is, while the bear cracks it and plates drift" {
  var player = on_ice(1)
  _ = player.play(" ")
  while player.game.phase is :playing {
    bear = player.game.crossing.bear

    // A splash hides some of the ice.
    if bear.stance is not :floundering(_) {
      screens.check_scene(screens.pixels(player.look().runs()[1..21]), player.game.crossing)
    }

    player.game.act(:switch_to(:run))
    for _ in 0..37 { player.game.tick() }
  }
}

test "the legend gives each color its own advice" {
  var player = on_ice(1)
  expect screens.legend_entries(player.look().runs()[21]) == [
    (:white, "run"),
    (:purple(:lightest), "run"),
    (:pale_blue, "run, cracks"),
    (:blue, "slide"),
    (:purple(:light), "slide"),
    (:gray, "sprawl"),
    (:purple(:dark), "sprawl"),
    (:nearly_black, "swim"),
    (:purple(:darkest), "swim"),
  ]

  expect player.look().text().lines()[21]
    == " whole/cracked ██/██ run  ██ run, cracks  ██/██ slide  ██/██ sprawl  ██/██ swim"
}

test "with few colors, the legend gives each glyph its own advice" {
  var player = on_ice(1)
  frame = player.look(:ansi16)
  expect frame.text().lines()[21]
    == " whole/cracked ██/&& run  ▓▓ run, cracks  ▒▒/%% slide  ░░/xx sprawl  ../:: swim"
}

test "r starts the same ice again, and n starts other ice" {
  var player = on_ice(1)
  _ = player.play(" ", 60)
  (key, seed) = each(("r", u32(1)), ("n", u32(2)))
  expect player.play(key).contains("70 s left")
  expect player.game.crossing.sheet.cells == App.new(seed).crossing.sheet.cells
}

test "a screen of any size can be drawn" (columns: u8, rows: u8) {
  var player = on_ice(1, (Int(columns), Int(rows)))
  _ = player.play(" ", 1)
}

test "each screen names the keys that work there" {
  var player = on_ice(1)
  expect player.lines("")[22..] == ["Space run  z run  x slide  c sprawl", "n new ice  q quit"]
  _ = player.play("z")
  expect player.lines("")[22..] == [
    "arrows steer  Space run/slide  z run  x slide  c sprawl  p pause",
    "m mark  r retry  n new ice  q quit",
  ]

  _ = player.play("p")
  expect player.lines("")[22..] == ["Paused   p go on", "m mark  r retry  n new ice  q quit"]
  _ = finish_after(edit player, "p")
  expect player.lines("")[22..]
    == ["ice 1  left/right follow the trail", "r retry  n new ice  q quit"]
}

test "at the finish the clock has stopped, and the arrows follow the trail" {
  var player = on_ice(1)
  expect finish_after(edit player, "c").contains("70.00 s")
  expect player.play(" z", 5).contains("70.00 s") and player.game.best is none

  _ = player.play("aaad")
  expect player.game.viewed == 1399 - 40
  _ = player.play(right.repeat(9))
  expect player.game.viewed == 1399
  _ = player.play("a".repeat(99))
  expect player.game.viewed == 0
}

test "a win shows its time as the best, and the marker under the map follows the arrows" {
  var player = on_ice(1)
  _ = player.play("c")
  ticks = players.win(edit player.game)
  time = "{(F64(ticks) * 0.05).to_fixed(2)} s"
  lines = player.play("").lines().map(line => "{line}")
  expect lines[0].starts_with(" Safe on the pack!  {time},")
  expect lines[0].ends_with("(best on this ice {time})")
  expect lines[9] == " ".repeat(player.game.crossing.bear.center().x / 4) + "▲"
  expect player.play("a".repeat(99)).lines()[9] == "  ▲"
}

test "no keys can stop the game from being drawn" (steps: List<(u8, u8)>) {
  var player = on_ice(1, (40, 12))
  for (key, ticks) in steps.first_items(12) {
    keys = [" ", "z", "x", "c", "p", "m", "b", "r", "n", "a", up, right, "?"]
    expect player.play(keys[Int(key) % keys.size], ticks % 4).contains(" kg x ")
  }
}
