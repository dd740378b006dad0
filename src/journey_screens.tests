// These tests play a journey by the keys, read its screens, and see when it's saved.
import ./headless { on_journey }
import ./journey { Journey }
import ./logbook
import ./save_file { Failure }
import ./screens

const full_disk: Failure = :disk(:full)

test "the leg, the lives, the totals and the keys that work show before, in and after a pause" {
  var player = on_journey(Journey.new(7))
  expect player.lines("rn\r", 5)[22..] == [
    "journey 7  leg 1 of 5  3 lives  total 0.00 s, 0 swims",
    "Space run  z run  x slide  c sprawl  q quit",
  ]

  expect player.lines("cmbrn\r", 40)[22..] == [
    "journey 7  leg 1 of 5  3 lives  total 2.00 s, 0 swims",
    "arrows steer  Space run/slide  z run  x slide  c sprawl  p pause  q quit",
  ]

  paused = player.lines("pn\r", 5)
  expect paused[23] == "Paused   p go on  r give up (costs a life)  q quit"
  expect paused[22] == "journey 7  leg 1 of 5  3 lives  total 2.00 s, 0 swims"
  expect player.lines("rr")[22] == "journey 7  leg 1 of 5  2 lives  total 2.00 s, 0 swims"
}

test "a pause in a journey hides nothing that play shows above the keys" {
  var player = on_journey(Journey.new(7))
  if each(false, true) { player.game.warning = full_disk }
  _ = player.play("z", 40)
  in_play = player.look()
  expect not in_play.text().contains("Paused") and player.lines("p")[23].starts_with("Paused")
  expect player.look().runs()[..23] == in_play.runs()[..23]
}

test "on every leg, the briefing leaves the way clear, and the ice has its true colors" {
  var log = logbook.Logbook.new(4294967295)
  for _ in 0..2 { log.add(false, 1400, 30) }
  leg = each(1..=5)
  for _ in 1..leg { log.add(true, 1400, 30) }
  var player = on_journey(journey.after(log))
  is_unsaved = each(false, true)
  if is_unsaved { player.game.warning = full_disk }
  last_row = if is_unsaved { 19 } else { 20 }
  frame = player.look()
  expect frame.text().contains("Ice {u32.max_value() +% u32(leg - 1)}. Press Space to run.")
  totals = "total {70 + 70 * leg}.00 s, {30 + 30 * leg} swims"
  expect frame.text().lines()[last_row + 2]
    == " journey 4294967295  leg {leg} of 5  1 life  {totals}"

  picture = screens.pixels(frame.runs()[1..=last_row])
  screens.check_way_is_clear(picture)
  screens.check_scene(picture, (player.game.journey.app else panic("it goes on")).crossing)
}

test "a try's finish has no best time, and Enter goes on from it" {
  var player = on_journey(Journey.new(7))
  (is_won, headline, now, next) = each(
    (true, "Safe on the pack!", "leg 1 of 5  3 lives", "leg 2 of 5  3 lives"),
    (false, "The wind has opened the water.", "leg 1 of 5  2 lives", "leg 1 of 5  2 lives"),
  )

  if is_won {
    journey.win(edit player.game.journey)
  } else {
    journey.miss_the_deadline(edit player.game.journey)
  }

  lines = player.lines("rn ")
  totals = lines[0].strip_prefix("{headline}  ") else panic("it's not the finish")
  expect not totals.contains("best") and lines[22] == "journey 7  {now}  total {totals}"
  expect lines[23] == "left/right follow the trail  Enter go on  q quit"
  expect player.lines("a".repeat(99))[9] == "▲" and player.game.journey.app?.viewed == 0
  expect player.lines("\r")[22] == "journey 7  {next}  total {totals}"
}

test "the summary of a lost journey" {
  var player = on_journey(Journey.new(7))
  for _ in 0..3 {
    _ = player.play("c", 40)
    _ = player.play("pr")
  }

  expect player.lines("").filter(line => not line.is_empty()) == [
    "Journey 7 is lost.",
    "leg 1   3 tries     6.00 s    0 swims",
    "leg 2   0 tries     0.00 s    0 swims",
    "leg 3   0 tries     0.00 s    0 swims",
    "leg 4   0 tries     0.00 s    0 swims",
    "leg 5   0 tries     0.00 s    0 swims",
    "total   3 tries     6.00 s    0 swims",
    "no best yet",
    "r this journey again  n new journey  q quit",
  ]
}

test "the summary of a won journey, and what follows it" {
  var player = on_journey(journey.after(logbook.won_with_a_loss(7)))
  expect player.lines("\r p").filter(line => not line.is_empty()) == [
    "Journey 7 is won!",
    "leg 1   1 try      30.00 s    0 swims",
    "leg 2   1 try      35.50 s    1 swim",
    "leg 3   1 try      40.00 s    0 swims",
    "leg 4   2 tries   115.25 s    5 swims",
    "leg 5   1 try      50.00 s    1 swim",
    "total   6 tries   270.75 s    7 swims",
    "best 270.75 s, on journey 7",
    "r this journey again  n new journey  q quit",
  ]

  (key, number) = each(("r", 7), ("n", 12))
  expect player.lines(key)[22] == "journey {number}  leg 1 of 5  3 lives  total 0.00 s, 0 swims"
  lines = player.lines("cprcprcpr")
  expect lines[0] == "Journey {number} is lost." and lines.has("best 270.75 s, on journey 7")
}

test "a journey can be drawn on a screen of any size" (columns: u8, rows: u8) {
  set_time_limit(120s)
  var player = on_journey(Journey.new(7), (Int(columns), Int(rows)))
  for keys in ["", "cp", "rcprcpr"] { _ = player.play(keys) }
  expect player.game.journey.app is none
}

test "a journey is saved once each time that it moves on, and not in between" {
  var player = on_journey(Journey.new(7))
  _ = player.play("rn\rcwpp", 3)
  expect player.game.saves.is_empty()
  _ = player.play("pr")
  expect player.game.saves == [player.game.journey]

  _ = player.play("c")
  for _ in 0..1399 { _ = player.game.journey.tick() }
  _ = player.play("", 5)
  expect player.game.journey.phase() == :finished
    and player.game.saves[1..] == [player.game.journey]
  _ = player.play("a\rcprn")
  expect player.game.saves[2..].map(saved => (saved.logbook.number, saved.logbook.lives()))
    == [(7, 1), (7, 0), (12, 3)]
}

test "every screen says that a save has failed, until one works" {
  var player = on_journey(Journey.new(7))
  player.game.disk_problem = full_disk
  warning = "Couldn't save: the disk is full. The last good save stays."
  for keys in ["cpr", "c", "p", "r"] { expect player.lines(keys, 2)[22] == warning }
  journey.miss_the_deadline(edit player.game.journey)
  for keys in ["", "\r"] { expect player.lines(keys)[22] == warning }
  expect player.game.journey.app is none

  player.game.disk_problem = none
  expect not player.lines("r").has(warning)
}
