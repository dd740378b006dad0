// These tests mark a moment and go back to it, by the keys, and read the screens.
import ./app { App }
import ./headless { Player, finish_after, on_ice }
import ./hud
import ./players

test "while there's a mark, each screen shows its time and names b" {
  var player = on_ice(1)
  _ = player.play("c")
  for _ in 0..1399 { player.game.tick() }
  for keys in ["m", "p", "b"] {
    _ = player.play(keys)
    expect player.lines("")[23] == "mark at 69.95 s  b go back  m mark  r retry  n new ice  q quit"
  }

  _ = finish_after(edit player, "p")
  expect player.lines("")[23] == "mark at 69.95 s  b go back  r retry  n new ice  q quit"
}

test "m and b do nothing at the briefing, and nor does b with no mark" {
  var player = on_ice(7)
  briefing = player.play("")
  expect player.play("m") == briefing and player.play("b") == briefing and player.game == App.new(7)
  running = player.play("z", 40)
  expect player.play("b") == running and running.contains("RUN") and not running.contains("mark at")
  expect not player.play("", 1).contains("Paused") and player.game.crossing.time() == 2050ms
}

test "b goes back to before a fall, with all of the picture to see, and the bear falls as before" {
  set_time_limit(120s)
  var player = on_ice(7)
  _ = player.play("z", 80)
  expect player.play(each("m", "M")).contains("mark at 4.00 s")
  at_mark = player.look()
  expect player.play("", 80).contains("swims 1") and player.game.crossing.time() == 8s
  fallen = player.game.crossing

  for key in ["b", "B"] {
    lines = player.lines(key, 5)
    expect lines[0].starts_with("RUN") and lines[0].ends_with("66 s left  swims 0")
    expect lines[22].starts_with("Paused") and lines[23].starts_with("mark at 4.00 s")
    expect player.look().runs()[..22] == at_mark.runs()[..22]
    _ = player.play("p", 80)
    expect player.game.crossing == fallen
  }
}

test "a mark in a pause replaces the last one, and the game stays paused" {
  var player = on_ice(7)
  _ = player.play("z", 80)
  _ = player.play("m", 80)
  paused = player.play("pm", 5)
  expect paused.contains("Paused") and paused.contains("mark at 8.00 s")
  _ = player.play("p", 80)
  expect player.game.crossing.time() == 12s and player.play("b") == paused
  expect player.game.crossing.bear.is_in_water() and paused.contains("62 s left  swims 1")
}

test "fresh ice clears the mark, and ends the practice" {
  var player = on_ice(7)
  _ = player.play("z", 20)
  (key, seed) = each(("r", u32(7)), ("n", u32(8)))
  expect not player.play("mb{key}b").contains("mark") and player.game == App.new(seed)
  expect not player.play("zb", 1).contains("mark at") and player.game.phase is :playing
}

test "going back from a missed deadline gives the same finish again, as practice" {
  var player = on_ice(7), unmarked = on_ice(7)
  _ = player.play("z", 80)
  first = finish_after(edit player, "m")
  trail = player.game.crossing.trail
  expect first.lines()[0] == " The wind has opened the water.  70.00 s, 1 swim"
  expect not first.contains("practice") and player.play("m") == first
  _ = finish_after(edit unmarked, "z")
  expect player.game.crossing == unmarked.game.crossing

  expect player.play("b").contains("Paused") and player.game.crossing.time() == 4s
  expect finish_after(edit player, "p").lines()[0]
    == " The wind has opened the water.  70.00 s, 1 swim  practice"
  expect player.game.crossing.trail == trail
}

// Wins as a careful player does, and returns the finish's top line.
fn win(edit player: Player<App>) -> Text {
  _ = players.win(edit player.game)
  player.play("").lines()[0]
}

test "a quicker win from the mark leaves the best, and a quicker one after r takes it" {
  set_time_limit(120s)
  var player = on_ice(7)
  _ = player.play("cm", 60)
  first = win(edit player)
  slow = player.game.crossing.time()
  expect first.ends_with("(best on this ice {hud.seconds(slow)})")
    and not first.contains("practice")

  _ = player.play("bp")
  second = win(edit player)
  quick = player.game.crossing.time()
  expect quick < slow and second.starts_with(" Safe on the pack!  {hud.seconds(quick)},")
  expect second.ends_with("  practice  (best {hud.seconds(slow)})")

  expect player.play("r") == player.play("b") and player.game.mark is none
  expect player.game.phase is :ready and player.game.best == slow
  third = win(edit player)
  expect player.game.crossing.time() < slow and not third.contains("practice")
  expect third.ends_with("(best on this ice {hud.seconds(player.game.crossing.time())})")
}
