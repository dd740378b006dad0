// These tests leave journeys and come back to them, by running main on a simulated machine.
import file_details
import io
import tasks
import extra/tui
import server/scenarios { HostProcess, becomes_true, read_file_bytes, start_command }
import ./journey { Journey }
import ./main
import ./saved

fn screen_of(game: HostProcess) -> Text {
  var pane = tui.Pane.new(80, 24, 0)
  _ = pane.push(game.terminal_output().bytes)
  pane.frame(0).text()
}

// Types the keys, and waits for the screen to show the text.
fn press(game: HostProcess, keys: Str, expected: Str) {
  game.type_text(keys)
  expect becomes_true(1s, () => screen_of(game).contains(expected))
}

fn start_game(arguments: Str, expected: Str) -> HostProcess {
  game = start_command(arguments, has_terminal: true)
  press(game, "", expected)
  game
}

fn kept() -> Journey {
  saved.decode(read_file_bytes("trip") else panic("there's no file")) else panic("it's damaged")
}

fn expect_refusal(arguments: Str, line: Str) {
  before = read_file_bytes("trip")
  game = start_command(arguments, has_terminal: true)
  expect game.wait_for_exit(1s) == 1 and game.terminal_output().trim() == line
  expect read_file_bytes("trip") == before
}

test "a new journey is saved at the start, numbered by --seed or at random" with scenarios {
  scenarios.run(main.main, autostart: false, () => {
    _ = start_game("--journey trip --seed 7", "journey 7  leg 1 of 5  3 lives  total 0.00 s")
    expect kept() == Journey.new(7)
    _ = start_game("--journey other", "leg 1 of 5  3 lives  total 0.00 s")
  })
}

test "however the player leaves, the try reopens paused, with the same picture" with scenarios {
  set_time_limit(120s)
  (way, code) = each(("q", 0), ("\x03", 130), ("term", 143), ("hup", 129))
  scenarios.run(main.main, autostart: false, () => {
    scenarios.write_file("trip", saved.encode(saved.in_turmoil()))
    game = start_game("--journey trip", "Paused")
    game.type_text("p")
    _ = tasks.sleep(175ms)
    match way {
      "term" => game.signal(:term)
      "hup" => game.signal(:hup)
      else => game.type_text(way)
    }

    expect game.wait_for_exit(1s) == code
    var stayed = saved.in_turmoil()
    for _ in 0..3 { _ = stayed.tick() }
    expect kept() == stayed

    _ = stayed.act(:pause)
    scenarios.write_file("paused", saved.encode(stayed))
    expect screen_of(start_game("--journey trip", "Paused"))
      == screen_of(start_game("--journey paused", "Paused"))
  })
}

test "a kill loses only the try in progress" with scenarios {
  scenarios.run(main.main, autostart: false, () => {
    var won = Journey.new(7)
    journey.win(edit won)
    scenarios.write_file("trip", saved.encode(won))
    game = start_game("--journey trip", "Safe on the pack!")
    press(game, "\rcpr", "leg 2 of 5  2 lives")
    press(game, "c", "69 s left")
    game.signal(:kill)
    _ = game.wait_for_exit(1s)

    press(start_game("--journey trip", "leg 2 of 5  2 lives"), "", "Ice 8. Press Space")
    expect kept().logbook.total_on(1) == won.total() and kept().total().tries == 2
  })
}

test "Ctrl-Z saves the try, so a kill after it loses nothing" with scenarios {
  scenarios.run(main.main, autostart: false, () => {
    game = start_game("--journey trip --seed 7", "3 lives")
    game.type_text("c")
    _ = tasks.sleep(1025ms)
    press(game, "p", "Paused")
    game.type_text("\x1a")
    _ = tasks.sleep(100ms)
    game.signal(:kill)
    _ = game.wait_for_exit(1s)
    press(start_game("--journey trip", "3 lives  total 1.00 s"), "", "Paused")
  })
}

test "a file that can't be used is refused in one line, and left as it was" with scenarios {
  scenarios.run(main.main, autostart: false, () => {
    whole = saved.encode(Journey.new(7))
    for contents in ["hello".bytes, [], whole[..30], whole[..whole.size - 1]] {
      scenarios.write_file("trip", contents)
      expect_refusal("--journey trip", "bear: can't open trip: it isn't a whole saved journey")
    }

    expect_refusal(
      "--journey nowhere/trip",
      "bear: can't open nowhere/trip: no such file or folder",
    )
    scenarios.write_file("trip", whole)
    press(start_game("--journey trip", "3 lives"), "cpr", "2 lives")
    expect_refusal("--journey trip", "bear: can't open trip: it's open in another game")
  })
}

test "of two games that start one journey together, one plays it" with scenarios {
  scenarios.run(main.main, autostart: false, () => {
    games = List.filled_by(2, _ => start_command("--journey trip", has_terminal: true))
    codes = games.map(game => game.wait_for_exit(1s))
    expect codes.count(code => code == 1) == 1 and codes.count(code => code is none) == 1
  })
}

test "--seed is refused if the file exists" with scenarios {
  scenarios.run(main.main, autostart: false, () => {
    for contents in [saved.encode(Journey.new(7)), copy "hello".bytes] {
      scenarios.write_file("trip", contents)
      expect scenarios.run_command("--journey trip --seed 7", has_terminal: true).exit_code == 2
      expect read_file_bytes("trip") == contents
    }
  })
}

test "unless both the keys and the pictures have a terminal, no journey is started or removed"
    with scenarios {
  (has_terminal, is_input_piped, has_piped_output) =
    each((false, false, false), (true, true, false), (true, false, true), (true, true, true))
  (arguments, before) = each<(Str, List<u8>?)>(
    ("--journey trip", none),
    ("--journey trip --seed 7", none),
    ("--journey trip", saved.encode(Journey.new(7))),
  )

  scenarios.run(main.main, autostart: false, () => {
    if before is some(contents) { scenarios.write_file("trip", contents) }
    game = start_command(
      arguments,
      piped_input: if is_input_piped { "z".bytes } else { none },
      has_piped_output: has_piped_output,
      has_terminal: has_terminal,
    )

    expect game.wait_for_exit(1s) == 1 and read_file_bytes("trip") == before
  })
}

test "play goes on when the disk is full, and leaving then exits with 1" with scenarios {
  is_by_signal = each(false, true)
  scenarios.run(main.main, autostart: false, () => {
    game = start_game("--journey trip --seed 7", "3 lives")
    scenarios.main_host().edit_disk(disk => disk.free_bytes = 0)
    press(game, "cpr", "Couldn't save: the disk is full")
    press(game, "c", "69 s left")
    if is_by_signal { game.signal(:term) } else { game.type_text("q") }
    expect game.wait_for_exit(1s) == 1 and kept() == Journey.new(7)
    expect game.terminal_output().contains("bear: can't save trip: the disk is full")
  })
}

// Starts journey 7 and pauses it at 1.00 s, with someone else at work on the files meanwhile.
fn paused_after(meddle: fn()) -> HostProcess {
  game = start_game("--journey trip --seed 7", "3 lives")
  game.type_text("z")
  meddle()
  _ = tasks.sleep(1025ms)
  press(game, "p", "Paused")
  game
}

fn move_onto_trip(contents: [u8]) {
  scenarios.write_file("other", contents)
  io.rename("other", "trip")
}

fn write_into_trip(contents: [u8]) {
  file = io.open_to_write("trip")
  file.resize(0)
  file.write_at(0, contents)
}

const after_giving_up = "2 lives  total 1.00 s"

test "a save leaves alone another file that has taken the name" with scenarios {
  contents = each(copy "hello".bytes, saved.encode(Journey.new(20)))
  is_moved = each(true, false)
  scenarios.run(main.main, autostart: false, () => {
    game = paused_after(() => if is_moved {
      move_onto_trip(contents)
    } else {
      write_into_trip(contents)
    })

    press(game, "r", after_giving_up)
    expect screen_of(game).lines()[22].trim() == "Couldn't save: another file has taken the name."
    game.type_text("q")
    expect game.wait_for_exit(1s) == 1 and read_file_bytes("trip") == contents
    expect game.terminal_output().contains("bear: can't save trip: another file has taken the name")
  })
}

test "once the other file has gone, the next save works" with scenarios {
  scenarios.run(main.main, autostart: false, () => {
    game = paused_after(() => move_onto_trip("hello"))
    press(game, "r", "Couldn't save")
    io.remove("trip")
    game.type_text("q")
    expect game.wait_for_exit(1s) == 0
    _ = start_game("--journey trip", after_giving_up)
  })
}

fn give_up(game: HostProcess) {
  press(game, "r", after_giving_up)
  expect not screen_of(game).contains("Couldn't save")
}

fn quit(game: HostProcess) {
  game.type_text("q")
  expect game.wait_for_exit(1s) == 0
}

test "no save fails if the file is removed, emptied or replaced by a copy" with scenarios {
  way = each("removed", "emptied", "copied")
  scenarios.run(main.main, autostart: false, () => {
    game = paused_after(() => match way {
      "removed" => io.remove("trip")
      "emptied" => write_into_trip([])
      else => move_onto_trip(io.read("trip"))
    })

    give_up(game)
    quit(game)
    _ = start_game("--journey trip", after_giving_up)
  })
}

test "a save follows a link that has taken the file's place" with scenarios {
  is_to_another_disk = each(false, true)
  scenarios.run(main.main, autostart: false, () => {
    game = paused_after(() => {
      io.make_folders("keep")
      if is_to_another_disk {
        io.copy_file("trip", "keep/trip")
        io.remove("trip")
      } else {
        io.rename("trip", "keep/trip")
      }

      file_details.make_symlink("keep/trip", "trip")
    })

    give_up(game)
    for name in ["trip", "keep/trip"] {
      expect_refusal("--journey {name}", "bear: can't open {name}: it's open in another game")
    }

    quit(game)
    expect file_details.link_target("trip") == "keep/trip".bytes
    for name in ["trip", "keep/trip"] { quit(start_game("--journey {name}", after_giving_up)) }
  })
}

test "a link to another journey is left alone, and so is that journey" with scenarios {
  scenarios.run(main.main, autostart: false, () => {
    scenarios.write_file("keep/trip", saved.encode(Journey.new(20)))
    game = paused_after(() => {
      io.remove("trip")
      file_details.make_symlink("keep/trip", "trip")
    })

    press(game, "r", "Couldn't save: another file has taken the name")
    game.type_text("q")
    expect game.wait_for_exit(1s) == 1 and file_details.link_target("trip") == "keep/trip".bytes
    expect read_file_bytes("keep/trip") == saved.encode(Journey.new(20))
  })
}

test "a journey in a read-only folder is refused, until the folder can be written" with scenarios {
  scenarios.run(main.main, autostart: false, () => {
    io.make_folders("dir")
    quit(start_game("--journey dir/trip --seed 7", "3 lives"))
    before = read_file_bytes("dir/trip")
    file_details.chmod("dir", 0o555)
    for name in ["dir/trip", "dir/new"] {
      expect_refusal("--journey {name}", "bear: can't open {name}: access is denied")
    }

    expect io.list_names("dir") == ["trip"] and read_file_bytes("dir/trip") == before
    file_details.chmod("dir", 0o755)
    _ = start_game("--journey dir/trip", "journey 7  leg 1 of 5  3 lives")
    expect io.list_names("dir") == ["trip"] and read_file_bytes("dir/trip") == before
  })
}

test "capitals work as small letters do" with scenarios {
  scenarios.run(main.main, autostart: false, () => {
    for (arguments, keys) in [("--seed 7", "Q"), ("--journey trip --seed 7", "CPRQ")] {
      game = start_game(arguments, "Press Space")
      game.type_text(keys)
      expect game.wait_for_exit(1s) == 0
    }

    _ = start_game("--journey trip", "2 lives")
  })
}

test "Ctrl-C exits with 1 if the save on leaving is refused" with scenarios {
  scenarios.run(main.main, autostart: false, () => {
    game = start_game("--journey trip --seed 7", "3 lives")
    write_into_trip("hello")
    game.type_text("\x03")
    expect game.wait_for_exit(1s) == 1 and read_file_bytes("trip") == "hello".bytes
    expect game.terminal_output().contains("bear: can't save trip: another file has taken the name")
  })
}

test "a second game's journey keeps the name, while it's open and afterward" with scenarios {
  scenarios.run(main.main, autostart: false, () => {
    first = start_game("--journey trip --seed 7", "3 lives")
    io.remove("trip")
    second = start_game("--journey trip --seed 20", "3 lives")
    press(first, "cpr", "2 lives")
    expect screen_of(first).lines()[22].trim() == "Couldn't save: it's open in another game."

    quit(second)
    press(first, "cpr", "1 life")
    expect screen_of(first).lines()[22].trim() == "Couldn't save: another file has taken the name."
    first.type_text("q")
    expect first.wait_for_exit(1s) == 1
    _ = start_game("--journey trip", "journey 20  leg 1 of 5  3 lives")
  })
}

test "once a symlink is removed, a save makes a plain file and lets go of the old one"
    with scenarios {
  scenarios.run(main.main, autostart: false, () => {
    quit(start_game("--journey kept --seed 7", "3 lives"))
    file_details.make_symlink("kept", "trip")
    game = start_game("--journey trip", "3 lives")
    io.remove("trip")
    press(game, "cpr", "2 lives")
    expect not screen_of(game).contains("Couldn't save")
    quit(start_game("--journey kept", "3 lives"))

    quit(game)
    expect file_details.metadata("trip", follow: false)?.kind == :file
    _ = start_game("--journey trip", "2 lives")
    _ = start_game("--journey kept", "3 lives")
  })
}
