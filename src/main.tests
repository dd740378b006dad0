// These tests run the real main on a fake terminal. Time is simulated, so waiting takes no time.
import sockets { FakeSignals }
import system { FakeEnv, FakeLog, FakeStdin, FakeStdout }
import unix { FakeTerminal }
import extra/tui { Color, Run }
import ./screens

with Env = FakeEnv.new(),
  Log = FakeLog.new(),
  Signals = FakeSignals.new(),
  Stdin = FakeStdin { input: [], stays_open: true },
  Stdout, Console = FakeStdout.new(),
  Terminal = FakeTerminal.new()

test "q quits, and the terminal is put back" {
  // If the q were lost, the program would rightly keep running.
  run_as_written()
  Stdin.after(1s, " ")
  Stdin.after(2s, "q")
  expect main() == 0 and Terminal.mode is :normal
  expect Stdout.out.contains("RUN")
}

test "Ctrl-C isn't a success" {
  run_as_written()
  Stdin.after(1s, "\x03")
  expect main() == 130
}

test "the terminal is put back after SIGTERM" {
  run_as_written()  // If the signal were lost, the program would rightly keep running.
  Signals.after(1s, :term)
  _ = main()
  expect Terminal.mode is :normal and Signals.exit_signal == :term
}

test "it says so if there's no terminal" {
  Terminal.attached = false
  expect main() == 1 and Log.lines.any(line => line.contains("can't use the terminal"))
}

test "a seed that's out of range is refused" {
  Env.arguments = ["--seed", each("-1", "4294967296", "ice")]
  Stdin.after(1s, "q")
  expect main() == 2 and Stdout.out.is_empty()
}

test "the water opens 70 seconds after the first move" {
  run_as_written()
  Env.arguments = ["--seed", "1"]
  (quit_at, has_opened) = each((74500ms, false), (75500ms, true))
  Stdin.after(5s, "c")
  Stdin.after(quit_at, "q")
  expect main() == 0 and Stdout.out.contains("Ice 1.")
  expect Stdout.out.contains("The wind has opened the water.") == has_opened
}

// Runs on ice 7 for 6 s, and returns the rows of the picture that's then on the terminal.
fn picture_of_a_run() -> List<List<Run>> {
  Env.arguments = ["--seed", "7"]
  Stdin.after(1s, " ")
  Stdin.after(7s, "q")
  expect main() == 0

  (until_leaving_the_screen, _) = Stdout.out.cut_bytes("\x1b[?1049l")
  var screen = tui.Pane.new(80, 24, 0)
  _ = screen.push(until_leaving_the_screen)
  copy screen.frame(0).runs()[1..21]
}

// The colors that any of these glyphs have.
fn tints_of(glyphs: Str, picture: [List<Run>]) -> List<Color> {
  runs = picture.flat_map(row => row).filter(run => run.text.chars.any(c => glyphs.contains("{c}")))
  Set.of(runs.map(run => run.style.color)).keys()
}

test "on a 16-color terminal, cracks are magenta, the sea is blue and the bear is yellow" {
  run_as_written()
  Env.vars["TERM"] = "xterm"
  picture = picture_of_a_run()
  expect tints_of("&%x:", picture) == [:magenta]
  expect tints_of("~", picture) == [:blue]
  expect tints_of("@", picture) == [:yellow]
}

// The test's terminal, but with standard error sent somewhere else.
type ErrorsToFile {}

ErrorsToFile is Terminal {
  fn is_terminal(self, of: unix.Stream) -> Bool { of is not :error }
  forward size, set_exit_sequence, redirect_output, restore_output, set_input_mode
}

test "the colors are those of the terminal that it draws on, wherever errors go" {
  run_as_written()
  is_true_color = each(true, false)
  Env.vars["TERM"] = "xterm-256color"
  if is_true_color { Env.vars["COLORTERM"] = "truecolor" }
  picture = if each(false, true) {
    with Terminal = ErrorsToFile {} { picture_of_a_run() }
  } else {
    picture_of_a_run()
  }

  tints = tints_of("▀", picture)
  expect tints.any(tint => screens.look_of(tint) is :pale_blue)
  expect tints.all(tint => if is_true_color { tint is :rgb(_, _, _) } else { tint is :numbered(_) })
}
