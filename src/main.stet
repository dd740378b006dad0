// bear [--seed N] [--journey FILE]
//
// Bear on Thin Ice: cross new sea ice to the pack before the wind opens the water.
import cli
import colors { ColorSupport }
import io
import screen_io { ScreenIo }
import system
import terminal
import unix { SignalKind }
import extra/term_ui as ui
import ./app { App }
import ./display { Display }
import ./journey { Journey }
import ./passes
import ./save_file { Failure, SaveFile, failure_of }
import ./terrain { Seed }

// Cross new sea ice to the pack, before the wind opens the water.
data Options {
  seed: Seed?,         // the number of the ice to cross, which is otherwise picked at random
  journey: cli.File?,  // play the five crossings that are kept in this file, or start them there
}

Options is cli.Cli { seed as "--seed N", journey as "--journey FILE" }

// A seed that's picked at random is short enough to remember.
const random_seeds = 10_000

const screen_options = ui.Options { uses_mouse: false, uses_alt: false }

// How long the program has to finish after a signal such as SIGTERM.
const time_to_stop = 5s

fn random_seed() -> Seed { u32(Random.below(random_seeds)) }

// Takes over the terminal for as long as `run` lasts, and gives that the display to bind as its
// `ScreenIo`. Returns its result, and the signal that stopped it, if one did.
fn on_terminal<R: Plain>(run: fn(Display, ColorSupport) -> R) -> (R, SignalKind?) {
  palette = terminal.palette(:output)
  terminal.full_screen(time_to_stop, screen => {
    outcome = run(Display { screen }, palette)

    // This blocks if the terminal has stalled, so a journey has to be saved by now.
    display.flush()
    outcome
  })
}

fn exit_code(ending: ui.Ending, received: SignalKind?) -> u8 {
  // If a signal stopped the program, it exits by that signal once main has returned.
  if received is some(signal) { Signals.exit_with_signal(signal) }
  match ending {
    :quit => 0
    :interrupted => 130  // as a shell reports Ctrl-C
  }
}

fn report_on_file(path: Path, what: Str, failure: Failure) -> u8 {
  io.report(1, "bear: {system.unquoted_line("can't {what} {path.display()}: {failure.why()}")}")
}

fn play_crossings(seed: Seed) -> u8 {
  claim never uses files

  var app = App.new(seed)
  (ending, received) = on_terminal((screen, palette) => with ScreenIo = screen {
    ui.run(edit app, screen_options, (edit draft, edit provider) => with ui.View = edit provider {
      passes.of_crossings(edit draft, palette)
    })
  })

  exit_code(ending, received)
}

// Plays until the player leaves, and saves. Returns how they left, and why that save failed, if it
// did.
fn run_journey(
  edit file: SaveFile,
  edit journey: Journey,
  palette: ColorSupport,
) -> (ui.Ending, Failure?) {
  var warning: Failure? = none

  // An open file can't be copied, as `ui.run` would need.
  ending = ui.run_without_undo(screen_options, (edit provider) => with ui.View = edit provider {
    passes.of_journey(edit journey, edit warning, palette, now => failure_of(() => file.save(now)))
  })

  // This comes before the terminal is put back, since that may be gone or stuck.
  (ending, as_cleanup(() => failure_of(() => file.save(journey))))
}

fn play_journey(take file: SaveFile, take journey: Journey) -> u8 {
  ((ending, save_failure), received) = on_terminal((screen, palette) => with ScreenIo = screen {
    run_journey(edit file, edit journey, palette)
  }) catch e {
    file.discard_if_unused()
    fail e
  }

  if save_failure is some(failure) { return report_on_file(file.named, "save", failure) }
  exit_code(ending, received)
}

// Starts a journey if there's no file. Returns none if there's both a file and a seed.
fn open_journey(path: Path, seed: Seed?) -> (SaveFile, Journey)? {
  if io.stat(path) is none {
    journey = Journey.new(seed else random_seed())
    return (save_file.create(path, journey), journey)
  }

  if seed is none { save_file.open(path) } else { none }
}

// This fails only if the terminal can't be used.
fn start(options: Options) -> u8 {
  path = options.journey?.path() else return play_crossings(options.seed else random_seed())
  opened = save_file.attempt(() => open_journey(path, options.seed)) catch failure {
    return report_on_file(path, "open", failure)
  }

  (file, journey) = take opened
    else return cli.report(cli.invalid("bear", "--seed is only for a new journey, and FILE exists"))

  play_journey(file, journey)
}

pub fn main() -> u8 {
  options = cli.read<Options>("bear") catch e { return cli.report(e) }
  start(options) catch e { io.report(1, "bear: can't use the terminal: {e}") }
}
