// bear [--seed N] [--journey FILE]
//
// Bear on Thin Ice: cross new sea ice to the pack before the wind opens the water.
import cli
import io
import screen_io { ScreenIo }
import system
import terminal
import unix { SignalKind }
import extra/term_ui as ui
import ./app { App }
import ./display { Display }
import ./journey { Journey }
import ./save_file { Failure, SaveFile, failure_of }
import ./terrain { Seed }
import ./view

// Cross new sea ice to the pack, before the wind opens the water.
data Options {
  seed: Seed?,         // the number of the ice to cross, which is otherwise picked at random
  journey: cli.File?,  // play the five crossings that are kept in this file, or start them there
}

Options is cli.Cli { seed as "--seed N", journey as "--journey FILE" }

// A seed that's picked at random is short enough to remember.
const random_seeds = 10_000

const screen_options = ui.Options { uses_mouse: false, uses_alt: false }

// How long the program has to finish after a signal such as SIGTERM.
const time_to_stop = 5s

fn random_seed() -> Seed { u32(Random.below(random_seeds)) }

fn exit_code(ending: ui.Ending, received: SignalKind?) -> u8 {
  // If a signal stopped the program, it exits by that signal once main has returned.
  if received is some(signal) { Signals.exit_with_signal(signal) }
  match ending {
    :quit => 0
    :interrupted => 130  // as a shell reports Ctrl-C
  }
}

fn play_crossings(seed: Seed) -> u8 {
  claim never uses files

  var app = App.new(seed)
  palette = terminal.palette(:output)
  (ending, received) = terminal.full_screen(
    time_to_stop,
    screen => with ScreenIo = screen.io(), ScreenIo = Display { screen } {
      left_by = ui.run(
        edit app,
        screen_options,
        (edit draft, edit provider) => with ui.View = edit provider {
          view.show(edit draft, palette)
        },
      )

      display.flush()
      left_by
    },
  ) catch e {
    return io.report(1, "bear: can't use the terminal: {e}")
  }

  exit_code(ending, received)
}

fn report_on_file(path: Path, what: Str, failure: Failure) -> u8 {
  io.report(1, "bear: {system.unquoted_line("can't {what} {path.display()}: {failure.why()}")}")
}

fn open_journey(path: Path, seed: Seed?) -> u8 {
  if io.stat(path) is none {
    journey = Journey.new(seed else random_seed())
    return play_journey(save_file.create(path, journey), journey, is_new: true)
  }

  if seed is not none {
    return cli.report(cli.invalid("bear", "--seed is only for a new journey, and FILE exists"))
  }

  (file, journey) = save_file.open(path)
  play_journey(file, journey, is_new: false)
}

fn play_journey(take file: SaveFile, take journey: Journey, is_new: Bool) -> u8 {
  var save_error: Failure? = none, has_begun = false
  palette = terminal.palette(:output)
  (ending, received) = terminal.full_screen(
    time_to_stop,
    screen => with ScreenIo = screen.io(), ScreenIo = Display { screen } {
      has_begun = true

      // An open file can't be copied, as `ui.run` would need.
      left_by = ui.run_without_undo(
        screen_options,
        (edit provider) => with ui.View = edit provider {
          view.show_journey(
            edit journey,
            edit save_error,
            palette,
            now => failure_of(() => file.save(now)),
          )
        },
      )

      // This comes before the terminal is put back, since that may be gone or stuck.
      save_error = as_cleanup(() => failure_of(() => file.save(journey)))
      display.flush()
      left_by
    },
  ) catch e {
    if is_new and not has_begun { file.discard() }
    return io.report(1, "bear: can't use the terminal: {e}")
  }

  if save_error is some(failure) { return report_on_file(file.named, "save", failure) }
  exit_code(ending, received)
}

pub fn main() -> u8 {
  options = cli.read<Options>("bear") catch e { return cli.report(e) }
  file = options.journey else return play_crossings(options.seed else random_seed())
  var code: u8 = 0
  failure = failure_of(() => code = open_journey(file.path(), options.seed)) else return code
  report_on_file(file.path(), "open", failure)
}
