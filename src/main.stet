// bear [--seed N]
//
// Bear on Thin Ice: cross new sea ice to the pack before the wind opens the water.
import cli
import io
import screen_io { ScreenIo }
import terminal
import extra/term_ui as ui
import ./app { App }
import ./terrain { Seed }
import ./view

// Cross new sea ice to the pack, before the wind opens the water.
data Options {
  seed: Seed?,  // the number of the ice to cross, which is otherwise picked at random
}

Options is cli.Cli { seed as "--seed N" }

// A seed that's picked at random is short enough to remember.
const random_seeds = 10_000

const screen_options = ui.Options { uses_mouse: false, uses_alt: false }

// How long the program has to finish after a signal such as SIGTERM.
const time_to_stop = 5s

// Takes over the terminal, runs the view until it ends, and then puts the terminal back.
fn run_on_screen(edit app: App) -> ui.Ending {
  palette = terminal.palette(:output)
  (ending, received) = terminal.full_screen(time_to_stop, screen => with ScreenIo = screen.io() {
    ui.run(edit app, screen_options, (edit draft, edit provider) => with ui.View = edit provider {
      view.show(edit draft, palette)
    })
  })

  // If a signal stopped the program, it exits by that signal once main has returned.
  if received is some(signal) { Signals.exit_with_signal(signal) }
  ending
}

fn main() -> u8 {
  options = cli.read<Options>("bear") catch e { return cli.report(e) }
  var app = App.new(options.seed else u32(Random.below(random_seeds)))
  ending = run_on_screen(edit app) catch e {
    return io.report(1, "bear: can't use the terminal: {e}")
  }

  match ending {
    :quit => 0
    :interrupted => 130  // as a shell reports Ctrl-C
  }
}
