// Plays the game with no terminal, in a Session.
import colors { ColorSupport }
import extra/term_ui as ui
import extra/tui { Frame }
import ./app { App }
import ./crossing
import ./journey { Journey }
import ./passes
import ./save_file { Failure }
import ./terrain { Seed }

pub trait Game {
  pass(edit self, edit provider: ui.ViewProvider, palette: ColorSupport)
}

pub App is Game {
  fn pass(edit self, edit provider: ui.ViewProvider, palette: ColorSupport) {
    with ui.View = edit provider { passes.of_crossings(edit self, palette) }
  }
}

// `saves` has each journey that was saved. While `disk_problem` is set, they fail instead.
pub data KeptJourney {
  journey: Journey,
  saves: List<Journey> = [],
  disk_problem: Failure? = none,
  warning: Failure? = none,
}

pub KeptJourney is Game {
  fn pass(edit self, edit provider: ui.ViewProvider, palette: ColorSupport) {
    with ui.View = edit provider {
      passes.of_journey(edit @journey, edit @warning, palette, now => {
        if @disk_problem is none { @saves.push(now) }
        @disk_problem
      })
    }
  }
}

pub type Player<G: Game> { pub game: G, session: ui.Session }

pub fn on_ice(seed: Seed, size: (Int, Int) = (80, 24)) -> Player<App> {
  Player { game: App.new(seed), session: ui.Session.new(size) }
}

pub fn on_journey(take journey: Journey, size: (Int, Int) = (80, 24)) -> Player<KeptJourney> {
  Player { game: KeptJourney { journey }, session: ui.Session.new(size) }
}

pub fn Player.look(edit self, palette: ColorSupport = :true_color) -> Frame {
  @session.render((edit provider) => @game.pass(edit provider, palette))
}

// Types some keys and lets some ticks pass. Returns the text that's then on the screen.
pub fn Player.play(edit self, keys: Str, ticks: Int = 0) -> Text {
  @session.send_keys(keys, uses_alt: false)
  var frame = @look()
  for _ in 0..ticks {
    @session.advance(crossing.tick_length)
    frame = @look()
  }

  frame.text()
}

// Plays as `play` does, and returns the screen's lines, trimmed.
pub fn Player.lines(edit self, keys: Str, ticks: Int = 0) -> List<Text> {
  @play(keys, ticks).lines().map(line => "{line.trim()}")
}

// Types some keys, and then lets the crossing run to its end.
pub fn finish_after(edit player: Player<App>, keys: Str) -> Text {
  _ = player.play(keys)
  while player.game.phase is :playing { player.game.tick() }
  player.play("")
}
