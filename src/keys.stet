// What each key asks for, and the words that name the keys on each screen.
import extra/term_ui as ui
import extra/tui { Key }
import ./app { Action, App, Phase }

// `suspend` is Ctrl-Z.
pub type Request = act(Action) | suspend

table action_for(key: Key) -> Action? {
  :up or :char('w')        => :steer(:north)
  :down or :char('s')      => :steer(:south)
  :left or :char('a')      => :steer(:west)
  :right or :char('d')     => :steer(:east)
  :char(' ')               => :run_or_slide
  :char('z') or :char('1') => :switch_to(:run)
  :char('x') or :char('2') => :switch_to(:slide)
  :char('c') or :char('3') => :switch_to(:sprawl)
  :char('p') or :escape    => :pause
  :char('m')               => :mark
  :char('b')               => :go_back
  :char('r')               => :retry
  :char('n')               => :next_ice
  :enter                   => :go_on
  else                     => none
}

// Returns what the key that was just pressed asks for, if one was. This quits at `q`, and leaves
// the suspending to the widgets. Caps Lock makes no difference.
pub fn read() -> Request? {
  var request: Request? = none
  ui.intercept_keys(event => {
    if event is :key(:char('z'), :ctrl) { request = :suspend }
    :key(typed, :plain) = event else return false
    key: Key = if typed is :char(letter) { :char(letter.lower_ascii()) } else { typed }
    if key == :char('q') { ui.quit() } else { request = :act(action_for(key) else return false) }

    true
  })

  request
}

// The keys that work on a screen: in any game, only outside a journey, and only in one.
data Words { anywhere: Str = "", outside_journey: Str = "", in_journey: Str = "" }

// A journey's summary has no phase.
fn words_on(phase: Phase?) -> Words {
  match phase {
    :ready => Words {
      anywhere: "Space run  z run  x slide  c sprawl",
      outside_journey: "n new ice",
    }
    :playing => Words {
      anywhere: "arrows steer  Space run/slide  z run  x slide  c sprawl  p pause",
      outside_journey: "m mark  r retry  n new ice",
    }
    :paused => Words {
      anywhere: "p go on",
      outside_journey: "m mark  r retry  n new ice",
      in_journey: "r give up (costs a life)",
    }
    :finished => Words {
      anywhere: "left/right follow the trail",
      outside_journey: "r retry  n new ice",
      in_journey: "Enter go on",
    }
    none => Words { in_journey: "r this journey again  n new journey" }
  }
}

fn row_with_quit(first: Str, second: Str) -> Text {
  [first, second, "q quit"].filter(words => not words.is_empty()).join("  ")
}

// Outside a journey, the keys take two rows on every screen, so that the picture never moves.
pub fn rows(app: App) -> (Text, Text) {
  words = words_on(app.phase)
  go_back = if app.mark is none { "" } else { "b go back" }
  (words.anywhere, row_with_quit(go_back, words.outside_journey))
}

pub fn journey_row(phase: Phase?) -> Text {
  words = words_on(phase)
  row_with_quit(words.anywhere, words.in_journey)
}
