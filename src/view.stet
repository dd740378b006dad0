// What the screen shows, and what each key does.
import colors { ColorSupport }
import extra/term_ui as ui
import extra/tui { Key }
import ./app { Action, App, Phase }
import ./crossing
import ./display { Backlog }
import ./finish
import ./hud
import ./journey { Journey }
import ./save_file { Failure }
import ./scene
import ./summary

table action_for(key: Key) -> Action? {
  :up or :char('w')        => :steer(:north)
  :down or :char('s')      => :steer(:south)
  :left or :char('a')      => :steer(:west)
  :right or :char('d')     => :steer(:east)
  :char(' ')               => :run_or_slide
  :char('z') or :char('1') => :switch_to(:run)
  :char('x') or :char('2') => :switch_to(:slide)
  :char('c') or :char('3') => :switch_to(:sprawl)
  :char('p') or :escape    => :pause
  :char('m')               => :mark
  :char('b')               => :go_back
  :char('r')               => :retry
  :char('n')               => :next_ice
  :enter                   => :go_on
  else                     => none
}

const keys_to_start = "Space run  z run  x slide  c sprawl"
const keys_in_play = "arrows steer  Space run/slide  z run  x slide  c sprawl  p pause"

// Outside a journey, the keys take two rows on every screen, so that the picture never moves.
table upper_keys(phase: Phase) -> Str {
  :ready    => keys_to_start
  :playing  => keys_in_play
  :paused   => "p go on"
  :finished => "left/right follow the trail"
}

table lower_keys(phase: Phase, has_mark: Bool) -> Str {
  :ready    | _     => "n new ice"
  :finished | false => "r retry  n new ice"
  :finished | true  => "b go back  r retry  n new ice"
  _         | false => "m mark  r retry  n new ice"
  _         | true  => "b go back  m mark  r retry  n new ice"
}

table journey_keys(phase: Phase?) -> Str {
  :ready    => keys_to_start
  :playing  => keys_in_play
  :paused   => "p go on  r give up (costs a life)"
  :finished => "left/right follow the trail  Enter go on"
  none      => "r this journey again  n new journey"
}

// The timer beats on while a slow or stalled terminal is still taking a picture. Those beats are
// dropped, so that the clock never runs on unseen.
fn is_tick_due() -> Bool {
  ui.every("tick", crossing.tick_length) and Backlog.is_empty()
}

// This runs again after every key or timer, so it changes the state only inside a handler.
pub fn show(edit app: App, palette: ColorSupport) {
  handle_keys(action => app.act(action))
  if app.phase is :playing and is_tick_due() { app.tick() }

  show_try(app, palette, shows_record: true)
  ice = if app.phase is :finished { "ice {app.seed}  " } else { "" }
  hud.key_line("{ice}{upper_keys(app.phase)}", hud.pause_notice(app.phase))
  hud.key_line("{lower_keys(app.phase, app.mark is not none)}  q quit", hud.mark_notice(app.mark))
}

// This calls `save` whenever the journey moves on, and so before the player sees that it has, and
// at Ctrl-Z. `save` returns why it failed, if it did.
pub fn show_journey(
  edit journey: Journey,
  edit save_error: Failure?,
  palette: ColorSupport,
  save: fn(Journey) -> Failure?,
) {
  handle_keys(action => if journey.act(action) { save_error = save(journey) })

  // Ctrl-Z goes on to suspend the game, and no signal is heard if the terminal then stalls.
  ui.intercept_keys(event => {
    if event is :key(:char('z'), :ctrl) { save_error = save(journey) }
    false
  })

  if journey.phase() == :playing and is_tick_due() and journey.tick() { save_error = save(journey) }

  if journey.app is some(app) {
    show_try(app, palette, shows_record: false)
    hud.journey_line(journey)
  } else {
    summary.show(journey.logbook)
  }

  if save_error is some(failure) { hud.save_warning(failure) }
  hud.key_line("{journey_keys(journey.phase())}  q quit", hud.pause_notice(journey.phase()))
}

fn show_try(app: App, palette: ColorSupport, shows_record: Bool) {
  if app.phase is :finished {
    finish.show(app, palette, shows_record)
  } else {
    show_crossing(app, palette)
  }
}

fn show_crossing(app: App, palette: ColorSupport) {
  hud.status_line(app.crossing)
  if app.phase is :ready { hud.briefing(app.seed) }
  ui.canvas((edit frame) => {
    scene.draw(edit frame, palette, app.crossing)
    hud.draw_warning(edit frame, app.crossing)
  })

  hud.ice_legend(palette)
}

// Caps Lock makes no difference.
fn handle_keys(act: fn(Action)) {
  ui.intercept_keys(event => {
    :key(typed, :plain) = event else return false
    key: Key = if typed is :char(letter) { :char(letter.lower_ascii()) } else { typed }
    if key == :char('q') { ui.quit() } else { act(action_for(key) else return false) }

    true
  })
}
