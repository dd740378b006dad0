// What the screen shows, and what each key does.
import colors { ColorSupport }
import extra/term_ui as ui
import extra/tui { Key }
import ./app { Action, App }
import ./crossing
import ./finish
import ./hud
import ./scene

table action_for(key: Key) -> Action? {
  :up or :char('w')        => :steer(:north)
  :down or :char('s')      => :steer(:south)
  :left or :char('a')      => :steer(:west)
  :right or :char('d')     => :steer(:east)
  :char(' ')               => :run_or_slide
  :char('z') or :char('1') => :switch_to(:run)
  :char('x') or :char('2') => :switch_to(:slide)
  :char('c') or :char('3') => :switch_to(:sprawl)
  :char('p') or :escape    => :pause
  :char('r')               => :retry
  :char('n')               => :next_ice
  else                     => none
}

// This runs again after every key or timer, so it changes the state only inside a handler.
pub fn show(edit app: App, palette: ColorSupport) {
  ui.intercept_keys(event => event is :key(key, :plain) and handle_key(edit app, key))
  if app.phase is :playing and ui.every("tick", crossing.tick_length) { app.tick() }

  if app.crossing.outcome is some(outcome) {
    finish.show(app.crossing, outcome, app.viewed, app.best, palette)
    hud.key_line("ice {app.seed}  left/right follow the trail  r retry  n new ice  q quit")
  } else {
    show_crossing(app, palette)
  }
}

fn show_crossing(app: App, palette: ColorSupport) {
  hud.status_line(app.crossing)
  if app.phase is :ready { hud.briefing(app.seed) }
  ui.canvas((edit frame) => {
    scene.draw(edit frame, palette, app.crossing)
    hud.draw_warning(edit frame, app.crossing)
  })

  hud.ice_legend(palette)
  hud.key_line("arrows steer  Space run/slide  z run  x slide  c sprawl  p pause  q quit")
  if app.phase is :paused { hud.pause_notice() }
}

// Returns false if the key isn't one of the game's. Caps Lock makes no difference.
fn handle_key(edit app: App, typed: Key) -> Bool {
  key: Key = if typed is :char(letter) { :char(letter.lower_ascii()) } else { typed }
  if key == :char('q') { ui.quit() } else { app.act(action_for(key) else return false) }

  true
}
