// What the screen shows. Nothing here changes the game.
import colors { ColorSupport }
import extra/term_ui as ui
import ./app { App }
import ./finish
import ./hud
import ./journey { Journey }
import ./keys
import ./save_file { Failure }
import ./scene
import ./summary

pub fn show(app: App, palette: ColorSupport) {
  show_try(app, palette, shows_record: true)
  (upper_keys, lower_keys) = keys.rows(app)
  ice = if app.phase is :finished { "ice {app.seed}  " } else { "" }
  hud.key_line("{ice}{upper_keys}", hud.pause_notice(app.phase))
  hud.key_line(lower_keys, hud.mark_notice(app.mark))
}

// `warning` is why the last save failed, if it did.
pub fn show_journey(journey: Journey, warning: Failure?, palette: ColorSupport) {
  if journey.app is some(app) {
    show_try(app, palette, shows_record: false)
    hud.journey_line(journey)
  } else {
    summary.show(journey.logbook)
  }

  if warning is some(failure) { hud.save_warning(failure) }
  hud.key_line(keys.journey_row(journey.phase()), hud.pause_notice(journey.phase()))
}

fn show_try(app: App, palette: ColorSupport, shows_record: Bool) {
  if app.phase is :finished {
    finish.show(app, palette, shows_record)
  } else {
    show_crossing(app, palette)
  }
}

fn show_crossing(app: App, palette: ColorSupport) {
  hud.status_line(app.crossing)
  if app.phase is :ready { hud.briefing(app.seed) }
  ui.canvas((edit frame) => {
    scene.draw(edit frame, palette, app.crossing)
    hud.draw_warning(edit frame, app.crossing)
  })

  hud.ice_legend(palette)
}
