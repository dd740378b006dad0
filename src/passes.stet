// One pass of the game: it takes a key or a tick, saves a journey if that's due, and draws.
//
// The widgets make several passes for each key or timer, and only one of them is given the event.
// So a pass changes nothing unless it has a key or a tick.
import colors { ColorSupport }
import extra/term_ui as ui
import ./app { App }
import ./crossing
import ./display { Backlog }
import ./journey { Journey }
import ./keys
import ./save_file { Failure }
import ./view

// The timer beats on while a slow or stalled terminal is still taking a picture. Those beats are
// dropped, so that the clock never runs on unseen.
fn is_tick_due() -> Bool {
  ui.every("tick", crossing.tick_length) and Backlog.is_empty()
}

pub fn of_crossings(edit app: App, palette: ColorSupport) {
  if keys.read() is some(:act(action)) { app.act(action) }
  if app.phase is :playing and is_tick_due() { app.tick() }
  view.show(app, palette)
}

// `save` returns why it failed, if it did, and `warning` keeps that until the next save. Saving
// comes before drawing, so the player never sees a journey move on before it has been saved.
pub fn of_journey(
  edit journey: Journey,
  edit warning: Failure?,
  palette: ColorSupport,
  save: fn(Journey) -> Failure?,
) {
  is_save_due = advance(edit journey)
  if is_save_due { warning = save(journey) }
  view.show_journey(journey, warning, palette)
}

// Returns true if the journey has moved on, or is about to be suspended.
fn advance(edit journey: Journey) -> Bool {
  is_due_to_key = match keys.read() {
    some(:act(action)) => journey.act(action)

    // No signal is heard if the terminal stalls as the game is being suspended.
    some(:suspend) => true
    none => false
  }

  has_try_ended = journey.phase() == :playing and is_tick_due() and journey.tick()
  is_due_to_key or has_try_ended
}
