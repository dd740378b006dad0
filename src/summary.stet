// The screen after a journey: how each leg went, the totals and the best.
import extra/term_ui as ui
import extra/tui { Style }
import ./hud
import ./logbook { Logbook, Tally, legs }

pub fn show(logbook: Logbook) {
  if logbook.fate() == :won {
    ui.label(" Journey {logbook.number} is won!", style: Style { color: :green, bold: true })
  } else {
    ui.label(" Journey {logbook.number} is lost.", style: Style { color: :red, bold: true })
  }

  ui.label("")
  for leg in 1..=legs { ui.label(" leg {leg}{columns(logbook.total_on(leg))}") }
  ui.label(" total{columns(logbook.total())}", style: hud.strong)
  ui.label("")
  if logbook.best is some(best) {
    ui.label(" best {hud.seconds(best.time())}, on journey {best.number}")
  } else {
    ui.label(" no best yet")
  }

  ui.spacer()
}

fn columns(tally: Tally) -> Text {
  counted(tally.tries, "try", "tries").pad_end(10)
    + hud.seconds(tally.time()).pad_start(11)
    + " "
    + counted(tally.swims, "swim", "swims")
}

// The numbers line up on their last digit.
fn counted(count: Int, one: Str, many: Str) -> Text {
  "{"{count}".pad_start(4)} {if count == 1 { one } else { many }}"
}
