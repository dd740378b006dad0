// The lines of text around the picture.
import extra/term_ui as ui
import extra/tui { Run, Style }
import ./bear { Stance }
import ./crossing { Crossing }
import ./grade { Grade }
import ./motion { Pace }
import ./picture { Paint }
import ./scene

const strong = Style { bold: true }
pub const muted = Style { dim: true }

table stance_word(stance: Stance) -> Str {
  :running(_)     => "RUN"
  :sliding        => "SLIDE"
  :sprawling      => "SPRAWL"
  :floundering(_) => "SPLASH"
  :swimming       => "SWIM"
}

// Every time is a whole number of ticks, so two decimal places show it exactly.
pub fn seconds(time: Duration) -> Text {
  "{time.ms() / 1000}.{(time.ms() / 10 % 100).zero_pad(2)} s"
}

pub fn status_line(crossing: Crossing) {
  bear = crossing.bear
  loads = bear.loads(crossing.sheet)
  speed = (bear.motion.speed / Pace.run.cruise * 6.0).round().to_int_clamped(0, 6)
  ui.styled_text(
    runs: [
      Run { text: " {stance_word(bear.stance).pad_end(7)}", style: strong },
      Run { text: gauge(speed, 6), style: Style { color: :yellow } },
      Run { text: " {"{loads[0].grams / 1000}".pad_start(3)} kg x {"{loads.size}".pad_end(2)}" },
      Run { text: "  swims {crossing.plunges().size}" },
      Run { text: "  {seconds(crossing.time()).pad_start(7)}" },
    ],
    wraps: false,
  )
}

fn gauge(filled: Int, size: Int) -> Text { "█".repeat(filled) + "·".repeat(size - filled) }

pub fn legend(entries: [(Paint, Str)]) {
  var runs = List<Run>()
  for (paint, meaning) in entries {
    runs.push(Run { text: " ██", style: Style { color: paint.color() } })
    runs.push(Run { text: " {meaning} " })
  }

  ui.styled_text(runs, wraps: false)
}

pub fn ice_legend() {
  legend(Grade.all.map(grade => (scene.paint_of(grade), grade.advice)))
}

pub fn key_line(keys: Str) { ui.label(" {keys}", style: muted) }
