// The text around the picture, and over it.
import colors { ColorSupport }
import extra/term_ui as ui
import extra/tui { Frame, Run, Style }
import ./app { Phase }
import ./bear { Stance }
import ./crossing { Crossing, tick_length }
import ./grade { Grade }
import ./grid
import ./journey { Journey }
import ./logbook
import ./motion { Pace }
import ./picture { Paint }
import ./save_file { Failure }
import ./scene
import ./terrain { Seed }
import ./wind

pub const strong = Style { bold: true }
pub const muted = Style { dim: true }

table stance_word(stance: Stance) -> Str {
  :running(_)     => "RUN"
  :sliding        => "SLIDE"
  :sprawling      => "SPRAWL"
  :floundering(_) => "SPLASH"
  :swimming       => "SWIM"
  :climbing       => "SWIM"
}

// Every time is a whole number of ticks, so two decimal places show it exactly.
pub fn seconds(time: Duration) -> Text {
  "{time.ms() / 1000}.{(time.ms() / 10 % 100).zero_pad(2)} s"
}

fn load_words(crossing: Crossing) -> Text {
  if crossing.bear.is_unsupported(crossing.sheet) { return "no footing" }
  loads = crossing.bear.loads(crossing.sheet)
  "{loads[0].grams / 1000} kg x {loads.size}"
}

pub fn status_line(crossing: Crossing) {
  bear = crossing.bear
  speed = (bear.motion.speed / Pace.run.cruise * 6.0).round().to_int_clamped(0, 6)
  load = load_words(crossing)
  ticks = crossing.trail.size
  wind_style = Style { color: if ticks >= wind.gale_start { :red } else { :cyan } }
  time_left = (wind.deadline - ticks).ceil_div(1s.ms() / tick_length.ms())
  ui.styled_text(
    [
      Run { text: " {stance_word(bear.stance).pad_end(7)}", style: strong },
      Run { text: gauge(speed, 6), style: Style { color: :yellow } },
      Run { text: " {load.pad_end(10)}  pack " },
      Run { text: gauge(bear.center().x * 11 / grid.width, 10), style: Style { color: :green } },
      Run { text: "  wind " },
      Run { text: gauge(ticks * 11 / (wind.deadline + 1), 10), style: wind_style },
      Run { text: " {time_left} s left".pad_start(10), style: wind_style },
      Run { text: "  swims {crossing.swims().size}" },
    ],
    wraps: false,
  )
}

pub fn journey_line(journey: Journey) {
  total = journey.total()
  lives = journey.logbook.lives().with_noun("life", "lives")
  ui.label(
    " journey {journey.logbook.number}  leg {journey.leg()} of {logbook.legs}  {lives}"
      + "  total {seconds(total.time())}, {total.swims.with_noun("swim", "swims")}",
    style: strong,
  )
}

pub fn save_warning(failure: Failure) {
  comfort = if failure.may_have_lost_last_save() { "" } else { " The last good save stays." }
  ui.label(" Couldn't save: {failure.why()}.{comfort}", style: Style { color: :red, bold: true })
}

// The most pressing thing to tell the player, if there's any.
fn warning(crossing: Crossing) -> Str? {
  if crossing.trail.size >= wind.gale_start { return "Gale! The water is opening at the pack" }
  if crossing.is_adrift { return "Adrift! Get off this plate" }
  if crossing.bear.is_in_water() { return "Swim to ice that will bear you" }
  none
}

pub fn draw_warning(edit frame: Frame, crossing: Crossing) {
  text = " {warning(crossing) else return} "
  frame.put((frame.columns - text.size) / 2, 0, text, Style { bold: true, reverse: true })
}

// This hangs from the status line, so that it leaves the bear and the ice ahead of it clear.
pub fn briefing(seed: Seed) {
  ui.overlay(:below, width: :fill, () => ui.panel("Bear on Thin Ice", padding: (1, 0), () => {
    ui.text("Reach the pack, far to the right, before the wind opens the water.")
    ui.text("Run on pale ice to build up speed. Slide over blue ice, and fast over gray.")
    ui.styled_text([
      Run { text: "Sprawl when nothing else will hold. " },
      Run { text: "Ice {seed}. Press Space to run.", style: strong },
    ])
  }))
}

pub fn pause_notice(phase: Phase?) -> Run? {
  if phase != :paused { return none }
  Run { text: " Paused ", style: Style { bold: true, reverse: true } }
}

pub fn mark_notice(mark: Crossing?) -> Run? {
  mark.map(marked => Run { text: "mark at {seconds(marked.time())}", style: strong })
}

fn gauge(filled: Int, size: Int) -> Text { "█".repeat(filled) + "·".repeat(size - filled) }

// Paints that mean the same are shown together, with slashes between them.
pub fn legend(palette: ColorSupport, entries: [(List<Paint>, Str)], title: Str = "") {
  var runs: List<Run> = [Run { text: title }]
  for (paints, meaning) in entries {
    for at, paint in paints {
      runs.extend([Run { text: if at == 0 { " " } else { "/" } }, paint.swatch(palette)])
    }

    runs.push(Run { text: " {meaning} " })
  }

  ui.styled_text(runs, wraps: false)
}

// The cracked ice that the same advice goes for.
table cracked_like(grade: Grade) -> List<Paint> {
  :thick => [:cracked_run]
  :firm  => []
  :thin  => [:cracked_slide]
  :frail => [:cracked_sprawl]
  :skim  => [:cracked_swim]
}

pub fn ice_legend(palette: ColorSupport) {
  entries = Grade.all.map(grade => ([scene.paint_of(grade)] + cracked_like(grade), grade.advice))
  legend(palette, entries, title: " whole/cracked")
}

// A notice goes before the keys, where it hides none of the picture.
pub fn key_line(keys: Str, notice: Run? = none) {
  var runs: List<Run> = [Run { text: " " }]
  if notice is some(run) { runs.extend([run, Run { text: "  " }]) }
  runs.push(Run { text: keys, style: muted })
  ui.styled_text(runs, wraps: false)
}
