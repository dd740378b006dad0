// The rising wind. It acts on the ice only through loads, so it can't crack what's strong enough.
import ./cracks { Tip }
import ./grid { Point }
import ./ice { Load, Sheet }

// The tick at which the water is open.
pub const deadline = 1200

pub type Wind { tips: List<Tip> = [] }

pub fn Wind.new() -> Wind { Wind {} }

// The load at a crack's tip, in grams. At first it stops at thick ice, and in the end at nothing.
fn pull(ticks: Size) -> Size { 220_000 + 480_000 * ticks / deadline }

pub fn Wind.loads(self, ticks: Size) -> List<Load> {
  @tips.filter(tip => tip.delay == 0).map(tip => Load { at: tip.at, grams: pull(ticks) })
}

// Moves on by one tick, in which the bear puts these loads on the sheet.
pub fn Wind.advance(edit self, sheet: Sheet, bear_loads: [Load]) {
  @tips = @tips.filter_map(tip => tip.advanced(sheet)) + cracks.started_by(bear_loads, sheet)
}
