// The rising wind. It acts on the ice only through loads, so it can't crack what's strong enough.
import bytes { Bytes }
import ./bear { Bear }
import ./cracks { Tip }
import ./grid { Point }
import ./ice { Load, Sheet }

// The tick at which the water is open.
pub const deadline = 1400

pub const gale_start = deadline - 120
const first_gust = 280
const ticks_per_gust = 70

// In grams. This breaks the thickest ice within a tick.
const gale_load = 8_200_000

// In cells, at the deadline.
const open_lead_width = 20

pub type Wind { tips: List<Tip> }

pub Wind is Bytes

pub fn Wind.new(take tips: List<Tip> = []) -> Wind { Wind { tips } }

// The load at a crack's tip, in grams. At first it stops at thick ice, and in the end at nothing.
fn pull(ticks: Size) -> Size { 220_000 + 480_000 * ticks / deadline }

pub fn Wind.loads(self, sheet: Sheet, ticks: Size) -> List<Load> {
  at_tips = @tips.filter(tip => tip.delay == 0).map(tip => Load { at: tip.at, grams: pull(ticks) })
  at_tips + gale_loads(sheet, ticks)
}

// The gale tears the new ice off the pack, in a lead that widens until the deadline.
fn gale_loads(sheet: Sheet, ticks: Size) -> List<Load> {
  var loads = List<Load>()
  if ticks < gale_start { return loads }

  lead_width = 1 + (ticks - gale_start) * open_lead_width / (deadline - gale_start)
  for y in 0..grid.height {
    var edge = grid.width
    while sheet.at(Point { x: edge - 1, y }) is :pack { edge -= 1 }
    for x in edge - lead_width..edge {
      at = Point { x, y }
      if sheet.at(at) is :ice(_) { loads.push(Load { at, grams: gale_load }) }
    }
  }

  loads
}

// Moves the cracks on by one tick. This comes before any drift, so that every tip is then in ice.
pub fn Wind.grow_cracks(edit self, sheet: Sheet) {
  @tips = @tips.filter_map(tip => tip.advanced(sheet))
}

// Adds the cracks that the bear's weight, or a gust, starts in this tick.
pub fn Wind.start_cracks(edit self, sheet: Sheet, bear: Bear, ticks: Size) {
  @tips += cracks.started_by(bear.loads(sheet), sheet)
  if gust(sheet, bear.center(), ticks) is some(tip) { @tips.push(tip) }
}

// A crack in a plate drifts with the plate, and ends if the ice at its tip is lost.
pub fn Wind.carry_tips(edit self, was_loose: [Bool], drifted: Sheet) {
  for edit tip in @tips {
    if tip.at.place() is some(place) and was_loose[place] { tip.at.y += 1 }
  }

  @tips.retain(tip => drifted.at(tip.at) is :ice(_))
}

// A gust starts a crack at one edge of the ice or the other. It does so a little ahead of the bear,
// where the player can see it coming. The later it is, the farther the crack may run.
fn gust(sheet: Sheet, bear_at: Point, ticks: Size) -> Tip? {
  if ticks < first_gust or ticks % ticks_per_gust != 0 { return none }

  x = bear_at.x + 15 + bear_at.scatter(35, 4)
  from_north = ticks / ticks_per_gust % 2 == 0
  column = List.filled_by(grid.height, y => Point {
    x,
    y: if from_north { y } else { grid.height - 1 - y },
  })

  edge = try column.first_where(point => sheet.at(point) is :ice(_))
  Tip { at: edge, heading: if from_north { :south } else { :north }, reach: 10 + ticks / 30 }
}
