// Cracks that grow. The wind's pull gathers at the tip of a crack, as a load on one cell. When that
// cell breaks, the tip moves on to weak ice ahead of it.
import ./grid { Point }
import ./heading { Heading }
import ./ice { Load, Sheet }

// `reach` is how many more cells it may open, and `delay` is the ticks until the wind finds it.
pub data Tip { at: Point, heading: Heading, reach: Size, delay: Size = 0 }

// About one in this many of the cells that the bear cracks goes on growing.
const growth_odds = 5

// This lets a bear that keeps moving get clear of its own cracks.
const growth_delay = 8

const growth_headings: [Heading; 6] = [
  :north,
  :south,
  :north_east,
  :south_east,
  :north_west,
  :south_west,
]

// Returns the cracks that will grow from these loads of the bear's, before they press on the sheet.
pub fn started_by(loads: [Load], sheet: Sheet) -> List<Tip> {
  loads
    .filter(load => is_first_crack(load, sheet) and load.at.scatter(growth_odds) == 0)
    .map(load => Tip {
      at: load.at,
      heading: growth_headings[load.at.scatter(growth_headings.size, 1)],
      reach: 8 + load.at.scatter(24, 2),
      delay: growth_delay,
    })
}

fn is_first_crack(load: Load, sheet: Sheet) -> Bool {
  sheet.at(load.at) is :ice(ice) and not ice.is_cracked() and load.grams > ice.strength
}

// Returns the tip a tick later. It's none once the crack has run its length, or has met land, water
// or another crack.
pub fn Tip.advanced(self, sheet: Sheet) -> Tip? {
  // A plate can carry only a tip that's in its ice, so no tip waits in a hole.
  claim if result is some(tip) { sheet.at(tip.at) is :ice(_) }

  delay = max(@delay - 1, 0)
  match sheet.at(@at) {
    :ice(_) => Tip { ..self, delay }
    :gap if @reach > 0 => Tip { ..self, at: try @way_on(sheet), reach: @reach - 1, delay }
    :gap | :sea | :shore | :pack => none
  }
}

// Picks the weakest of the three cells ahead. Flaws in the ice keep a crack from running straight.
fn Tip.way_on(self, sheet: Sheet) -> Point? {
  var ways = List<(Point, Int)>()
  for turn in -1..=1 {
    ahead = @at.plus(@heading.turned(turn).step)
    :ice(ice) = sheet.at(ahead) else return none
    ways.push((ahead, ice.strength * (70 + ahead.scatter(60, 3))))
  }

  (try ways.min_by(way => way.1)).0
}
