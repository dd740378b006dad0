// The ice, and the only two ways it changes: by cracking, and by drifting.
// Weights and strengths are in grams.
import bytes { Bytes }
import ./grid { Place, Point, cell_count }
import ./plates

// In millimeters.
pub type Thickness = Int where 1 <= it <= 250

// Overloaded ice loses this fraction of the excess in each tick. So it gives way slowly at first,
// and a bear that keeps moving can cross ice that it couldn't rest on.
const creep_divisor = 12

// `strength` is what the ice can still bear, which cracks have taken from.
pub data Ice { thickness: Thickness, strength: Size }

// The shore and the pack bear anything, and never move. A gap is water where ice broke.
pub type Cell = shore | pack | ice(Ice) | gap | sea

pub data Load { at: Point, grams: Size }

pub fn full_strength(thickness: Thickness) -> Size { 10 * thickness * thickness }

pub fn new_ice(thickness: Thickness) -> Cell {
  :ice(Ice { thickness, strength: full_strength(thickness) })
}

pub fn Ice.is_cracked(self) -> Bool { @strength < full_strength(@thickness) }

pub fn Cell.is_land(self) -> Bool { self is :shore | :pack }

pub fn Cell.is_solid(self) -> Bool { self is :shore | :pack | :ice(_) }

pub fn Cell.can_bear(self, grams: Int) -> Bool {
  match self {
    :shore | :pack => true
    :ice(ice) => grams <= ice.strength
    :gap | :sea => false
  }
}

// Ice that's loaded beyond its remaining strength weakens or breaks, and nothing else changes.
pub spec fn follows_cracking_rule(before: Cell, grams: Int, after: Cell) -> Bool {
  if before is :ice(was) and grams > was.strength {
    after is :gap
      or (after is :ice(now) and now.strength < was.strength and now.thickness == was.thickness)
  } else {
    after == before
  }
}

// Returns the cell after one tick under this load.
fn Cell.under(self, grams: Size) -> Cell {
  claim follows_cracking_rule(self, grams, result)

  :ice(ice) = self else return self
  if grams <= ice.strength { return self }
  damage = (grams - ice.strength).ceil_div(creep_divisor)
  if damage >= ice.strength { :gap } else { :ice(Ice { ..ice, strength: ice.strength - damage }) }
}

pub type Cells = List<Cell> where it.size == cell_count

// All of the map's cells. Only this module can change one.
pub type Sheet { pub readonly cells: Cells }

pub Sheet is Bytes

pub fn Sheet.new(cell_at: fn(Point) -> Cell) -> Sheet {
  Sheet { cells: List.filled_by(cell_count, place => cell_at(grid.point_of(place))) }
}

// Everything off the map is open sea.
pub fn Sheet.at(self, point: Point) -> Cell {
  if point.place() is some(place) { @cells[place] } else { :sea }
}

pub spec fn total_on(loads: [Load], point: Point) -> Int {
  loads.sum(load => if load.at == point { load.grams } else { 0 })
}

// Puts these loads on the ice for one tick. Loads on the same cell add up.
pub fn Sheet.press(edit self, loads: [Load]) {
  claim every place in 0..cell_count {
    follows_cracking_rule(old @cells[place], total_on(loads, grid.point_of(place)), @cells[place])
  }

  for place, grams in totals(loads) { @cells[place] = @cells[place].under(grams) }
}

fn totals(loads: [Load]) -> Map<Place, Size> {
  claim every place in 0..cell_count {
    (result.get(place) else 0) == total_on(loads, grid.point_of(place))
  }

  var sums = Map<Place, Size>()
  for done, load in loads {
    invariant every place in 0..cell_count {
      (sums.get(place) else 0) == total_on(loads[..done], grid.point_of(place))
    }

    if load.at.place() is some(loaded) { sums.get_or_insert(loaded, 0) += load.grams }
  }

  sums
}

// The sheet as one drift would leave it.
pub spec fn Sheet.drifted(self) -> Sheet {
  Sheet { cells: List.filled_by(cell_count, place => plates.after_drift(@cells, place)) }
}

// Moves every loose plate one cell downwind, and flags the cells where one was.
pub fn Sheet.drift(edit self) -> List<Bool> {
  claim result.size == cell_count
  claim every place in 0..cell_count { result[place] == plates.is_loose(old @cells, place) }
  claim every place in 0..cell_count { @cells[place] == plates.after_drift(old @cells, place) }
  claim self == (old self).drifted()

  // Nothing that's connected to the shore or the pack ever moves from under the bear.
  claim every place in 0..cell_count {
    if plates.is_connected(old @cells, place) { @cells[place] == old @cells[place] }
  }

  // Each loose cell arrives unchanged, unless it leaves the map or would lie beside what's fast.
  claim every place in 0..cell_count {
    if plates.is_loose(old @cells, place) and place % grid.height < grid.height - 1 {
      if plates.is_beside_fast_ice(old @cells, place + 1) {
        not @cells[place + 1].is_solid()
      } else {
        @cells[place + 1] == old @cells[place]
      }
    }
  } by {
    plates.nothing_blocks(old @cells, place)
  }

  // A plate never joins on again, so whatever is connected afterward was connected before.
  claim every place in 0..cell_count {
    if plates.is_connected(@cells, place) { plates.is_connected(old @cells, place) }
  }

  plates.drift(edit @cells)
}
