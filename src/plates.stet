// Which ice is held fast, and how the rest drifts.
import ./grid { Place, are_neighbors, cell_count, height }
import ./ice { Cell, Cells }

// Whether a path of unbroken ice leads from this cell to the shore or the pack, within `steps`.
spec fn reaches_land(cells: Cells, place: Place, steps: Int) -> Bool {
  match cells[place] {
    :shore | :pack => true
    :gap | :sea => false
    :ice(_) => steps > 0 and any next in 0..cell_count {
      are_neighbors(place, next) and reaches_land(cells, next, steps - 1)
    }
  }
}

spec data Steps { count: Int }

pub spec fn is_connected(cells: Cells, place: Place) -> Bool {
  any steps: Steps { reaches_land(cells, place, steps.count) }
}

proof fn connection_spreads(cells: Cells, from: Place, to: Place) {
  require is_connected(cells, from), are_neighbors(from, to), cells[to].is_solid()
  claim is_connected(cells, to)

  prove every steps: Steps {
    if reaches_land(cells, from, steps.count) { is_connected(cells, to) }
  } by {
    prove reaches_land(cells, to, Steps { count: max(steps.count, 0) + 1 }.count)
  }
}

// Whether every solid cell beside this one is flagged.
spec fn has_spread(cells: Cells, is_fast: [Bool], place: Int) -> Bool {
  every next in 0..cell_count {
    if are_neighbors(place, next) and cells[next].is_solid() { is_fast.get(next) == true }
  }
}

// Flags that begin at the land, and have nowhere left to spread, miss no path.
proof fn no_path_is_missed(cells: Cells, is_fast: [Bool], steps: Int) {
  require is_fast.size == cell_count
  require every place in 0..cell_count {
    if cells[place].is_land() { is_fast[place] }
  }

  require every place in 0..cell_count {
    if is_fast[place] { has_spread(cells, is_fast, place) }
  }

  claim every place in 0..cell_count {
    if reaches_land(cells, place, steps) { is_fast[place] }
  }

  if steps > 0 { no_path_is_missed(cells, is_fast, steps - 1) }
}

// Flags the land, and the ice that it holds fast.
fn fast_cells(cells: Cells) -> List<Bool> {
  claim result.size == cell_count
  claim every place in 0..cell_count { result[place] == is_connected(cells, place) }

  var is_fast = List.filled(cell_count, false), pending = List<Place>()
  for place in 0..cell_count {
    invariant every at in 0..cell_count { is_fast[at] == pending.has(at) }

    if cells[place].is_land() {
      is_fast[place] = true
      pending.push(place)
    }
  }

  while pending.pop() is some(place) {
    // Every flag is earned, and every flagged cell has spread or is waiting to.
    invariant every at in 0..cell_count {
      if is_fast[at] { is_connected(cells, at) }
    }

    invariant every at in 0..cell_count {
      if is_fast[at] { pending.has(at) or has_spread(cells, is_fast, at) }
    }

    spread(cells, place, edit is_fast, edit pending)
  }

  prove every steps: Steps {
    every at in 0..cell_count {
      if reaches_land(cells, at, steps.count) { is_fast[at] }
    }
  } by {
    no_path_is_missed(cells, is_fast, steps.count)
  }

  is_fast
}

// Flags the solid cells beside `place`, and adds those that are new to `pending`.
fn spread(cells: Cells, place: Place, edit is_fast: List<Bool>, edit pending: List<Place>) {
  require is_fast.size == cell_count
  proved require is_connected(cells, place)
  claim is_fast.size == cell_count
  claim every at in 0..cell_count {
    is_fast[at] == (old is_fast[at] or (are_neighbors(place, at) and cells[at].is_solid()))
  }

  claim every at in 0..cell_count {
    pending.has(at) == ((old pending).has(at) or (is_fast[at] and not old is_fast[at]))
  }

  claim every at in 0..cell_count {
    if is_fast[at] and not old is_fast[at] { is_connected(cells, at) }
  }

  for side in grid.neighbors(place) {
    if side is some(next) and not is_fast[next] and cells[next].is_solid() {
      proof connection_spreads(cells, place, next)
      is_fast[next] = true
      pending.push(next)
    }
  }
}

pub spec fn is_loose(cells: Cells, place: Place) -> Bool {
  cells[place] is :ice(_) and not is_connected(cells, place)
}

// The shore and the pack count as fast ice.
pub spec fn is_beside_fast_ice(cells: Cells, place: Place) -> Bool {
  any next in 0..cell_count { are_neighbors(place, next) and is_connected(cells, next) }
}

// What a cell holds once the plates have drifted one cell to the south. Ice that would come to lie
// beside fast ice slides under it and is lost, so that a plate never jams or joins on again.
pub spec fn after_drift(cells: Cells, place: Place) -> Cell {
  if is_connected(cells, place) { return cells[place] }
  if place % height > 0 and is_loose(cells, place - 1) and not is_beside_fast_ice(cells, place) {
    return cells[place - 1]
  }

  if cells[place] is :ice(_) { :sea } else { cells[place] }
}

// The cell south of a loose one isn't fast, or it would hold that one.
pub proof fn nothing_blocks(cells: Cells, place: Place) {
  claim if is_loose(cells, place) and place % height < height - 1 {
    not is_connected(cells, place + 1) and not cells[place + 1].is_land()
  }

  if is_loose(cells, place) and place % height < height - 1 {
    if is_connected(cells, place + 1) { connection_spreads(cells, place + 1, place) }
  }
}

// Moves every loose plate one cell to the south, and flags the cells where one was.
pub fn drift(edit cells: Cells) -> List<Bool> {
  claim result.size == cell_count
  claim every place in 0..cell_count { result[place] == is_loose(old cells, place) }
  claim every place in 0..cell_count { cells[place] == after_drift(old cells, place) }
  claim every place in 0..cell_count {
    if is_connected(cells, place) { is_connected(old cells, place) }
  }

  is_fast = fast_cells(cells)
  was_loose = List.filled_by(cell_count, place => cells[place].is_solid() and not is_fast[place])
  cells = List.filled_by(cell_count, place => {
    is_reached = place % height > 0 and was_loose[place - 1]
    if is_reached and not is_fast[place] and not touches(is_fast, place) {
      cells[place - 1]
    } else if was_loose[place] {
      :sea
    } else {
      cells[place]
    }
  })

  was_loose
}

fn touches(flags: [Bool], place: Place) -> Bool {
  require flags.size == cell_count
  claim result == any next in 0..cell_count { are_neighbors(place, next) and flags[next] }

  grid.neighbors(place).any(side => side is some(next) and flags[next])
}
