// Why a running bear's paws are never more than 8 cells from its center.
part of bear

// A paw is aimed at most 3 cells ahead and 2 aside, which is under 3.86 along either axis.
proof fn aims_are_near(position: Vector, ahead: Vector, side: F64) {
  require motion.is_on_map(position), motion.is_short(ahead), side == -2.0 or side == 2.0
  claim motion.are_near(position + ahead * 3.0 + ahead.perpendicular() * side, position, 3.86) by {
    cases side == 2.0
  }

  claim motion.are_near(position - ahead * 1.5 - ahead.perpendicular() * side, position, 3.86) by {
    cases side == 2.0
  }
}

// Rounding to a cell adds half a cell to that, and stepping over a crack adds one more.
proof fn lands_in_reach(paw: Point, aim: Vector, position: Vector) {
  require motion.is_on_map(position), motion.are_near(aim, position, 3.86)
  require paw.place() is not none, grid.are_within(paw, motion.nearest_cell(aim), 1)
  claim is_in_reach(paw, position, 5.4)

  cell = motion.nearest_cell(aim)
  prove (F64(cell.x) - position.x).abs() <= 4.37
  prove (F64(cell.y) - position.y).abs() <= 4.37
  prove (F64(paw.x) - F64(cell.x)).abs() <= 1.001
  prove (F64(paw.y) - F64(cell.y)).abs() <= 1.001
}

// Rounding the bear's own position adds less than a whole cell.
proof fn reach_in_cells(paw: Point, position: Vector, reach: F64) {
  require motion.is_on_map(position)
  claim if reach <= 8.0 and is_in_reach(paw, position, reach) and paw.y < grid.height {
    grid.are_within(paw, motion.nearest_cell(position), 8)
  }

  cell = motion.nearest_cell(position)
  if reach <= 8.0 and is_in_reach(paw, position, reach) and paw.y < grid.height {
    prove (F64(paw.x) - F64(cell.x)).abs() <= 8.6
    prove (F64(paw.y) - F64(cell.y)).abs() <= 8.6
  }
}

proof fn paws_are_near(bear: Bear) {
  claim if bear.keeps_paws_near(0.0) and bear.stance is :running(stride) {
    every paw in stride.paws {
      paw.y >= grid.height or grid.are_within(paw, bear.center(), 8)
    }
  }

  if bear.stance is :running(stride) and bear.keeps_paws_near(0.0) {
    reach = 5.4 + 0.63 * F64(stride.ticks) + 0.0
    reach_in_cells(stride.paws[0], bear.motion.position, reach)  // the forepaw
    reach_in_cells(stride.paws[1], bear.motion.position, reach)  // the hind paw
  }
}
