// The eight directions in which the bear can face, and a crack can run.
import math { tau }
import ./grid { Point }

// These go clockwise on the screen.
pub table Heading | step: Point {
  east            | Point { x: 1, y: 0 }
  south_east      | Point { x: 1, y: 1 }
  south           | Point { x: 0, y: 1 }
  south_west      | Point { x: -1, y: 1 }
  west            | Point { x: -1, y: 0 }
  north_west      | Point { x: -1, y: -1 }
  north           | Point { x: 0, y: -1 }
  north_east      | Point { x: 1, y: -1 }
}

// In radians, clockwise from east.
pub fn Heading.angle(self) -> F64 { F64(Int(self)) * tau / 8.0 }

// Turns clockwise by eighths of a circle, or the other way if `eighths` is negative.
pub fn Heading.turned(self, eighths: Int) -> Heading {
  Heading.all[(Int(self) + eighths).floor_mod(8)]
}

// Turns one eighth toward `goal`, by the shorter way.
pub fn Heading.toward(self, goal: Heading) -> Heading {
  match (Int(goal) - Int(self)).floor_mod(8) {
    0 => self
    1..=4 => @turned(1)
    else => @turned(-1)
  }
}

expect Heading.east.toward(:north) == :north_east
expect Heading.north_east.toward(:east) == :east
expect Heading.east.toward(:east) == :east

test "four turns reach any heading" {
  start = each(Heading.all)
  goal = each(Heading.all)
  expect start.toward(goal).toward(goal).toward(goal).toward(goal) == goal
}
