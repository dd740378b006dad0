// How a body speeds up, slows down and turns. Distances are in cells, and times are in ticks.
import math { pi, tau }
import vectors { vec2 }
import ./grid { Point }
import ./heading { Heading }

pub type Vector = vectors.Vec2<F64>

// `cruise` is the speed that a pace settles at, and `turn` is in radians.
pub table Pace | cruise: F64 | gain: F64 | loss: F64 | turn: F64 {
  run          | 0.6         | 0.02      | 0.0       | 0.25
  slide        | 0.0         | 0.0       | 0.006     | 0.03
  sprawl       | 0.08        | 0.02      | 0.1       | 0.5
  swim         | 0.12        | 0.01      | 0.1       | 0.5
  climb        | 0.06        | 0.01      | 0.1       | 0.5
  still        | 0.0         | 0.0       | 0.2       | 0.5
}

// The fraction of its speed that a body loses for each radian that it turns.
const turning_drag = 0.15

// `course` is the angle of travel, which lags behind the way that the body faces.
pub data Motion { position: Vector, course: F64 = 0.0, speed: F64 = 0.0 }

pub fn Motion.resting_at(point: Point) -> Motion { Motion { position: position_of(point) } }

pub fn position_of(point: Point) -> Vector { vec2(F64(point.x), F64(point.y)) }

pub fn direction(angle: F64) -> Vector { vec2(angle.cos(), angle.sin()) }

// Returns the cell on the map that's nearest to this position.
pub fn nearest_cell(position: Vector) -> Point {
  Point {
    x: position.x.round().to_int_clamped(0, grid.width - 1),
    y: position.y.round().to_int_clamped(0, grid.height - 1),
  }
}

// Moves on by one tick.
pub fn Motion.advance(edit self, pace: Pace, heading: Heading) {
  turn = shortest_turn(@course, heading.angle()).clamp(-pace.turn, pace.turn)
  @course += turn
  @speed *= 1.0 - turning_drag * turn.abs()
  @speed += (pace.cruise - @speed).clamp(-pace.loss, pace.gain)
  @shift(direction(@course) * @speed)
}

// The edges of the map stop the body.
pub fn Motion.shift(edit self, by: Vector) {
  corner = vec2(F64(grid.width - 1), F64(grid.height - 1))
  @position = (@position + by).max(vec2(0.0, 0.0)).min(corner)
}

fn shortest_turn(from: F64, to: F64) -> F64 {
  turn = to - from
  turn - tau * ((turn + pi) / tau).floor()
}
