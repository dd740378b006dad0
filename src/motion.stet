// How a body speeds up, slows down and turns. Distances are in cells, and times are in ticks.
import math { pi, tau }
import vectors { vec2 }
import ./grid { Point }
import ./heading { Heading }

pub type Vector = vectors.Vec2<F64>

// `cruise` is the speed that a pace settles at, and `turn` is in radians. A swimmer goes at
// `swim_into_ice` whenever there's ice in its way, whether or not it's climbing out.
pub table Pace  | cruise: F64 | gain: F64 | loss: F64 | turn: F64 {
  run           | 0.6         | 0.02      | 0.0       | 0.25
  slide         | 0.0         | 0.0       | 0.006     | 0.03
  sprawl        | 0.08        | 0.02      | 0.1       | 0.5
  swim          | 0.12        | 0.01      | 0.1       | 0.5
  swim_into_ice | 0.06        | 0.01      | 0.1       | 0.5
  still         | 0.0         | 0.0       | 0.2       | 0.5
}

// The fraction of its speed that a body loses for each radian that it turns.
const turning_drag = 0.15

// `course` is the angle of travel, which lags behind the way that the body faces.
pub data Motion { position: Vector, course: F64 = 0.0, speed: F64 = 0.0 }

// The body is on the map, and no faster than a run. Limits in claims leave room for rounding.
pub spec fn Motion.is_in_bounds(self) -> Bool { is_on_map(@position) and 0.0 <= @speed <= 0.61 }

pub spec fn is_on_map(position: Vector) -> Bool {
  0.0 <= position.x <= F64(grid.width - 1) and 0.0 <= position.y <= F64(grid.height - 1)
}

pub spec fn are_near(a: Vector, b: Vector, reach: F64) -> Bool {
  (a.x - b.x).abs() <= reach and (a.y - b.y).abs() <= reach
}

pub fn Motion.resting_at(point: Point) -> Motion { Motion { position: position_of(point) } }

pub fn position_of(point: Point) -> Vector { vec2(F64(point.x), F64(point.y)) }

pub fn direction(angle: F64) -> Vector {
  claim angle.is_finite() and is_short(result)

  // The prover can't follow `cos` and `sin`, so what it needs of them is checked on every call.
  ahead = vec2(angle.cos(), angle.sin())
  if not (angle.is_finite() and is_short(ahead)) { panic("an angle gives a unit vector") }
  ahead
}

// This is true of any vector whose length is 1.
pub fn is_short(step: Vector) -> Bool {
  step.x.abs() <= 1.0
    and step.y.abs() <= 1.0
    and (step.x + step.y).abs() <= 1.42
    and (step.x - step.y).abs() <= 1.42
}

// Returns the cell on the map that's nearest to this position.
pub fn nearest_cell(position: Vector) -> Point {
  claim result.place() is not none
  claim if is_on_map(position) { are_near(position_of(result), position, 0.501) }

  Point {
    x: position.x.round().to_int_clamped(0, grid.width - 1),
    y: position.y.round().to_int_clamped(0, grid.height - 1),
  }
}

// Moves on by one tick.
pub fn Motion.advance(edit self, pace: Pace, heading: Heading) {
  claim if (old self).is_in_bounds() {
    @is_in_bounds() and are_near(@position, old @position, 0.62)
  }

  turn = shortest_turn(@course, heading.angle()).clamp(-pace.turn, pace.turn)
  @course += turn
  ahead = direction(@course)
  prove turn == turn
  prove turn.abs() <= 0.5
  @speed = next_speed(@speed, pace, turn)
  prove if (old self).is_in_bounds() {
    (ahead.x * @speed).abs() <= 0.615 and (ahead.y * @speed).abs() <= 0.615
  }

  @shift(ahead * @speed)
}

fn next_speed(speed: F64, pace: Pace, turn: F64) -> F64 {
  claim if 0.0 <= speed <= 0.61 and turn.abs() <= 0.5 { 0.0 <= result <= 0.61 } by { cases pace }

  slowed = speed * (1.0 - turning_drag * turn.abs())
  slowed + (pace.cruise - slowed).clamp(-pace.loss, pace.gain)
}

// The edges of the map stop the body.
pub fn Motion.shift(edit self, by: Vector) {
  claim if (old self).is_in_bounds() and by.x.abs() <= 1.0 and by.y.abs() <= 1.0 { @is_in_bounds() }
  claim if (old self).is_in_bounds() and by.x.abs() <= 0.615 and by.y.abs() <= 0.615 {
    are_near(@position, old @position, 0.62)
  }

  corner = vec2(F64(grid.width - 1), F64(grid.height - 1))
  @position = (@position + by).max(vec2(0.0, 0.0)).min(corner)
}

fn shortest_turn(from: F64, to: F64) -> F64 {
  turn = to - from
  turn - tau * ((turn + pi) / tau).floor()
}
