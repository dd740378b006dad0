// The map's cells. The shore is in the west, at x = 0, and y grows to the south.
import shading

pub const width = 320
pub const height = 64
pub const cell_count = width * height

// A cell's position, which may be off the map, or the step from one cell to another.
pub data Point { x: Int, y: Int }

// A cell on the map, numbered down each column in turn.
pub type Place = Int where 0 <= it < cell_count

pub fn point_of(place: Place) -> Point { Point { x: place / height, y: place % height } }

// Returns none if the point is off the map.
pub fn Point.place(self) -> Place? {
  claim (result is not none) == (0 <= @x < width and 0 <= @y < height)
  claim if result is some(place) { point_of(place) == self }

  if 0 <= @x < width and 0 <= @y < height { @x * height + @y } else { none }
}

pub fn Point.plus(self, step: Point) -> Point { Point { x: @x + step.x, y: @y + step.y } }

// Whether two cells are at most this many columns, and this many rows, apart.
pub spec fn are_within(a: Point, b: Point, reach: Int) -> Bool {
  (a.x - b.x).abs() <= reach and (a.y - b.y).abs() <= reach
}

// Whether two cells share a side.
pub spec fn are_neighbors(a: Int, b: Int) -> Bool {
  (a / height - b / height).abs() + (a % height - b % height).abs() == 1
}

// Returns the cells to the north, south, west and east, with none where the map ends.
pub fn neighbors(place: Place) -> [Place?; 4] {
  claim every other in 0..cell_count {
    are_neighbors(place, other) == any side in result { side == other }
  }

  [
    if place % height > 0 { place - 1 } else { none },
    if place % height < height - 1 { place + 1 } else { none },
    Place.of(place - height),
    Place.of(place + height),
  ]
}

// A number below `limit` that looks random, but is always the same for this point and `salt`.
pub fn Point.scatter(self, limit: Int, salt: Int = 0) -> Int {
  chance = shading.random((@x * 4099 + @y) * 64 + salt)
  (F64(chance) * F64(limit)).floor().to_int() else panic("a chance is finite")
}
