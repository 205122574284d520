// The slice of island and sea that the world keeps, as a grid of square cells. Columns run from the
// island out to sea, and rows run upward.

pub const width = 640
pub const height = 360
pub const cells_per_meter = 4

pub type Column = Int where 0 <= it < width
pub type Row = Int where 0 <= it < height

// A height, as the number of rows that lie below it.
pub type Level = Int where 0 <= it <= height

pub data Spot { x: Column, y: Row }

// Returns none outside the section.
pub fn spot_at(x: Int, y: Int) -> Spot? { Spot { x: try Column.of(x), y: try Row.of(y) } }

pub fn Spot.index(self) -> Size { @y * width + @x }

// Cells touch along a side or at a corner.
pub fn Spot.touches(self, other: Spot) -> Bool {
  // Their centers are one side or one diagonal apart.
  spec across = @x - other.x
  spec upward = @y - other.y
  claim result == (across * across + upward * upward is 1 | 2)

  self != other and -1 <= @x - other.x <= 1 and -1 <= @y - other.y <= 1
}

pub fn Spot.neighbors(self) -> List<Spot> {
  offsets = [(0, 1), (1, 0), (-1, 0), (0, -1), (1, 1), (-1, 1), (1, -1), (-1, -1)]
  offsets.filter_map(((dx, dy)) => spot_at(@x + dx, @y + dy))
}

expect Spot { x: 0, y: 0 }.neighbors().size == 3
expect Spot { x: 5, y: 5 }.neighbors().size == 8

test "a spot touches its neighbors, and nothing else" (spot: Spot) {
  other = spot_at(spot.x + each(-2..=2), spot.y + each(-2..=2)) else return
  expect spot.touches(other) == spot.neighbors().has(other)
}
