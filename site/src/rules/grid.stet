// The plain grid that homes and sites stand on. It's measured in kilometers from its southwest
// corner.

pub const width = 240
pub const height = 160

pub type East = Int where 0 <= it <= width, "must be from 0 to 240"
pub type North = Int where 0 <= it <= height, "must be from 0 to 160"

pub data Spot { east: East, north: North }

// The drive between two spots, in a straight line at 60 km/h, to the nearest minute.
pub fn minutes_between(from: Spot, to: Spot) -> Int {
  // The straight line is within half a kilometer of it. Both sides are doubled and squared.
  spec squared = (from.east - to.east) * (from.east - to.east)
    + (from.north - to.north) * (from.north - to.north)
  claim result >= 0 and 4 * squared < (2 * result + 1) * (2 * result + 1)
  claim result == 0 or (2 * result - 1) * (2 * result - 1) <= 4 * squared

  (across, up) = (from.east - to.east, from.north - to.north)
  half_minutes = (4 * (across * across + up * up)).isqrt()
  (half_minutes + 1) / 2
}

test "a drive takes a minute for each kilometer, rounded to the nearest" (from: Spot, to: Spot) {
  kilometers = F64(from.east - to.east).hypot(F64(from.north - to.north))
  expect F64(minutes_between(from, to)) == kilometers.round()
}
