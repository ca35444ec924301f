// Points and rectangles on a grid of whole meters. x runs east, and y runs north.

// This holds any UTM position, and local grids on either side of their origin.
pub type Coordinate = Int where -10_000_000 <= it <= 10_000_000

pub data Rectangle { west: Coordinate, south: Coordinate, east: Coordinate, north: Coordinate }
  where west < east and south < north, "must have west < east and south < north"

// Whether the square meter whose southwest corner is (x, y) is inside.
pub spec fn Rectangle.has_square(self, x: Int, y: Int) -> Bool {
  @west <= x < @east and @south <= y < @north
}

pub fn Rectangle.overlaps(self, other: Rectangle) -> Bool {
  claim if not result {
    every x: Int {
      every y: Int { not (@has_square(x, y) and other.has_square(x, y)) }
    }
  }

  @west < other.east and other.west < @east and @south < other.north and other.south < @north
}
