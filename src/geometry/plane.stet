// Points, segments and rectangles on a grid of whole meters. x runs east, and y runs north.

// This holds any UTM position, and local grids on either side of their origin.
pub type Coordinate = Int where -10_000_000 <= it <= 10_000_000

pub data Point { x: Coordinate, y: Coordinate }
pub Point is Ordered

// A point is written as [x, y].
pub Point is StandIn {
  is_lossless = true
  fn stand_in(self) -> (Coordinate, Coordinate) { (@x, @y) }
  fn from_stand_in(take pair: (Coordinate, Coordinate)) -> Point? { Point { x: pair.0, y: pair.1 } }
}

type Offset = Int where -20_000_000 <= it <= 20_000_000
pub data Vector { x: Offset, y: Offset }

// Positive if `other` points to the left of this vector, and 0 if the two are parallel.
pub fn Vector.cross(self, other: Vector) -> Int { @x * other.y - @y * other.x }

pub fn Vector.dot(self, other: Vector) -> Int { @x * other.x + @y * other.y }

pub fn Point.to(self, other: Point) -> Vector { Vector { x: other.x - @x, y: other.y - @y } }

// Whether the point is on the segment from `one` to `other`, and at neither end.
pub fn Point.is_between(self, one: Point, other: Point) -> Bool {
  claim result
    == ((@x - one.x) * (other.y - one.y) == (@y - one.y) * (other.x - one.x)
      and min(one.x, other.x) <= @x <= max(one.x, other.x)
      and min(one.y, other.y) <= @y <= max(one.y, other.y)
      and self != one
      and self != other)

  @to(one).cross(@to(other)) == 0 and @to(one).dot(@to(other)) < 0
}

// The distance along grid lines. It's never less than the straight distance, and along a sheet's
// side it's the same.
pub fn Point.grid_distance(self, other: Point) -> Int {
  (other.x - @x).abs() + (other.y - @y).abs()
}

pub data Segment { from: Point, to: Point }

pub fn Segment.heading(self) -> Vector { @from.to(@to) }

pub fn Segment.reversed(self) -> Segment { Segment { from: @to, to: @from } }

// Whether the two cross or touch. Either may be a single point.
pub fn Segment.meets(self, other: Segment) -> Bool {
  ranges_meet(@from.x, @to.x, other.from.x, other.to.x)
    and ranges_meet(@from.y, @to.y, other.from.y, other.to.y)
    and @reaches_line_of(other)
    and other.reaches_line_of(self)
}

// Whether what's from `a` to `b` shares a number with what's from `c` to `d`.
fn ranges_meet(a: Int, b: Int, c: Int, d: Int) -> Bool {
  min(a, b) <= max(c, d) and min(c, d) <= max(a, b)
}

fn Segment.reaches_line_of(self, other: Segment) -> Bool {
  heading = other.heading()
  heading.cross(other.from.to(@from)).sign() * heading.cross(other.from.to(@to)).sign() <= 0
}

// The shortest whole-meter vector that points along the segment.
pub fn Segment.step(self) -> Vector {
  require @from != @to

  heading = @heading()
  steps = heading.x.abs().gcd(heading.y.abs())
  Vector { x: heading.x / steps, y: heading.y / steps }
}

// The sides of a ring, whose last point leads to its first. A repeated point adds no side.
pub fn sides_of(ring: [Point]) -> List<Segment> {
  List
    .filled_by(ring.size, i => Segment { from: ring[i], to: ring[(i + 1) % ring.size] })
    .filter(side => side.from != side.to)
}

// Twice the area inside some closed rings' sides. It's negative if they run clockwise.
pub fn doubled_area(sides: [Segment]) -> Int {
  sides.sum(side => side.from.x * side.to.y - side.to.x * side.from.y)
}

// The sides of a ring, turned so that its inside is on their left.
pub fn counterclockwise_sides(ring: [Point]) -> List<Segment> {
  sides = sides_of(ring)
  if doubled_area(sides) < 0 { sides.map(side => side.reversed()) } else { sides }
}

pub data Rectangle { west: Coordinate, south: Coordinate, east: Coordinate, north: Coordinate }
  where west < east and south < north, "must have west < east and south < north"

// Whether the square meter whose southwest corner is (x, y) is inside.
pub spec fn Rectangle.has_square(self, x: Int, y: Int) -> Bool {
  @west <= x < @east and @south <= y < @north
}

pub fn Rectangle.overlaps(self, other: Rectangle) -> Bool {
  claim if not result {
    every x: Int {
      every y: Int { not (@has_square(x, y) and other.has_square(x, y)) }
    }
  }

  @west < other.east and other.west < @east and @south < other.north and other.south < @north
}

pub fn Rectangle.corners(self) -> List<Point> {
  [
    Point { x: @west, y: @south },
    Point { x: @east, y: @south },
    Point { x: @east, y: @north },
    Point { x: @west, y: @north },
  ]
}

// A point on the rim counts.
pub fn Rectangle.has(self, point: Point) -> Bool {
  @west <= point.x <= @east and @south <= point.y <= @north
}
