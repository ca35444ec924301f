// Short ways to write shapes in tests.
import ./plane { Point, Rectangle }

// Reads points such as "0,0 10,0 10,10".
pub fn points(text: Str) -> List<Point> {
  text.words().map(word => {
    [x, y] = word.split(',').filter_map(number => number.to_int()) else panic("not a point")
    Point { x, y }
  })
}

pub fn box(west: Int, south: Int, east: Int, north: Int) -> List<Point> {
  Rectangle { west, south, east, north }.corners()
}

// On so small a grid, generated sides often touch, cross and run along each other.
pub type Small = Int where 0 <= it <= 6
pub data Triangle { corners: [(Small, Small); 3] }

pub fn Triangle.ring(self) -> List<Point> { @corners.map(((x, y)) => Point { x, y }) }

// How many sides of the ring are east of (x, y).
pub fn crossings(ring: [Point], x: F64, y: F64) -> Int {
  var count = 0
  for i, a in ring {
    b = ring[(i + 1) % ring.size]
    if (F64(a.y) < y) == (F64(b.y) < y) { continue }
    if x < F64(a.x) + (y - F64(a.y)) * F64(b.x - a.x) / F64(b.y - a.y) { count += 1 }
  }

  count
}
