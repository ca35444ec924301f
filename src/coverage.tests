import ./drawing { Outline }
import ./geometry/plane { Point }
import ./geometry/shapes { Triangle, box, points }
import ./sketches { AnyFan, fan_bounds, sketch, square_at }

fn flaws_of(text: Str) -> Flaws { find_flaws(sketch(text), square_at(0, 0)) }

test "outlines can meet without having the same points" {
  drawing = sketch("a: 0,0 100,100 0,100; b: 0,0 50,0 50,50; c: 50,0 100,0 100,100 50,50")
  expect is_complete(drawing, square_at(0, 0))
}

test "an empty sheet is one gap" {
  whole = Region { boundary: box(0, 0, 100, 100), holes: [], area: 10_000.0 }
  expect find_flaws(Drawing {}, square_at(0, 0)) == Flaws { gaps: [whole], overlaps: [] }
}

test "an island needs a hole, and a hole needs an island" {
  (sheet, island) = ("0,0 100,0 100,100 0,100", "10,10 20,10 20,20")
  region = Region { boundary: points(island), holes: [], area: 50.0 }
  expect flaws_of("a: {sheet}; b: {island}") == Flaws { gaps: [], overlaps: [region] }
  expect flaws_of("a: {sheet} / {island}") == Flaws { gaps: [region], overlaps: [] }
  expect flaws_of("a: {sheet} / {island}; b: {island}") == Flaws { gaps: [], overlaps: [] }
}

test "a gap isn't hidden by an overlap of the same size" {
  flaws = flaws_of("a: 0,0 50,0 51,100 0,100; b: 51,0 100,0 100,100 50,100")
  expect flaws.gaps.map(gap => gap.area) == [25.0]
  expect flaws.overlaps.map(overlap => overlap.area) == [25.0]
}

test "half a square meter is found on the largest sheet" {
  (low, high) = (-10_000_000, 10_000_000)
  bounds = Rectangle { west: low, south: low, east: high, north: high }
  sliver = points("-9999999,-9999999 9999998,9999997 9999999,9999998")
  drawing = Drawing {
    outlines: [Outline { unit: "a", boundary: bounds.corners(), holes: [sliver] }],
  }

  expect find_flaws(drawing, bounds).gaps.map(gap => gap.area) == [0.5]
}

// Where a triangle begins and ends on the line of this y.
fn slice_of(ring: [Point], y: F64) -> (F64, F64)? {
  var xs = List<F64>()
  for i in 0..3 {
    (a, b) = (ring[i], ring[(i + 1) % 3])
    if (F64(a.y) < y) != (F64(b.y) < y) {
      xs.push(F64(a.x) + (y - F64(a.y)) * F64(b.x - a.x) / F64(b.y - a.y))
    }
  }

  if xs is [one, other] { (min(one, other), max(one, other)) } else { none }
}

// The areas of gap and of overlap on a 6 m square, added up over thin strips.
fn areas_by_strips(rings: [List<Point>]) -> (F64, F64) {
  var gap = 0.0, overlap = 0.0
  for strip in 0..600 {
    slices = rings.filter_map(ring => slice_of(ring, (F64(strip) + 0.5) / 100.0))
    var xs: List<F64> = [0.0, 6.0]
    for (from, to) in slices { xs.extend([from, to]) }
    xs.sort_by(x => x)
    for i in 1..xs.size {
      layers = slices.count(((from, to)) => from <= xs[i - 1] and xs[i] <= to)
      if layers == 0 { gap += (xs[i] - xs[i - 1]) / 100.0 }
      if layers > 1 { overlap += (xs[i] - xs[i - 1]) / 100.0 }
    }
  }

  (gap, overlap)
}

test "the flaws have the areas that thin strips add up to" (triangles: [Triangle; 6]) {
  rings = triangles.map(triangle => triangle.ring())
  drawing = Drawing { outlines: rings.map(ring => Outline { unit: "a", boundary: ring }) }
  flaws = find_flaws(drawing, Rectangle { west: 0, south: 0, east: 6, north: 6 })
  (gap, overlap) = areas_by_strips(rings)
  expect (flaws.gaps.sum(region => region.area) - gap).abs() < 0.002
  expect (flaws.overlaps.sum(region => region.area) - overlap).abs() < 0.002
  expect (flaws.gaps + flaws.overlaps).all(region => region.area > 0.0)
}

test "a complete sheet isn't, once an outline is lost, doubled or a meter out" (
  fan: AnyFan,
  chosen: u8,
) {
  bounds = fan_bounds(0, 0)
  whole = fan.drawing(bounds)
  at = chosen % whole.outlines.size
  var lost = copy whole, doubled = copy whole, nudged = copy whole
  doubled.outlines.push(lost.outlines.remove(at))
  nudged.outlines[at].boundary[0].x += 1
  nudged.outlines[at].boundary[0].y += 1
  expect [whole, lost, doubled, nudged].map(it => is_complete(it, bounds))
    == [true, false, false, false]
}

test "a lattice with too many crossings is refused" {
  var drawing = Drawing {}
  for at in 1..200 by 2 {
    drawing.outlines.push(Outline { unit: "a", boundary: box(at, 0, at + 1, 201) })
    drawing.outlines.push(Outline { unit: "b", boundary: box(0, at, 201, at + 1) })
  }

  bounds = Rectangle { west: 0, south: 0, east: 201, north: 201 }
  expect find_flaws(drawing, bounds) fails error.Error { status: 422, .. }
}
