// Cuts sides where they meet, and counts how often the ground beside each piece is covered. Sides
// can cross between whole meters, so this works in fractions, and nothing is rounded.
import ./boundary { NetSide }
import ./plane { Point, Segment, Vector }

// The position (x / scale, y / scale), in lowest terms so that equal positions compare equal.
pub data Spot { x: i128, y: i128, scale: Int }
pub Spot is Ordered

pub fn Spot.at(point: Point) -> Spot { Spot { x: point.x, y: point.y, scale: 1 } }

pub fn Spot.nearest_point(self) -> Point {
  Point { x: nearest(@x, @scale), y: nearest(@y, @scale) }
}

fn nearest(scaled: i128, scale: Int) -> Int { Int((2 * scaled + scale).floor_div(2 * scale)) }

// How far east and north of `origin` the spot is.
pub fn Spot.offset_from(self, origin: Point) -> (F64, F64) {
  (east, north) = (@x - i128(origin.x) * @scale, @y - i128(origin.y) * @scale)
  (F64(east) / F64(@scale), F64(north) / F64(@scale))
}

// A part of `side`, which runs the same way.
pub data Piece { from: Spot, to: Spot, side: Segment }

pub fn Piece.whole(side: Segment) -> Piece {
  Piece { from: Spot.at(side.from), to: Spot.at(side.to), side }
}

pub fn Piece.heading(self) -> Vector { @side.heading() }

pub fn Piece.reversed(self) -> Piece { Piece { from: @to, to: @from, side: @side.reversed() } }

// A point that's on no line at all: it's a tiny step along a piece from its start, and then a far
// tinier one to the left. `row` is its y, rounded down.
pub type Probe { start: Spot, heading: Vector, is_above_start: Bool, row: Int }

pub fn Piece.just_left(self) -> Probe {
  heading = @heading()
  rise = if heading.y != 0 { heading.y } else { heading.x }
  row = (2 * @from.y + rise.sign()).floor_div(2 * @from.scale)
  Probe { start: @from, heading, is_above_start: rise > 0, row: Int(row) }
}

fn Probe.is_above(self, spot: Spot) -> Bool {
  height = @start.y * spot.scale - spot.y * @start.scale
  if height != 0 { height > 0 } else { @is_above_start }
}

fn Probe.is_left_of(self, segment: Segment) -> Bool {
  heading = segment.heading()
  east = @start.x - i128(segment.from.x) * @start.scale
  north = @start.y - i128(segment.from.y) * @start.scale
  offset = north * heading.x - east * heading.y
  if offset != 0 { return offset > 0 }
  turn = heading.cross(@heading)
  if turn != 0 { turn > 0 } else { heading.dot(@heading) > 0 }
}

// 1 if the segment passes east of the probe going north, -1 if going south, and otherwise 0. Over
// counterclockwise rings, this adds up to the number of them that cover the probe.
pub fn Probe.winding(self, segment: Segment) -> Int {
  @passing(segment, segment.from.y <= @row, segment.to.y <= @row)
}

pub fn Probe.winding_of_piece(self, piece: Piece) -> Int {
  @passing(piece.side, @is_above(piece.from), @is_above(piece.to))
}

fn Probe.passing(self, segment: Segment, starts_below: Bool, ends_below: Bool) -> Int {
  match (starts_below, ends_below) {
    (true, false) if @is_left_of(segment) => 1
    (false, true) if not @is_left_of(segment) => -1
    else => 0
  }
}

// A place on a segment, `steps / per` of its steps from the start. `per` is positive.
data Cut { steps: Int, per: Int }

fn Cut.spot_on(self, segment: Segment) -> Spot {
  (step, common) = (segment.step(), @steps.gcd(@per))
  (steps, scale) = (i128(@steps / common), @per / common)
  Spot {
    x: i128(segment.from.x) * scale + steps * step.x,
    y: i128(segment.from.y) * scale + steps * step.y,
    scale,
  }
}

// The places between a segment's ends where other sides cross or touch it, in order.
fn meetings(segment: Segment, sides: [NetSide]) -> List<Spot> {
  step = segment.step()
  var cuts = List<Cut>()
  for side in sides {
    other = side.segment
    heading = other.heading()
    start = heading.cross(other.from.to(segment.from))
    if start.sign() * heading.cross(other.from.to(segment.to)).sign() >= 0 { continue }
    if step.cross(segment.from.to(other.from)).sign()
        == step.cross(segment.from.to(other.to)).sign() {
      continue
    }

    cuts.push(Cut { steps: start.abs(), per: heading.cross(step).abs() })
  }

  cuts.sort_with((a, b) => i128(a.steps) * b.per < i128(b.steps) * a.per)
  var spots = cuts.map(cut => cut.spot_on(segment))
  spots.dedup()
  spots
}

// `left` and `right` are how often the ground is covered on each side of the piece.
pub data CountedPiece { piece: Piece, left: Int, right: Int }

pub data TooTangled { near: Point }

// The number of crossings can grow with the square of the number of sides.
const max_pieces = 50_000

// `sides` have to come from closed rings. No two of the pieces meet except at their ends.
pub fn cut_and_count(sides: [NetSide]) -> List<CountedPiece> {
  var counted = List<CountedPiece>()
  for side in sides {
    segment = side.segment
    var from = Spot.at(segment.from)
    for to in meetings(segment, sides) + [Spot.at(segment.to)] {
      if counted.size == max_pieces { fail TooTangled { near: from.nearest_point() } }
      piece = Piece { from, to, side: segment }
      probe = piece.just_left()
      left = sides.sum(other => other.count * probe.winding(other.segment))
      counted.push(CountedPiece { piece, left, right: left - side.count })
      from = to
    }
  }

  counted
}
