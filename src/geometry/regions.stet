// Links pieces of boundary into the regions that they enclose.
import ./boundary { net_sides }
import ./pieces { Piece, Probe }
import ./plane { Point, Segment, Vector }

// The boundary runs counterclockwise and the holes clockwise. Points are rounded to whole meters,
// but the area, in square meters, is from before that.
pub data Region { boundary: List<Point>, holes: List<List<Point>>, area: F64 }

// The regions inside the sides of shapes that don't overlap.
pub fn inside(sides: [Segment]) -> List<Region> {
  enclosed_by(net_sides(sides).map(side => Piece.whole(side.segment)))
}

// `pieces` have the regions on their left, and don't cross. Regions that touch only at a point stay
// apart.
pub fn enclosed_by(take pieces: List<Piece>) -> List<Region> {
  var outers = List<Circuit>(), holes = List<Circuit>()
  for circuit in take link(pieces) {
    if circuit.is_counterclockwise() { outers.push(circuit) } else { holes.push(circuit) }
  }

  outers.sort_by(circuit => circuit.area)
  var regions =
    outers.map(circuit => Region { boundary: circuit.corners(), holes: [], area: circuit.area })
  for hole in holes {
    // A hole belongs to the smallest circuit around it. One has to be, so the largest isn't tested.
    probe = hole.pieces[0].just_left()
    largest = outers.size - 1
    edit region =
      regions[outers[..largest].find_where(circuit => circuit.surrounds(probe)) else largest]
    region.holes.push(hole.corners())
    region.area -= hole.area
  }

  regions
}

// Pieces that are linked end to end, until they return to where they began.
type Circuit { pieces: List<Piece>, area: F64 }

fn Circuit.new(take pieces: List<Piece>) -> Circuit {
  // Measuring from the circuit itself keeps a sliver's area accurate far from the grid's origin.
  origin = pieces[0].from.nearest_point()
  var doubled = 0.0
  for piece in pieces {
    (from, to) = (piece.from.offset_from(origin), piece.to.offset_from(origin))
    doubled += from.0 * to.1 - to.0 * from.1
  }

  Circuit { pieces, area: doubled.abs() / 2.0 }
}

fn link(take pieces: List<Piece>) -> List<Circuit> {
  pieces.sort_by(piece => piece.from)
  var circuits = List<Circuit>(), is_linked = List.filled(pieces.size, false)
  for start in 0..pieces.size {
    var circuit = List<Piece>(), at = start
    while not is_linked[at] {
      is_linked[at] = true
      circuit.push(pieces[at])
      at = successor(pieces, pieces[at])
    }

    if not circuit.is_empty() { circuits.push(Circuit(circuit)) }
  }

  circuits
}

// Where several pieces leave one spot, the sharpest left turn stays with the same region.
fn successor(sorted: [Piece], piece: Piece) -> Size {
  first = sorted.partition_point(other => other.from < piece.to)
  if sorted[first].from != piece.to { panic("a boundary isn't closed") }
  var best = first
  for at in first + 1..sorted.size {
    if sorted[at].from != piece.to { break }
    if turns_further_left(piece.heading(), sorted[at].heading(), sorted[best].heading()) {
      best = at
    }
  }

  best
}

fn turns_further_left(heading: Vector, one: Vector, other: Vector) -> Bool {
  (one_is_left, other_is_left) = (heading.cross(one) > 0, heading.cross(other) > 0)
  if one_is_left != other_is_left { one_is_left } else { other.cross(one) > 0 }
}

// Counts the half turns that the heading makes, which is exact where the sign of an area isn't.
fn Circuit.is_counterclockwise(self) -> Bool {
  var half_turns = 0, before = @pieces[@pieces.size - 1].heading()
  for piece in @pieces {
    if is_northward(before) != is_northward(piece.heading()) {
      half_turns += before.cross(piece.heading()).sign()
    }

    before = piece.heading()
  }

  half_turns > 0
}

fn is_northward(heading: Vector) -> Bool { heading.y > 0 or (heading.y == 0 and heading.x > 0) }

fn Circuit.surrounds(self, probe: Probe) -> Bool {
  @pieces.sum(piece => probe.winding_of_piece(piece)) != 0
}

// The points where the circuit turns.
fn Circuit.corners(self) -> List<Point> {
  var corners = List<Point>(), before = @pieces[@pieces.size - 1].heading()
  for piece in @pieces {
    if before.cross(piece.heading()) != 0 { corners.push(piece.from.nearest_point()) }
    before = piece.heading()
  }

  corners
}
