// Moves some of a drawing's points, and keeps the rest of it where it is.
import ./drawing { Drawing, Outline, Ring, Trace }
import ./geometry/plane { Point, Segment }

// From each point that moves to its new place.
pub type Moves = Map<Point, Point>

pub fn destination(moves: Moves, point: Point) -> Point {
  // The code and its claims both call this, so only this claim would notice a mistake in it.
  claim if moves.has(point) { result == moves[point] } else { result == point }

  moves.get(point) else point
}

pub fn as_segments(moves: Moves) -> List<Segment> { moves.map((from, to) => Segment { from, to }) }

type LineKind = open | closed

// Whether these are at most two points on the side, in order along it.
spec fn are_bends(bends: [Point], from: Point, to: Point) -> Bool {
  bends.size <= 2
    and (every bend in bends { bend.is_between(from, to) })
    and if bends.size == 2 { bends[0].to(bends[1]).dot(from.to(to)) >= 0 }
}

// Whether `moved` is the destinations of the line's first `count` points, in order, with nothing
// after each but bends on the side that was drawn from it.
spec fn follows_first(
  moved: [Point],
  line: [Point],
  kind: LineKind,
  moves: Moves,
  count: Int,
) -> Bool {
  decreases count

  if not (0 < count <= line.size) { return moved.is_empty() }
  point = line[count - 1]
  next = if kind is :open and count == line.size { point } else { line[count % line.size] }
  any at in 0..moved.size {
    moved[at] == destination(moves, point)
      and are_bends(moved[at + 1..], point, next)
      and follows_first(moved[..at], line, kind, moves, count - 1)
  }
}

spec fn follows(moved: [Point], line: [Point], kind: LineKind, moves: Moves) -> Bool {
  follows_first(moved, line, kind, moves, line.size)
}

spec fn outline_follows(moved: Outline, outline: Outline, moves: Moves) -> Bool {
  moved.unit == outline.unit
    and follows(moved.boundary, outline.boundary, :closed, moves)
    and moved.holes.size == outline.holes.size
    and every i in 0..outline.holes.size {
      follows(moved.holes[i], outline.holes[i], :closed, moves)
    }
}

pub spec fn drawing_follows(moved: Drawing, drawing: Drawing, moves: Moves) -> Bool {
  opaque

  moved.outlines.size == drawing.outlines.size
    and moved.faults.size == drawing.faults.size
    and (every i in 0..drawing.outlines.size {
      outline_follows(moved.outlines[i], drawing.outlines[i], moves)
    })
    and (every i in 0..drawing.faults.size {
      follows(moved.faults[i], drawing.faults[i], :open, moves)
    })
}

proof fn unmoved_line_follows(line: [Point], kind: LineKind, moves: Moves, count: Int) {
  require moves.is_empty(), 0 <= count <= line.size
  claim follows_first(line[..count], line, kind, moves, count)
  decreases count

  if count > 0 { unmoved_line_follows(line, kind, moves, count - 1) }
}

pub proof fn unmoved_drawing_follows(drawing: Drawing, moves: Moves) {
  require moves.is_empty()
  claim drawing_follows(drawing, drawing, moves)

  prove every line: List<Point> {
    every kind: LineKind { follows(line, line, kind, moves) }
  } by {
    unmoved_line_follows(line, kind, moves, line.size)
  }
}

pub fn apply(drawing: Drawing, moves: Moves) -> Drawing {
  claim drawing_follows(result, drawing, moves)
  claim if moves.is_empty() { result == drawing }

  points = drawing.points()
  Drawing {
    outlines: drawing.outlines.map(outline => move_outline(outline, points, moves)),
    faults: drawing.faults.map(fault => Trace(move_line(fault, :open, points, moves))),
  }
}

fn move_outline(outline: Outline, points: [Point], moves: Moves) -> Outline {
  claim outline_follows(result, outline, moves)
  claim if moves.is_empty() { result == outline }

  Outline {
    unit: outline.unit,
    boundary: move_line(outline.boundary, :closed, points, moves),
    holes: outline.holes.map(hole => Ring(move_line(hole, :closed, points, moves))),
  }
}

// Another outline may have a corner partway along a side. If the whole side swung with its end, it
// would leave that corner behind and open a gap, so it bends at the nearest one instead.
fn move_line(line: [Point], kind: LineKind, points: [Point], moves: Moves) -> List<Point> {
  claim follows(result, line, kind, moves)
  claim if moves.is_empty() { result == line }

  var moved = List<Point>()
  for at, point in line {
    // Each pass adds one destination and its bends, as each level of `follows_first` does.
    invariant follows_first(moved, line, kind, moves, at)

    bends = bends_between(point, next_point(line, kind, at), points, moves)
    moved.push(destination(moves, point))
    moved.extend(bends)
  }

  moved
}

// The far end of the side that leaves line[at]. An open line's last side has no length.
fn next_point(line: [Point], kind: LineKind, at: Size) -> Point {
  require at < line.size

  if at + 1 < line.size { line[at + 1] } else if kind is :closed { line[0] } else { line[at] }
}

fn bends_between(from: Point, to: Point, points: [Point], moves: Moves) -> List<Point> {
  claim are_bends(result, from, to)
  claim if not moves.has(from) and not moves.has(to) { result.is_empty() }

  (start_swings, end_swings) = (swings(from, to, moves), swings(to, from, moves))
  if not start_swings and not end_swings { return [] }
  on_side = points.filter(point => point.is_between(from, to))
  var bends = List<Point>()
  if start_swings and on_side.min_by(it => progress(it, from, to)) is some(bend) {
    bends.push(bend)
  }

  if end_swings and on_side.max_by(it => progress(it, from, to)) is some(bend) { bends.push(bend) }
  bends
}

// Whether `end` moves off the line of its side.
fn swings(end: Point, other_end: Point, moves: Moves) -> Bool {
  end.to(destination(moves, end)).cross(end.to(other_end)) != 0
}

// This grows as the point goes along the side.
fn progress(point: Point, from: Point, to: Point) -> Int { from.to(point).dot(from.to(to)) }
