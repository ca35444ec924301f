// Moves some of a drawing's points, and keeps the rest of it where it is.
import ./drawing { Drawing, Outline, Ring, Trace }
import ./geometry/plane { Point, Segment }

// From each point that moves to its new place.
pub type Moves = Map<Point, Point>

pub fn destination(moves: Moves, point: Point) -> Point { moves.get(point) else point }

pub fn as_segments(moves: Moves) -> List<Segment> { moves.map((from, to) => Segment { from, to }) }

// Every point of `line` is in `moved`, at its destination.
pub spec fn follows(moved: [Point], line: [Point], moves: Moves) -> Bool {
  every point in line { moved.has(destination(moves, point)) }
}

pub spec fn outline_follows(moved: Outline, outline: Outline, moves: Moves) -> Bool {
  moved.unit == outline.unit
    and follows(moved.boundary, outline.boundary, moves)
    and moved.holes.size == outline.holes.size
    and every i in 0..outline.holes.size { follows(moved.holes[i], outline.holes[i], moves) }
}

pub spec fn drawing_follows(moved: Drawing, drawing: Drawing, moves: Moves) -> Bool {
  moved.outlines.size == drawing.outlines.size
    and moved.faults.size == drawing.faults.size
    and (every i in 0..drawing.outlines.size {
      outline_follows(moved.outlines[i], drawing.outlines[i], moves)
    })
    and (every i in 0..drawing.faults.size { follows(moved.faults[i], drawing.faults[i], moves) })
}

pub fn apply(drawing: Drawing, moves: Moves) -> Drawing {
  claim drawing_follows(result, drawing, moves)

  points = drawing.points()
  Drawing {
    outlines: drawing.outlines.map(outline => move_outline(outline, points, moves)),
    faults: drawing.faults.map(fault => Trace(move_line(fault, :open, points, moves))),
  }
}

fn move_outline(outline: Outline, points: [Point], moves: Moves) -> Outline {
  claim outline_follows(result, outline, moves)

  Outline {
    unit: outline.unit,
    boundary: move_line(outline.boundary, :closed, points, moves),
    holes: outline.holes.map(hole => Ring(move_line(hole, :closed, points, moves))),
  }
}

type Shape = open | closed

// Another outline may have a corner partway along a side. If the whole side swung with its end, it
// would leave that corner behind and open a gap, so it bends at the nearest one instead.
fn move_line(line: [Point], shape: Shape, points: [Point], moves: Moves) -> List<Point> {
  claim follows(result, line, moves)

  var bent = List<Point>()
  for at, point in line {
    bent.push(point)
    if shape is :closed or at + 1 < line.size {
      bent.extend(bends_between(point, line[(at + 1) % line.size], points, moves))
    }
  }

  bent.map(point => destination(moves, point))
}

fn bends_between(from: Point, to: Point, points: [Point], moves: Moves) -> List<Point> {
  [(from, to), (to, from)].filter_map(((end, other_end)) => {
    swings = end.to(destination(moves, end)).cross(end.to(other_end)) != 0
    if not swings { return none }
    on_side = points.filter(point => point.is_between(end, other_end))
    on_side.min_by(point => end.to(point).dot(end.to(other_end)))
  })
}
