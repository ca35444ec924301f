// Where two areas meet, their sides run along each other in opposite directions. Canceling those
// leaves the boundary of both together, however each was divided into segments.
import ./plane { Point, Segment }

// The same for all the segments on one straight line, whichever way they run.
data Line { step_x: Int, step_y: Int, offset: Int }
Line is Ordered

fn line_of(segment: Segment) -> Line {
  step = if segment.from < segment.to { segment.step() } else { segment.reversed().step() }
  Line { step_x: step.x, step_y: step.y, offset: step.x * segment.from.y - step.y * segment.from.x }
}

// The ground on the left of `segment` is covered `count` more times than the ground on its right.
pub data NetSide { segment: Segment, count: Int }

data End { line: Line, point: Point, change: Int }

// Returns what's left of `sides` once opposite stretches cancel. No two of the results share more
// than a point.
pub fn net_sides(sides: [Segment]) -> List<NetSide> {
  var ends = List<End>()
  for side in sides {
    line = line_of(side)
    ends.push(End { line, point: side.from, change: 1 })
    ends.push(End { line, point: side.to, change: -1 })
  }

  ends.sort_by(end => (end.line, end.point))

  // `forward` is back at 0 after each line's last end, so no result spans two lines.
  var net = List<NetSide>(), forward = 0
  for i in 1..ends.size {
    forward += ends[i - 1].change
    segment = Segment { from: ends[i - 1].point, to: ends[i].point }
    if forward == 0 or segment.from == segment.to { continue }
    net.push(NetSide {
      segment: if forward > 0 { segment } else { segment.reversed() },
      count: forward.abs(),
    })
  }

  net
}

data Stretch { line: Line, low: Point, high: Point, shape: Size }

// The positions of each two shapes that share more than a point. A pair may be repeated. Each shape
// is given by its net sides, and they mustn't overlap.
pub fn adjoining_pairs(shapes: [List<Segment>]) -> List<(Size, Size)> {
  var stretches = List<Stretch>()
  for shape, sides in shapes {
    for side in sides {
      Segment { from: low, to: high } = if side.from < side.to { side } else { side.reversed() }
      stretches.push(Stretch { line: line_of(side), low, high, shape })
    }
  }

  stretches.sort_by(stretch => (stretch.line, stretch.low))

  // At most two stretches lie together, so only the one that reaches furthest can meet the next.
  var pairs = List<(Size, Size)>(), furthest = stretches.first() else return []
  for stretch in stretches[1..] {
    is_in_line = stretch.line == furthest.line
    if is_in_line and stretch.low < furthest.high { pairs.push((furthest.shape, stretch.shape)) }
    if not is_in_line or furthest.high < stretch.high { furthest = stretch }
  }

  pairs
}
