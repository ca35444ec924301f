// The line that two adjoining rectangles share. A position on it is a y if it runs north-south, and
// an x if it runs east-west.
import ./plane { Coordinate, Point, Rectangle }

// Both ends count, so a span can be a single position.
pub data Span { from: Coordinate, to: Coordinate }

pub fn Span.has(self, position: Int) -> Bool { @from <= position <= @to }

// A meter is named by the position where it begins.
pub fn has_meter(spans: [Span], meter: Int) -> Bool {
  claim result == any span in spans { span.from <= meter < span.to }

  spans.any(span => span.from <= meter < span.to)
}

// Makes one span of those that touch or overlap, and puts them in order.
pub fn merged(spans: [Span]) -> List<Span> {
  claim every meter: Int { has_meter(result, meter) == has_meter(spans, meter) }
  claim every span in spans {
    any whole in result { whole.from <= span.from and span.to <= whole.to }
  }

  sorted = spans.sorted_by(it => it.from)
  var wholes = List<Span>()
  for at, span in sorted {
    invariant every meter: Int {
      has_meter(wholes, meter) == any i in 0..at { sorted[i].from <= meter < sorted[i].to }
    }

    if wholes.last() is some(last) and last.has(span.from) {
      wholes[wholes.size - 1].to = max(last.to, span.to)
    } else {
      wholes.push(span)
    }
  }

  wholes
}

pub type Direction = north_south | east_west

// `at` is the coordinate that's the same all along the border.
pub data Border { direction: Direction, at: Coordinate, span: Span }

pub fn Border.point(self, position: Coordinate) -> Point {
  match @direction {
    :north_south => Point { x: @at, y: position }
    :east_west => Point { x: position, y: @at }
  }
}

// Returns none unless the point is in line with the border. It may be past either end.
pub fn Border.position_of(self, point: Point) -> Coordinate? {
  match @direction {
    :north_south => if point.x == @at { point.y } else { none }
    :east_west => if point.y == @at { point.x } else { none }
  }
}

// Whether the point is on the border, and at neither end. An end may be on another border too.
pub fn Border.passes_through(self, point: Point) -> Bool {
  @position_of(point) is some(at) and @span.from < at < @span.to
}

// Whether the border is on the rectangle's east or north side.
pub fn Border.follows(self, bounds: Rectangle) -> Bool {
  match @direction {
    :north_south => bounds.east == @at
    :east_west => bounds.north == @at
  }
}

// Returns none if the rectangles are apart, or touch only at a corner.
pub fn shared_border(one: Rectangle, other: Rectangle) -> Border? {
  // The border has the points that are on both rectangles, and no others.
  claim if result is some(border) {
    every point: Point {
      (one.has(point) and other.has(point))
        == (border.position_of(point) is some(at) and border.span.has(at))
    }
  }

  // Just one of the two is to its west or south. The rules for neighbors start from that one, so
  // they'd say nothing if neither were.
  claim if result is some(border) { border.follows(one) != border.follows(other) }

  // No pair of neighbors is missed.
  claim if result is none and not one.overlaps(other) {
    every a: Point {
      every b: Point {
        if one.has(a) and other.has(a) and one.has(b) and other.has(b) { a == b }
      }
    }
  }

  xs = Span { from: max(one.west, other.west), to: min(one.east, other.east) }
  ys = Span { from: max(one.south, other.south), to: min(one.north, other.north) }
  if xs.from == xs.to and ys.from < ys.to {
    Border { direction: :north_south, at: xs.from, span: ys }
  } else if ys.from == ys.to and xs.from < xs.to {
    Border { direction: :east_west, at: ys.from, span: xs }
  } else {
    none
  }
}
