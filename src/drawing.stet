// What a pair of students draws: outlines of rock units, and faults.
import error
import ./camp { Name }
import ./geometry/boundary { net_sides }
import ./geometry/pieces { Spot, TooTangled, cut_and_count }
import ./geometry/plane { Point, Rectangle, Segment, counterclockwise_sides }
import ./geometry/regions { inside }

const max_points = 5_000

// A ring may run either way, and may repeat its first point at the end.
pub type Ring = List<Point> where it.size >= 3, "must have at least 3 points"
pub type Trace = List<Point> where it.size >= 2, "must have at least 2 points"

pub data Outline { unit: Name, boundary: Ring, holes: List<Ring> = [] }
pub data Drawing { outlines: List<Outline> = [], faults: List<Trace> = [] }

// The outline's sides, each with the unit on its left.
pub fn Outline.sides(self) -> List<Segment> {
  around_holes = @holes.flat_map(hole => counterclockwise_sides(hole))
  counterclockwise_sides(@boundary) + around_holes.map(side => side.reversed())
}

// Whether an outline that has no tangle encloses exactly one piece of ground.
pub fn Outline.is_one_area(self) -> Bool { inside(@sides()).size == 1 }

pub fn is_one_point(fault: Trace) -> Bool { fault.all(point => point == fault[0]) }

// Whether the faults at these two positions cross or touch.
pub fn Drawing.faults_meet(self, one: Size, other: Size) -> Bool {
  (ours, theirs) = (@faults[one], @faults[other])
  for i in 1..ours.size {
    side = Segment { from: ours[i - 1], to: ours[i] }
    for j in 1..theirs.size {
      if side.meets(Segment { from: theirs[j - 1], to: theirs[j] }) { return true }
    }
  }

  false
}

pub fn Drawing.points(self) -> List<Point> {
  var points = List<Point>()
  for outline in @outlines {
    points.extend(outline.boundary)
    for hole in outline.holes { points.extend(hole) }
  }

  for fault in @faults { points.extend(fault) }
  points
}

// Returns a place where the outline crosses itself, touches the middle of its own side, or has a
// hole that isn't inside it.
pub fn Outline.tangle(self) -> Point? {
  counted = cut_and_count(net_sides(@sides())) catch TooTangled { near } { return near }
  wrong = counted.first_where(it => it.piece.from != Spot.at(it.piece.side.from))
    else counted.first_where(it => it.left != 1 or it.right != 0)
  wrong.map(it => it.piece.from.nearest_point())
}

// Refuses a drawing that has no clear meaning. Gaps and overlaps aren't refused, since a draft may
// be unfinished.
pub fn Drawing.validate(self, bounds: Rectangle) {
  points = @points()
  if points.size > max_points {
    fail error.new(422, "a sheet has at most {max_points} points", code: "too_many_points")
  }

  if points.first_where(point => not bounds.has(point)) is some(Point { x, y }) {
    fail error.new(422, "[{x}, {y}] is outside the sheet", code: "outside_sheet")
  }

  for at, outline in @outlines {
    if outline.tangle() is some(Point { x, y }) {
      fail error.new(
        422,
        "outlines[{at}] runs into itself or has a stray hole near [{x}, {y}]",
        code: "tangled_outline",
      )
    }

    if not outline.is_one_area() {
      fail error.new(422, "outlines[{at}] has to enclose one area", code: "not_one_area")
    }
  }

  if @faults.find_where(fault => is_one_point(fault)) is some(at) {
    fail error.new(422, "faults[{at}] has no length", code: "empty_fault")
  }
}
