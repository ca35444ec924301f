import ./drawing { Outline }
import ./geometry/border { Direction, Span }
import ./geometry/shapes { Small, points }
import ./sketches { beds, sketch, square_at }

fn draft_of(text: Str) -> Draft { Draft(1, Submission(sketch(text), square_at(0, 0))) }

// Slides a point along the east side, with a limit of 10 m.
fn Draft.slid(self, from: Int, to: Int) -> Draft {
  @moved(Map.of_pairs([(Point { x: 100, y: from }, Point { x: 100, y: to })]), square_at(0, 0), 10)
}

// A draft that no code should make, whose other fields don't describe what would be published.
pub fn forged(draft: Draft, adjusted: Drawing) -> Draft { Draft { ..draft, adjusted } }

fn Draft.refusal(self, from: Int, to: Int) -> Text {
  _ = @slid(from, to) catch e { return e.client_code() }
  "none"
}

test "a contact and its fault move together, and the original is kept" {
  draft = draft_of("{beds(0, "a 40 b")}; fault: 0,40 100,40")
  moved = draft.slid(40, 44)
  expect moved.adjusted
    == sketch("a: 0,0 100,0 100,44 0,40; b: 0,40 100,44 100,100 0,100; fault: 0,40 100,44")
  expect moved.drawn == draft.drawn and moved.revision == draft.revision
}

test "small moves can't add up to more than the limit" {
  moved = draft_of(beds(0, "a 40 b")).slid(40, 46)
  expect moved.slid(46, 50).moves.values() == points("100,50")
  expect moved.refusal(46, 51) == "beyond_limit"
  expect moved.slid(46, 40).moves.is_empty()
}

test "a side bends at another outline's corner" {
  draft =
    draft_of("a: 0,0 100,0 100,40 0,40; b: 0,40 70,40 70,100 0,100; c: 70,40 100,40 100,100 70,100")
  expect draft.slid(40, 44).adjusted.outlines[0].boundary == points("0,0 100,0 100,44 70,40 0,40")
}

test "a line whose ends both move bends at the corner nearest to each" {
  spurs = "fault: 70,40 70,50; fault: 50,40 50,50; fault: 20,40 20,50"
  steps = Map.of(points("0,40 100,40"), from => (from, Point { ..from, y: 44 }))
  moved = draft_of("{beds(0, "a")}; fault: 0,40 100,40; {spurs}").moved(steps, square_at(0, 0), 10)
  expect moved.adjusted.faults[0] == points("0,44 20,40 70,40 100,44")
}

test "a contact may pass a point that's only on the rim" {
  expect draft_of("a: 0,0 100,0 100,40 0,40; b: 0,40 100,40 100,42 100,100 0,100").refusal(40, 44)
    == "none"
}

test "a contact can't swing into or over something else" {
  island = "90,42 92,42 91,45"
  draft = draft_of("{beds(0, "a 40 b")} / {island}; c: {island}")
  expect draft.refusal(40, 41) == "none"
  expect draft.refusal(40, each(44, 50)) == "would_tangle"
}

// Takes back the moves on one stretch of the east side.
fn Draft.back_between(self, from: Int, to: Int) -> Draft {
  border = Border { direction: :north_south, at: 100, span: Span { from, to } }
  @taken_back(border, square_at(0, 0), 10)
}

test "a point that moved twice goes back to where it was drawn, and its line loses its bend" {
  draft =
    draft_of("a: 0,0 100,0 100,40 0,40; b: 0,40 70,40 70,100 0,100; c: 70,40 100,40 100,100 70,100")
  expect draft.slid(40, 44).slid(44, 49).back_between(0, 100) == draft
}

test "a point that was slid onto another goes back without it" {
  draft = draft_of("{beds(0, "a 40 b")}; fault: 0,90 100,44")
  expect draft.slid(40, 44).back_between(0, 100) == draft
  expect draft.slid(40, 44).slid(44, 46).back_between(0, 100) == draft
}

test "of two faults that were slid to where two borders meet, each goes back with its own" {
  draft = draft_of("{beds(0, "a")}; fault: 0,0 100,46; fault: 0,0 100,53")
  both = draft.slid(46, 50).slid(53, 50)
  expect both.back_between(0, 50) == draft.slid(53, 50)
  expect both.back_between(50, 100) == draft.slid(46, 50)
}

// The contact cuts off the northeast corner, and passes just north of an island.
test "a line can't go back over something while its other end stays moved" {
  (island, bounds) = ("78,78 80,78 78,80", square_at(0, 0))
  draft =
    draft_of("a: 0,0 100,0 100,60 60,100 0,100 / {island}; b: 100,60 100,100 60,100; c: {island}")
  north = Border { direction: :east_west, at: 100, span: Span { from: 0, to: 100 } }
  both = draft.slid(60, 68).moved(Map.of_pairs([(north.point(60), north.point(54))]), bounds, 10)
  expect both.back_between(0, 100) fails error.Error { status: 409, .. }
  expect both.taken_back(north, bounds, 10).back_between(0, 100) == draft
}

// On a 6 m sheet, two sides that meet share a place that's a whole number of steps along the first,
// when it's cut into 72 parts or fewer. This tries them all.
fn sides_touch(a: Point, b: Point, c: Point, d: Point) -> Bool {
  for parts in 1..=72 {
    for step in 0..=parts {
      (x, y) = (a.x * (parts - step) + b.x * step, a.y * (parts - step) + b.y * step)
      (east, north) = (x - c.x * parts, y - c.y * parts)
      if east * (d.y - c.y) == north * (d.x - c.x)
          and east * (x - d.x * parts) <= 0
          and north * (y - d.y * parts) <= 0 {
        return true
      }
    }
  }

  false
}

// The positions of each two faults that cross or touch.
fn touching(drawing: Drawing) -> List<(Int, Int)> {
  var pairs = List<(Int, Int)>()
  for j, other in drawing.faults {
    for i, one in drawing.faults[..j] {
      for m in 1..one.size {
        for n in 1..other.size {
          if sides_touch(one[m - 1], one[m], other[n - 1], other[n]) { pairs.push_unique((i, j)) }
        }
      }
    }
  }

  pairs
}

// A fault that begins on the east or the north side of a 6 m sheet.
type Inner = Int where 1 <= it <= 5
data FaultFromSide { is_north: Bool, at: Inner, then: (Small, Small), last: (Small, Small)? }
type Step = slide(is_north: Bool, nth: u8, to: Small) | take_back(is_north: Bool)

fn small_side(is_north: Bool) -> Border {
  direction: Direction = if is_north { :east_west } else { :north_south }
  Border { direction, at: 6, span: Span { from: 0, to: 6 } }
}

fn FaultFromSide.trace(self) -> List<Point> {
  rest = [some(@then), @last].filter_map(it => it.map(((x, y)) => Point { x, y }))
  [small_side(@is_north).point(@at)] + rest
}

test "faults are moved and put back, unless two that were drawn apart would meet" (
  faults: [FaultFromSide; 3],
  steps: [Step; 6],
) {
  bounds = Rectangle { west: 0, south: 0, east: 6, north: 6 }
  var drawn = Drawing { outlines: [Outline { unit: "a", boundary: bounds.corners() }] }
  for fault in faults {
    if not is_one_point(fault.trace()) { drawn.faults.push(fault.trace()) }
  }

  var draft = Draft(1, Submission(drawn, bounds))
  drawn_meeting = touching(drawn)
  for step in steps {
    var moves = copy draft.moves
    next: Draft? = match step {
      :slide(is_north, nth, to) => {
        side = small_side(is_north)
        ends = draft.adjusted.points().filter(point => side.passes_through(point))
        if ends.is_empty() { continue }
        from = ends[Int(nth) % ends.size]
        for point in drawn.points() {
          if destination(draft.moves, point) == from { moves[point] = side.point(to) }
        }

        some(draft.moved(Map.of_pairs([(from, side.point(to))]), bounds, 10)) catch _ { none }
      }
      :take_back(is_north) => {
        moves.retain((from, _) => not small_side(is_north).passes_through(from))
        some(draft.taken_back(small_side(is_north), bounds, 10)) catch _ { none }
      }
    }

    wanted = apply(drawn, moves)
    is_sound = touching(wanted).all(pair => drawn_meeting.has(pair))
      and not wanted.faults.any(fault => is_one_point(fault))
    expect next?.adjusted == if is_sound { some(wanted) } else { none }
    draft = next else continue
  }
}
