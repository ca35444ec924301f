import ./coverage { Flaws, find_flaws }
import ./draft { Work }
import ./drawing { Drawing }
import ./edge { Edge, edge_of }
import ./geometry/plane { Point, Rectangle }
import ./legend { Legend }
import ./sketches {
  AnyEdge, AnyFan, AnyLegend, Quarter, adjoining_quarters, beds, edge_from, plain_seam,
  quarter_bounds, rim_of, sketch, square_at, work_of, work_with_edge,
}

fn after_moves(work: Work, steps: Moves, limit: Int) -> Work {
  Work { ..work, draft: work.draft.moved(steps, work.sheet.bounds, limit) }
}

fn proposed(west: Work, east: Work, only: Mover? = none) -> Text {
  seam = plain_seam(west, east, 10)
  adjustment = propose(seam, seam.differences()[0], only) else return "none"
  [adjustment.first, adjustment.second]
    .map(moves => moves.map((from, to) => "{from.y}>{to.y}").join(" "))
    .join("|")
}

fn of_edges(first: Edge, second: Edge, only: Mover? = none) -> Text {
  proposed(work_with_edge(0, first), work_with_edge(100, second), only)
}

test "sheets meet halfway, unless one is held still" {
  (first, second) = (edge_from("a 40 b"), edge_from("a 45 b"))
  expect of_edges(first, second) == "40>42|45>42"
  expect of_edges(first, second, :first) == "40>45|"
  expect of_edges(first, second, :second) == "|45>40"
}

test "only a slight displacement is adjusted" {
  expect of_edges(edge_from("a 40 b"), edge_from(each("a 51 b", "a 41 c"))) == "none"
}

test "a faulted contact stays in one piece" {
  expect of_edges(edge_from("a 40 b", [40]), edge_from("a 44 b", [48])) == "|44>40 48>40"
}

test "a corner doesn't move" {
  expect of_edges(edge_from("a", [0]), edge_from("a", [6])) == "|6>0"
}

fn with_fault_through(west: Int, heights: [Int]) -> Work {
  fault = heights.map(y => "100,{y}").join(" ")
  work_of(square_at(west, 0), sketch("{beds(west, "a")}; fault: {west + 50},50 {fault}"))
}

test "the end of a fault along the edge isn't slid back past its next point" {
  expect proposed(with_fault_through(0, [40, 41, 60]), with_fault_through(100, [46, 60]))
    == "|46>40"
}

type Height = Int where 40 <= it <= 52

test "adjusting a fault along the edge removes its difference" (
  ours: [Height; 3],
  theirs: [Height; 3],
  only: Mover?,
) {
  var west = with_fault_through(0, ours.map(y => Int(y)))
  var east = with_fault_through(100, theirs.map(y => Int(y)))
  for difference in plain_seam(west, east, 10).differences() {
    adjustment = propose(plain_seam(west, east, 10), difference, only) else continue
    west = after_moves(west, adjustment.first, 10)
    east = after_moves(east, adjustment.second, 10)
    after = plain_seam(west, east, 10)
    expect after.is_settled_in(after.excerpt(difference.span))
  }
}

test "a point that has used up most of its limit moves less" {
  var west = work_with_edge(0, edge_from("a 40 b"))
  east = work_with_edge(100, edge_from("a 49 b"))
  seam = plain_seam(west, east, 10)
  earlier = propose(seam, seam.differences()[0], :first) else panic("no adjustment")
  west = after_moves(west, earlier.first, 10)
  expect proposed(west, work_with_edge(100, edge_from("a 57 b"))) == "49>50|57>50"
}

type SmallLimit = Int where 0 <= it <= 12

// The east pair redraws several times, which drags the west sheet back and forth.
test "each adjustment removes its difference, within the limit" (
  a: AnyEdge,
  redrawn: [AnyEdge; 3],
  limit: SmallLimit,
) {
  var west = work_with_edge(0, a.edge())
  for b in redrawn {
    var east = work_with_edge(100, b.edge())
    for difference in plain_seam(west, east, limit).differences() {
      adjustment = propose(plain_seam(west, east, limit), difference) else continue
      west = after_moves(west, adjustment.first, limit)
      east = after_moves(east, adjustment.second, limit)
      after = plain_seam(west, east, limit).excerpt(difference.span)
      expect after.first == after.second
    }

    (drawn, adjusted) = (west.draft.drawn.points(), west.draft.adjusted.points())
    for i, point in drawn {
      expect adjusted[i].x == point.x and (adjusted[i].y - point.y).abs() <= limit
    }
  }
}

// A contact or a fault, which is `after` meters beyond the last one.
type Spacing = Int where 1 <= it <= 6
type SeenBy = west | east | both
data Feature { is_fault: Bool, seen_by: SeenBy, after: Spacing }

// The beds alternate, so that any contact could be taken for the one two further on.
fn edge_with(features: [Feature], sheet: SeenBy) -> Edge {
  var at = 0, units = "u0", contacts = 0, faults = List<Coordinate>()
  for feature in features {
    at += feature.after
    if feature.seen_by != sheet and feature.seen_by is not :both { continue }
    if feature.is_fault {
      faults.push(at)
    } else {
      contacts += 1
      units.add(" {at} u{contacts % 2}")
    }
  }

  edge_from(units, faults)
}

test "an adjustment leaves every other difference as it was" (
  features: [Feature; 16],
  only: Mover?,
) {
  (west, east) =
    (work_with_edge(0, edge_with(features, :west)), work_with_edge(100, edge_with(features, :east)))
  for limit in 1..=12 {
    seam = plain_seam(west, east, limit)
    differences = seam.differences()
    for difference in differences {
      adjustment = propose(seam, difference, only) else continue
      first = after_moves(west, adjustment.first, limit)
      second = after_moves(east, adjustment.second, limit)
      expect plain_seam(first, second, limit).differences()
        == differences.filter(it => it != difference)
    }
  }
}

// What each sheet has at one of a row of stations, which are 2 m apart. If `is_slid`, the west pair
// drew theirs a meter further on, and an adjustment brought it here.
data Drawn { has_contact: Bool, has_fault: Bool }
data Station { west: Drawn, east: Drawn, is_slid: Bool }
type StationNumber = Int where 0 <= it <= 4

fn Station.is_joined(self) -> Bool {
  @is_slid and ((@west.has_contact and @east.has_contact) or (@west.has_fault and @east.has_fault))
}

fn point_of(station: Int) -> Point { Point { x: 100, y: 40 + 2 * station } }

// If there's a station for `along`, a fault lies on the edge from there to y = 60.
fn work_among(stations: [Station], is_west: Bool, along: StationNumber?) -> Work {
  west = if is_west { 0 } else { 100 }
  var units = "u0", contacts = 0, faults = "", steps: Moves = Map()
  for number, station in stations {
    lines = if is_west { station.west } else { station.east }
    at = point_of(number).y + if is_west and station.is_slid { 1 } else { 0 }
    steps[Point { x: 100, y: at }] = point_of(number)
    if lines.has_fault { faults.add("; fault: {west + 50},50 100,{at}") }
    if along == number { faults.add("; fault: {west + 50},50 100,{at} 100,60") }
    if lines.has_contact {
      contacts += 1
      units.add(" {at} u{contacts % 2}")
    }
  }

  after_moves(work_of(square_at(west, 0), sketch(beds(west, units) + faults)), steps, 10)
}

test "a joined contact or fault is matched with itself, whatever is drawn around it" (
  stations: [Station; 5],
) {
  seam = plain_seam(work_among(stations, true, none), work_among(stations, false, none), 10)
  for difference in seam.differences().filter(it => not it.matches.is_empty()) {
    for number, station in stations {
      at = point_of(number).y
      if station.is_joined() and difference.span.has(at) {
        expect difference.matches.has(Match { first: at, second: at })
      }
    }
  }
}

test "no adjustment parts a join, under any legend" (
  stations: [Station; 5],
  alongs: [StationNumber?; 2],
  legend: AnyLegend,
) {
  (west, east) = (work_among(stations, true, alongs[0]), work_among(stations, false, alongs[1]))
  seam = Seam(west, east, 10, Legend(legend.units()))
  joins = List.filled_by(5, number => number).filter(number => stations[number].is_joined())
  for difference in seam.differences() {
    for only in [none, some(Mover.first), some(Mover.second)] {
      Adjustment { first, second } = propose(seam, difference, only) else continue
      for point in joins.map(number => point_of(number)) {
        expect destination(first, point) == destination(second, point)
      }
    }
  }
}

fn quarter_with(at: Quarter, fan: AnyFan) -> Work {
  work_of(quarter_bounds(at), fan.drawing(quarter_bounds(at)))
}

// Reads only the two lines, and not the record of moves.
fn expect_near(adjusted: [Point], drawn: [Point], bounds: Rectangle, limit: Int) {
  var next = 0
  for point in adjusted {
    if rim_of(bounds).any(side => side.position_of(point) is not none) {
      (east, north) = (point.x - drawn[next].x, point.y - drawn[next].y)
      expect east * north == 0 and east * east + north * north <= limit * limit
      next += 1
    } else if drawn.get(next) == point {
      next += 1
    } else {
      expect point.is_between(drawn[next - 1], drawn[next % drawn.size])
    }
  }

  expect next == drawn.size
}

fn expect_sound(work: Work, limit: Int) {
  (drawn, adjusted, bounds) = (work.draft.drawn, work.draft.adjusted, work.sheet.bounds)
  expect adjusted.validate(bounds) succeeds
  expect find_flaws(adjusted, bounds) == Flaws { gaps: [], overlaps: [] }
  for at, outline in drawn.outlines {
    expect_near(adjusted.outlines[at].boundary, outline.boundary, bounds, limit)
  }

  for at, fault in drawn.faults { expect_near(adjusted.faults[at], fault, bounds, limit) }
}

// Returns none if the moves would tangle the sheet.
fn moved_along(border: Border, work: Work, steps: Moves, limit: Int) -> Work? {
  moved = after_moves(work, steps, limit) catch e {
    // Straight contacts keep their order. One can only run into the corner of a cut wedge.
    is_cut = work.draft.drawn.outlines.any(outline => outline.boundary.size == 4)
    if e.client_code() == "would_tangle" and is_cut { return none }
    fail e
  }

  for side in rim_of(work.sheet.bounds).filter(side => side != border) {
    expect edge_of(moved.draft.adjusted, side) == edge_of(work.draft.adjusted, side)
  }

  moved
}

fn adjust_every_edge(edit works: List<Work>, limit: Int, only: Mover?) {
  for (a, b) in adjoining_quarters {
    for difference in plain_seam(works[a], works[b], limit).differences() {
      seam = plain_seam(works[b], works[a], limit)
      adjustment = propose(seam, difference, only) else continue
      first = moved_along(seam.border, works[a], adjustment.first, limit) else continue
      second = moved_along(seam.border, works[b], adjustment.second, limit) else continue
      after = plain_seam(first, second, limit).excerpt(difference.span)
      expect after.first == after.second
      (works[a], works[b]) = (first, second)
    }
  }

  for work in works { expect_sound(work, limit) }
}

test "sheets that are adjusted on two edges, again and again, stay whole and within the limit" (
  fans: [AnyFan; 4],
  redrawn: [(Quarter, AnyFan, Mover?); 3],
  limit: SmallLimit,
) {
  var works = List.filled_by(4, at => quarter_with(at, fans[at]))
  adjust_every_edge(edit works, limit, none)
  for (at, fan, only) in redrawn {
    works[at] = quarter_with(at, fan)
    adjust_every_edge(edit works, limit, only)
  }
}

// The points of a drawing that are on the border's line, in the order that they were drawn.
fn points_on(drawing: Drawing, side: Border) -> List<Point> {
  drawing.points().filter(point => side.position_of(point) is not none)
}

// Reads only the lines, and not the record of moves.
fn take_back_along(border: Border, edit work: Work, limit: Int) {
  (before, bounds) = (work.draft, work.sheet.bounds)
  work.draft = before.taken_back(border, bounds, limit)
  for side in rim_of(bounds) {
    expected = if side == border { before.drawn } else { before.adjusted }
    expect points_on(work.draft.adjusted, side) == points_on(expected, side)
  }

  expect_sound(work, limit)
}

test "each edge goes back without the others, until the sheets are as they were drawn" (
  fans: [AnyFan; 4],
  redrawn: (Quarter, AnyFan, Mover?),
  first_edge: Quarter,
  limit: SmallLimit,
) {
  var works = List.filled_by(4, at => quarter_with(at, fans[at]))
  adjust_every_edge(edit works, limit, none)
  works[redrawn.0] = quarter_with(redrawn.0, redrawn.1)
  adjust_every_edge(edit works, limit, redrawn.2)
  for i in 0..4 {
    (a, b) = adjoining_quarters[(first_edge + i) % 4]
    border = plain_seam(works[a], works[b], limit).border
    for at in [a, b] { take_back_along(border, edit works[at], limit) }
  }

  for work in works {
    expect work.draft.moves.is_empty() and work.draft.adjusted == work.draft.drawn
  }
}

test "a sheet bends toward both its east and its north neighbor" {
  var works = List<Work>()
  for at, contact in [44, 46, 48, 46] {
    side = AnyEdge { changes: [(contact, false)], faults: [] }
    works.push(quarter_with(at, AnyFan { sides: [side; 4], cuts: [contact], is_reversed: false }))
  }

  adjust_every_edge(edit works, 10, none)
  bent = sketch("u0: -100,-100 0,-200 0,-110 -50,-106; u0: -100,-100 -200,0 -108,0 -106,-50")
  expect bent.outlines.all(outline => works[0].draft.adjusted.outlines.has(outline))
  expect adjoining_quarters.all(((a, b)) => plain_seam(works[a], works[b], 10).is_settled())
}
