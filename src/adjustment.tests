import ./draft { Draft, Work }
import ./edge { Edge }
import ./sketches { AnyEdge, edge_from, level_beds, sheet_for, sketch, square_at }

fn work_with(west: Int, edge: Edge) -> Work {
  faults = edge.faults.map(at => "; fault: {west},{at} {west + 100},{at}").join("")
  sheet = sheet_for("ann", "sheet", square_at(west, 0))
  Work { sheet, draft: Draft(1, sketch(level_beds(west, edge) + faults), sheet.bounds) }
}

fn proposed(west: Work, east: Work, only: Mover? = none) -> Text {
  seam = Seam(west, east, 10)
  adjustment = propose(seam, seam.differences()[0], only) else return "none"
  [adjustment.first, adjustment.second]
    .map(moves => moves.map((from, to) => "{from.y}>{to.y}").join(" "))
    .join("|")
}

fn of_edges(first: Edge, second: Edge, only: Mover? = none) -> Text {
  proposed(work_with(0, first), work_with(100, second), only)
}

test "sheets meet halfway, unless one is held still" {
  (first, second) = (edge_from("a 40 b"), edge_from("a 45 b"))
  expect of_edges(first, second) == "40>42|45>42"
  expect of_edges(first, second, :first) == "40>45|"
  expect of_edges(first, second, :second) == "|45>40"
}

test "only a slight displacement is adjusted" {
  expect of_edges(edge_from("a 40 b"), edge_from(each("a 51 b", "a 41 c"))) == "none"
}

test "a faulted contact stays in one piece" {
  expect of_edges(edge_from("a 40 b", [40]), edge_from("a 44 b", [48])) == "|44>40 48>40"
}

test "a corner doesn't move" {
  expect of_edges(edge_from("a", [0]), edge_from("a", [6])) == "|6>0"
}

test "a point that has used up most of its limit moves less" {
  var west = work_with(0, edge_from("a 40 b"))
  east = work_with(100, edge_from("a 49 b"))
  seam = Seam(west, east, 10)
  earlier = propose(seam, seam.differences()[0], :first) else panic("no adjustment")
  west.draft = west.draft.moved(earlier.first, west.sheet.bounds, 10)
  expect proposed(west, work_with(100, edge_from("a 57 b"))) == "49>50|57>50"
}

type SmallLimit = Int where 0 <= it <= 12

// The east pair redraws several times, which drags the west sheet back and forth.
test "each adjustment removes its difference, within the limit" (
  a: AnyEdge,
  redrawn: [AnyEdge; 3],
  limit: SmallLimit,
) {
  var west = work_with(0, a.edge())
  for b in redrawn {
    var east = work_with(100, b.edge())
    for difference in Seam(west, east, limit).differences() {
      adjustment = propose(Seam(west, east, limit), difference) else continue
      west.draft = west.draft.moved(adjustment.first, west.sheet.bounds, limit)
      east.draft = east.draft.moved(adjustment.second, east.sheet.bounds, limit)
      after = Seam(west, east, limit).excerpt(difference.span)
      expect after.first == after.second
    }

    (drawn, adjusted) = (west.draft.drawn.points(), west.draft.adjusted.points())
    for i, point in drawn {
      expect adjusted[i].x == point.x and (adjusted[i].y - point.y).abs() <= limit
    }
  }
}
