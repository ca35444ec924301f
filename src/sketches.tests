// Short ways to write drawings in tests.
import ./camp { Limit, Name, Sheet, Student }
import ./draft { Draft, Submission, Work }
import ./drawing { Drawing, Outline, Ring }
import ./edge { Edge, Run }
import ./geometry/border { Border, Span }
import ./geometry/plane { Coordinate, Point, Rectangle }
import ./geometry/shapes { points }
import ./legend { Aliases, Legend, Unit }
import ./seam { Seam }

pub fn square_at(west: Int, south: Int) -> Rectangle {
  Rectangle { west, south, east: west + 100, north: south + 100 }
}

pub fn sheet_for(student: Str, id: Str, bounds: Rectangle) -> Sheet {
  Sheet { id, name: id, bounds, pair: [Student { id: student, name: student }] }
}

// The legend in the tests, whose aliases they can change.
pub fn poleta(qal: Aliases = [], cp: Aliases = ["limestone", "lst"]) -> List<Unit> {
  [
    Unit { symbol: "Qal", name: "Alluvium", color: "#ffffcc", aliases: qal },
    Unit { symbol: "Cp", name: "Poleta Limestone", color: "#88bbee", aliases: cp },
    Unit { symbol: "Cc", name: "Campito Shale", color: "#99aa77", aliases: ["shale", "Sh"] },
  ]
}

// Reads "shale: 0,0 9,0 9,9 / 5,1 8,1 8,4; fault: 0,0 9,9", where a slash begins a hole.
pub fn sketch(text: Str) -> Drawing {
  var drawing = Drawing {}
  for item in text.split(';') {
    (label, rest) = item.trim().cut(':')
    lines = (rest else panic("no colon")).split('/').map(line => points(line))
    if label == "fault" {
      drawing.faults.push(lines[0])
    } else {
      drawing.outlines.push(Outline {
        unit: label,
        boundary: lines[0],
        holes: lines[1..].map(hole => Ring(hole)),
      })
    }
  }

  drawing
}

// Reads an edge from 0 to 100, such as "a 40 b", which has a contact at 40.
pub fn edge_from(units: Str, faults: List<Coordinate> = []) -> Edge {
  words = "0 {units} 100".words().map(word => Text(word))
  runs = List.filled_by(words.size / 2, i => {
    [from, to] =
      [words[2 * i], words[2 * i + 2]].filter_map(word => word.to_int()) else panic("not a number")
    Run { from, to, unit: words[2 * i + 1] }
  })

  Edge { runs, faults }
}

// A generated edge, whose contacts and faults are crowded between 40 and 52.
type Crowded = Int where 40 <= it <= 52
pub data AnyEdge { changes: List<(Crowded, Bool)>, faults: List<Crowded> }

pub fn AnyEdge.edge(self) -> Edge {
  var units = "u0", unit = 0, faults = List<Coordinate>()
  for at in 40..=52 {
    if @changes.first_where(change => change.0 == at) is some((_, skips)) {
      unit = (unit + if skips { 2 } else { 1 }) % 3
      units.add(" {at} u{unit}")
    }

    if @faults.has(at) { faults.push(at) }
  }

  edge_from(units, faults)
}

// A generated legend for the words of an `AnyEdge`, which says which unit each is an alias of.
type UnitNumber = Int where 0 <= it <= 2
pub data AnyLegend { unit_of: [UnitNumber?; 3] }

pub fn AnyLegend.units(self) -> List<Unit> {
  List.filled_by(3, unit => Unit {
    symbol: "S{unit}",
    name: "Unit {unit}",
    color: "#88bbe{unit}",
    aliases: [0, 1, 2].filter(word => @unit_of[word] == unit).map(word => Name("u{word}")),
  })
}

pub fn AnyLegend.shown(self, word: Str) -> Text {
  number = word.trim_prefix("u").to_int() else panic("not a generated word")
  if @unit_of[number] is some(unit) { "S{unit}" } else { word }
}

// A sketch of level beds across the square at (west, 0). `units` is as for `edge_from`.
pub fn beds(west: Int, units: Str) -> Text { level_beds(west, edge_from(units)) }

fn level_beds(west: Int, edge: Edge) -> Text {
  east = west + 100
  edge.runs
    .map((Run { from, to, unit }) => "{unit}: {west},{from} {east},{from} {east},{to} {west},{to}")
    .join("; ")
}

// Sketches of two sloping beds across the squares at (0, 0) and (100, 0). Their contact reaches the
// edge between them at 40 from the west, and at 46 from the east.
pub fn sloping_west(lower: Str = "shale", upper: Str = "limestone") -> Text {
  "{lower}: 0,0 100,0 100,40 0,30; {upper}: 0,30 100,40 100,100 0,100"
}

pub fn sloping_east(lower: Str = "shale", upper: Str = "limestone") -> Text {
  "{lower}: 100,0 200,0 200,60 100,46; {upper}: 100,46 200,60 200,100 100,100"
}

// Adds faults such as "0,40 100,40" to a sketch.
pub fn with_faults(text: Str, faults: [Str]) -> Text {
  text + faults.map(fault => "; fault: {fault}").join("")
}

// A sheet with this drawing as its first draft.
pub fn work_of(bounds: Rectangle, drawing: Drawing) -> Work {
  sheet = sheet_for("ann", "{bounds.west},{bounds.south}", bounds)
  Work { sheet, draft: Draft(1, Submission(drawing, bounds)) }
}

// The square at (west, 0), with the edge's beds and faults running level across it.
pub fn work_with_edge(west: Int, edge: Edge) -> Work {
  faults = edge.faults.map(at => "; fault: {west},{at} {west + 100},{at}").join("")
  work_of(square_at(west, 0), sketch(level_beds(west, edge) + faults))
}

// The seam between two sheets in a camp that has no legend.
pub fn plain_seam(one: Work, other: Work, limit: Limit) -> Seam {
  Seam(one, other, limit, Legend.empty())
}

// A generated drawing that fills a 200 m square. Each side has an `AnyEdge` at twice its scale,
// whose contacts and faults run to the center. A wedge is cut across the middle if `cuts` has the
// position where it begins, which puts corners partway along the sides of the wedges next to it.
pub data AnyFan { sides: [AnyEdge; 4], cuts: List<Crowded>, is_reversed: Bool }

pub fn fan_bounds(column: Int, row: Int) -> Rectangle {
  (west, south) = (200 * column, 200 * row)
  Rectangle { west, south, east: west + 200, north: south + 200 }
}

// Four sheets around the origin, numbered from the southwest, and the pairs of them that adjoin.
pub type Quarter = Int where 0 <= it <= 3
pub const adjoining_quarters: [(Int, Int); 4] = [(0, 1), (0, 2), (1, 3), (2, 3)]

pub fn quarter_bounds(at: Quarter) -> Rectangle { fan_bounds(at % 2 - 1, at / 2 - 1) }

// The west, east, south and north sides.
pub fn rim_of(bounds: Rectangle) -> List<Border> {
  Rectangle { west, south, east, north } = bounds
  (xs, ys) = (Span { from: west, to: east }, Span { from: south, to: north })
  [west, east].map(at => Border { direction: :north_south, at, span: ys })
    + [south, north].map(at => Border { direction: :east_west, at, span: xs })
}

// What the drawing is meant to say on one of its sides.
pub fn AnyFan.edge(self, bounds: Rectangle, side: Int) -> Edge {
  (edge, start) = (@sides[side].edge(), rim_of(bounds)[side].span.from)
  Edge {
    runs: edge.runs.map(run => Run { ..run, from: start + 2 * run.from, to: start + 2 * run.to }),
    faults: edge.faults.map(at => Coordinate(start + 2 * at)),
  }
}

fn halfway(a: Point, b: Point) -> Point { Point { x: (a.x + b.x) / 2, y: (a.y + b.y) / 2 } }

pub fn AnyFan.drawing(self, bounds: Rectangle) -> Drawing {
  center = halfway(bounds.corners()[0], bounds.corners()[2])
  var drawing = Drawing {}
  for side, border in rim_of(bounds) {
    edge = @edge(bounds, side)
    for at in edge.faults { drawing.faults.push([border.point(at), center]) }
    for Run { from, to, unit } in edge.runs {
      (a, b) = (border.point(from), border.point(to))
      (near_a, near_b) = (halfway(a, center), halfway(b, center))
      rings: List<Ring> = if @cuts.any(cut => border.span.from + 2 * cut == from) {
        [[center, near_a, near_b], [near_a, a, b, near_b]]
      } else {
        [[center, a, b]]
      }

      for ring in rings {
        boundary = if @is_reversed { ring.reversed() } else { ring }
        drawing.outlines.push(Outline { unit, boundary })
      }
    }
  }

  drawing
}
