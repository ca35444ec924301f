// Short ways to write drawings in tests.
import ./camp { Sheet, Student }
import ./drawing { Drawing, Outline, Ring }
import ./edge { Edge, Run }
import ./geometry/plane { Coordinate, Rectangle }
import ./geometry/shapes { points }

pub fn square_at(west: Int, south: Int) -> Rectangle {
  Rectangle { west, south, east: west + 100, north: south + 100 }
}

pub fn sheet_for(student: Str, id: Str, bounds: Rectangle) -> Sheet {
  Sheet { id, name: id, bounds, pair: [Student { id: student, name: student }] }
}

// Reads "shale: 0,0 9,0 9,9 / 5,1 8,1 8,4; fault: 0,0 9,9", where a slash begins a hole.
pub fn sketch(text: Str) -> Drawing {
  var drawing = Drawing {}
  for item in text.split(';') {
    (label, rest) = item.trim().cut(':')
    lines = (rest else panic("no colon")).split('/').map(line => points(line))
    if label == "fault" {
      drawing.faults.push(lines[0])
    } else {
      drawing.outlines.push(Outline {
        unit: label,
        boundary: lines[0],
        holes: lines[1..].map(hole => Ring(hole)),
      })
    }
  }

  drawing
}

// Reads an edge from 0 to 100, such as "a 40 b", which has a contact at 40.
pub fn edge_from(units: Str, faults: List<Coordinate> = []) -> Edge {
  words = "0 {units} 100".words().map(word => Text(word))
  runs = List.filled_by(words.size / 2, i => {
    [from, to] =
      [words[2 * i], words[2 * i + 2]].filter_map(word => word.to_int()) else panic("not a number")
    Run { from, to, unit: words[2 * i + 1] }
  })

  Edge { runs, faults }
}

// A generated edge, whose contacts and faults are crowded between 40 and 52.
type Crowded = Int where 40 <= it <= 52
pub data AnyEdge { changes: List<(Crowded, Bool)>, faults: List<Crowded> }

pub fn AnyEdge.edge(self) -> Edge {
  var units = "u0", unit = 0, faults = List<Coordinate>()
  for at in 40..=52 {
    if @changes.first_where(change => change.0 == at) is some((_, skips)) {
      unit = (unit + if skips { 2 } else { 1 }) % 3
      units.add(" {at} u{unit}")
    }

    if @faults.has(at) { faults.push(at) }
  }

  edge_from(units, faults)
}

// A sketch of level beds across the square at (west, 0). `units` is as for `edge_from`.
pub fn beds(west: Int, units: Str) -> Text { level_beds(west, edge_from(units)) }

pub fn level_beds(west: Int, edge: Edge) -> Text {
  east = west + 100
  edge.runs
    .map((Run { from, to, unit }) => "{unit}: {west},{from} {east},{from} {east},{to} {west},{to}")
    .join("; ")
}
