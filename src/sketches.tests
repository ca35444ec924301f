// Short ways to write drawings in tests.
import ./camp { Sheet, Student }
import ./drawing { Drawing, Outline, Ring }
import ./geometry/plane { Rectangle }
import ./geometry/shapes { points }

pub fn square_at(west: Int, south: Int) -> Rectangle {
  Rectangle { west, south, east: west + 100, north: south + 100 }
}

pub fn sheet_for(student: Str, id: Str, bounds: Rectangle) -> Sheet {
  Sheet { id, name: id, bounds, pair: [Student { id: student, name: student }] }
}

// Reads "shale: 0,0 9,0 9,9 / 5,1 8,1 8,4; fault: 0,0 9,9", where a slash begins a hole.
pub fn sketch(text: Str) -> Drawing {
  var drawing = Drawing {}
  for item in text.split(';') {
    (label, rest) = item.trim().cut(':')
    lines = (rest else panic("no colon")).split('/').map(line => points(line))
    if label == "fault" {
      drawing.faults.push(lines[0])
    } else {
      drawing.outlines.push(Outline {
        unit: label,
        boundary: lines[0],
        holes: lines[1..].map(hole => Ring(hole)),
      })
    }
  }

  drawing
}
