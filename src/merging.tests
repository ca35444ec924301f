import ./drawing { Outline }
import ./geometry/shapes { box, crossings }
import ./sketches { beds, sketch }

fn summary(sketches: [Text]) -> Text {
  merge_areas(sketches.map(text => sketch(text)), Legend.empty())
    .map(area => "{area.unit} {area.region.area} {area.sources}")
    .join("; ")
}

test "matching units merge across an edge, and others don't" {
  sketches = [beds(0, "shale 40 lime"), beds(100, "shale 40 chert")]
  expect summary(sketches) == "shale 8000 [0, 1]; lime 6000 [0]; chert 6000 [1]"
  expect merge_areas(sketches.map(text => sketch(text)), Legend.empty())[0].region.boundary
    == box(0, 0, 200, 40)
}

test "units that touch only at a point don't merge" {
  expect summary([beds(0, "a 50 b"), beds(100, "b 50 a")])
    == "a 5000 [0]; b 5000 [0]; b 5000 [1]; a 5000 [1]"
}

test "a sheet that's wholly inside an area is credited" {
  drawings = List.filled_by(9, i => {
    Drawing { outlines: [Outline { unit: "a", boundary: box(i % 3, i / 3, i % 3 + 1, i / 3 + 1) }] }
  })

  expect merge_areas(drawings, Legend.empty()).map(area => area.sources.size) == [9]
}

// Four sheets of 2 by 2 m, with each square meter cut into two triangles.
test "all ground is shown once, with its own unit and credit" (
  is_shale: [Bool; 32],
  leans: [Bool; 16],
) {
  var drawings = List.filled(4, Drawing {})
  for at, shale in is_shale {
    (x, y) = (at / 2 % 4, at / 8)
    var corners = box(x, y, x + 1, y + 1)
    _ = corners.remove(2 * (at % 2) + if leans[at / 2] { 1 } else { 0 })
    drawings[x / 2 + y / 2 * 2].outlines.push(Outline {
      unit: if shale { "shale" } else { "sand" },
      boundary: corners,
    })
  }

  areas = merge_areas(drawings, Legend.empty())
  var earned = Set<(Int, Int)>()
  for source, drawing in drawings {
    for outline in drawing.outlines {
      (x, y) =
        (F64(outline.boundary.sum(it => it.x)) / 3.0, F64(outline.boundary.sum(it => it.y)) / 3.0)
      covers = areas.map(
        area => (
          crossings(area.region.boundary, x, y)
            + area.region.holes.sum(hole => crossings(hole, x, y))
        ) % 2
      )
      at = covers.find(1) else panic("the ground is missing")
      expect covers.sum() == 1 and areas[at].unit == outline.unit and areas[at].sources.has(source)
      earned.add((at, source))
    }
  }

  expect areas.sum(area => area.sources.size) == earned.size
  expect areas.sum(area => area.region.area) == 16.0
}
