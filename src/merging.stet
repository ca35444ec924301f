// Merges outlines of the same unit that meet along a line, within a sheet or across sheets.
import graph { UnionFind }
import ./drawing { Drawing }
import ./geometry/boundary { adjoining_pairs, net_sides }
import ./geometry/plane { Segment }
import ./geometry/regions { Region, inside }
import ./legend { Legend }

// `sources` has the position of each drawing that the area came from, in order.
pub data Area { unit: Text, region: Region, sources: List<Int> }

data Origin { unit: Text, source: Int }

pub spec fn is_drawn(unit: Str, drawings: [Drawing], legend: Legend) -> Bool {
  any drawing in drawings {
    any outline in drawing.outlines { legend.shows(outline.unit, unit) }
  }
}

// The drawings have to be complete, on sheets that don't overlap.
pub fn merge_areas(drawings: [Drawing], legend: Legend) -> List<Area> {
  // Each area is shown as one of the outlines' words is.
  claim every area in result { is_drawn(area.unit, drawings, legend) }

  var origins = List<Origin>(), shapes = List<List<Segment>>()
  for source, drawing in drawings {
    invariant every origin in origins { is_drawn(origin.unit, drawings, legend) }

    for outline in drawing.outlines {
      origins.push(Origin { unit: legend.shown(outline.unit), source })
      shapes.push(net_sides(outline.sides()).map(side => side.segment))
    }
  }

  var merged = UnionFind()
  for (one, other) in adjoining_pairs(shapes) {
    if origins[one].unit == origins[other].unit { _ = merged.union(one, other) }
  }

  var groups = Map<Int, List<Int>>()
  for at in 0..shapes.size { groups.get_or_insert(merged.find(at), []).push(at) }
  groups.map((first, members) => {
    [region] =
      inside(members.flat_map(at => shapes[at])) else panic("merged outlines aren't in one piece")
    var sources = members.map(at => origins[at].source)
    sources.dedup()
    Area { unit: origins[first].unit, region, sources }
  })
}
