// Finds the gaps and overlaps in a sheet's outlines.
import error
import ./drawing { Drawing }
import ./geometry/boundary { NetSide, net_sides }
import ./geometry/pieces { TooTangled, cut_and_count }
import ./geometry/plane { Rectangle, sides_of }
import ./geometry/regions { Region, enclosed_by }

// Each list has its largest region first.
pub data Flaws { gaps: List<Region>, overlaps: List<Region> }

// With the sheet itself subtracted, these sides count -1 in a gap, 0 where there's one outline, and
// more in an overlap.
fn excess(drawing: Drawing, bounds: Rectangle) -> List<NetSide> {
  rim = sides_of(bounds.corners()).map(side => side.reversed())
  net_sides(drawing.outlines.flat_map(outline => outline.sides()) + rim)
}

// Whether there's no gap and no overlap. This is much quicker than describing them.
pub fn is_complete(drawing: Drawing, bounds: Rectangle) -> Bool {
  excess(drawing, bounds).is_empty()
}

pub fn find_flaws(drawing: Drawing, bounds: Rectangle) -> Flaws {
  counted = cut_and_count(excess(drawing, bounds)) catch TooTangled { near } {
    fail error.new(
      422,
      "the outlines cross too often to check, as near [{near.x}, {near.y}]",
      code: "too_many_crossings",
    )
  }

  around_gaps = counted.filter(it => it.right < 0).map(it => it.piece.reversed())
  around_overlaps = counted.filter(it => it.right <= 0 < it.left).map(it => it.piece)
  Flaws {
    gaps: enclosed_by(around_gaps).reversed(),
    overlaps: enclosed_by(around_overlaps).reversed(),
  }
}
