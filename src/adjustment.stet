// Works out which points to slide along a border so that a slightly displaced boundary meets.
import ./differences { Difference, Match }
import ./geometry/border { Border, Span }
import ./geometry/plane { Coordinate, Segment }
import ./moves { Moves, destination }
import ./seam { Seam, Side }

// Each sheet's moves, from where its points are now.
pub data Adjustment { first: Moves, second: Moves }

pub type Mover = first | second

// The sheets meet as near to halfway as they can, unless only one of them is to move.
pub fn propose(seam: Seam, difference: Difference, only: Mover? = none) -> Adjustment? {
  if difference.kind is not :slightly_displaced { return none }
  if only is not none { return attempt(seam, difference, only) }

  // If a fault and a contact share a point on one sheet, that point can't go halfway to both.
  attempt(seam, difference, none)
    else attempt(seam, difference, :first)
    else attempt(seam, difference, :second)
}

fn attempt(seam: Seam, difference: Difference, only: Mover?) -> Adjustment? {
  border = seam.border
  var adjustment = Adjustment { first: Map(), second: Map() }
  for Match { first, second } in difference.matches {
    one = reach(seam, seam.first, first, is_held: only == :second)
    other = reach(seam, seam.second, second, is_held: only == :first)
    target = try meeting_place(first, one, second, other)
    if target != first { adjustment.first[border.point(first)] = border.point(target) }
    if target != second {
      adjustment.second[border.point(second)] = border.point(target)
    }
  }

  if not adjustment.makes_matches_meet(border, difference) { return none }
  if not adjustment.keeps_joins(seam, difference) { return none }
  if not adjustment.keeps_faults_in_order(seam, difference.span) { return none }
  adjustment
}

// A point that's in two matches can go to only one place, which may not suit both.
fn Adjustment.makes_matches_meet(self, border: Border, difference: Difference) -> Bool {
  difference.matches.all(it => @makes_meet(border, it))
}

fn Adjustment.makes_meet(self, border: Border, ends: Match) -> Bool {
  destination(@first, border.point(ends.first)) == destination(@second, border.point(ends.second))
}

// All the lines at a point move together, so a match may carry off a join that the difference
// doesn't count.
fn Adjustment.keeps_joins(self, seam: Seam, difference: Difference) -> Bool {
  difference.matches.all(it => [it.first, it.second].all(at => {
    not seam.has_join_at(at) or @makes_meet(seam.border, Match { first: at, second: at })
  }))
}

// If the end of a fault along the border passed its next point, the fault would end there instead.
fn Adjustment.keeps_faults_in_order(self, seam: Seam, span: Span) -> Bool {
  stay_in_order(seam.first.edge.in_symbols.faults, @first, seam.border, span)
    and stay_in_order(seam.second.edge.in_symbols.faults, @second, seam.border, span)
}

fn stay_in_order(faults: [Coordinate], moves: Moves, border: Border, span: Span) -> Bool {
  faults.filter(at => span.has(at)).map(at => destination(moves, border.point(at))).is_sorted()
}

// The positions that a point may be moved to.
data Reach { low: Int, high: Int }

fn reach(seam: Seam, side: Side, position: Coordinate, is_held: Bool) -> Reach {
  // A point at an end of the border may be on the border with a third sheet too.
  is_at_end = position == seam.border.span.from or position == seam.border.span.to
  if is_held or is_at_end or side.sheet.is_published {
    return Reach { low: position, high: position }
  }

  var origins = List<Coordinate>()
  for Segment { from, to } in side.moves {
    if to == seam.border.point(position) and seam.border.position_of(from) is some(origin) {
      origins.push(origin)
    }
  }

  Reach {
    low: (origins.max() else position) - seam.limit,
    high: (origins.min() else position) + seam.limit,
  }
}

fn meeting_place(first: Coordinate, one: Reach, second: Coordinate, other: Reach) -> Coordinate? {
  (low, high) = (max(one.low, other.low), min(one.high, other.high))
  if low <= high { (first + second).floor_div(2).clamp(low, high) } else { none }
}
