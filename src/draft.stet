// A pair's saved work on their sheet.
import error
import server/store
import ./camp { Limit, Sheet }
import ./coverage
import ./drawing { Drawing, is_one_point }
import ./geometry/border { Border, shared_border }
import ./geometry/plane { Point, Rectangle, Segment }
import ./moves { Moves, apply, as_segments, destination, drawing_follows, unmoved_drawing_follows }

pub type Draft {
  pub readonly revision: Int,      // How many times the pair has saved.
  pub readonly drawn: Drawing,     // As the pair saved it.
  pub readonly is_complete: Bool,  // It has no gap and no overlap.
  pub readonly moves: Moves,       // The adjustments since that save, unless taken back.
  pub readonly adjusted: Drawing,  // What's compared and published.
}

pub Draft is store.Row

pub fn Draft.blank() -> Draft {
  Draft { revision: 0, drawn: Drawing {}, is_complete: false, moves: Map(), adjusted: Drawing {} }
}

// A drawing whose geometry has been checked, which is too slow to do while other writers wait.
pub type Submission { drawing: Drawing, is_complete: Bool }

pub fn Submission.new(drawing: Drawing, bounds: Rectangle) -> Submission {
  drawing.validate(bounds)
  Submission { drawing, is_complete: coverage.is_complete(drawing, bounds) }
}

pub fn Draft.new(revision: Int, submission: Submission) -> Draft {
  claim drawing_follows(result.adjusted, result.drawn, result.moves) by {
    unmoved_drawing_follows(result.drawn, result.moves)
  }

  Submission { drawing, is_complete } = submission
  Draft { revision, drawn: drawing, is_complete, moves: Map(), adjusted: drawing }
}

// Whether what would be published has no gap and no overlap. This doesn't take the saved flag's
// word for it.
pub fn Draft.covers(self, bounds: Rectangle) -> Bool {
  @is_complete and coverage.is_complete(@adjusted, bounds)
}

// `covers` returns true, and doesn't panic.
pub spec fn Draft.is_known_to_cover(self, bounds: Rectangle) -> Bool {
  @covers(bounds) returns _ and if @covers(bounds) returns answer { answer }
}

pub fn Draft.is_within(self, limit: Limit) -> Bool {
  claim result
    == every from, to in @moves { (to.x - from.x).abs() + (to.y - from.y).abs() <= limit }

  @moves.all((from, to) => from.grid_distance(to) <= limit)
}

// Whether `moves` accounts for all that differs between what was drawn and what's published.
pub fn Draft.matches_moves(self) -> Bool {
  claim if result { drawing_follows(@adjusted, @drawn, @moves) }

  @adjusted == apply(@drawn, @moves)
}

// Makes more moves in a complete draft. `steps` start from where the points are now.
pub fn Draft.moved(self, steps: Moves, bounds: Rectangle, limit: Limit) -> Draft {
  // Whatever was moved before, each point ends within the limit of where the students drew it.
  claim if succeeds {
    result.drawn == @drawn and result.matches_moves() and result.is_within(limit)
  }

  claim if succeeds { drawing_follows(result.adjusted, @drawn, result.moves) }

  var moves = Map<Point, Point>()
  for point in @drawn.points() {
    to = destination(steps, destination(@moves, point))
    if to != point { moves[point] = to }
  }

  @with_moves(moves, bounds, limit)
}

// All the moves that a neighbor's edge can depend on. That edge includes the border's ends, so this
// does too, and needn't rely on adjustments leaving those alone.
pub fn Draft.moves_starting_on(self, border: Border) -> List<Segment> {
  as_segments(@moves)
    .filter(move => border.position_of(move.from) is some(at) and border.span.has(at))
}

// Taking back leaves out the border's ends, since each may be on another border, whose moves have
// to stay. No adjustment moves a point that's at an end, so it still finds all of those above.
pub fn Draft.has_moves_to_take_back(self, border: Border) -> Bool {
  @moves.any((from, _) => border.passes_through(from))
}

// Puts back the points that were drawn along the border. A move is told by where it began, since it
// may have ended on another point, or where the next border begins.
pub fn Draft.taken_back(self, border: Border, bounds: Rectangle, limit: Limit) -> Draft {
  claim if succeeds {
    result.drawn == @drawn and result.matches_moves() and result.is_within(limit)
  }

  claim if succeeds { drawing_follows(result.adjusted, @drawn, result.moves) }
  claim if succeeds { result.is_put_back(self, border) }

  @with_moves(@moves.filter((from, _) => not border.passes_through(from)), bounds, limit)
}

// Each point that was drawn along the border is where it was drawn, and no other has gone back.
pub spec fn Draft.is_put_back(self, before: Draft, border: Border) -> Bool {
  every point: Point {
    if border.position_of(point) is some(at) and border.span.from < at < border.span.to {
      not @moves.has(point)
    } else {
      @moves.get(point) == before.moves.get(point)
    }
  }
}

// Taking back the edge with one neighbor can't undo what was agreed with another, even at a point
// where the two edges meet.
pub proof fn other_edges_keep_their_moves(
  before: Work,
  after: Draft,
  neighbor: Sheet,
  third: Sheet,
) {
  require not third.bounds.overlaps(before.sheet.bounds), not third.bounds.overlaps(neighbor.bounds)
  claim if shared_border(before.sheet.bounds, neighbor.bounds) is some(border)
      and after.is_put_back(before.draft, border) {
    every point: Point {
      if third.bounds.has(point) { after.moves.get(point) == before.draft.moves.get(point) }
    }
  }
}

fn Draft.with_moves(self, take moves: Moves, bounds: Rectangle, limit: Limit) -> Draft {
  draft = Draft { ..self, moves, adjusted: apply(@drawn, moves) }
  if not draft.is_within(limit) {
    fail error.conflict("a point would move more than {limit} m", code: "beyond_limit")
  }

  if @would_tangle(draft.adjusted, bounds) {
    fail error.conflict("a moved line would run into another", code: "would_tangle")
  }

  draft
}

// Whether moving the lines to `after` would spoil the drawing.
fn Draft.would_tangle(self, after: Drawing, bounds: Rectangle) -> Bool {
  @tangles_an_outline(after)
    or not coverage.is_complete(after, bounds)
    or after.faults.any(fault => is_one_point(fault))
    or @brings_faults_together(after)
}

fn Draft.tangles_an_outline(self, after: Drawing) -> Bool {
  for at, outline in after.outlines {
    if outline != @adjusted.outlines[at]
        and (outline.tangle() is not none or not outline.is_one_area()) {
      return true
    }
  }

  false
}

// Whether two faults that were drawn apart would come to meet. Old moves may have made some meet
// already, and those don't count (see old_data.stet).
fn Draft.brings_faults_together(self, after: Drawing) -> Bool {
  has_moved = List.filled_by(after.faults.size, at => after.faults[at] != @adjusted.faults[at])
  for j in 0..after.faults.size {
    for i in 0..j {
      if (has_moved[i] or has_moved[j])
          and after.faults_meet(i, j)
          and not @drawn.faults_meet(i, j)
          and not @adjusted.faults_meet(i, j) {
        return true
      }
    }
  }

  false
}

pub data Work { sheet: Sheet, draft: Draft }

// Neighbors get this too, so it says nothing of what the flaws are.
pub fn incomplete_sheet() -> error.Error {
  error.conflict("a sheet still has gaps or overlaps", code: "incomplete_sheet")
}

pub fn Work.check_complete(self) {
  if not @draft.is_complete { fail incomplete_sheet() }
}

// Fails unless the caller has seen the latest save.
pub fn Work.check_revision(self, seen: Int) {
  if seen != @draft.revision {
    fail error.conflict("the draft is now at revision {@draft.revision}", code: "stale_revision")
  }
}
