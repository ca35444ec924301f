// Two adjoining sheets, as they meet along their border. A Seam has nothing from inside either
// sheet, so both pairs may see all of it.
import codec
import error
import json { Json }
import sha256
import ./agreement { agree_outside }
import ./camp { Limit, Sheet }
import ./differences { Difference, compare }
import ./draft { Work }
import ./drawing { Drawing }
import ./edge { Edge, edge_of, has_fault_along, has_fault_at, has_unit_at, is_faulted_at }
import ./geometry/border { Border, Span, has_meter, shared_border }
import ./geometry/plane { Coordinate, Segment }
import ./legend { Legend, shown_alike }
import ./moves { as_segments }

const max_disputes = 200

// `written` has the pair's own words, and `edge` has the legend's symbols for them. `moves` has the
// earlier adjustments along this border.
pub data Side { sheet: Sheet, written: Edge, edge: Edge, moves: List<Segment> }

// `first` is the sheet to the west or the south. `saved` has all the edge's disputes, oldest first,
// even those that have lapsed or that the legend hides, since they may come back. `disputes` has
// the ones that are shown, in order along the border.
pub data Seam {
  border: Border,
  first: Side,
  second: Side,
  limit: Limit,
  disputes: List<Dispute> = [],
  saved: List<Dispute> = [],
}

pub fn Seam.new(one: Work, other: Work, limit: Limit, legend: Legend = Legend.empty()) -> Seam {
  border = shared_border(one.sheet.bounds, other.sheet.bounds)
    else fail error.not_found("those sheets share no edge")
  one.check_complete()
  other.check_complete()
  (a, b) = (side_of(one, border, legend), side_of(other, border, legend))
  if border.follows(one.sheet.bounds) {
    Seam { border, first: a, second: b, limit }
  } else {
    Seam { border, first: b, second: a, limit }
  }
}

fn side_of(work: Work, border: Border, legend: Legend) -> Side {
  moves = as_segments(work.draft.moves)
    .filter(move => border.position_of(move.from) is some(at) and border.span.has(at))
  written = edge_of(work.draft.adjusted, border)
  Side { sheet: work.sheet, written, edge: written.in_symbols(legend), moves }
}

pub fn Seam.differences(self) -> List<Difference> {
  moved_to = (@first.moves + @second.moves).filter_map(move => @border.position_of(move.to))
  compare(@first.edge, @second.edge, @limit, moved_to)
}

// Whether an adjustment has put a contact or a fault here on both sheets, in the pairs' own words.
pub fn Seam.has_join_at(self, at: Coordinate) -> Bool {
  (one, other) = (@first.written, @second.written)
  point = @border.point(at)
  (@first.moves.any(move => move.to == point) or @second.moves.any(move => move.to == point))
    and ((one.has_contact_at(at) and other.has_contact_at(at))
      or (one.faults.has(at) and other.faults.has(at)))
}

// What each sheet says over one span of the border.
pub data Excerpt { span: Span, first: Edge, second: Edge }
Excerpt is Json

fn excerpt_of(first: Edge, second: Edge, span: Span) -> Excerpt {
  Excerpt { span, first: first.within(span), second: second.within(span) }
}

pub fn Seam.excerpt(self, span: Span) -> Excerpt { excerpt_of(@first.edge, @second.edge, span) }

// The id changes with what either sheet says, so an instructor can't act on a difference that has
// changed since they looked at it.
pub fn Excerpt.id(self) -> Text { codec.hex(sha256.sha256(json.encode(self))[..12]) }

pub fn Seam.difference(self, id: Str) -> Difference {
  @differences().first_where(difference => @excerpt(difference.span).id() == id)
    else fail error.conflict("the edge has no such difference now", code: "stale_difference")
}

pub type Note = Text
  where not it.is_blank() and it.char_count() <= 500, "must be 1 to 500 characters"

// The excerpt is what the sheets said when the instructor marked the dispute. It has the pairs' own
// words, so that no change of legend ends it. `knows_faults_along` is false only in one that an
// earlier version saved, until upgrade.stet has seen to it.
pub data Dispute { excerpt: Excerpt, note: Note, knows_faults_along: Bool = false }

// A dispute stands only while both sheets still say what it was marked for.
fn Dispute.stands(self, first: Edge, second: Edge) -> Bool {
  @excerpt == excerpt_of(first, second, @excerpt.span)
}

fn standing(saved: [Dispute], first: Edge, second: Edge) -> List<Dispute> {
  saved.filter(dispute => dispute.stands(first, second))
}

// Whether it's the legend that makes these edges, which are in its symbols, agree on all of the
// dispute's stretch. An early dispute may be over a fault's points, which no longer make sheets
// differ, and that's still shown.
fn is_hidden(dispute: Dispute, first: Edge, second: Edge) -> Bool {
  span = dispute.excerpt.span
  agree_outside(first.within(span), second.within(span), span, [])
    and not agree_outside(dispute.excerpt.first, dispute.excerpt.second, span, [])
}

fn shown(disputes: [Dispute], first: Edge, second: Edge) -> List<Dispute> {
  disputes.filter(it => not is_hidden(it, first, second)).sorted_by(it => it.excerpt.span.from)
}

pub fn Seam.set_disputes(edit self, take saved: List<Dispute>) {
  @disputes = shown(standing(saved, @first.written, @second.written), @first.edge, @second.edge)
  @saved = saved
}

fn Seam.has_lapsed(self, dispute: Dispute) -> Bool {
  not dispute.stands(@first.written, @second.written)
}

// A new dispute replaces those that are shown within its span, and the lapsed ones that it touches.
fn Seam.is_replaced(self, dispute: Dispute, span: Span) -> Bool {
  Span { from, to } = dispute.excerpt.span
  if to < span.from or span.to < from { return false }
  @has_lapsed(dispute) or (span.has(from) and span.has(to) and @disputes.has(dispute))
}

pub fn Seam.mark_dispute(edit self, difference_id: Str, note: Note) {
  // A dispute that the legend hides is never lost.
  claim every dispute in old @saved {
    @saved.has(dispute) or (old self).has_lapsed(dispute) or (old @disputes).has(dispute)
  }

  // While the edge has room, nor is any that's away from the new one.
  claim if succeeds and (old @saved).size < max_disputes {
    @saved.last() is some(new) and every dispute in old @saved {
      @saved.has(dispute)
        or (dispute.excerpt.span.from <= new.excerpt.span.to
          and new.excerpt.span.from <= dispute.excerpt.span.to)
    }
  }

  span = @difference(difference_id).span
  var saved = @saved.filter(dispute => not @is_replaced(dispute, span))
  if saved.size >= max_disputes {
    oldest_lapsed = saved.find_where(dispute => @has_lapsed(dispute)) else fail error.conflict(
      "an edge has at most {max_disputes} disputes",
      code: "too_many_disputes",
    )
    _ = saved.remove(oldest_lapsed)
  }

  excerpt = excerpt_of(@first.written, @second.written, span)
  saved.push(Dispute { excerpt, note, knows_faults_along: true })
  @set_disputes(saved)
}

pub fn still_differ() -> error.Error {
  error.conflict("both sheets are published, and still differ", code: "unsettled_edge")
}

pub fn Seam.withdraw_dispute(edit self, id: Str) {
  // No other is lost, even if it has lapsed or is hidden.
  claim every dispute in old @saved {
    @saved.has(dispute) or ((old @disputes).has(dispute) and dispute.excerpt.id() == id)
  }

  withdrawn = @disputes[error.found(@disputes.find_where(dispute => dispute.excerpt.id() == id))]
  @set_disputes(@saved.filter(dispute => dispute != withdrawn))
  if @first.sheet.is_published and @second.sheet.is_published and not @is_settled() {
    fail still_differ()
  }
}

pub fn spans_of(disputes: [Dispute]) -> List<Span> { disputes.map(dispute => dispute.excerpt.span) }

pub fn Seam.is_settled_in(self, excerpt: Excerpt) -> Bool {
  agree_outside(excerpt.first, excerpt.second, excerpt.span, spans_of(@disputes))
}

// Whether the sheets agree wherever no dispute is marked.
pub fn Seam.is_settled(self) -> Bool {
  agree_outside(@first.edge, @second.edge, @border.span, spans_of(@disputes))
}

// Both drawings have rock on this meter of the border, and their words for it stand for one unit.
pub spec fn have_same_unit(
  first: Drawing,
  second: Drawing,
  border: Border,
  legend: Legend,
  meter: Int,
) -> Bool {
  (any word: Text { has_unit_at(first, border, word, meter) })
    and (any word: Text { has_unit_at(second, border, word, meter) })
    and every one: Text {
      every other: Text {
        if has_unit_at(first, border, one, meter) and has_unit_at(second, border, other, meter) {
          legend.equates(one, other)
        }
      }
    }
}

// The rule for published neighbors, in terms of their outlines and faults.
pub spec fn agree_or_dispute(
  first: Drawing,
  second: Drawing,
  border: Border,
  legend: Legend,
  disputed: [Span],
) -> Bool {
  opaque

  units_agree = every meter in border.span.from..border.span.to {
    have_same_unit(first, second, border, legend, meter)
      or any span in disputed { span.from <= meter < span.to }
  }

  same_faults_along = every meter in border.span.from..border.span.to {
    has_fault_along(first, border, meter) == has_fault_along(second, border, meter)
      or any span in disputed { span.from <= meter < span.to }
  }

  fault_points_are_met = every at: Coordinate {
    if border.span.has(at)
        and (has_fault_at(first, border, at) or has_fault_at(second, border, at)) {
      (is_faulted_at(first, border, at) and is_faulted_at(second, border, at))
        or any span in disputed { span.from <= at <= span.to }
    }
  }

  units_agree and same_faults_along and fault_points_are_met
}

// Whether the seam between these drawings is settled. It's given only what that depends on.
pub fn drawings_meet(
  first: Drawing,
  second: Drawing,
  border: Border,
  legend: Legend,
  saved: [Dispute],
) -> Bool {
  claim if result {
    agree_or_dispute(
      first,
      second,
      border,
      legend,
      spans_of(
        shown(
          standing(saved, edge_of(first, border), edge_of(second, border)),
          edge_of(first, border).in_symbols(legend),
          edge_of(second, border).in_symbols(legend),
        )
      ),
    )
  }

  (one, other) = (edge_of(first, border), edge_of(second, border))
  (ours, theirs) = (one.in_symbols(legend), other.in_symbols(legend))
  disputed = spans_of(shown(standing(saved, one, other), ours, theirs))
  agrees = agree_outside(ours, theirs, border.span, disputed)
  prove every meter in border.span.from..border.span.to {
    if agrees and not any span in disputed { span.from <= meter < span.to } {
      have_same_unit(first, second, border, legend, meter)
    }
  } by {
    prove every run in ours.runs {
      if run.has(meter) { ours.says(run.unit, meter) }
    }

    prove every run in theirs.runs {
      if run.has(meter) { theirs.says(run.unit, meter) }
    }

    prove every run in one.runs {
      if run.has(meter) { one.says(run.unit, meter) }
    }

    prove every run in other.runs {
      if run.has(meter) { other.says(run.unit, meter) }
    }

    prove every a in one.runs {
      every b in other.runs {
        if agrees and not has_meter(disputed, meter) and a.has(meter) and b.has(meter) {
          legend.equates(a.unit, b.unit)
        }
      }
    } by {
      prove if a.has(meter) { ours.says(legend.shown(a.unit), meter) }
      prove if b.has(meter) { theirs.says(legend.shown(b.unit), meter) }
      shown_alike(legend, a.unit, b.unit, legend.shown(a.unit))
    }
  }

  agrees
}

// `drawings_meet` returns true, and doesn't panic.
pub spec fn are_known_to_meet(
  first: Drawing,
  second: Drawing,
  border: Border,
  legend: Legend,
  saved: [Dispute],
) -> Bool {
  opaque

  drawings_meet(first, second, border, legend, saved) returns _
    and if drawings_meet(first, second, border, legend, saved) returns answer { answer }
}
