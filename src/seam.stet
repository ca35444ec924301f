// Two adjoining sheets, as they meet along their border. A Seam has nothing from inside either
// sheet, so both pairs may see all of it.
part disputes

import codec
import error
import json { Json }
import sha256
import ./agreement { agree_outside }
import ./camp { Limit, Sheet }
import ./differences { Difference, compare }
import ./draft { Work }
import ./drawing { Drawing }
import ./edge { Edge, edge_of }
import ./geometry/border { Border, Span, shared_border }
import ./geometry/plane { Coordinate, Segment }
import ./legend { Legend }

// One sheet's edge, in its pair's own words and in the legend's symbols for them.
pub data Wordings { written: Edge, in_symbols: Edge }

pub fn Wordings.new(drawing: Drawing, border: Border, legend: Legend) -> Wordings {
  written = edge_of(drawing, border)
  in_symbols = written.in_symbols(legend)
  Wordings { written, in_symbols }
}

// `moves` has the earlier adjustments along this border.
pub data Side { sheet: Sheet, edge: Wordings, moves: List<Segment> }

// `first` is the sheet to the west or the south. `saved_disputes` has all the edge's disputes,
// oldest first, whatever their status.
pub type Seam {
  pub readonly border: Border,
  pub readonly first: Side,
  pub readonly second: Side,
  pub readonly limit: Limit,
  pub readonly saved_disputes: List<Dispute> = [],
  pub readonly shown_disputes: List<Dispute> = [],
}
  // The disputes that are shown are never out of step with those that are saved.
  claim @shown_disputes == shown_among(@saved_disputes, @first.edge, @second.edge)

pub fn Seam.new(one: Work, other: Work, limit: Limit, legend: Legend) -> Seam {
  border = shared_border(one.sheet.bounds, other.sheet.bounds)
    else fail error.not_found("those sheets share no edge")
  one.check_complete()
  other.check_complete()
  (a, b) = (side_of(one, border, legend), side_of(other, border, legend))
  if border.follows(one.sheet.bounds) {
    Seam { border, first: a, second: b, limit }
  } else {
    Seam { border, first: b, second: a, limit }
  }
}

fn side_of(work: Work, border: Border, legend: Legend) -> Side {
  moves = work.draft.moves_starting_on(border)
  Side { sheet: work.sheet, edge: Wordings(work.draft.adjusted, border, legend), moves }
}

pub fn Seam.differences(self) -> List<Difference> {
  moved_to = (@first.moves + @second.moves).filter_map(move => @border.position_of(move.to))
  compare(@first.edge.in_symbols, @second.edge.in_symbols, @limit, moved_to)
}

// There's a join where an adjustment has moved a point of either sheet, if both now have a contact
// there, or both a fault's point. No adjustment may part one, so this counts them all: it reads the
// pairs' own words, which no legend changes, and every point of a fault. Comparing the edges needs
// only the joins that it can see, which are `visible_joins` in differences.stet.
pub fn Seam.has_join_at(self, at: Coordinate) -> Bool {
  (one, other) = (@first.edge.written, @second.edge.written)
  point = @border.point(at)
  (@first.moves.any(move => move.to == point) or @second.moves.any(move => move.to == point))
    and ((one.has_contact_at(at) and other.has_contact_at(at))
      or (one.faults.has(at) and other.faults.has(at)))
}

// What each sheet says over one span of the border.
pub data Excerpt { span: Span, first: Edge, second: Edge }
Excerpt is Json

fn excerpt_of(first: Edge, second: Edge, span: Span) -> Excerpt {
  Excerpt { span, first: first.within(span), second: second.within(span) }
}

pub fn Seam.excerpt(self, span: Span) -> Excerpt {
  excerpt_of(@first.edge.in_symbols, @second.edge.in_symbols, span)
}

// The id changes with what either sheet says, so an instructor can't act on a difference that has
// changed since they looked at it.
pub fn Excerpt.id(self) -> Text { codec.hex(sha256.sha256(json.encode(self))[..12]) }

pub fn Seam.difference(self, id: Str) -> Difference {
  @differences().first_where(difference => @excerpt(difference.span).id() == id)
    else fail error.conflict("the edge has no such difference now", code: "stale_difference")
}

pub fn Seam.is_settled_in(self, excerpt: Excerpt) -> Bool {
  agree_outside(excerpt.first, excerpt.second, excerpt.span, spans_of(@shown_disputes))
}

// Whether the sheets agree wherever no dispute is marked.
pub fn Seam.is_settled(self) -> Bool {
  agree_outside(
    @first.edge.in_symbols,
    @second.edge.in_symbols,
    @border.span,
    spans_of(@shown_disputes),
  )
}
