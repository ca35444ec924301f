// Two adjoining sheets, as they meet along their border. A Seam has nothing from inside either
// sheet, so both pairs may see all of it.
import codec
import error
import json { Json }
import sha256
import ./camp { Limit, Sheet }
import ./differences { Difference, compare }
import ./draft { Work }
import ./edge { Edge, edge_of }
import ./geometry/border { Border, Span, shared_border }

pub data Side { sheet: Sheet, edge: Edge }

// `first` is the sheet to the west or the south.
pub data Seam { border: Border, first: Side, second: Side, limit: Limit }

pub fn Seam.new(one: Work, other: Work, limit: Limit) -> Seam {
  border = shared_border(one.sheet.bounds, other.sheet.bounds)
    else fail error.not_found("those sheets share no edge")
  one.check_complete()
  other.check_complete()
  (a, b) = (side_of(one, border), side_of(other, border))
  if border.follows(one.sheet.bounds) {
    Seam { border, first: a, second: b, limit }
  } else {
    Seam { border, first: b, second: a, limit }
  }
}

fn side_of(work: Work, border: Border) -> Side {
  Side { sheet: work.sheet, edge: edge_of(work.draft.drawn, border) }
}

pub fn Seam.differences(self) -> List<Difference> { compare(@first.edge, @second.edge, @limit) }

// What each sheet says over one span of the border.
pub data Excerpt { span: Span, first: Edge, second: Edge }
Excerpt is Json

pub fn Seam.excerpt(self, span: Span) -> Excerpt {
  Excerpt { span, first: @first.edge.within(span), second: @second.edge.within(span) }
}

// The id changes with what either sheet says, so an instructor can't act on a difference that has
// changed since they looked at it.
pub fn Excerpt.id(self) -> Text { codec.hex(sha256.sha256(json.encode(self))[..12]) }
