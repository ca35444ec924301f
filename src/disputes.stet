// A dispute's life, from being marked until it's withdrawn or replaced.
part of seam

const max_disputes = 200

pub type Note = Text
  where not it.is_blank() and it.char_count() <= 500, "must be 1 to 500 characters"

// The excerpt is what the sheets said when the instructor marked the dispute. It has the pairs' own
// words, so that no change of legend ends it. `knows_faults_along` is false only in an old
// dispute (see old_data.stet).
pub data Dispute { excerpt: Excerpt, note: Note, knows_faults_along: Bool = false }

// A dispute that isn't shown is still saved, and is shown again if what changed is changed back.
type Status =
  | shown   // It's on the edge and the map, and lets the sheets differ on its stretch.
  | hidden  // The sheets say what they said, but the legend makes that agree.
  | lapsed  // A sheet no longer says what it said on that stretch.

fn Dispute.status(self, first: Wordings, second: Wordings) -> Status {
  if @has_lapsed(first, second) { return :lapsed }

  // An old dispute's sheets may agree without the legend, and it's still shown (see old_data.stet).
  is_hidden = excerpt_of(first.in_symbols, second.in_symbols, @excerpt.span).agrees()
    and not @excerpt.agrees()
  if is_hidden { :hidden } else { :shown }
}

fn Dispute.has_lapsed(self, first: Wordings, second: Wordings) -> Bool {
  @excerpt != excerpt_of(first.written, second.written, @excerpt.span)
}

fn Excerpt.agrees(self) -> Bool { agree_outside(@first, @second, @span, []) }

// The disputes that are shown, in order along the border.
pub fn shown_among(saved: [Dispute], first: Wordings, second: Wordings) -> List<Dispute> {
  saved.filter(it => it.status(first, second) is :shown).sorted_by(it => it.excerpt.span.from)
}

pub fn spans_of(disputes: [Dispute]) -> List<Span> { disputes.map(dispute => dispute.excerpt.span) }

fn Seam.status_of(self, dispute: Dispute) -> Status { dispute.status(@first.edge, @second.edge) }

pub fn Seam.set_disputes(edit self, take saved: List<Dispute>) {
  @shown_disputes = shown_among(saved, @first.edge, @second.edge)
  @saved_disputes = saved
}

// Whether a new dispute over this span takes the saved one's place.
fn Seam.is_replaced(self, dispute: Dispute, span: Span) -> Bool {
  Span { from, to } = dispute.excerpt.span
  if to < span.from or span.to < from { return false }
  match @status_of(dispute) {
    :shown => span.has(from) and span.has(to)
    :hidden => false
    :lapsed => true
  }
}

pub fn Seam.mark_dispute(edit self, difference_id: Str, note: Note) {
  // A dispute that the legend hides is never lost.
  claim every dispute in old @saved_disputes {
    @saved_disputes.has(dispute)
      or (old self).status_of(dispute) is :lapsed
      or (old @shown_disputes).has(dispute)
  }

  // While the edge has room, nor is any that's away from the new one.
  claim if succeeds and (old @saved_disputes).size < max_disputes {
    @saved_disputes.last() is some(new) and every dispute in old @saved_disputes {
      @saved_disputes.has(dispute)
        or (dispute.excerpt.span.from <= new.excerpt.span.to
          and new.excerpt.span.from <= dispute.excerpt.span.to)
    }
  }

  span = @difference(difference_id).span
  var saved = @saved_disputes.filter(dispute => not @is_replaced(dispute, span))
  if saved.size >= max_disputes {
    oldest_lapsed = saved.find_where(it => it.has_lapsed(@first.edge, @second.edge))
      else fail error.conflict(
        "an edge has at most {max_disputes} disputes",
        code: "too_many_disputes",
      )
    _ = saved.remove(oldest_lapsed)
  }

  excerpt = excerpt_of(@first.edge.written, @second.edge.written, span)
  saved.push(Dispute { excerpt, note, knows_faults_along: true })
  @set_disputes(saved)
}

pub fn still_differ() -> error.Error {
  error.conflict("both sheets are published, and still differ", code: "unsettled_edge")
}

pub fn Seam.withdraw_dispute(edit self, id: Str) {
  // No other is lost, even if it has lapsed or is hidden.
  claim every dispute in old @saved_disputes {
    @saved_disputes.has(dispute)
      or ((old @shown_disputes).has(dispute) and dispute.excerpt.id() == id)
  }

  withdrawn = @shown_disputes[error.found(@shown_disputes.find_where(it => it.excerpt.id() == id))]
  @set_disputes(@saved_disputes.filter(dispute => dispute != withdrawn))

  // This refuses every withdrawal that leaves published sheets apart. `State.put_disputes` refuses
  // only one that parts them, so it would let disputes go from an old edge (see old_data.stet).
  if @first.sheet.is_published and @second.sheet.is_published and not @is_settled() {
    fail still_differ()
  }
}
