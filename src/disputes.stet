// A dispute's life, from being marked until it's withdrawn or replaced.
part of seam

const max_disputes = 200

pub type Note = Text
  where not it.is_blank() and it.char_count() <= 500, "must be 1 to 500 characters"

// The excerpt is what the sheets said when the instructor marked the dispute. It has the pairs' own
// words, so that no change of legend ends it. `knows_faults_along` is false only in one that an
// earlier version saved, until upgrade.stet has seen to it.
pub data Dispute { excerpt: Excerpt, note: Note, knows_faults_along: Bool = false }

// A dispute stands only while both sheets still say what it was marked for.
fn Dispute.stands(self, first: Edge, second: Edge) -> Bool {
  @excerpt == excerpt_of(first, second, @excerpt.span)
}

pub fn standing(saved: [Dispute], first: Edge, second: Edge) -> List<Dispute> {
  saved.filter(dispute => dispute.stands(first, second))
}

// Whether it's the legend that makes these edges, which are in its symbols, agree on all of the
// dispute's stretch. An early dispute may be over a fault's points, which no longer make sheets
// differ, and that's still shown.
fn is_hidden(dispute: Dispute, first: Edge, second: Edge) -> Bool {
  span = dispute.excerpt.span
  agree_outside(first.within(span), second.within(span), span, [])
    and not agree_outside(dispute.excerpt.first, dispute.excerpt.second, span, [])
}

pub fn shown(disputes: [Dispute], first: Edge, second: Edge) -> List<Dispute> {
  disputes.filter(it => not is_hidden(it, first, second)).sorted_by(it => it.excerpt.span.from)
}

pub fn Seam.set_disputes(edit self, take saved: List<Dispute>) {
  @disputes = shown(standing(saved, @first.written, @second.written), @first.edge, @second.edge)
  @saved = saved
}

fn Seam.has_lapsed(self, dispute: Dispute) -> Bool {
  not dispute.stands(@first.written, @second.written)
}

// A new dispute replaces those that are shown within its span, and the lapsed ones that it touches.
fn Seam.is_replaced(self, dispute: Dispute, span: Span) -> Bool {
  Span { from, to } = dispute.excerpt.span
  if to < span.from or span.to < from { return false }
  @has_lapsed(dispute) or (span.has(from) and span.has(to) and @disputes.has(dispute))
}

pub fn Seam.mark_dispute(edit self, difference_id: Str, note: Note) {
  // A dispute that the legend hides is never lost.
  claim every dispute in old @saved {
    @saved.has(dispute) or (old self).has_lapsed(dispute) or (old @disputes).has(dispute)
  }

  // While the edge has room, nor is any that's away from the new one.
  claim if succeeds and (old @saved).size < max_disputes {
    @saved.last() is some(new) and every dispute in old @saved {
      @saved.has(dispute)
        or (dispute.excerpt.span.from <= new.excerpt.span.to
          and new.excerpt.span.from <= dispute.excerpt.span.to)
    }
  }

  span = @difference(difference_id).span
  var saved = @saved.filter(dispute => not @is_replaced(dispute, span))
  if saved.size >= max_disputes {
    oldest_lapsed = saved.find_where(dispute => @has_lapsed(dispute)) else fail error.conflict(
      "an edge has at most {max_disputes} disputes",
      code: "too_many_disputes",
    )
    _ = saved.remove(oldest_lapsed)
  }

  excerpt = excerpt_of(@first.written, @second.written, span)
  saved.push(Dispute { excerpt, note, knows_faults_along: true })
  @set_disputes(saved)
}

pub fn still_differ() -> error.Error {
  error.conflict("both sheets are published, and still differ", code: "unsettled_edge")
}

pub fn Seam.withdraw_dispute(edit self, id: Str) {
  // No other is lost, even if it has lapsed or is hidden.
  claim every dispute in old @saved {
    @saved.has(dispute) or ((old @disputes).has(dispute) and dispute.excerpt.id() == id)
  }

  withdrawn = @disputes[error.found(@disputes.find_where(dispute => dispute.excerpt.id() == id))]
  @set_disputes(@saved.filter(dispute => dispute != withdrawn))
  if @first.sheet.is_published and @second.sheet.is_published and not @is_settled() {
    fail still_differ()
  }
}

pub fn spans_of(disputes: [Dispute]) -> List<Span> { disputes.map(dispute => dispute.excerpt.span) }
