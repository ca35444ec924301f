// The rule for published neighbors, stated in terms of their drawings, and the proof that two
// drawings which pass `drawings_meet` keep it.
import ./agreement { agree_outside }
import ./drawing { Drawing }
import ./edge { has_fault_along, has_fault_at, has_unit_at, is_faulted_at }
import ./geometry/border { Border, Span, has_meter }
import ./geometry/plane { Coordinate }
import ./legend { Legend, shown_alike }
import ./seam { Dispute, Wordings, shown_among, spans_of }

// Both drawings have rock on this meter of the border, and their words for it stand for one unit.
pub spec fn have_same_unit(
  first: Drawing,
  second: Drawing,
  border: Border,
  legend: Legend,
  meter: Int,
) -> Bool {
  (any word: Text { has_unit_at(first, border, word, meter) })
    and (any word: Text { has_unit_at(second, border, word, meter) })
    and every one: Text {
      every other: Text {
        if has_unit_at(first, border, one, meter) and has_unit_at(second, border, other, meter) {
          legend.equates(one, other)
        }
      }
    }
}

// The rule for published neighbors, in terms of their outlines and faults.
pub spec fn agree_or_dispute(
  first: Drawing,
  second: Drawing,
  border: Border,
  legend: Legend,
  disputed: [Span],
) -> Bool {
  opaque

  units_agree = every meter in border.span.from..border.span.to {
    have_same_unit(first, second, border, legend, meter)
      or any span in disputed { span.from <= meter < span.to }
  }

  same_faults_along = every meter in border.span.from..border.span.to {
    has_fault_along(first, border, meter) == has_fault_along(second, border, meter)
      or any span in disputed { span.from <= meter < span.to }
  }

  fault_points_are_met = every at: Coordinate {
    if border.span.has(at)
        and (has_fault_at(first, border, at) or has_fault_at(second, border, at)) {
      (is_faulted_at(first, border, at) and is_faulted_at(second, border, at))
        or any span in disputed { span.from <= at <= span.to }
    }
  }

  units_agree and same_faults_along and fault_points_are_met
}

// Whether the seam between these drawings is settled. It's given only what that depends on.
pub fn drawings_meet(
  first: Drawing,
  second: Drawing,
  border: Border,
  legend: Legend,
  saved: [Dispute],
) -> Bool {
  claim if result {
    agree_or_dispute(
      first,
      second,
      border,
      legend,
      spans_of(
        shown_among(saved, Wordings(first, border, legend), Wordings(second, border, legend))
      ),
    )
  }

  edges = (Wordings(first, border, legend), Wordings(second, border, legend))
  (ours, theirs) = (edges.0.in_symbols, edges.1.in_symbols)
  spec (one, other) = (edges.0.written, edges.1.written)
  disputed = spans_of(shown_among(saved, edges.0, edges.1))
  agrees = agree_outside(ours, theirs, border.span, disputed)
  prove every meter in border.span.from..border.span.to {
    if agrees and not any span in disputed { span.from <= meter < span.to } {
      have_same_unit(first, second, border, legend, meter)
    }
  } by {
    prove every run in ours.runs {
      if run.has(meter) { ours.says(run.unit, meter) }
    }

    prove every run in theirs.runs {
      if run.has(meter) { theirs.says(run.unit, meter) }
    }

    prove every run in one.runs {
      if run.has(meter) { one.says(run.unit, meter) }
    }

    prove every run in other.runs {
      if run.has(meter) { other.says(run.unit, meter) }
    }

    prove every a in one.runs {
      every b in other.runs {
        if agrees and not has_meter(disputed, meter) and a.has(meter) and b.has(meter) {
          legend.equates(a.unit, b.unit)
        }
      }
    } by {
      // Each side shows its word's symbol on this meter.
      prove if a.has(meter) { ours.says(legend.shown(a.unit), meter) }
      prove if b.has(meter) { theirs.says(legend.shown(b.unit), meter) }

      // The symbols are the same, so the words are for one unit.
      shown_alike(legend, a.unit, b.unit, legend.shown(a.unit))
    }
  }

  agrees
}

// `drawings_meet` returns true, and doesn't panic.
pub spec fn are_known_to_meet(
  first: Drawing,
  second: Drawing,
  border: Border,
  legend: Legend,
  saved: [Dispute],
) -> Bool {
  opaque

  drawings_meet(first, second, border, legend, saved) returns _
    and if drawings_meet(first, second, border, legend, saved) returns answer { answer }
}
