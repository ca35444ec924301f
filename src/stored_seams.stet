// Tests whether stored sheets meet, and builds seams from their drafts and disputes. The claims
// here carry the rule for published neighbors from those rows to the class map.
part of state

fn State.sheets_meet(self, one: Sheet, other: Sheet, legend: Legend) -> Bool {
  claim result == (@meets_next(one, other, legend) and @meets_next(other, one, legend))

  border = shared_border(one.bounds, other.bounds) else return true
  key: (Text, Text) = if border.follows(one.bounds) {
    (one.id, other.id)
  } else {
    (other.id, one.id)
  }

  @drafts.get(key.0) is some(first)
    and @drafts.get(key.1) is some(second)
    and drawings_meet(first.adjusted, second.adjusted, border, legend, @disputes.get(key) else [])
}

// Fails unless every edge between two of these sheets is settled. The refusal's `sentence` names
// two that don't meet, as `{one}` and `{other}`.
fn State.check_settled_among(self, sheets: [Sheet], legend: Legend, sentence: Literal) {
  claim if succeeds {
    every one in sheets {
      every other in sheets { @meets_next(one, other, legend) }
    }
  }

  for at, sheet in sheets {
    if sheets[..at].first_where(it => not @sheets_meet(sheet, it, legend)) is some(other) {
      fail error.with_sentence(error.conflict(code: "unsettled_edge"), sentence, [
        ("one", other.title()),
        ("other", sheet.title()),
      ])
    }
  }
}

spec fn State.is_current(self, work: Work) -> Bool {
  if @drafts.row(work.sheet.id) is some(draft) { draft.adjusted == work.draft.adjusted }
}

// If `first` meets `second` as published sheets do, they differ only in this seam's disputes.
spec fn State.explains(self, seam: Seam, first: Sheet, second: Sheet, legend: Legend) -> Bool {
  if shared_border(first.bounds, second.bounds) is some(border)
      and border.follows(first.bounds)
      and @meets_next(first, second, legend) {
    seam.border == border
      and @differ_only_in(first, second, border, legend, spans_of(seam.shown_disputes))
  }
}

spec fn State.differ_only_in(
  self,
  first: Sheet,
  second: Sheet,
  border: Border,
  legend: Legend,
  spans: [Span],
) -> Bool {
  @drafts.row(first.id) is some(one)
    and @drafts.row(second.id) is some(other)
    and agree_or_dispute(one.adjusted, other.adjusted, border, legend, spans)
}

fn State.seam_between(self, one: Work, other: Work, limit: Limit, legend: Legend) -> Seam {
  claim if succeeds and @is_current(one) and @is_current(other) {
    @explains(result, one.sheet, other.sheet, legend)
      and @explains(result, other.sheet, one.sheet, legend)
  }

  var seam = Seam(one, other, limit, legend)
  if @disputes.get(key_of(seam)) is some(saved) { seam.set_disputes(saved) }
  seam
}

fn State.seams_among(self, works: [Work], limit: Limit, legend: Legend) -> List<Seam> {
  proved require every work in works { @is_current(work) }
  claim if succeeds {
    every one in works {
      every other in works { @has_seam(result, one.sheet, other.sheet, legend) }
    }
  }

  var seams = List<Seam>()
  for at, work in works {
    for other in works[..at] {
      invariant every i in 0..at {
        every j in 0..i { @has_seam(seams, works[i].sheet, works[j].sheet, legend) }
      }

      if work.sheet.adjoins(other.sheet) { seams.push(@seam_between(work, other, limit, legend)) }
    }
  }

  seams
}

spec fn State.has_seam(self, seams: [Seam], one: Sheet, other: Sheet, legend: Legend) -> Bool {
  if one.adjoins(other) {
    any seam in seams {
      @explains(seam, one, other, legend) and @explains(seam, other, one, legend)
    }
  }
}

// If `second` adjoins the east or the north side of `first`, they differ only where the map marks
// a dispute.
spec fn State.shows_differences(
  self,
  map: ClassMap,
  first: Sheet,
  second: Sheet,
  legend: Legend,
) -> Bool {
  if shared_border(first.bounds, second.bounds) is some(border) and border.follows(first.bounds) {
    any disputes: List<Dispute> {
      @differ_only_in(first, second, border, legend, spans_of(disputes))
        and every span in spans_of(disputes) { map.marks(border, span) }
    }
  }
}
