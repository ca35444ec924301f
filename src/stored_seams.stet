// Builds seams from the stored drafts and disputes. The claims here carry the rule for published
// neighbors from those rows to the class map.
part of state

spec fn State.is_current(self, work: Work) -> Bool {
  if @drafts.row(work.sheet.id) is some(draft) { draft.adjusted == work.draft.adjusted }
}

// If `first` meets `second` as published sheets do, they differ only in this seam's disputes.
spec fn State.explains(self, seam: Seam, first: Sheet, second: Sheet, legend: Legend) -> Bool {
  if shared_border(first.bounds, second.bounds) is some(border)
      and border.follows(first.bounds)
      and @meets_next(first, second, legend) {
    seam.border == border
      and @differ_only_in(first, second, border, legend, spans_of(seam.shown_disputes))
  }
}

spec fn State.differ_only_in(
  self,
  first: Sheet,
  second: Sheet,
  border: Border,
  legend: Legend,
  spans: [Span],
) -> Bool {
  @drafts.row(first.id) is some(one)
    and @drafts.row(second.id) is some(other)
    and agree_or_dispute(one.adjusted, other.adjusted, border, legend, spans)
}

fn State.seam_between(self, one: Work, other: Work, limit: Limit, legend: Legend) -> Seam {
  claim if succeeds and @is_current(one) and @is_current(other) {
    @explains(result, one.sheet, other.sheet, legend)
      and @explains(result, other.sheet, one.sheet, legend)
  }

  var seam = Seam(one, other, limit, legend)
  if @disputes.get(key_of(seam)) is some(saved) { seam.set_disputes(saved) }
  seam
}

fn State.seams_among(self, works: [Work], limit: Limit, legend: Legend) -> List<Seam> {
  proved require every work in works { @is_current(work) }
  claim if succeeds {
    every one in works {
      every other in works { @has_seam(result, one.sheet, other.sheet, legend) }
    }
  }

  var seams = List<Seam>()
  for at, work in works {
    for other in works[..at] {
      invariant every i in 0..at {
        every j in 0..i { @has_seam(seams, works[i].sheet, works[j].sheet, legend) }
      }

      if work.sheet.adjoins(other.sheet) { seams.push(@seam_between(work, other, limit, legend)) }
    }
  }

  seams
}

spec fn State.has_seam(self, seams: [Seam], one: Sheet, other: Sheet, legend: Legend) -> Bool {
  if one.adjoins(other) {
    any seam in seams {
      @explains(seam, one, other, legend) and @explains(seam, other, one, legend)
    }
  }
}

// If `second` adjoins the east or the north side of `first`, they differ only where the map marks
// a dispute.
spec fn State.shows_differences(
  self,
  map: ClassMap,
  first: Sheet,
  second: Sheet,
  legend: Legend,
) -> Bool {
  if shared_border(first.bounds, second.bounds) is some(border) and border.follows(first.bounds) {
    any disputes: List<Dispute> {
      @differ_only_in(first, second, border, legend, spans_of(disputes))
        and every span in spans_of(disputes) { map.marks(border, span) }
    }
  }
}
