// The rules that every change to the stored data follows, whichever route makes it.
part of state

fn instructor_changes_camps(before: State, after: State, user: Str) -> Bool {
  after.camps.all_old_rows(before.camps, camp => camp.instructor == user)
    and after.camps.all_new_values(before.camps, camp => camp.instructor, id => id == user)
}

fn is_redrawn(was: Draft?, now: Draft?) -> Bool {
  was?.revision != now?.revision or was?.drawn != now?.drawn
}

fn pair_draws(before: State, after: State, user: Str) -> Bool {
  after.drafts.all_changes(before.drafts, (sheet_id, was, now) => {
    not is_redrawn(was, now)
      or (before.find_sheet(sheet_id) is some(sheet) and sheet.pair.any(it => it.id == user))
  })
}

// Partners tell by the revision that the other has saved, and so does the instructor who publishes.
fn revisions_count_up(before: State, after: State) -> Bool {
  after.drafts.all_changes(before.drafts, (_, was, now) => {
    not is_redrawn(was, now) or now?.revision == (was?.revision else 0) + 1
  })
}

// Redrawing a sheet undoes its adjustments.
fn instructor_adjusts(before: State, after: State, user: Str) -> Bool {
  after.drafts.all_changes(before.drafts, (sheet_id, was, now) => {
    (is_redrawn(was, now) and now is some(draft) and draft.moves.is_empty())
      or before.camp_of(sheet_id)?.instructor == user
  })
}

fn instructor_disputes(before: State, after: State, user: Str) -> Bool {
  after.disputes.all_changes(before.disputes, ((sheet_id, _), was, now) => {
    before.camp_of(sheet_id)?.instructor == user or is_upgrade(was, now)
  })
}

// Whether these are the same old disputes (see old_data.stet), but for the faults that lie along
// them.
fn is_upgrade(was: List<Dispute>?, now: List<Dispute>?) -> Bool {
  was is some(earlier)
    and now is some(later)
    and are_old(earlier)
    and earlier.map(it => without_faults_along(it)) == later.map(it => without_faults_along(it))
}

fn without_faults_along(take dispute: Dispute) -> Dispute {
  dispute.excerpt.first.faults_along = []
  dispute.excerpt.second.faults_along = []
  Dispute { ..dispute, knows_faults_along: false }
}

fn instructor_sets_legend(before: State, after: State, user: Str) -> Bool {
  after.legends.all_changes(before.legends, (camp_id, _, _) => {
    before.camps.get(camp_id)?.instructor == user
  })
}

// Every adjusted drawing is what its students drew, after moves that are within its camp's limit.
spec fn State.is_within_limits(self) -> Bool {
  every camp_id: Text {
    if @camps.row(camp_id) is some(camp) {
      every sheet in camp.sheets {
        if @drafts.row(sheet.id) is some(draft) {
          drawing_follows(draft.adjusted, draft.drawn, draft.moves) and draft.is_within(camp.limit)
        }
      }
    }
  }
}

pub proof fn new_state_is_within_limits() { claim State {}.is_within_limits() }

// This can be broken by moving a point, by lowering the limit, or by adding a sheet that has a
// draft.
fn points_stay_near(before: State, after: State) -> Bool {
  drafts_fit = after.drafts.all_changes(before.drafts, (sheet_id, _, now) => {
    now is some(draft)
      and after.camp_of(sheet_id) is some(camp)
      and draft.is_within(camp.limit)
      and draft.matches_moves()
  })

  limits_fit = after.camps.all_changes(before.camps, (_, was, now) => {
    camp = now else return true
    camp.sheets.all(sheet => {
      (was is some(earlier) and earlier.limit <= camp.limit and earlier.has_sheet(sheet.id))
        or after.work_on(sheet).draft.is_within(camp.limit)
    })
  })

  drafts_fit and limits_fit
}

fn published_drawings_stay(before: State, after: State) -> Bool {
  after.drafts.all_changes(before.drafts, (sheet_id, _, _) => {
    after.find_sheet(sheet_id)?.is_published != true
  })
}

fn published_sheets_stay(before: State, after: State) -> Bool {
  after.camps.all_changes(before.camps, (_, was, now) => {
    earlier = was else return true
    earlier.sheets.all(sheet => {
      not sheet.is_published
        or (now is some(camp)
          and camp.sheets.any(it => Sheet { ..it, is_published: true } == sheet))
    })
  })
}

// No published sheet has a gap or an overlap.
spec fn State.has_whole_sheets(self) -> Bool {
  every camp_id: Text {
    if @camps.row(camp_id) is some(camp) {
      every sheet in camp.sheets {
        if sheet.is_published {
          @drafts.row(sheet.id) is some(draft) and draft.is_known_to_cover(sheet.bounds)
        }
      }
    }
  }
}

pub proof fn new_state_has_whole_sheets() { claim State {}.has_whole_sheets() }

// In a camp with a legend, each word on a published sheet stands for one of its units.
spec fn State.has_listed_words(self) -> Bool {
  every camp_id: Text {
    if @camps.row(camp_id) is some(camp) and @legends.row(camp_id) is some(legend) {
      every sheet in camp.sheets {
        if sheet.is_published and @drafts.row(sheet.id) is some(draft) {
          legend.allows_all(draft.adjusted)
        }
      }
    }
  }
}

pub proof fn new_state_has_listed_words() { claim State {}.has_listed_words() }

// This is about the two sheets only if `second` adjoins the east or the north side of `first`.
spec fn State.meets_next(self, first: Sheet, second: Sheet, legend: Legend) -> Bool {
  if shared_border(first.bounds, second.bounds) is some(border) and border.follows(first.bounds) {
    @drafts.row(first.id) is some(one)
      and @drafts.row(second.id) is some(other)
      and are_known_to_meet(
        one.adjusted,
        other.adjusted,
        border,
        legend,
        @disputes.row((first.id, second.id)) else [],
      )
  }
}

// Published sheets that adjoin agree, except where a dispute stands.
spec fn State.has_settled_edges(self) -> Bool {
  every camp_id: Text {
    if @camps.row(camp_id) is some(camp) {
      every first in camp.sheets {
        every second in camp.sheets {
          if first.is_published and second.is_published {
            @meets_next(first, second, @saved_legend(camp_id))
          }
        }
      }
    }
  }
}

pub proof fn new_state_has_settled_edges() { claim State {}.has_settled_edges() }

// The map can be spoiled by publishing a sheet, by removing a dispute, or by changing the legend.
fn published_sheets_fit(before: State, after: State) -> Bool {
  sheets_fit = after.camps.all_changes(before.camps, (_, was, now) => {
    camp = now else return true
    camp.sheets.all(
      sheet => (was is some(earlier) and earlier.sheets.has(sheet)) or after.fits_map(camp, sheet)
    )
  })

  // An old edge may stay unsettled (see old_data.stet).
  disputes_suffice = after.disputes.all_changes(before.disputes, ((first_id, second_id), _, _) => {
    after.camp_of(first_id) is some(camp)
      and after.find_sheet(first_id) is some(first)
      and after.find_sheet(second_id) is some(second)
      and (after.fit_together(camp, first, second) or not before.fit_together(camp, first, second))
  })

  legends_suit = after.legends.all_changes(before.legends, (camp_id, _, _) => {
    after.camps.get(camp_id) is some(camp) and camp.sheets.all(sheet => after.fits_map(camp, sheet))
  })

  sheets_fit and disputes_suffice and legends_suit
}

fn State.fits_map(self, camp: Camp, sheet: Sheet) -> Bool {
  if not sheet.is_published { return true }
  draft = @work_on(sheet).draft
  camp.neighbors(sheet).all(neighbor => @fit_together(camp, sheet, neighbor))
    and draft.covers(sheet.bounds)
    and @legend_of(camp.id).unlisted(draft.adjusted).is_empty()
}

fn State.fit_together(self, camp: Camp, one: Sheet, other: Sheet) -> Bool {
  if not one.is_published or not other.is_published { return true }

  // Neighbors have a seam unless one of them is incomplete.
  seam = @seam_between(@work_on(one), @work_on(other), camp.limit, @legend_of(camp.id)) catch _ {
    return false
  }

  seam.is_settled()
}
