// The changes that could spoil the class map. Each claims to keep what rules.stet says of all the
// stored rows, which keeps its route's proof short.
part of state

pub fn State.adjust(edit self, user: Str, sheet_id: Str, steps: Moves) {
  claim if (old self).has_listed_words() { @has_listed_words() }
  claim if (old self).is_within_limits() { @is_within_limits() }
  claim if (old self).has_whole_sheets() { @has_whole_sheets() }
  claim if (old self).has_settled_edges() { @has_settled_edges() }

  // It only moves the points of one unpublished sheet, for its instructor and within the limit.
  claim @drafts.differs_only_at((old self).drafts, sheet_id)
  claim if succeeds {
    identical(@drafts.row(sheet_id), (old self).drafts.row(sheet_id))
      or (@may_move(user, sheet_id) and @has_only_moved(old self, sheet_id))
  }

  if steps.is_empty() { return }
  limit = @taught_camp_of(user, sheet_id).limit
  work = @work_for(user, sheet_id)
  work.sheet.check_unpublished()
  work.check_complete()
  moved = work.draft.moved(steps, work.sheet.bounds, limit)
  prove drawing_follows(moved.adjusted, moved.drawn, moved.moves) and moved.is_within(limit)
  @save_draft(sheet_id, moved)
}

pub fn State.take_back(edit self, user: Str, sheet_id: Str, border: Border) {
  claim if (old self).has_listed_words() { @has_listed_words() }
  claim if (old self).is_within_limits() { @is_within_limits() }
  claim if (old self).has_whole_sheets() { @has_whole_sheets() }
  claim if (old self).has_settled_edges() { @has_settled_edges() }

  // It only moves the points of one unpublished sheet, for its instructor and within the limit.
  claim identical(self, State { ..old self, drafts: @drafts })
  claim @drafts.differs_only_at((old self).drafts, sheet_id)
  claim if succeeds {
    identical(@drafts.row(sheet_id), (old self).drafts.row(sheet_id))
      or (@may_move(user, sheet_id) and @has_only_moved(old self, sheet_id))
  }

  // Those along the border go back, and no others. If it's refused, it changes nothing.
  claim if succeeds and (old self).drafts.row(sheet_id) is some(was) {
    @drafts.row(sheet_id) is some(now) and now.is_put_back(was, border)
  }

  claim if fails { identical(self, old self) }

  limit = @taught_camp_of(user, sheet_id).limit
  work = @work_for(user, sheet_id)
  if not work.draft.has_moves_to_take_back(border) { return }
  work.sheet.check_unpublished()
  @save_draft(sheet_id, work.draft.taken_back(border, work.sheet.bounds, limit))
}

spec fn State.may_move(self, user: Str, sheet_id: Str) -> Bool {
  @camp_of(sheet_id)?.instructor == user and @find_sheet(sheet_id)?.is_published != true
}

spec fn State.has_only_moved(self, before: State, sheet_id: Str) -> Bool {
  before.drafts.row(sheet_id) is some(was)
    and @drafts.row(sheet_id) is some(now)
    and @camp_of(sheet_id) is some(camp)
    and now.revision == was.revision
    and now.drawn == was.drawn
    and now.is_within(camp.limit)
    and now.matches_moves()
}

pub fn State.publish(edit self, user: Str, sheet_id: Str, reviewed: Int) {
  claim if (old self).has_listed_words() { @has_listed_words() }
  claim if (old self).is_within_limits() { @is_within_limits() }
  claim if (old self).has_whole_sheets() { @has_whole_sheets() }
  claim if (old self).has_settled_edges() { @has_settled_edges() }

  var camp = @taught_camp_of(user, sheet_id)
  work = @work_on(camp.sheet(sheet_id))
  work.check_revision(reviewed)
  if not work.draft.covers(work.sheet.bounds) { fail incomplete_sheet() }
  legend = @legend_of(camp.id)
  check_listed(work, legend)
  @check_against_published(camp, work.sheet, legend)
  camp.set_published(sheet_id, true)
  @save_camp(camp)
}

fn check_listed(work: Work, legend: Legend) {
  claim succeeds == legend.allows_all(work.draft.adjusted)

  if legend.unlisted(work.draft.adjusted).first() is some(word) {
    fail error.with_sentence(
      error.conflict(code: "unlisted_unit"),
      `{sheet} has a word that stands for no unit: {word}`,
      [("sheet", work.sheet.title()), ("word", word)],
    )
  }
}

// Fails unless the sheet meets each of its neighbors that's published.
fn State.check_against_published(self, camp: Camp, sheet: Sheet, legend: Legend) {
  claim if succeeds {
    every other in camp.sheets {
      if other.is_published {
        @meets_next(sheet, other, legend) and @meets_next(other, sheet, legend)
      }
    }
  }

  unsettled =
    camp.neighbors(sheet).find_where(it => it.is_published and not @sheets_meet(sheet, it, legend))
  if unsettled is some(at) {
    fail error.conflict(
      "the edge with neighbors[{at}] has a difference that isn't disputed",
      code: "unsettled_edge",
    )
  }
}

pub fn State.save_disputes(edit self, seam: Seam) {
  claim if succeeds and (old self).has_settled_edges() { @has_settled_edges() }
  claim @disputes.differs_only_at((old self).disputes, key_of(seam))

  @put_disputes(key_of(seam), seam.saved_disputes)
}

fn State.put_disputes(edit self, key: (Text, Text), take disputes: List<Dispute>) {
  claim if succeeds and (old self).has_settled_edges() { @has_settled_edges() }

  camp = error.found(@camp_of(key.0))
  (first, second) = (camp.sheet(key.0), camp.sheet(key.1))
  legend = @legend_of(camp.id)

  // No list of disputes may unsettle published sheets, and the claim above rests on this test. It
  // can't refuse every list that leaves them unsettled, as `Seam.withdraw_dispute` does, since an
  // old edge may have several differences left to dispute (see old_data.stet).
  has_to_meet = first.is_published and second.is_published and @sheets_meet(first, second, legend)
  @disputes.put(key, disputes)
  if has_to_meet and not @sheets_meet(first, second, legend) { fail still_differ() }
}

pub fn State.set_legend(edit self, user: Str, camp_id: Str, units: Units) {
  claim if (old self).has_listed_words() { @has_listed_words() }
  claim if (old self).has_settled_edges() { @has_settled_edges() }

  // It changes no draft, moves no point and ends no dispute. If it's refused, it changes nothing.
  claim identical(self, State { ..old self, legends: @legends })
  claim @legends.differs_only_at((old self).legends, camp_id)
  claim if succeeds {
    @legends.row(camp_id) is some(saved)
      and saved.units == units
      and @camps.row(camp_id)?.instructor == user
  }

  claim if fails { identical(self, old self) }

  camp = @taught_camp(user, camp_id)
  legend = Legend(units)
  published = camp.sheets.filter(sheet => sheet.is_published)
  for sheet in published { check_listed(@work_on(sheet), legend) }
  @check_settled_among(published, legend, `{one} and {other} would differ with no dispute`)
  @legends.put(camp.id, legend)
}
