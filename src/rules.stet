// The rules that every change to the stored data follows, whichever route makes it.
part of state

fn check_authors(before: State, after: State, edit tx: Tx) {
  user = tx.user_id
  own_camp = after.camps.all_old_rows(before.camps, camp => camp.instructor == user)
    and after.camps.all_new_values(before.camps, camp => camp.instructor, id => id == user)
  tx.guard_rule("only its instructor changes a camp", own_camp)

  own_drawing = after.drafts.all_changes(before.drafts, (sheet_id, was, now) => {
    was?.drawn == now?.drawn
      or (before.find_sheet(sheet_id) is some(sheet) and sheet.is_mapped_by(user))
  })

  tx.guard_rule("only its pair draws on a sheet", own_drawing)

  own_moves = after.drafts.all_changes(before.drafts, (sheet_id, _, now) => {
    (now is some(draft) and draft.moves.is_empty()) or before.camp_of(sheet_id)?.instructor == user
  })

  tx.guard_rule("only the instructor adjusts a sheet", own_moves)

  own_disputes = after.disputes.all_changes(before.disputes, ((sheet_id, _), _, _) => {
    before.camp_of(sheet_id)?.instructor == user
  })

  tx.guard_rule("only the instructor marks disputes", own_disputes)
}

// This can be broken by moving a point, or by lowering the limit.
fn check_limits(before: State, after: State, edit tx: Tx) {
  drafts_fit = after.drafts.all_changes(before.drafts, (sheet_id, _, now) => {
    now is some(draft)
      and after.camp_of(sheet_id) is some(camp)
      and draft.is_within(camp.limit)
      and draft.matches_moves()
  })

  limits_fit = after.camps.all_changes(before.camps, (_, was, now) => {
    camp = now else return true
    was?.limit == camp.limit
      or camp.sheets.all(sheet => after.work_on(sheet).draft.is_within(camp.limit))
  })

  tx.guard_rule("no point is moved beyond the limit", drafts_fit and limits_fit)
}

// The map can be spoiled by changing a published drawing, by publishing, or by removing a dispute.
fn check_published(before: State, after: State, edit tx: Tx) {
  is_untouched = after.drafts.all_changes(before.drafts, (sheet_id, _, _) => {
    after.find_sheet(sheet_id)?.is_published != true
  })

  tx.guard_rule("a published drawing doesn't change", is_untouched)

  sheets_fit = after.camps.all_changes(before.camps, (_, was, now) => {
    camp = now else return true
    camp.sheets.all(
      sheet => (was is some(earlier) and earlier.sheets.has(sheet)) or after.fits_map(camp, sheet)
    )
  })

  disputes_suffice = after.disputes.all_changes(before.disputes, ((sheet_id, _), _, _) => {
    after.camp_of(sheet_id) is some(camp)
      and after.find_sheet(sheet_id) is some(sheet)
      and after.fits_map(camp, sheet)
  })

  tx.guard_rule(
    "published sheets are complete, and agree or dispute",
    sheets_fit and disputes_suffice,
  )
}

fn State.fits_map(self, camp: Camp, sheet: Sheet) -> Bool {
  if not sheet.is_published { return true }
  work = @work_on(sheet)
  for neighbor in camp.neighbors(sheet).filter(it => it.is_published) {
    // Neighbors have a seam unless one of them is incomplete.
    seam = @seam_between(work, @work_on(neighbor), camp.limit) catch _ { return false }
    if not seam.is_settled() { return false }
  }

  work.draft.is_complete
}
