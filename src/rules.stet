// The rules that every change to the stored data follows, whichever route makes it.
part of state

fn check_authors(before: State, after: State, edit tx: Tx) {
  user = tx.user_id
  own_camp = after.camps.all_old_rows(before.camps, camp => camp.instructor == user)
    and after.camps.all_new_values(before.camps, camp => camp.instructor, id => id == user)
  tx.guard_rule("only its instructor changes a camp", own_camp)

  own_drawing = after.drafts.all_changes(before.drafts, (sheet_id, was, now) => {
    was?.drawn == now?.drawn
      or (before.find_sheet(sheet_id) is some(sheet) and sheet.is_mapped_by(user))
  })

  tx.guard_rule("only its pair draws on a sheet", own_drawing)

  own_disputes = after.disputes.all_changes(before.disputes, ((sheet_id, _), _, _) => {
    before.camp_of(sheet_id)?.instructor == user
  })

  tx.guard_rule("only the instructor marks disputes", own_disputes)
}
