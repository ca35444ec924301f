// Who may see and do what. `user` is always the signed-in member's id.
part of state

import ./seam { Seam }

fn takes_part(user: Str, camp: Camp) -> Bool {
  camp.instructor == user or camp.sheets.any(sheet => sheet.is_mapped_by(user))
}

// A camp that the user has no part in gets 404, as if it didn't exist.
pub fn State.camp_for(self, user: Str, camp_id: Str) -> Camp {
  camp = error.found(@camps.get(camp_id))
  if not takes_part(user, camp) { fail error.not_found() }
  camp
}

pub fn State.camp_taught_by(self, user: Str, camp_id: Str) -> Camp {
  camp = @camp_for(user, camp_id)
  if camp.instructor != user {
    fail error.forbidden("only the instructor may do that", code: "not_instructor")
  }

  camp
}

// One page of the camps that the user takes part in, with their ids.
pub fn State.camps_for(self, user: Str, cursor: Str) -> store.Page<(Text, Camp)> {
  @camps
    .all_with_key(it => it.member, user).page<(Text, Camp)>(cursor, 50, (id, camp) => (id, camp))
}

fn State.work_on(self, camp_id: Str, sheet: Sheet) -> Work {
  Work { sheet, draft: @drafts.get((camp_id, sheet.id)) else Draft.blank() }
}

fn not_your_sheet() -> error.Error {
  error.forbidden("that sheet is another pair's", code: "not_your_sheet")
}

pub fn may_read_draft(user: Str, camp: Camp, sheet: Sheet) -> Bool {
  camp.instructor == user or sheet.is_mapped_by(user)
}

pub fn State.work_for(self, user: Str, camp_id: Str, sheet_id: Str) -> Work {
  // A whole draft goes only to its own students and their instructor.
  claim if succeeds {
    @camps.row(camp_id) is some(camp)
      and (camp.instructor == user or any sheet in camp.sheets {
        sheet.id == sheet_id and any student in sheet.pair { student.id == user }
      })
  }

  camp = @camp_for(user, camp_id)
  sheet = camp.sheet(sheet_id)
  if not may_read_draft(user, camp, sheet) { fail not_your_sheet() }
  @work_on(camp_id, sheet)
}

// Like `work_for`, but it refuses the instructor too.
pub fn State.own_work(self, user: Str, camp_id: Str, sheet_id: Str) -> Work {
  work = @work_for(user, camp_id, sheet_id)
  if not work.sheet.is_mapped_by(user) { fail not_your_sheet() }
  work
}

// The user needs the right to read `sheet_id`, and gets only the shared edge of `neighbor_id`.
pub fn State.seam_for(self, user: Str, camp_id: Str, sheet_id: Str, neighbor_id: Str) -> Seam {
  camp = @camp_for(user, camp_id)
  own = @work_for(user, camp_id, sheet_id)
  Seam(own, @work_on(camp_id, camp.sheet(neighbor_id)), camp.limit)
}
