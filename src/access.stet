// Who may see and do what. `user` is always the signed-in member's id.
part of state

fn takes_part(user: Str, camp: Camp) -> Bool {
  camp.instructor == user or camp.sheets.any(sheet => sheet.is_mapped_by(user))
}

// A camp that the user has no part in gets 404, as if it didn't exist.
pub fn State.camp_for(self, user: Str, camp_id: Str) -> Camp {
  camp = error.found(@camps.get(camp_id))
  if not takes_part(user, camp) { fail error.not_found() }
  camp
}

pub fn State.camp_taught_by(self, user: Str, camp_id: Str) -> Camp {
  camp = @camp_for(user, camp_id)
  if camp.instructor != user {
    fail error.forbidden("only the instructor may do that", code: "not_instructor")
  }

  camp
}

// One page of the camps that the user takes part in, with their ids.
pub fn State.camps_for(self, user: Str, cursor: Str) -> store.Page<(Text, Camp)> {
  @camps
    .all_with_key(it => it.member, user).page<(Text, Camp)>(cursor, 50, (id, camp) => (id, camp))
}
