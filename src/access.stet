// Who may see and do what. `user` is always the signed-in member's id.
part of state

// A camp that the user has no part in gets 404, as if it didn't exist.
pub fn State.camp_for(self, user: Str, camp_id: Str) -> Camp {
  camp = error.found(@camps.get(camp_id))
  if camp.instructor != user { fail error.not_found() }
  camp
}
