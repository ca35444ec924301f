// Proves that what access.stet gives a user doesn't depend on another pair's work, beyond the edge
// that they share. Nothing calls this code. Each function asks, changes the hidden work, and asks
// again. They don't call `may_read_draft`, `side_of` or `Draft.moves_starting_on`, or a mistake
// there would change the rule along with the code.
part of state

// What a handler can ask, for any camp or sheet. Add a case for each new kind of answer.
pub type Question =
  | camp(id: Text)
  | camps(cursor: Text)
  | draft(sheet_id: Text)
  | edge(sheet_id: Text, neighbor_id: Text)
  | legend(camp_id: Text)
  | map(camp_id: Text)

type Answer =
  | camp(Camp)
  | camps(store.Page<Camp>)
  | draft(Work)
  | edge(Seam)
  | legend(Legend)
  | map(ClassMap)
  | refusal(error.Error)

fn State.answer(self, user: Str, question: Question) -> Answer {
  @unless_refused(user, question) catch refusal { :refusal(refusal) }
}

fn State.unless_refused(self, user: Str, question: Question) -> Answer {
  match question {
    :camp(id) => :camp(@camp_for(user, id))
    :camps(cursor) => :camps(@camps_for(user, cursor))
    :draft(sheet_id) => :draft(@work_for(user, sheet_id))
    :edge(sheet_id, neighbor_id) => :edge(@seam_for(user, sheet_id, neighbor_id))
    :legend(camp_id) => :legend(@legend_for(user, camp_id))
    :map(camp_id) => :map(@map_for(user, camp_id))
  }
}

fn State.is_private_from(self, user: Str, sheet_id: Str) -> Bool {
  @camp_of(sheet_id) is some(camp)
    and camp.instructor != user
    and @find_sheet(sheet_id) is some(sheet)
    and sheet.pair.all(student => student.id != user)
}

// These proofs leave out a map that has been released, or whose camp the user teaches.
fn State.has_open_map(self, user: Str, camp_id: Str) -> Bool {
  @camps.get(camp_id) is some(camp) and (camp.is_released or camp.instructor == user)
}

// All that a neighbor may tell two drafts apart by: whether they're ready to compare, and if they
// are, what they have on the shared border, and which of their points on it were moved.
fn look_alike(one: Draft, other: Draft, border: Border) -> Bool {
  if not one.is_complete or not other.is_complete { return one.is_complete == other.is_complete }
  edge_of(one.adjusted, border) == edge_of(other.adjusted, border)
    and moves_on(one, border) == moves_on(other, border)
}

fn moves_on(draft: Draft, border: Border) -> List<Segment> {
  as_segments(draft.moves)
    .filter(move => border.position_of(move.from) is some(at) and border.span.has(at))
}

// Replacing another pair's draft changes no answer but the edge with their sheet.
pub fn State.hides_draft(
  edit self,
  user: Str,
  question: Question,
  hidden_id: Str,
  other: Draft,
) -> ProofOnly<Bool> fails nothing {
  claim result

  if not @is_private_from(user, hidden_id) { return proof_only(true) }
  is_left_out = match question {
    :edge(_, neighbor_id) => neighbor_id == hidden_id  // The next proof covers this.
    :map(camp_id) => @has_open_map(user, camp_id)
    :camp(_) | :camps(_) | :draft(_) | :legend(_) => false
  }

  if is_left_out { return proof_only(true) }
  before = @answer(user, question)
  @drafts.put(hidden_id, other)
  after = @answer(user, question)
  proof_only(identical(before, after))
}

// The edge with a sheet, or the refusal to show it, is the same for any two drafts that look alike.
pub fn State.shows_only_edge(
  edit self,
  user: Str,
  sheet_id: Str,
  hidden_id: Str,
  other: Draft,
) -> ProofOnly<Bool> fails nothing {
  claim result

  if not @is_private_from(user, hidden_id) { return proof_only(true) }
  hidden = @find_sheet(hidden_id) else return proof_only(true)
  may_tell = @find_sheet(sheet_id) is some(own)
    and own.pair.any(student => student.id == user)
    and shared_border(own.bounds, hidden.bounds) is some(border)
    and not look_alike(@work_on(hidden).draft, other, border)
  if may_tell { return proof_only(true) }

  before = @answer(user, :edge(sheet_id, hidden_id))
  @drafts.put(hidden_id, other)
  after = @answer(user, :edge(sheet_id, hidden_id))
  proof_only(identical(before, after))
}

// Disputes between two other pairs' sheets change no answer.
pub fn State.hides_disputes(
  edit self,
  user: Str,
  question: Question,
  between: (Text, Text),
  other: List<Dispute>,
) -> ProofOnly<Bool> fails nothing {
  claim result

  if not (@is_private_from(user, between.0) and @is_private_from(user, between.1)) {
    return proof_only(true)
  }

  if question is :map(camp_id) and @has_open_map(user, camp_id) { return proof_only(true) }
  before = @answer(user, question)
  @disputes.put(between, other)
  after = @answer(user, question)
  proof_only(identical(before, after))
}
