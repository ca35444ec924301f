// Brings the disputes that earlier versions saved up to date, as the server starts. The first
// versions left `faults_along` out of their excerpts, and the drafts are the only record of it, so
// it has to be read from them before any pair can save again.
part of state

// The edges whose disputes an earlier version saved.
pub fn State.edges_to_upgrade(self) -> List<(Text, Text)> {
  @disputes.all().filter_map(row => if are_early(row.value()) { row.key() } else { none })
}

fn are_early(saved: [Dispute]) -> Bool {
  not saved.is_empty() and saved.all(dispute => not dispute.knows_faults_along)
}

pub fn State.upgrade_disputes(edit self, key: (Text, Text)) {
  claim if succeeds and (old self).has_settled_edges() { @has_settled_edges() }

  // It adds the faults along one edge's early disputes, and changes nothing else.
  claim identical(self, State { ..old self, disputes: @disputes })
  claim @disputes.differs_only_at((old self).disputes, key)
  claim if succeeds {
    identical(@disputes.row(key), (old self).disputes.row(key))
      or is_upgrade((old self).disputes.row(key), @disputes.row(key))
  }

  saved = @disputes.get(key) else return
  if not are_early(saved) { return }
  camp = error.found(@camp_of(key.0))
  (first, second) = (@work_on(camp.sheet(key.0)), @work_on(camp.sheet(key.1)))
  border = error.found(shared_border(first.sheet.bounds, second.sheet.bounds))
  (ours, theirs) = (known_edges(first.draft, border), known_edges(second.draft, border))
  @put_disputes(key, saved.map(dispute => upgraded(dispute, ours, theirs)))
}

// What the sheet says now, and what it said before the adjustments that may have ended a dispute.
fn known_edges(draft: Draft, border: Border) -> List<Edge> {
  [edge_of(draft.adjusted, border), edge_of(draft.drawn, border)]
}

fn upgraded(take dispute: Dispute, firsts: [Edge], seconds: [Edge]) -> Dispute {
  Excerpt { span, first, second } = dispute.excerpt

  // If it has any, its version saved them all.
  if first.faults_along.is_empty() and second.faults_along.is_empty() {
    dispute.excerpt.first.faults_along = faults_along_for(first, span, firsts)
    dispute.excerpt.second.faults_along = faults_along_for(second, span, seconds)
  }

  Dispute { ..dispute, knows_faults_along: true }
}

// They're taken from an edge whose faults have the same points on the span, if there is one.
fn faults_along_for(said: Edge, span: Span, known: [Edge]) -> List<Span> {
  parts = known.map(edge => edge.within(span))
  parts.first_where(part => part.faults == said.faults)?.faults_along else []
}
