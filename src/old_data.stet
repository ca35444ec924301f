// Data that earlier versions saved still opens. This says what each kind lacks, and which code is
// there only for it. Comments elsewhere use these names.
//
// An *old dispute* was saved before commit 1e1ef54, so its `knows_faults_along` is false. If it's
// from before 6f01141 too, its excerpt has no `faults_along`, which reads just as if there were
// none, and it may be over nothing but the points partway along such a fault.
// - main calls `upgrade_disputes` as the server starts. The drafts are the only record of those
//   faults, so they have to be read before any pair can save again.
// - `is_upgrade` in rules.stet lets that one change through without the instructor.
// - `Dispute.status` doesn't hide one whose sheets agree even without the legend.
//
// An *old edge* lacks a dispute where two published sheets differ. They were published before
// 6f01141, when the faults along an edge weren't compared, and only the instructor can mend it.
// - `map_for` calls `check_no_old_edges`, which refuses the map until then.
// - `put_disputes`, and `published_sheets_fit` in rules.stet, let an edge that's already unsettled
//   stay so, since it's mended one dispute at a time.
// - `Seam.withdraw_dispute` has a refusal of its own, so that such an edge loses none meanwhile.
//
// An *old move* was accepted before 687da79, with no test that faults stay apart.
// - `Draft.brings_faults_together` leaves out two faults that already meet, so that they hold up no
//   other move.
//
// Two more kinds need no code. A list of disputes from before 0288867 is in order along its edge,
// which is taken as the order of marking. An account from before 139f357 may be named by an email
// address, which only signing up refuses.
part of state

fn State.check_no_old_edges(self, published: [Sheet], legend: Legend) {
  claim if succeeds {
    every one in published {
      every other in published { @meets_next(one, other, legend) }
    }
  }

  @check_settled_among(published, legend, `{one} and {other} differ with no dispute`)
}

// The edges that have old disputes.
pub fn State.edges_to_upgrade(self) -> List<(Text, Text)> {
  @disputes.all().filter_map(row => if are_old(row.value()) { row.key() } else { none })
}

fn are_old(saved: [Dispute]) -> Bool {
  not saved.is_empty() and saved.all(dispute => not dispute.knows_faults_along)
}

pub fn State.upgrade_disputes(edit self, key: (Text, Text)) {
  claim if succeeds and (old self).has_settled_edges() { @has_settled_edges() }

  // It adds the faults along one edge's old disputes, and changes nothing else.
  claim identical(self, State { ..old self, disputes: @disputes })
  claim @disputes.differs_only_at((old self).disputes, key)
  claim if succeeds {
    identical(@disputes.row(key), (old self).disputes.row(key))
      or is_upgrade((old self).disputes.row(key), @disputes.row(key))
  }

  saved = @disputes.get(key) else return
  if not are_old(saved) { return }
  camp = error.found(@camp_of(key.0))
  (first, second) = (@work_on(camp.sheet(key.0)), @work_on(camp.sheet(key.1)))
  border = error.found(shared_border(first.sheet.bounds, second.sheet.bounds))
  (ours, theirs) = (known_edges(first.draft, border), known_edges(second.draft, border))
  @put_disputes(key, saved.map(dispute => upgraded(dispute, ours, theirs)))
}

// What the sheet says now, and what it said before the adjustments that may have ended a dispute.
fn known_edges(draft: Draft, border: Border) -> List<Edge> {
  [edge_of(draft.adjusted, border), edge_of(draft.drawn, border)]
}

fn upgraded(take dispute: Dispute, firsts: [Edge], seconds: [Edge]) -> Dispute {
  Excerpt { span, first, second } = dispute.excerpt

  // If it has any, its version saved them all.
  if first.faults_along.is_empty() and second.faults_along.is_empty() {
    dispute.excerpt.first.faults_along = faults_along_for(first, span, firsts)
    dispute.excerpt.second.faults_along = faults_along_for(second, span, seconds)
  }

  Dispute { ..dispute, knows_faults_along: true }
}

// They're taken from an edge whose faults have the same points on the span, if there is one.
fn faults_along_for(said: Edge, span: Span, known: [Edge]) -> List<Span> {
  parts = known.map(edge => edge.within(span))
  parts.first_where(part => part.faults == said.faults)?.faults_along else []
}
