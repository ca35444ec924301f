// These tests break each rule in `State.rules` on purpose. The routes never do, so nothing else
// would notice if a rule were weakened or removed.
import ./draft { Submission, forged }
import ./geometry/plane { Point }
import ./sketches { beds, sheet_for, sketch, poleta, square_at }

// Returns the rule that refuses this edit, or "" if none does.
fn broken_rule(before: State, user: Str, make_edit: fn(edit State) fails error.Error) -> Text {
  var after = copy before, tx = saved_state.fake_tx(user, Moment.epoch())
  make_edit(edit after)
  saved_state.run_rules(before, after, edit tx)
  if tx.broken_rule is some(rule) { "{rule.text()}" } else { "" }
}

fn with_camp() -> State {
  var state = State {}, camp = Camp("camp", "Poleta", "ida", 10)
  camp.add_sheet(sheet_for("ann", "west", square_at(0, 0)))
  camp.add_sheet(sheet_for("bo", "east", square_at(100, 0)))
  state.save_camp(camp)
  state
}

test "only its instructor changes a camp" {
  rule = "only its instructor changes a camp"
  expect broken_rule(with_camp(), "ida", state => state.save_camp(Camp("camp", "New", "ida", 1)))
    == ""
  expect broken_rule(with_camp(), "ann", state => state.save_camp(Camp("camp", "New", "ann", 1)))
    == rule
  expect broken_rule(with_camp(), "ann", state => state.save_camp(Camp("other", "New", "ida", 1)))
    == rule
}

fn add_camps(edit state: State, count: Int) {
  for i in 0..count { state.save_camp(Camp("{i}", "More", "ida", 1)) }
}

test "an instructor has at most 50 camps" {
  expect broken_rule(State {}, "ida", state => add_camps(edit state, 50)) == ""
  expect broken_rule(State {}, "ida", state => add_camps(edit state, 51))
    == "You have too many camps."
}

fn State.draw(edit self, sheet_id: Str, text: Str, revision: Int? = none) {
  sheet = @find_sheet(sheet_id) else panic("no such sheet")
  next = revision else (@work_on(sheet).draft.revision + 1)
  @save_draft(sheet_id, Draft(next, Submission(sketch(text), sheet.bounds)))
}

test "only its pair draws on a sheet" {
  expect broken_rule(with_camp(), "ann", state => state.draw("west", "a: 0,0 9,0 9,9")) == ""
  expect broken_rule(with_camp(), each("bo", "ida"), state => state.draw("west", "a: 0,0 9,0 9,9"))
    == "only its pair draws on a sheet"
}

fn with_beds(west_units: Str, east_units: Str) -> State {
  var state = with_camp()
  state.draw("west", beds(0, west_units))
  state.draw("east", beds(100, east_units))
  state
}

test "each new drawing has the next revision" {
  start = with_beds("a", "a")
  expect broken_rule(start, "ann", state => state.draw("west", beds(0, "b"), 2)) == ""
  expect broken_rule(start, "ann", state => state.draw("west", beds(0, "b"), each(0, 1, 3)))
    == "each new drawing has the next revision"
}

fn State.dispute(edit self) {
  var seam = @seam_for("ida", "west", "east")
  seam.mark_dispute(seam.excerpt(seam.differences()[0].span).id(), "Go and look.")
  @save_disputes(seam)
}

test "only the instructor marks disputes" {
  expect broken_rule(with_beds("a", "b"), "ida", state => state.dispute()) == ""
  expect broken_rule(with_beds("a", "b"), "ann", state => state.dispute())
    == "only the instructor marks disputes"
}

fn State.force_legend(edit self, units: Units) { @legends.put("camp", Legend(units)) }

test "only the instructor sets the legend" {
  expect broken_rule(with_camp(), "ida", state => state.force_legend(poleta())) == ""
  expect broken_rule(with_camp(), "ann", state => state.force_legend(poleta()))
    == "only the instructor sets the legend"
}

// Slides the west sheet's contact at 40, as if there were no limit.
fn State.slide(edit self, to: Int) {
  work = @work_for("ida", "west")
  steps = Map.of_pairs([(Point { x: 100, y: 40 }, Point { x: 100, y: to })])
  @save_draft("west", work.draft.moved(steps, work.sheet.bounds, 100))
}

fn State.edit_camp(edit self, change: fn(edit Camp) fails error.Error) {
  var camp = @camp_for("ida", "camp")
  change(edit camp)
  @save_camp(camp)
}

test "only the instructor adjusts a sheet" {
  expect broken_rule(with_beds("a 40 b", "a"), "bo", state => state.slide(41))
    == "only the instructor adjusts a sheet"
}

test "a neighbor can't undo a sheet's adjustments" {
  var start = with_beds("a 40 b", "a")
  start.slide(45)
  expect broken_rule(start, "bo", state => state.draw("west", beds(0, "a 40 b"), 1))
    == "only the instructor adjusts a sheet"
  expect broken_rule(start, "bo", state => state.draw("west", beds(0, "a 40 b"), 2))
    == "only its pair draws on a sheet"
}

test "no point is moved beyond the limit" {
  rule = "no point is moved beyond the limit"
  var start = with_beds("a 40 b", "a")
  expect broken_rule(start, "ida", state => state.slide(50)) == ""
  expect broken_rule(start, "ida", state => state.slide(51)) == rule
  start.slide(45)
  expect broken_rule(start, "ida", state => state.edit_camp(camp => camp.limit = 5)) == ""
  expect broken_rule(start, "ida", state => state.edit_camp(camp => camp.limit = 4)) == rule
}

// Changes what would be published of the west sheet, and leaves the rest of its draft alone.
fn State.forge(edit self, text: Str) {
  @save_draft("west", forged(@work_for("ida", "west").draft, sketch(text)))
}

test "what's published can't stray from the recorded moves" {
  var start = with_beds("a 40 b", "a")
  if each(false, true) { start.slide(45) }
  expect broken_rule(start, "ida", state => state.forge(beds(0, "a 70 b")))
    == "no point is moved beyond the limit"
}

const map_rule = "published sheets are complete and in the legend, and agree or dispute"

fn State.force_publish(edit self, sheet_id: Str) {
  @edit_camp(camp => camp.set_published(sheet_id, true))
}

test "a published sheet is complete, and its drawing doesn't change" {
  expect broken_rule(with_camp(), "ida", state => state.force_publish("west")) == map_rule
  var start = with_beds("a 40 b", "a")
  start.force_publish("west")
  rule = "a published drawing doesn't change"
  expect broken_rule(start, "ann", state => state.draw("west", beds(0, "a"))) == rule
  expect broken_rule(start, "ida", state => state.slide(41)) == rule
}

test "a sheet isn't published on the word of its saved flag" {
  var start = with_beds("a", "a")
  start.forge("{beds(0, "a")} / 50,50 51,50 51,51")
  expect broken_rule(start, "ida", state => state.force_publish("west")) == map_rule
}

test "a published sheet keeps its ground and its pair" {
  var start = with_beds("a", "a"), camp = Camp("camp", "Poleta", "ida", 10)
  start.force_publish("west")
  west = start.work_for("ida", "west").sheet
  replacement: Sheet? =
    each(none, Sheet { ..west, pair: [] }, Sheet { ..west, bounds: square_at(0, 1) })
  if replacement is some(sheet) { camp.add_sheet(sheet) }
  expect broken_rule(start, "ida", state => state.save_camp(camp))
    == "a published sheet keeps its ground and its pair"
}

test "published sheets that differ need their dispute" {
  var start = with_beds("a", "b")
  start.force_publish("west")
  expect broken_rule(start, "ida", state => state.force_publish("east")) == map_rule
  start.dispute()
  expect broken_rule(start, "ida", state => state.force_publish("east")) == ""
  start.force_publish("east")
  expect broken_rule(start, "ida", state => state.disputes.remove(("west", "east"))) == map_rule
}

test "a published sheet has no unlisted word" {
  var listed = with_beds("shale", "gold"), published = with_beds("shale", "gold")
  listed.force_legend(poleta())
  expect broken_rule(listed, "ida", state => state.force_publish("west")) == ""
  expect broken_rule(listed, "ida", state => state.force_publish("east")) == map_rule
  published.force_publish("east")
  expect broken_rule(published, "ida", state => state.force_legend(poleta(qal: ["gold"]))) == ""
  expect broken_rule(published, "ida", state => state.force_legend(poleta())) == map_rule
}

test "a legend can't part published neighbors that have no dispute" {
  var start = with_beds("limestone", "lst")
  start.force_legend(poleta())
  for id in ["west", "east"] { start.force_publish(id) }
  parted: Units = each([], poleta(qal: ["lst"], cp: ["limestone"]))
  expect broken_rule(start, "ida", state => state.force_legend(poleta(qal: ["gravel"]))) == ""
  expect broken_rule(start, "ida", state => state.force_legend(parted)) == map_rule
  expect broken_rule(start, "ida", state => state.legends.remove("camp")) == map_rule
}

// A sheet whose faults each come to the edge, and then may run along it.
type Height = Int where 40 <= it <= 46
data Faulted { is_marble: Bool, faults: List<(Height, Height?)> }

fn State.draw_faulted(edit self, sheet_id: Str, sheet: Faulted) {
  west = if sheet_id == "west" { 0 } else { 100 }
  faults = sheet.faults.first_items(3)
    .map(((from, to)) => "; fault: {west + 50},50 100,{from} 100,{to else from}")
  @draw(sheet_id, beds(west, if sheet.is_marble { "marble" } else { "lime" }) + faults.join(""))
}

// Leaves out all that an old dispute may lack.
fn as_old(dispute: Dispute) -> Dispute {
  Excerpt { span, first, second } = dispute.excerpt
  [one, other] =
    [first, second].map(it => Edge { runs: it.runs, faults: it.faults }) else panic("not two edges")
  Dispute { excerpt: Excerpt { span, first: one, second: other }, note: dispute.note }
}

// Does to the stored rows what the server does as it starts.
fn State.restart(edit self) {
  for key in @edges_to_upgrade() { @upgrade_disputes(key) }
}

fn State.shown_disputes(self) -> List<(Span, Text)> {
  @seam_for("ida", "west", "east").shown_disputes.map(it => (it.excerpt.span, Text(it.note)))
}

test "a dispute stands and lapses alike, whichever version saved it" (
  west: Faulted,
  east: Faulted,
  redrawn: List<(Bool, Faulted?)>,
) {
  var today = with_camp()
  today.draw_faulted("west", west)
  today.draw_faulted("east", east)
  var seam = today.seam_for("ida", "west", "east")
  for at, difference in seam.differences() {
    seam.mark_dispute(seam.excerpt(difference.span).id(), "Note {at}")
  }

  today.save_disputes(seam)
  var earlier = copy today
  earlier.disputes.put(("west", "east"), seam.shown_disputes.map(it => as_old(it)))
  earlier.restart()
  expect earlier.shown_disputes() == today.shown_disputes()

  // With no new drawing, the pair goes back to their first.
  for (is_west, drawing) in redrawn.first_items(6) {
    (id, first) = if is_west { ("west", west) } else { ("east", east) }
    today.draw_faulted(id, drawing else first)
    earlier.draw_faulted(id, drawing else first)
    earlier.restart()
    expect earlier.shown_disputes() == today.shown_disputes()
  }
}

test "an old dispute is shown even if it's only over the points of a fault along the edge" {
  var state = with_camp()
  state.draw("west", "{beds(0, "a")}; fault: 100,20 100,40 100,60")
  state.draw("east", "{beds(100, "a")}; fault: 100,20 100,44 100,60")
  span = Span { from: 40, to: 44 }
  excerpt = state.seam_for("ida", "west", "east").excerpt(span)
  state.disputes.put(("west", "east"), [as_old(Dispute { excerpt, note: "Where's the bend?" })])
  state.restart()
  expect state.shown_disputes() == [(span, "Where's the bend?")]
}

test "without the instructor, old disputes can gain their faults once, and nothing else" {
  (key, rule): ((Text, Text), Str) = (("west", "east"), "only the instructor marks disputes")
  var today = with_beds("a", "a")
  today.draw("west", "{beds(0, "a")}; fault: 100,20 100,60")
  today.dispute()
  old_dispute = as_old(today.seam_for("ida", "west", "east").shown_disputes[0])
  var earlier = copy today
  earlier.disputes.put(key, [old_dispute])
  expect broken_rule(earlier, "", state => state.restart()) == ""
  expect broken_rule(today, "", state => state.disputes.put(key, [old_dispute])) == rule
  changed: List<Dispute> = each([], [Dispute { ..old_dispute, note: "Ours is right." }])
  expect broken_rule(earlier, "", state => state.disputes.put(key, changed)) == rule
}
