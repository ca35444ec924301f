// These tests break each rule in `State.rules` on purpose. The routes never do, so nothing else
// would notice if a rule were weakened or removed.
import ./sketches { sheet_for, sketch, square_at }

// Returns the rule that refuses this edit, or "" if none does.
fn broken_rule(before: State, user: Str, make_edit: fn(edit State)) -> Text {
  var after = copy before, tx = saved_state.fake_tx(user, Moment.epoch())
  make_edit(edit after)
  saved_state.run_rules(before, after, edit tx)
  if tx.broken_rule is some(rule) { "{rule.text()}" } else { "" }
}

fn with_camp() -> State {
  var state = State {}, camp = Camp("Poleta", "ida", 10)
  camp.add_sheet(sheet_for("ann", "west", square_at(0, 0)))
  camp.add_sheet(sheet_for("bo", "east", square_at(100, 0)))
  state.save_camp("camp", camp)
  state
}

test "only its instructor changes a camp" {
  rule = "only its instructor changes a camp"
  expect broken_rule(with_camp(), "ida", state => state.save_camp("camp", Camp("New", "ida", 1)))
    == ""
  expect broken_rule(with_camp(), "ann", state => state.save_camp("camp", Camp("New", "ann", 1)))
    == rule
  expect broken_rule(with_camp(), "ann", state => state.save_camp("other", Camp("New", "ida", 1)))
    == rule
}

fn add_camps(edit state: State, count: Int) {
  for i in 0..count { state.save_camp("{i}", Camp("More", "ida", 1)) }
}

test "an instructor has at most 50 camps" {
  expect broken_rule(State {}, "ida", state => add_camps(edit state, 50)) == ""
  expect broken_rule(State {}, "ida", state => add_camps(edit state, 51))
    == "You have too many camps."
}

fn State.draw(edit self, sheet_id: Str, text: Str) {
  sheet = @find_sheet("camp", sheet_id) else panic("no such sheet")
  @save_draft("camp", sheet_id, Draft(1, sketch(text), sheet.bounds) catch _ {
    panic("bad sketch")
  })
}

test "only its pair draws on a sheet" {
  expect broken_rule(with_camp(), "ann", state => state.draw("west", "a: 0,0 9,0 9,9")) == ""
  expect broken_rule(with_camp(), each("bo", "ida"), state => state.draw("west", "a: 0,0 9,0 9,9"))
    == "only its pair draws on a sheet"
}
