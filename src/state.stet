// The stored data. The tables are private, so other modules can only read them through access.stet,
// and whatever they save has to pass rules.stet.
part access, changes, old_data, privacy, rules, stored_seams

import error
import server/saved_state { Tx }
import server/store
import ./camp { Camp, Limit, Sheet }
import ./class_map { ClassMap }
import ./draft { Draft, Work, incomplete_sheet }
import ./edge { Edge, edge_of }
import ./geometry/border { Border, Span, shared_border }
import ./geometry/plane { Segment }
import ./legend { Legend, Units }
import ./moves { Moves, as_segments, drawing_follows }
import ./neighbors { agree_or_dispute, are_known_to_meet, drawings_meet }
import ./seam { Dispute, Excerpt, Seam, spans_of, still_differ }

pub type State {
  camps: store.Table<Text, Camp, store.InMemory, CampIndexes> = store.Table(),
  drafts: store.Table<Text, Draft> = store.Table(),                    // by sheet
  disputes: store.Table<(Text, Text), List<Dispute>> = store.Table(),  // by a seam's two sheets
  legends: store.Table<Text, Legend> = store.Table(),                  // by camp
}

pub State is store.Tables

data CampIndexes {
  instructor: store.Index<Text>,
  member: store.Index<Text>,
  sheet: store.Index<Text>,
}

CampIndexes is store.Indexes<Text, Camp> {
  fn add_keys(edit self, _id: Text, camp: Camp) {
    claim every id: Text {
      @sheet.has(id) == ((old @sheet).has(id) or camp.has_sheet(id))
    }

    @instructor.add(camp.instructor)
    @member.add(camp.instructor)
    for sheet in camp.sheets {
      @sheet.add_unique(sheet.id)
      for student in sheet.pair { @member.add(student.id) }
    }
  }
}

pub const database = saved_state.Database<State>.new()

const max_camps = 50

// A proof can't know that the id is new unless that's tested.
pub fn State.new_sheet_id(self, edit tx: Tx) -> Text {
  id = tx.new_id()
  if @drafts.has(id) or @camp_of(id) is not none { panic("a new id is in use") }
  id
}

pub fn State.add_camp(edit self, camp: Camp) { @camps.insert(camp.id, camp) }

pub fn State.save_camp(edit self, camp: Camp) { @camps.put(camp.id, camp) }

pub fn State.save_draft(edit self, sheet_id: Str, take draft: Draft) {
  @drafts.put(sheet_id, draft)
}

fn key_of(seam: Seam) -> (Text, Text) { (seam.first.sheet.id, seam.second.sheet.id) }

fn stored_under(key: Str, take camp: Camp) -> Camp {
  if camp.id != key { panic("a camp isn't stored under its own id") }
  camp
}

fn State.find_camp(self, camp_id: Str) -> Camp? { stored_under(camp_id, try @camps.get(camp_id)) }

fn State.camp_of(self, sheet_id: Str) -> Camp? {
  // It finds the camp that has the sheet, and no other camp has it.
  claim if result is some(camp) { @camps.row(camp.id) == camp and camp.has_sheet(sheet_id) }
  claim every id: Text {
    if @camps.row(id) is some(camp) and camp.has_sheet(sheet_id) {
      result == camp and id == camp.id
    }
  }

  (camp_id, camp) = try @camps.find(it => it.sheet, sheet_id)
  stored_under(camp_id, camp)
}

fn State.find_sheet(self, sheet_id: Str) -> Sheet? {
  camp = try @camp_of(sheet_id)
  camp.sheets.first_where(sheet => sheet.id == sheet_id)
}

fn State.work_on(self, sheet: Sheet) -> Work {
  Work { sheet, draft: @drafts.get(sheet.id) else Draft.blank() }
}

spec fn State.saved_legend(self, camp_id: Str) -> Legend {
  @legends.row(camp_id) else Legend.empty()
}

fn State.legend_of(self, camp_id: Str) -> Legend { @legends.get(camp_id) else Legend.empty() }

pub State is saved_state.Stored {
  keeps_members = true

  // This runs after every change, whichever route made it. If a rule is broken, nothing is saved.
  fn rules(before: State, after: State, edit tx: Tx) {
    State { camps: _, drafts: _, disputes: _, legends: _ } = after  // A new table needs rules too.
    user = copy tx.user_id

    own_camp = instructor_changes_camps(before, after, user)
    kept_own_camp = tx.keeps_rule("only its instructor changes a camp", own_camp)
    proved require kept_own_camp

    own_drawing = pair_draws(before, after, user)
    kept_own_drawing = tx.keeps_rule("only its pair draws on a sheet", own_drawing)
    proved require kept_own_drawing

    in_turn = revisions_count_up(before, after)
    kept_in_turn = tx.keeps_rule("each new drawing has the next revision", in_turn)
    proved require kept_in_turn

    own_moves = instructor_adjusts(before, after, user)
    kept_own_moves = tx.keeps_rule("only the instructor adjusts a sheet", own_moves)
    proved require kept_own_moves

    own_disputes = instructor_disputes(before, after, user)
    kept_own_disputes = tx.keeps_rule("only the instructor marks disputes", own_disputes)
    proved require kept_own_disputes

    own_legend = instructor_sets_legend(before, after, user)
    kept_own_legend = tx.keeps_rule("only the instructor sets the legend", own_legend)
    proved require kept_own_legend

    in_limit = points_stay_near(before, after)
    kept_in_limit = tx.keeps_rule("no point is moved beyond the limit", in_limit)
    proved require kept_in_limit

    same_drawings = published_drawings_stay(before, after)
    kept_same_drawings = tx.keeps_rule("a published drawing doesn't change", same_drawings)
    proved require kept_same_drawings

    same_sheets = published_sheets_stay(before, after)
    kept_same_sheets = tx.keeps_rule("a published sheet keeps its ground and its pair", same_sheets)
    proved require kept_same_sheets

    tx.guard_rule(
      "published sheets are complete and in the legend, and agree or dispute",
      published_sheets_fit(before, after),
    )
    tx.guard_rule(
      "an instructor has at most 50 camps",
      after.camps.count_by(it => it.instructor, tx.user_id) <= max_camps,
      message: "You have too many camps.",
    )

    // The rules above read only the rows that changed. These are proved of all the rows.
    if not tx.skips_proof {
      proved require if before.is_within_limits() { after.is_within_limits() }
      proved require if before.has_whole_sheets() { after.has_whole_sheets() }
      proved require if before.has_listed_words() { after.has_listed_words() }
      proved require if before.has_settled_edges() { after.has_settled_edges() }
    }
  }
}
