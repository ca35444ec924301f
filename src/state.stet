// The stored data. The tables are private, so other modules can only read them through access.stet,
// and whatever they save has to pass rules.stet.
part access, rules

import error
import server/saved_state { Tx }
import server/store
import ./camp { Camp, Limit, Sheet }
import ./class_map { ClassMap }
import ./draft { Draft, Work }
import ./seam { Dispute, Seam }

pub type State {
  camps: store.Table<Text, Camp, store.InMemory, CampIndexes> = store.Table(),
  drafts: store.Table<Text, Draft> = store.Table(),                    // by sheet
  disputes: store.Table<(Text, Text), List<Dispute>> = store.Table(),  // by a seam's two sheets
}

pub State is store.Tables

data CampIndexes {
  instructor: store.Index<Text>,
  member: store.Index<Text>,
  sheet: store.Index<Text>,
}

CampIndexes is store.Indexes<Text, Camp> {
  fn add_keys(edit self, _id: Text, camp: Camp) {
    @instructor.add(camp.instructor)
    @member.add(camp.instructor)
    for sheet in camp.sheets {
      @sheet.add_unique(sheet.id)
      for student in sheet.pair { @member.add(student.id) }
    }
  }
}

pub const database = saved_state.Database<State>.new()

const max_camps = 50

pub fn State.save_camp(edit self, camp: Camp) { @camps.put(camp.id, camp) }

pub fn State.save_draft(edit self, sheet_id: Str, take draft: Draft) {
  @drafts.put(sheet_id, draft)
}

pub fn State.save_disputes(edit self, seam: Seam) { @disputes.put(key_of(seam), seam.disputes) }

fn key_of(seam: Seam) -> (Text, Text) { (seam.first.sheet.id, seam.second.sheet.id) }

fn State.camp_of(self, sheet_id: Str) -> Camp? {
  @camps.find(it => it.sheet, sheet_id).map(((_, camp)) => camp)
}

fn State.find_sheet(self, sheet_id: Str) -> Sheet? {
  camp = try @camp_of(sheet_id)
  camp.sheets.first_where(sheet => sheet.id == sheet_id)
}

fn State.work_on(self, sheet: Sheet) -> Work {
  Work { sheet, draft: @drafts.get(sheet.id) else Draft.blank() }
}

fn State.seam_between(self, one: Work, other: Work, limit: Limit) -> Seam {
  var seam = Seam(one, other, limit)
  if @disputes.get(key_of(seam)) is some(saved) { seam.restore_disputes(saved) }
  seam
}

pub State is saved_state.Stored {
  keeps_members = true

  // This runs after every change, whichever route made it. If a rule is broken, nothing is saved.
  fn rules(before: State, after: State, edit tx: Tx) {
    State { camps: _, drafts: _, disputes: _ } = after  // A new table needs rules too.
    check_authors(before, after, edit tx)
    check_limits(before, after, edit tx)
    check_published(before, after, edit tx)
    tx.guard_rule(
      "an instructor has at most 50 camps",
      after.camps.count_by(it => it.instructor, tx.user_id) <= max_camps,
      message: "You have too many camps.",
    )
  }
}
