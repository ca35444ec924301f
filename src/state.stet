// The stored data, and the rules that every change follows. The tables are private, so other
// modules can only read them through access.stet.
part access

import error
import server/saved_state { Tx }
import server/store
import ./camp { Camp, Sheet }
import ./draft { Draft, Work }

pub type State {
  camps: store.Table<Text, Camp, store.InMemory, CampIndexes> = store.Table(),
  drafts: store.Table<(Text, Text), Draft> = store.Table(),  // by camp and sheet
}

pub State is store.Tables

data CampIndexes { instructor: store.Index<Text>, member: store.Index<Text> }

CampIndexes is store.Indexes<Text, Camp> {
  fn add_keys(edit self, _id: Text, camp: Camp) {
    @instructor.add(camp.instructor)
    @member.add(camp.instructor)
    for sheet in camp.sheets {
      for student in sheet.pair { @member.add(student.id) }
    }
  }
}

pub const database = saved_state.Database<State>.new()

const max_camps = 50

pub fn State.save_camp(edit self, camp_id: Str, take camp: Camp) { @camps.put(camp_id, camp) }

pub fn State.save_draft(edit self, camp_id: Str, sheet_id: Str, take draft: Draft) {
  @drafts.put((camp_id, sheet_id), draft)
}

fn State.find_sheet(self, camp_id: Str, sheet_id: Str) -> Sheet? {
  camp = try @camps.get(camp_id)
  camp.sheets.first_where(sheet => sheet.id == sheet_id)
}

pub State is saved_state.Stored {
  keeps_members = true

  // This runs after every change, whichever route made it. If a rule is broken, nothing is saved.
  fn rules(before: State, after: State, edit tx: Tx) {
    State { camps, drafts } = after

    by_instructor = camps.all_old_rows(before.camps, camp => camp.instructor == tx.user_id)
      and camps.all_new_values(before.camps, camp => camp.instructor, id => id == tx.user_id)
    tx.guard_rule("only its instructor changes a camp", by_instructor)

    by_pair = drafts.all_changes(before.drafts, ((camp_id, sheet_id), was, now) => {
      was?.drawn == now?.drawn
        or (before.find_sheet(camp_id, sheet_id) is some(sheet) and sheet.is_mapped_by(tx.user_id))
    })

    tx.guard_rule("only its pair draws on a sheet", by_pair)

    tx.guard_rule(
      "an instructor has at most 50 camps",
      camps.count_by(it => it.instructor, tx.user_id) <= max_camps,
      message: "You have too many camps.",
    )
  }
}
