// A pair's saved work on their sheet.
import error
import server/store
import ./camp { Sheet }
import ./coverage
import ./drawing { Drawing }
import ./geometry/plane { Rectangle }

// `revision` counts the pair's saves.
pub type Draft { pub readonly revision: Int, pub readonly drawn: Drawing }
pub Draft is store.Row

pub fn Draft.blank() -> Draft { Draft { revision: 0, drawn: Drawing {} } }

pub fn Draft.new(revision: Int, take drawn: Drawing, bounds: Rectangle) -> Draft {
  drawn.validate(bounds)
  Draft { revision, drawn }
}

pub data Work { sheet: Sheet, draft: Draft }

pub fn Work.is_complete(self) -> Bool { coverage.is_complete(@draft.drawn, @sheet.bounds) }

// Fails unless the caller has seen the latest save.
pub fn Work.check_revision(self, seen: Int) {
  if seen != @draft.revision {
    fail error.conflict("the draft is now at revision {@draft.revision}", code: "stale_revision")
  }
}
