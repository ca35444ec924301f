// A pair's saved work on their sheet.
import error
import server/store
import ./camp { Sheet }
import ./coverage
import ./drawing { Drawing }
import ./geometry/plane { Rectangle }

// `revision` counts the pair's saves. A draft is complete if it has no gap and no overlap.
pub type Draft {
  pub readonly revision: Int,
  pub readonly drawn: Drawing,
  pub readonly is_complete: Bool,
}

pub Draft is store.Row

pub fn Draft.blank() -> Draft { Draft { revision: 0, drawn: Drawing {}, is_complete: false } }

pub fn Draft.new(revision: Int, take drawn: Drawing, bounds: Rectangle) -> Draft {
  drawn.validate(bounds)
  Draft { revision, is_complete: coverage.is_complete(drawn, bounds), drawn }
}

pub data Work { sheet: Sheet, draft: Draft }

pub fn Work.check_complete(self) {
  if not @draft.is_complete {
    fail error.conflict("a sheet still has gaps or overlaps", code: "incomplete_sheet")
  }
}

// Fails unless the caller has seen the latest save.
pub fn Work.check_revision(self, seen: Int) {
  if seen != @draft.revision {
    fail error.conflict("the draft is now at revision {@draft.revision}", code: "stale_revision")
  }
}
