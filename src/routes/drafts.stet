// Saving and reading a sheet's draft.
import json { Json }
import server/http { Request, Response, SignedIn }
import server/verbs { Verbs }
import /src/coverage { Flaws, find_flaws }
import /src/draft { Draft, Submission }
import /src/drawing { Drawing }
import /src/geometry/plane { Rectangle, Segment }
import /src/geometry/regions { Region }
import /src/moves { as_segments }
import /src/state { database }

pub fn add_routes(edit router: http.Router<Text>) {
  router.read("GET /sheets/:sheet_id/draft", show)
  router.with(http.Options { max_body: 2_000_000 }, group => {
    group.write("PUT /sheets/:sheet_id/draft", save)
  })
}

data DraftView is Json {
  revision: Int,
  drawing: Drawing,
  gaps: List<Region>,
  overlaps: List<Region>,
  moves: List<Segment>,
}

fn view(draft: Draft, bounds: Rectangle) -> DraftView {
  Flaws { gaps, overlaps } = find_flaws(draft.drawn, bounds)
  DraftView {
    revision: draft.revision,
    drawing: draft.drawn,
    gaps,
    overlaps,
    moves: as_segments(draft.moves),
  }
}

fn show(caller: SignedIn<Text>, request: Request, sheet_id: Str) -> Response {
  database.read(request, state => {
    work = state.work_for(caller.id, sheet_id)
    http.json_of(200, view(work.draft, work.sheet.bounds))
  })
}

// `revision` is the one that the drawing replaces.
data NewDraft is Json { revision: Size, drawing: Drawing }

fn save(caller: SignedIn<Text>, request: Request, sheet_id: Str, new: NewDraft) -> Response {
  // The geometry is checked first, so that other writers don't wait for it. A sheet's bounds never
  // change.
  (submission, response) = database.read(request, state => {
    bounds = state.own_work(caller.id, sheet_id).sheet.bounds
    checked = Submission(new.drawing, bounds)
    (checked, http.json_of(200, view(Draft(new.revision + 1, checked), bounds)))
  })

  database.write(request, caller, (state, tx) => {
    work = state.own_work(tx.user_id, sheet_id)
    work.sheet.check_unpublished()
    work.check_revision(new.revision)
    state.save_draft(sheet_id, Draft(new.revision + 1, submission))
    response
  })
}
