// Saving and reading a sheet's draft.
import json { Json }
import server/http { Request, Response, SignedIn }
import server/verbs { Verbs }
import /src/coverage { Flaws, find_flaws }
import /src/draft { Draft, Submission }
import /src/drawing { Drawing }
import /src/geometry/plane { Segment }
import /src/geometry/regions { Region }
import /src/legend { Legend }
import /src/moves { as_segments }
import /src/state { database }

pub fn add_routes(edit router: http.Router<Text>) {
  router.read("GET /sheets/:sheet_id/draft", show)
  router.with(http.Options { max_body: 2_000_000 }, group => {
    group.write("PUT /sheets/:sheet_id/draft", save)
  })
}

data DraftView is Json {
  revision: Int,
  drawing: Drawing,
  gaps: List<Region>,
  overlaps: List<Region>,
  moves: List<Segment>,
  unlisted: List<Text>,
}

fn view(draft: Draft, take flaws: Flaws, legend: Legend) -> DraftView {
  Flaws { gaps, overlaps } = take flaws
  DraftView {
    revision: draft.revision,
    drawing: draft.drawn,
    gaps,
    overlaps,
    moves: as_segments(draft.moves),
    unlisted: legend.unlisted(draft.drawn),
  }
}

fn show(caller: SignedIn<Text>, request: Request, sheet_id: Str) -> Response {
  database.read(request, state => {
    work = state.work_for(caller.id, sheet_id)
    flaws = find_flaws(work.draft.drawn, work.sheet.bounds)
    http.json_of(200, view(work.draft, flaws, state.legend_for_sheet(caller.id, sheet_id)))
  })
}

// `revision` is the one that the drawing replaces.
data NewDraft is Json { revision: Size, drawing: Drawing }

fn save(caller: SignedIn<Text>, request: Request, sheet_id: Str, new: NewDraft) -> Response {
  // The geometry is checked first, so that other writers don't wait for it. A sheet's bounds never
  // change.
  (submission, flaws) = database.read(request, state => {
    bounds = state.own_work(caller.id, sheet_id).sheet.bounds
    (Submission(new.drawing, bounds), find_flaws(new.drawing, bounds))
  })

  database.write(request, caller, (state, tx) => {
    work = state.own_work(tx.user_id, sheet_id)
    work.sheet.check_unpublished()
    work.check_revision(new.revision)
    draft = Draft(new.revision + 1, submission)
    response = http.json_of(200, view(draft, flaws, state.legend_for_sheet(tx.user_id, sheet_id)))
    state.save_draft(sheet_id, draft)
    response
  })
}
