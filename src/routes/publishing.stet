// Putting sheets on the class map, releasing it and reading it.
import json { Json }
import server/http { Request, Response, SignedIn }
import server/verbs { Verbs }
import /src/picture
import /src/state { database }

pub fn add_routes(edit router: http.Router<Text>) {
  router.write("POST /sheets/:sheet_id/publish", publish)
  router.write("POST /sheets/:sheet_id/unpublish", unpublish)
  router.write("PUT /camps/:camp_id/release", set_release)
  router.read("GET /camps/:camp_id/map", show_map)
  router.read("GET /camps/:camp_id/map.svg", draw_map)
}

// `revision` is the one that the instructor reviewed.
data Approval is Json { revision: Int }

fn publish(
  caller: SignedIn<Text>,
  request: Request,
  sheet_id: Str,
  approval: Approval,
) -> Response {
  database.write(request, caller, (state, tx) => {
    state.publish(tx.user_id, sheet_id, approval.revision)
    http.empty(204)
  })
}

fn unpublish(caller: SignedIn<Text>, request: Request, sheet_id: Str) -> Response {
  database.write(request, caller, (state, tx) => {
    var camp = state.taught_camp_of(tx.user_id, sheet_id)
    camp.set_published(sheet_id, false)
    state.save_camp(camp)
    http.empty(204)
  })
}

data Release is Json { is_released: Bool }

fn set_release(
  caller: SignedIn<Text>,
  request: Request,
  camp_id: Str,
  release: Release,
) -> Response {
  database.write(request, caller, (state, tx) => {
    var camp = state.taught_camp(tx.user_id, camp_id)
    camp.is_released = release.is_released
    state.save_camp(camp)
    http.empty(204)
  })
}

fn show_map(caller: SignedIn<Text>, request: Request, camp_id: Str) -> Response {
  database.read(request, state => http.json_of(200, state.map_for(caller.id, camp_id)))
}

fn draw_map(caller: SignedIn<Text>, request: Request, camp_id: Str) -> Response {
  database.read(request, state => {
    http.bytes(
      200,
      "image/svg+xml",
      picture.draw(state.map_for(caller.id, camp_id)).xml().into_bytes(),
    )
  })
}
