// Setting and reading a camp's legend.
import json { Json }
import server/http { Request, Response, SignedIn }
import server/verbs { Verbs }
import /src/legend { Units }
import /src/state { database }

pub fn add_routes(edit router: http.Router<Text>) {
  router.read("GET /camps/:camp_id/legend", show)

  // The largest legend takes 2.1 MB if all its characters are escaped.
  router.with(http.Options { max_body: 3_000_000 }, group => {
    group.write("PUT /camps/:camp_id/legend", save)
  })
}

data UnitList is Json { units: Units }

fn show(caller: SignedIn<Text>, request: Request, camp_id: Str) -> UnitList {
  database.read(request, state => UnitList { units: state.legend_for(caller.id, camp_id).units })
}

fn save(caller: SignedIn<Text>, request: Request, camp_id: Str, new: UnitList) -> Response {
  database.write(request, caller, (state, tx) => {
    state.set_legend(tx.user_id, camp_id, new.units)
    http.json_of(200, new)
  })
}
