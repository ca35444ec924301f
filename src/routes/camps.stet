// Setting up a camp.
import json { Json }
import server/http { Created, Reply, Request, Response, SignedIn }
import server/verbs { Verbs }
import /src/camp { Camp, Limit, Name }
import /src/state { database }

pub fn add_routes(edit router: http.Router<Text>) {
  router.write("POST /camps", create)
  router.read("GET /camps/:camp_id", show)
}

data CampView is Json { id: Text, name: Text, limit: Int }

fn view(camp_id: Str, camp: Camp) -> CampView {
  CampView { id: camp_id, name: camp.name, limit: camp.limit }
}

data NewCamp is Json { name: Name, limit: Limit }

fn create(caller: SignedIn<Text>, request: Request, new: NewCamp) -> Response {
  database.write(request, caller, (state, tx) => {
    camp_id = tx.new_id()
    camp = Camp(new.name, tx.user_id, new.limit)
    state.save_camp(camp_id, camp)
    Created(view(camp_id, camp)).respond()
  })
}

fn show(caller: SignedIn<Text>, request: Request, camp_id: Str) -> CampView {
  database.read(request, state => view(camp_id, state.camp_for(caller.id, camp_id)))
}
