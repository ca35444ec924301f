// Signing up, and logging in and out.
import error
import server/http { Anyone, NoLimit, Request, Response, SignedIn }
import server/members
import server/verbs { Verbs }
import /src/state { database }

pub fn add_routes(edit router: http.Router<Text>) {
  router.write("POST /logout", log_out)

  // These hash a password, so they get a longer time limit.
  router.with(members.slow, group => {
    group.write("POST /join", join)
    group.write("POST /login", log_in)
  })
}

// server/members finds nobody by such a name until they've shown that the address is theirs, which
// this service can't check. A name that begins with an @ doesn't count, even if it has another.
pub fn is_address(name: Str) -> Bool { name.has('@') and not name.trim().starts_with("@") }

// server/members limits how often these two are called.
fn join(_: Anyone<NoLimit>, request: Request) -> Response {
  if is_address(members.login_in(request, "name").name) {
    fail error.bad_request("choose a name that isn't an email address", code: "bad_name")
  }

  members.sign_up_by_name(request, database)
}

fn log_in(_: Anyone<NoLimit>, request: Request) -> Response {
  members.log_in_by_name(request, database)
}

fn log_out(caller: SignedIn<Text>, request: Request) -> Response {
  members.log_out(request, caller, database)
}
