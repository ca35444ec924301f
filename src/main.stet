// Publishes students' geological map sheets as one map. NOTES.md lists what must always hold.

import cores
import settings
import system
import server/auth
import server/config
import server/http
import server/members
import server/rules
import server/saved_state
import ./routes/accounts
import ./routes/camps
import ./routes/drafts
import ./routes/edges
import ./routes/legends
import ./routes/publishing
import ./routes/refusals
import ./state { database }

fn add_routes(edit router: http.Router<Text>) {
  accounts.add_routes(edit router)
  camps.add_routes(edit router)
  drafts.add_routes(edit router)

  // On the largest sheets, one change can take most of the usual second, and a class map can take
  // more than the usual memory.
  router.with(http.Options { cpu: 5s, memory: 1 << 30 }, group => {
    edges.add_routes(edit group)
    group.with_errors(refusals.with_names, naming => {
      legends.add_routes(edit naming)
      publishing.add_routes(edit naming)
    })
  })

  router.health("/healthz", () => true)
}

fn sign_in(request: http.SignInRequest) -> auth.SignIn<Text> {
  members.identify_caller(request, database.members())
}

// HOSTS lists the names that the server answers to, and DATA is the folder for its data.
fn main() {
  system.private_file_modes()  // so that this machine's other users can't read what it saves
  host = settings.host("HOST") else "127.0.0.1"
  port = settings.port("PORT") else 8080

  http_config = http.Config { max_body: 65_536, logged_params: ["camp_id", "sheet_id"] }

  // Check the settings first, since opening the data may upgrade it, and that can't be undone.
  http_config.validate(host)
  with saved_state.Store = database.open() {
    for key in database.state().edges_to_upgrade() {
      database.change(rules.no_caller(), (state, _) => state.upgrade_disputes(key))
    }

    cores.each(config.core_count(port), _ => {
      http.serve(
        host,
        port,
        http_config,
        sign_in,
        http.coded_errors,
        add_routes,
        store: database.upkeep(),
      )
    })
  }
}
