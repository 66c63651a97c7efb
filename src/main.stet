// A service that pairs swing dancers round by round, and sorts them into class levels. routes/ has
// the HTTP API, core/ has the decisions as pure functions, state.stet has the stored data, and
// access.stet says who may see and do what. NOTES.md lists the rules that must always hold.

import codec
import cores
import settings
import system
import server/auth
import server/config
import server/http
import server/members
import server/saved_state
import ./routes/accounts
import ./routes/auditions
import ./routes/decisions
import ./routes/floor
import ./routes/results
import ./routes/roster
import ./routes/rounds
import ./state { database }

fn add_routes(edit router: http.Router<Text>) {
  accounts.add_routes(edit router)
  auditions.add_routes(edit router)
  roster.add_routes(edit router)
  rounds.add_routes(edit router)
  decisions.add_routes(edit router)
  results.add_routes(edit router)
  floor.add_routes(edit router)
  router.health("/healthz", () => true)
}

// A bearer token is a dancer's or a teacher's pass, or else an organizer's session. A pass works
// only on the routes that ask for one.
fn sign_in(request: http.SignInRequest) -> auth.SignIn<Text> {
  by_pass = auth.by_hash(request.bearer(), hash => {
    :found(database.state().pass_id_for(codec.hex(hash)) else return :unknown, 0)
  })

  if by_pass is :known(_) { return auth.restrict_to_routes_of_kind("pass", by_pass) }
  members.identify_caller(request, database.members())
}

// HOSTS lists the names that the server answers to, and DATA is the folder for its data.
fn main() {
  system.private_file_modes()  // so that this machine's other users can't read what it saves
  host = settings.host("HOST") else "127.0.0.1"
  port = settings.port("PORT") else 8080

  http_config = http.Config {
    max_body: 65_536,
    logged_params: ["id"],  // The log shows each write's :id, so it mustn't be a secret.
  }

  // Check the settings first, since opening the data may upgrade it, and that can't be undone.
  http_config.validate(host)
  with saved_state.Store = database.open() {
    // Up to four cores serve requests. They share what's provided above, and each has its own
    // copy of anything that's created inside this call.
    cores.each(config.core_count(port), _ => {
      http.serve(
        host,
        port,
        http_config,
        sign_in,
        http.coded_errors,
        add_routes,
        store: database.upkeep(),
      )
    })
  }
}
