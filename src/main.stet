// Island Hopper Airlines: a game in which each member runs an airline of three small planes.
//
// What must never happen, and what stops it:
// - A timetable has a plane depart from the wrong airport, or too soon. See Rotation's claims.
// - The timetable needs more stands than an airport has. `State.rules` asks stands.find_clash.
// - Someone changes another member's airline. `State.rules` refuses that, whichever route tries.

import cores
import settings
import system
import server/auth
import server/config
import server/http
import server/members
import server/saved_state
import ./accounts
import ./airline_routes
import ./map_routes
import ./state { database }
import ./timetable_routes

fn add_routes(edit router: http.Router<Text>) {
  accounts.add_routes(edit router)
  airline_routes.add_routes(edit router)
  map_routes.add_routes(edit router)
  timetable_routes.add_routes(edit router)
  router.health("/healthz", () => true)
}

fn sign_in(request: http.SignInRequest) -> auth.SignIn<Text> {
  members.identify_caller(request, database.members())
}

// HOSTS lists the names that the server answers to, and DATA is the folder for its data.
fn main() {
  system.private_file_modes()  // so that this machine's other users can't read what it saves
  host = settings.host("HOST") else "127.0.0.1"
  port = settings.port("PORT") else 8080

  http_config = http.Config { max_body: 65_536 }

  // Check the settings first, since opening the data may upgrade it, and that can't be undone.
  http_config.validate(host)
  with saved_state.Store = database.open() {
    cores.each(config.core_count(port), _ => {
      http.serve(
        host,
        port,
        http_config,
        sign_in,
        http.coded_errors,
        add_routes,
        store: database.upkeep(),
      )
    })
  }
}
