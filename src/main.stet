// Maps of the Far Valley: the server's settings and routes. NOTES.md lists the rules that must
// always hold, and README.md says what checks each of them.

import cores
import settings
import system
import server/auth
import server/config
import server/http
import server/members
import server/saved_state
import ./access { Hosting }
import ./accounts
import ./commissions
import ./grounds
import ./handovers
import ./joining
import ./landscape
import ./maps
import ./nightfall
import ./planning
import ./privacy
import ./round_trip
import ./state { database, State }
import ./trades
import ./valleys
import ./walks

// The real ground is read only to show it to those who may see it, and for surveyors and hikers to
// walk on. A note is read only for its holder, or for a listing without its bearings. So a new
// route can't give either away unless it's added here.
claim never uses State.ground except [
  access.ground_to_show,
  walks.take_walk,
  commissions.enter_trail,
]

claim never uses State.note except [access.notes_held, access.stops_held, access.listing]

// Each of those ways to the ground belongs to one route, so no other can use it in the host's name,
// or try out a walk or a trail for nothing.
claim never uses access.ground_to_show except [grounds.show]
claim never uses walks.take_walk except [walks.order]
claim never uses commissions.enter_trail except [commissions.publish]

// No ground is made, and no valley is opened on it, unless that request's key was admitted.
claim before landscape.generate(_) inside http.run_route { Hosting.admits returned true }
claim before State.add_valley(_, _, _, _) inside http.run_route { Hosting.admits returned true }

fn add_routes(edit router: http.Router<Text>) {
  accounts.add_routes(edit router)
  valleys.add_routes(edit router)
  joining.add_routes(edit router)
  handovers.add_routes(edit router)
  nightfall.add_routes(edit router)
  grounds.add_routes(edit router)
  walks.add_routes(edit router)
  maps.add_routes(edit router)
  planning.add_routes(edit router)
  trades.add_routes(edit router)
  commissions.add_routes(edit router)
  router.health("/healthz", () => true)
}

fn sign_in(request: http.SignInRequest) -> auth.SignIn<Text> {
  members.identify_caller(request, database.members())
}

// HOSTS lists the names that the server answers to, DATA is the folder for its data, and
// HOSTING_KEY is what it takes to open a valley.
fn main() {
  system.private_file_modes()  // so that this machine's other users can't read what it saves
  host = settings.host("HOST") else "127.0.0.1"
  port = settings.port("PORT") else 8080
  hosting = Hosting.from_settings()

  http_config = http.Config { max_body: 65_536, logged_params: ["valley"] }

  // Check the settings first, since opening the data may upgrade it, and that can't be undone.
  http_config.validate(host)
  with saved_state.Store = database.open(), settings.Given = settings.give(hosting) {
    // Up to four cores serve requests. They share what's provided above, and each has its own
    // copy of anything that's created inside this call.
    cores.each(config.core_count(port), _ => {
      http.serve(
        host,
        port,
        http_config,
        sign_in,
        http.coded_errors,
        add_routes,
        store: database.upkeep(),
      )
    })
  }
}
