// Signing up, logging in and logging out, and how members' names are matched and ordered.
import unicode
import server/http { Anyone, NoLimit, Request, Response, SignedIn }
import server/members { Member, Members }
import server/verbs { Verbs }
import ./state { database }

pub fn add_routes(edit router: http.Router<Text>) {
  router.write("POST /logout", log_out)

  // These hash a password, so they get a longer time limit.
  router.with(members.slow, group => {
    group.write("POST /join", join)
    group.write("POST /login", log_in)
  })
}

// Returns the member who'd log in by this name. Logging in trims it too. `by_name` would miss one
// that looks like an email address, since this server confirms none.
pub fn named(all: Members, typed: Str) -> Member? { all.any_by_name(typed.trim()) }

// What a list of names is sorted by.
pub fn sort_key(name: Str) -> Text { unicode.lower(name) }

// server/members limits the rate of these two itself.
fn join(_: Anyone<NoLimit>, request: Request) -> Response {
  members.sign_up_by_name(request, database)
}

fn log_in(_: Anyone<NoLimit>, request: Request) -> Response {
  members.log_in_by_name(request, database)
}

fn log_out(caller: SignedIn<Text>, request: Request) -> Response {
  members.log_out(request, caller, database)
}
