// The routes that join a valley, and close it to newcomers.
import json { Json }
import server/http { Created, Reply, Request, Response, SignedIn }
import server/verbs { Verbs }
import ./access
import ./state { database, Mapmaker, Valley }
import ./valleys

pub fn add_routes(edit router: http.Router<Text>) {
  router.write("POST /valleys/:valley/mapmakers", join)
  router.write("POST /valleys/:valley/entry", set_entry)
}

data Joining is Json { invitation: Text }

fn join(caller: SignedIn<Text>, request: Request, valley: Str, joining: Joining) -> Response {
  database.write(request, caller, (state, tx) => {
    access.check_newcomer(state, valley, tx.user_id, joining.invitation)
    member = tx.members.get(tx.user_id) else panic("a member who's signed in has an account")
    state.mapmakers.insert((valley, tx.user_id), Mapmaker { name: member.name })
    Created(valleys.describe(state, valley, tx.user_id)).respond()
  })
}

data EntryRule is Json { takes_newcomers: Bool }

fn set_entry(caller: SignedIn<Text>, request: Request, valley: Str, rule: EntryRule) -> Response {
  database.write(request, caller, (state, tx) => {
    found = access.hosted_valley(state, valley, tx.user_id)
    access.check_in_season(found)
    state.valleys.put(valley, Valley { ..found, takes_newcomers: rule.takes_newcomers })
    http.json_of(200, valleys.describe(state, valley, tx.user_id))
  })
}
