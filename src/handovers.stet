// The route that hands a valley to a new host.
import error
import json { Json }
import server/http { Request, Response, SignedIn }
import server/members { Member }
import server/verbs { Verbs }
import ./access
import ./accounts
import ./state { database, FormerHost, most_hosted_after_handover, State, Valley }

pub fn add_routes(edit router: http.Router<Text>) {
  router.write("POST /valleys/:valley/host", hand_over)
}

type MemberName = Text where not it.is_blank(), "can't be blank"

data Handover is Json { to: MemberName }
data HostReply is Json { host: Text }

fn hand_over(caller: SignedIn<Text>, request: Request, valley: Str, asked: Handover) -> Response {
  database.write(request, caller, (state, tx) => {
    named = accounts.named(tx.members, asked.to)
    host = change_host(edit state, valley, tx.user_id, named)
    http.json_of(200, HostReply { host: host.name })
  })
}

// Returns the new host. `named` is none if no member has the name that the caller gave.
fn change_host(edit state: State, valley: Str, caller: Str, named: Member?) -> Member {
  // During the season, the host can keep the valley, or hand it to any member who has room for it
  // and doesn't play in it. Nobody else can.
  claim succeeds
    == ((old state).valleys.row(valley) is some(was)
      and was.host == caller
      and not was.is_over
      and named is some(member)
      and (member.id == caller
        or ((old state).valleys.rows_with(it => it.host, member.id).size() < 100
          and (old state).mapmakers.row((valley, member.id)) is none)))

  // The member who was named is then the host, and no other valley has changed.
  claim if succeeds {
    named == result and state.valleys.row(valley)?.host == result.id
  }

  claim every id: Text {
    id == valley or state.valleys.row(id) == (old state).valleys.row(id)
  }

  found = access.hosted_valley(state, valley, caller)
  access.check_in_season(found)
  heir = named else fail error.new(404, "no member has that name", code: "no_such_member")
  if heir.id == caller { return heir }

  if state.valleys.count_by(it => it.host, heir.id) >= most_hosted_after_handover {
    fail error.conflict(
      "they already host {most_hosted_after_handover} valleys or more",
      code: "too_many_valleys",
    )
  }

  if state.mapmakers.has((valley, heir.id)) {
    fail error.conflict("a mapmaker mustn't see the ground, so can't host", code: "is_mapmaker")
  }

  state.valleys.put(valley, Valley { ..found, host: heir.id })
  state.former_hosts.put((valley, caller), FormerHost {})
  heir
}
