// The routes that open a valley and run its season.
import codec
import json { Json }
import server/http { Created, Reply, Request, Response, SignedIn }
import server/verbs { Verbs }
import ./state { database, Day, Valley, ValleyName }

pub fn add_routes(edit router: http.Router<Text>) { router.write("POST /valleys", open) }

data ValleyReply is Json {
  id: Text,
  name: Text,
  day: Int,
  last_day: Int,
  is_over: Bool,
  invitation: Text?,  // Only the host is shown this.
}

fn describe(id: Str, valley: Valley, member: Str) -> ValleyReply {
  ValleyReply {
    id,
    name: valley.name,
    day: valley.day,
    last_day: valley.last_day,
    is_over: valley.is_over,
    invitation: if member == valley.host { valley.invitation } else { none },
  }
}

data NewValley is Json { name: ValleyName, days: Day = 30 }

fn open(caller: SignedIn<Text>, request: Request, new: NewValley) -> Response {
  invitation = codec.hex(Random.bytes(16))
  database.write(request, caller, (state, tx) => {
    id = tx.new_id()
    valley = Valley { name: new.name, host: tx.user_id, invitation, last_day: new.days }
    state.valleys.insert(id, valley)
    Created(describe(id, valley, tx.user_id)).respond()
  })
}
