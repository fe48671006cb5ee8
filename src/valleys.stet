// The routes that open a valley and describe it.
import codec
import error
import json { Json }
import settings
import server/http { Created, Reply, Request, Response, SignedIn }
import server/verbs { Verbs }
import ./access { Hosting }
import ./accounts
import ./ground { Site, width }
import ./landmarks { hilltops }
import ./landscape
import ./luck { Luck }
import ./state { database, Day, most_hosted, State, Valley, ValleyName }

pub fn add_routes(edit router: http.Router<Text>) {
  router.write("POST /valleys", open)
  router.read("GET /valleys", list)
  router.read("GET /valleys/:valley", show)
}

pub data ValleyReply is Json {
  id: Text,
  name: Text,
  day: Int,
  last_day: Int,
  is_over: Bool,
  takes_newcomers: Bool,
  invitation: Text?,  // Only the host is shown this.
  width: Int,
  hilltops: List<Site>,
  mapmakers: List<Text>,
}

pub fn describe(state: State, id: Str, member: Str) -> ValleyReply {
  valley = access.valley(state, id, member)
  ValleyReply {
    id,
    name: valley.name,
    day: valley.day,
    last_day: valley.last_day,
    is_over: valley.is_over,
    takes_newcomers: valley.takes_newcomers,
    invitation: access.invitation_to_show(valley, member),
    width,
    hilltops: hilltops.map(hilltop => Site(hilltop, valley.hilltops[Int(hilltop)])),
    mapmakers: state.mapmakers.all()
      .under(id)
      .values()
      .map(it => it.name)
      .sorted_by(accounts.sort_key),
  }
}

// One mapmaker has most of a valley mapped in about a week.
data NewValley is Json { name: ValleyName, days: Day = 10, key: json.Tree? }

fn open(caller: SignedIn<Text>, request: Request, new: NewValley) -> Response {
  if not settings.Given<Hosting>.get().admits(new.key) {
    fail error.forbidden("opening a valley takes the hosting key", code: "hosting_key")
  }

  seed = Luck.seed()
  made = request.compute(() => landscape.generate(seed))
  invitation = codec.hex(Random.bytes(16))

  database.write(request, caller, (state, tx) => {
    if state.valleys.count_by(it => it.host, tx.user_id) >= most_hosted {
      fail error.conflict("you already host {most_hosted} valleys", code: "too_many_valleys")
    }

    id = tx.new_id()
    valley = Valley {
      name: new.name,
      host: tx.user_id,
      invitation,
      hilltops: [made.site(:beacon_hill), made.site(:crown_hill)],
      last_day: new.days,
    }

    state.add_valley(id, valley, made)
    Created(describe(state, id, tx.user_id)).respond()
  })
}

pub data ValleysReply is Json { valleys: List<ValleyReply> }

pub fn valleys_for(state: State, member: Str) -> ValleysReply {
  hosted = state.valleys.all_with_key(it => it.host, member).keys()
  joined = state.mapmakers.all_with_key(it => it.member, member).keys().map(key => key.0)
  ValleysReply { valleys: (hosted + joined).sorted().map(id => describe(state, id, member)) }
}

fn list(caller: SignedIn<Text>, request: Request) -> ValleysReply {
  database.read(request, state => valleys_for(state, caller.id))
}

fn show(caller: SignedIn<Text>, request: Request, valley: Str) -> ValleyReply {
  database.read(request, state => describe(state, valley, caller.id))
}
