// The routes that open a valley and run its season.
import codec
import error
import json { Json }
import settings
import sha256
import server/http { Created, Reply, Request, Response, SignedIn }
import server/members { Member }
import server/verbs { Verbs }
import ./access { Hosting }
import ./accounts
import ./awards
import ./ground { cell_size, cells_across, Point, width }
import ./landmarks { hilltops, Landmark }
import ./landscape
import ./luck { Luck }
import ./state {
  database, Day, FormerHost, Mapmaker, most_hosted, most_hosted_after_handover, State, Valley,
  ValleyName,
}

pub fn add_routes(edit router: http.Router<Text>) {
  router.write("POST /valleys", open)
  router.read("GET /valleys", list)
  router.read("GET /valleys/:valley", show)
  router.write("POST /valleys/:valley/mapmakers", join)
  router.write("POST /valleys/:valley/entry", set_entry)
  router.write("POST /valleys/:valley/host", hand_over)
  router.write("POST /valleys/:valley/nightfall", end_day)
  router.read("GET /valleys/:valley/ground", show_ground)
}

pub fn check_in_season(valley: Valley) {
  if valley.is_over {
    fail error.conflict("the season is over", code: "season_over")
  }
}

pub data Site is Json { landmark: Landmark, x: Int, y: Int }

fn Site.new(landmark: Landmark, point: Point) -> Site { Site { landmark, x: point.x, y: point.y } }

pub data ValleyReply is Json {
  id: Text,
  name: Text,
  day: Int,
  last_day: Int,
  is_over: Bool,
  takes_newcomers: Bool,
  invitation: Text?,  // Only the host is shown this.
  width: Int,
  hilltops: List<Site>,
  mapmakers: List<Text>,
}

pub fn describe(state: State, id: Str, member: Str) -> ValleyReply {
  valley = access.valley(state, id, member)
  ValleyReply {
    id,
    name: valley.name,
    day: valley.day,
    last_day: valley.last_day,
    is_over: valley.is_over,
    takes_newcomers: valley.takes_newcomers,
    invitation: if member == valley.host { valley.invitation } else { none },
    width,
    hilltops: hilltops.map(hilltop => Site(hilltop, valley.hilltops[Int(hilltop)])),
    mapmakers: state.mapmakers.all()
      .under(id)
      .values()
      .map(it => it.name)
      .sorted_by(accounts.sort_key),
  }
}

// One mapmaker has most of a valley mapped in about a week.
data NewValley is Json { name: ValleyName, days: Day = 10, key: json.Tree? }

fn open(caller: SignedIn<Text>, request: Request, new: NewValley) -> Response {
  if not settings.Given<Hosting>.get().admits(new.key) {
    fail error.forbidden("opening a valley takes the hosting key", code: "hosting_key")
  }

  seed = Luck.seed()
  made = request.compute(() => landscape.generate(seed))
  invitation = codec.hex(Random.bytes(16))

  database.write(request, caller, (state, tx) => {
    if state.valleys.count_by(it => it.host, tx.user_id) >= most_hosted {
      fail error.conflict("you already host {most_hosted} valleys", code: "too_many_valleys")
    }

    id = tx.new_id()
    valley = Valley {
      name: new.name,
      host: tx.user_id,
      invitation,
      hilltops: [made.site(:beacon_hill), made.site(:crown_hill)],
      last_day: new.days,
    }

    state.add_valley(id, valley, made)
    Created(describe(state, id, tx.user_id)).respond()
  })
}

pub data ValleysReply is Json { valleys: List<ValleyReply> }

pub fn valleys_for(state: State, member: Str) -> ValleysReply {
  hosted = state.valleys.all_with_key(it => it.host, member).keys()
  joined = state.mapmakers.all_with_key(it => it.member, member).keys().map(key => key.0)
  ValleysReply { valleys: (hosted + joined).sorted().map(id => describe(state, id, member)) }
}

fn list(caller: SignedIn<Text>, request: Request) -> ValleysReply {
  database.read(request, state => valleys_for(state, caller.id))
}

fn show(caller: SignedIn<Text>, request: Request, valley: Str) -> ValleyReply {
  database.read(request, state => describe(state, valley, caller.id))
}

data Joining is Json { invitation: Text }

fn join(caller: SignedIn<Text>, request: Request, valley: Str, joining: Joining) -> Response {
  database.write(request, caller, (state, tx) => {
    found = error.found(state.valleys.get(valley))
    if not sha256.constant_time_eq(found.invitation, joining.invitation) { fail error.not_found() }
    check_in_season(found)
    if found.host == tx.user_id {
      fail error.conflict("the host has seen the ground, so can't play", code: "is_host")
    }

    if state.former_hosts.has((valley, tx.user_id)) {
      fail error.conflict("a former host has seen the ground, so can't play", code: "was_host")
    }

    if state.mapmakers.has((valley, tx.user_id)) {
      fail error.conflict("you have already joined", code: "already_joined")
    }

    if not found.takes_newcomers {
      fail error.conflict("the host has closed the valley to newcomers", code: "entry_closed")
    }

    member = tx.members.get(tx.user_id) else panic("a member who's signed in has an account")
    state.mapmakers.insert((valley, tx.user_id), Mapmaker { name: member.name })
    Created(describe(state, valley, tx.user_id)).respond()
  })
}

data EntryRule is Json { takes_newcomers: Bool }

fn set_entry(caller: SignedIn<Text>, request: Request, valley: Str, rule: EntryRule) -> Response {
  database.write(request, caller, (state, tx) => {
    found = access.hosted_valley(state, valley, tx.user_id)
    check_in_season(found)
    state.valleys.put(valley, Valley { ..found, takes_newcomers: rule.takes_newcomers })
    http.json_of(200, describe(state, valley, tx.user_id))
  })
}

type MemberName = Text where not it.is_blank(), "can't be blank"

data Handover is Json { to: MemberName }
data HostReply is Json { host: Text }

fn hand_over(caller: SignedIn<Text>, request: Request, valley: Str, asked: Handover) -> Response {
  database.write(request, caller, (state, tx) => {
    named = accounts.named(tx.members, asked.to)
    host = change_host(edit state, valley, tx.user_id, named)
    http.json_of(200, HostReply { host: host.name })
  })
}

// Returns the new host. `named` is none if no member has the name that the caller gave.
fn change_host(edit state: State, valley: Str, caller: Str, named: Member?) -> Member {
  // During the season, the host can keep the valley, or hand it to any member who has room for it
  // and doesn't play in it. Nobody else can.
  claim succeeds
    == ((old state).valleys.row(valley) is some(was)
      and was.host == caller
      and not was.is_over
      and named is some(member)
      and (member.id == caller
        or ((old state).valleys.rows_with(it => it.host, member.id).size() < 100
          and (old state).mapmakers.row((valley, member.id)) is none)))

  // The member who was named is then the host, and no other valley has changed.
  claim if succeeds {
    named == result and state.valleys.row(valley)?.host == result.id
  }

  claim if succeeds and result.id != caller {
    state.valleys.rows_with(it => it.host, result.id).size() <= 100
  }

  claim every id: Text {
    id == valley or state.valleys.row(id) == (old state).valleys.row(id)
  }

  found = access.hosted_valley(state, valley, caller)
  check_in_season(found)
  heir = named else fail error.new(404, "no member has that name", code: "no_such_member")
  if heir.id == caller { return heir }

  if state.valleys.count_by(it => it.host, heir.id) >= most_hosted_after_handover {
    fail error.conflict(
      "they already host {most_hosted_after_handover} valleys or more",
      code: "too_many_valleys",
    )
  }

  if state.mapmakers.has((valley, heir.id)) {
    fail error.conflict("a mapmaker mustn't see the ground, so can't host", code: "is_mapmaker")
  }

  state.valleys.put(valley, Valley { ..found, host: heir.id })
  state.former_hosts.put((valley, caller), FormerHost {})
  heir
}

// The host names the day, so that a request that's sent twice doesn't end two.
data Nightfall is Json { day: Day }

fn end_day(caller: SignedIn<Text>, request: Request, valley: Str, night: Nightfall) -> Response {
  database.write(request, caller, (state, tx) => {
    var found = access.hosted_valley(state, valley, tx.user_id)
    check_in_season(found)
    if night.day != found.day {
      fail error.conflict("it's day {found.day}", code: "wrong_day")
    }

    if found.day < found.last_day {
      found.day += 1
    } else {
      found.is_over = true
      for (_, destination) in state.commissions.keys_in(:under(valley)) {
        _ = awards.award(edit state, valley, destination)
      }
    }

    state.valleys.put(valley, found)
    http.json_of(200, describe(state, valley, tx.user_id))
  })
}

// `heights` has the rows from south to north, and each runs from west to east.
pub data GroundReply is Json { cell_size: Int, landmarks: List<Site>, heights: List<List<u16>> }

pub fn ground_for(state: State, valley: Str, member: Str) -> GroundReply {
  real = access.ground_to_show(state, valley, member)
  GroundReply {
    cell_size,
    landmarks: Landmark.all.map(landmark => Site(landmark, real.site(landmark))),
    heights: real.terrain.heights.chunks(cells_across).map(row => copy row),
  }
}

fn show_ground(caller: SignedIn<Text>, request: Request, valley: Str) -> GroundReply {
  // It's the caller who has to be allowed to see it.
  claim before access.ground_to_show(_, _, member) { member == caller.id }

  database.read(request, state => ground_for(state, valley, caller.id))
}
