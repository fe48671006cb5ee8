// The routes for the host's commissions, and for the trails that compete for them.
import error
import json { Json }
import server/http { Created, Reply, Request, Response, SignedIn }
import server/verbs { Verbs }
import ./access { Seat }
import ./accounts
import ./awards
import ./course { Waypoints }
import ./hikers { Report }
import ./judging { Contest, Score }
import ./landmarks { Landmark }
import ./maps
import ./luck { Luck }
import ./state { Commission, database, entries, Prize, State, Trail, trails_to }
import ./travel { Leg }

pub fn add_routes(edit router: http.Router<Text>) {
  router.write("POST /valleys/:valley/commissions", open)
  router.read("GET /valleys/:valley/commissions", list)
  router.write("POST /valleys/:valley/commissions/:destination/trails", publish)
  router.read("GET /valleys/:valley/commissions/:destination/trails", list_trails)
  router.write("POST /valleys/:valley/commissions/:destination/award", award)
  router.read("GET /valleys/:valley/standings", show_standings)
}

pub data CommissionReply is Json { destination: Landmark, prize: Int, is_open: Bool, winner: Text? }

fn describe(state: State, valley: Str, commission: Commission) -> CommissionReply {
  CommissionReply {
    destination: commission.destination,
    prize: commission.prize,
    is_open: state.is_open(valley, commission),
    winner: commission.winner.map(member => state.mapmaker(valley, member).name),
  }
}

fn find(state: State, valley: Str, destination: Str) -> Commission {
  state.commission(valley, destination) else fail error.not_found("there's no such commission")
}

data NewCommission is Json { destination: Text, prize: Prize = 20 }

fn open(caller: SignedIn<Text>, request: Request, valley: Str, new: NewCommission) -> Response {
  destination = landmarks.named(new.destination)
  party = Luck.seed()

  database.write(request, caller, (state, tx) => {
    access.check_in_season(access.hosted_valley(state, valley, tx.user_id))
    if destination.is_hilltop() or state.commissions.has((valley, destination.name)) {
      fail error.conflict("a commission needs a new destination", code: "not_new")
    }

    commission = Commission { destination, prize: new.prize, party }
    state.commissions.insert((valley, destination.name), commission)
    Created(describe(state, valley, commission)).respond()
  })
}

pub data CommissionsReply is Json { commissions: List<CommissionReply> }

pub fn commissions_for(state: State, valley: Str, member: Str) -> CommissionsReply {
  _ = access.valley(state, valley, member)
  all = state.commissions.all().under(valley).values()
  CommissionsReply { commissions: all.map(it => describe(state, valley, it)) }
}

fn list(caller: SignedIn<Text>, request: Request, valley: Str) -> CommissionsReply {
  database.read(request, state => commissions_for(state, valley, caller.id))
}

pub data TrailReply is Json {
  number: Int,
  mapmaker: Text,
  day: Int,
  from: Landmark,
  legs: List<Leg>?,
  hikers: Report,
}

fn describe_trail(state: State, valley: Str, number: Int, trail: Trail, reader: Str) -> TrailReply {
  TrailReply {
    number,
    mapmaker: state.mapmaker(valley, trail.maker).name,
    day: trail.day,
    from: trail.from,
    legs: access.legs_to_show(state, valley, trail, reader),
    hikers: trail.report,
  }
}

data NewTrail is Json { from: Text, via: Waypoints = [] }

fn publish(
  caller: SignedIn<Text>,
  request: Request,
  valley: Str,
  destination: Str,
  new: NewTrail,
) -> Response {
  from = course.start_named(new.from)
  drawn = maps.read(caller, request, valley)

  database.write(request, caller, (state, tx) => {
    seat = access.seat(state, valley, tx.user_id)
    commission = find(state, valley, destination)
    check_open(state, valley, commission)
    if state.trails.find(it => it.maker_day, (valley, tx.user_id, seat.valley.day)) is not none {
      fail error.conflict("you have published today's trail", code: "already_published")
    }

    legs = course.lay_out(drawn, from, new.via, commission.destination).legs()
    (number, trail) = enter_trail(edit state, seat, destination, from, legs)
    Created(describe_trail(state, valley, number, trail, tx.user_id)).respond()
  })
}

// Sends hikers along a trail, saves it with their report, and returns it with its number.
fn enter_trail(
  edit state: State,
  seat: Seat,
  destination: Str,
  from: Landmark,
  legs: List<Leg>,
) -> (Int, Trail) {
  // Its result is what its commission's own party did on the valley's real ground. So equal trails
  // do equally well.
  claim if succeeds {
    (number, trail) = result
    state.trails.row((seat.valley_id, number)) == trail
      and state.saved_ground(seat.valley_id) is some(real)
      and state.commissions.row((seat.valley_id, trail.destination.name)) is some(commission)
      and trail.report
        == hikers.send(real, trail.from, trail.legs, trail.destination, commission.party)
  }

  // It's the trail that was entered, in its maker's name, for that commission.
  claim if succeeds {
    (_, trail) = result
    trail.maker == seat.member
      and trail.from == from
      and trail.legs == legs
      and trail.destination.name == destination
  }

  valley = seat.valley_id
  commission = find(state, valley, destination)
  trail = Trail {
    maker: seat.member,
    day: seat.valley.day,
    from,
    destination: commission.destination,
    legs,
    report: hikers.send(state.ground(valley), from, legs, commission.destination, commission.party),
  }

  number = state.trails.count_under(valley) + 1
  state.trails.insert((valley, number), trail)
  (number, trail)
}

fn check_open(state: State, valley: Str, commission: Commission) {
  if not state.is_open(valley, commission) {
    fail error.conflict("the commission is closed", code: "commission_closed")
  }
}

pub data TrailsReply is Json { trails: List<TrailReply> }

pub fn trails_for(state: State, valley: Str, member: Str, destination: Str) -> TrailsReply {
  // Nobody is shown a rival's legs while they could still copy them.
  claim if succeeds {
    every shown in result.trails {
      shown.legs is none
        or (state.trails.row((valley, shown.number)) is some(trail)
          and shown.legs == trail.legs
          and (trail.maker == member
            or state.commissions.row((valley, trail.destination.name))?.winner is not none
            or state.valleys.row(valley)?.is_over == true))
    }
  }

  _ = access.valley(state, valley, member)
  trails = trails_to(state.trails, valley, find(state, valley, destination).destination)
  TrailsReply {
    trails: trails.map(((number, trail)) => describe_trail(state, valley, number, trail, member)),
  }
}

fn list_trails(
  caller: SignedIn<Text>,
  request: Request,
  valley: Str,
  destination: Str,
) -> TrailsReply {
  database.read(request, state => trails_for(state, valley, caller.id, destination))
}

fn award(caller: SignedIn<Text>, request: Request, valley: Str, destination: Str) -> Response {
  database.write(request, caller, (state, tx) => {
    _ = access.hosted_valley(state, valley, tx.user_id)
    check_open(state, valley, find(state, valley, destination))
    awarded = awards.award(edit state, valley, destination)
    if awarded.winner is none {
      fail error.conflict("no hiker has arrived yet", code: "no_arrivals")
    }

    http.json_of(200, describe(state, valley, awarded))
  })
}

pub data Standing is Json { mapmaker: Text, score: Score }
pub data StandingsReply is Json { standings: List<Standing> }

// Scores aren't stored, so they can't disagree with the trails and commissions.
pub fn standings_for(state: State, valley: Str, member: Str) -> StandingsReply {
  _ = access.valley(state, valley, member)
  contests = state.commissions.all().under(valley).values().map(it => {
    Contest {
      prize: it.prize,
      winner: it.winner,
      entries: entries(state.trails, valley, it.destination),
    }
  })

  standings = state.mapmakers.all().under(valley).to_list().map((((_, player), mapmaker)) => {
    Standing { mapmaker: mapmaker.name, score: judging.score(contests, player) }
  })

  ranked = standings.sorted_by(it => (-it.score.total, accounts.sort_key(it.mapmaker)))
  StandingsReply { standings: ranked }
}

fn show_standings(caller: SignedIn<Text>, request: Request, valley: Str) -> StandingsReply {
  database.read(request, state => standings_for(state, valley, caller.id))
}
