// These tests run the real server on a simulated network, disk and clock.
import json { Json }
import tasks
import vectors { vec2 }
import server/access_test { Customer }
import server/request_search
import server/scenarios {
  Reply, TestClient, anonymous, as_user, count_files_containing, fill_in_path, kill, served_routes,
  start, stored_rows,
}
import ./ground { Point }
import ./luck { Luck, RealLuck }
import ./landmarks { Landmark }
import ./matrix { Vector }
import ./miss { misses }
import ./scenes/helpers {
  Cast, enter, FixedLuck, Game, hand_over, is_refusal, legs_on, log_in, open_valley, sign_up,
  square, with_server,
}
import ./travel { Leg }

with Luck = FixedLuck {}

// The first valley gets that ground too, but no seed comes twice.
shared type FreshLuck { latest: u64 = 1 }

FreshLuck is Luck {
  fn seed(edit self) -> u64 {
    @latest += 1
    @latest
  }
}

test "a mapmaker has one walk a day, and only they get its notes" with scenarios {
  with_server(() => {
    game = Game(days: 2)
    walked = game.walk(game.ann)
    expect walked.status() == 201 and walked.text_at("notes.0.at") == "beacon_hill"
    expect game.get(game.ann, "/notes").body == walked.body and game.note_count(game.bo) == 0
    expect is_refusal(game.walk(game.ann), 409, "already_walked")
    expect is_refusal(game.walk(game.host), 403, "mapmakers_only")
    expect is_refusal(game.walk(game.bo, "needle"), 409, "not_on_map")
    expect is_refusal(game.walk(game.bo, "atlantis"), 400, "unknown_landmark")

    game.end_day()
    expect game.walk(game.ann).int_at("notes.4.number") == 10
    expect game.get(game.ann, "/notes?after=2&limit=4").int_at("next") == 6
    expect not game.get(game.ann, "/notes?after=6&limit=4").body.contains("next")

    game.end_day()
    expect is_refusal(game.walk(game.bo), 409, "season_over")
  })
}

test "whatever fails, a walk that's sent again gets the same bearings, once"
    with scenarios, Luck = RealLuck {} {
  with_server(() => {
    game = Game()
    ann = game.ann.with_header("idempotency-key", "k")
    first = simulate(() => game.walk(ann))
    again = game.walk(ann)
    expect again.status() == 201 and game.get(game.ann, "/notes").body == again.body
    if first.end is :status(201) { expect first.body == again.body }
  })
}

test "a walk has at most four legs and 2 km, on real bearings" with scenarios {
  with_server(() => {
    game = Game()
    step = `{"bearing":0,"metres":1}`
    for legs in [
      `{"bearing":360,"metres":1}`,
      `{"bearing":-1,"metres":1}`,
      `{"bearing":0,"metres":0}`,
      `{"bearing":0,"metres":2000},{"bearing":0,"metres":1}`,
      List.filled(5, step).join(","),
    ] {
      body = `{"from":"crown_hill","legs":[LEGS]}`.replace("LEGS", legs)
      expect game.post(game.ann, "/walks", body).status() == 400
    }

    expect game.note_count(game.ann) == 0
  })
}

test "of walks that are ordered at once, each mapmaker gets one" with scenarios {
  with_server(() => {
    game = Game()
    players = [game.ann, game.bo, game.ann, game.bo]
    statuses = simulate(only: [], () => tasks.map_index(4, i => game.walk(players[i]).status()))
    expect statuses.sorted() == [201, 201, 409, 409]
    expect game.note_count(game.ann) == 5 and game.note_count(game.bo) == 5
  })
}

test "walks fill in the walker's own map, and the next may start from anywhere on it"
    with scenarios {
  with_server(() => {
    game = Game()
    game.survey([game.ann])
    expect game.map(game.bo).landmarks.size == 2 and game.map(game.bo).stops == []

    found = game.map(game.ann).landmarks[2].landmark.name
    expect game.get(game.ann, "/map.txt").body.contains(found)
    expect game.walk(game.ann, found).text_at("notes.0.at") == found
    expect is_refusal(game.walk(game.bo, found), 409, "not_on_map")
  })
}

test "a landmark that's sighted but not fixed can't start a walk or end a trail" with scenarios {
  with_server(() => {
    game = Game()
    _ = game.walk(game.ann, legs: [])
    game.end_day()
    sighted = game.map(game.ann).unplaced[0].landmark.name
    _ = game.commission(sighted)
    expect is_refusal(game.walk(game.ann, sighted), 409, "not_on_map")
    expect is_refusal(game.publish(game.ann, sighted), 409, "not_on_map")
  })
}

// A day on which only Ann walks.
fn Game.play_day(self, from: Str, legs: List<Leg>, luck: u64) {
  expect @walk(@ann, from, legs, luck).status() == 201
  @end_day()
}

// The fitted landmarks on a mapmaker's map whose ellipses reach no further than this.
fn Game.known_to(self, client: TestClient, metres: Int) -> List<Landmark> {
  @map(client).landmarks[2..].filter(it => it.error.major <= metres).map(it => it.landmark)
}

fn Game.expect_plans_to(self, client: TestClient, goals: [Landmark]) {
  for goal in goals {
    expect @get(client, "/plan?from=beacon_hill&to={goal.name}").status() == 200
  }
}

test "a third walk and a fourth keep the landmarks that two fixed well" with scenarios {
  with_server(() => {
    game = Game(ground: 202_528)
    game.play_day("beacon_hill", legs_on([77.8; 4]), luck: 411)
    game.play_day("beacon_hill", legs_on([175.6; 4]), luck: 412)
    known = game.known_to(game.ann, 100)
    expect known == [:yew_tree, :viaduct, :eagle_rock, :gibbet, :juniper_cairn, :mine_chimney]

    game.play_day("needle", legs_on([195.5; 4]), luck: 413)
    game.expect_plans_to(game.ann, known)
    game.play_day("beacon_hill", square, luck: 415)
    game.expect_plans_to(game.ann, known)
  })
}

test "a second walk keeps the landmarks that the first fixed well" with scenarios {
  with_server(() => {
    game = Game(ground: 100_559)
    game.play_day("beacon_hill", legs_on([351.6, 328.4, 14.7, 219.1]), luck: 261)
    known = game.known_to(game.ann, 100)
    expect known == [:gibbet, :iron_cross, :mine_chimney, :three_sisters, :watchtower]

    game.play_day("beacon_hill", legs_on([299.3, 155.4, 212.7, 77.2]), luck: 262)
    game.expect_plans_to(game.ann, known)
  })
}

test "a walk from one fitted landmark towards others keeps those that were fixed well"
    with scenarios {
  with_server(() => {
    game = Game(ground: 1_003_946)
    out = [Leg { bearing: 8.7, metres: 400 }, Leg { bearing: 126.4, metres: 1_600 }]
    game.play_day("crown_hill", out, luck: 461)

    known = game.known_to(game.ann, 100)
    expect known == [:shepherds_hut, :watchtower]

    onward = [Leg { bearing: 202.7, metres: 1_369 }, Leg { bearing: 350.1, metres: 631 }]
    game.play_day("yew_tree", onward, luck: 462)

    game.expect_plans_to(game.ann, known)
  })
}

test "a traded note keeps the landmarks that were fixed well, whenever it comes" with scenarios {
  with_server(() => {
    (game, cy) = (Game(ground: 1_520), sign_up("cy"))
    game.play_day("beacon_hill", legs_on([100.0, 330.0, 220.0, 210.0]), luck: 2)
    game.play_day("beacon_hill", legs_on([350.0, 330.0, 150.0, 140.0]), luck: 4)
    game.play_day("crown_hill", legs_on([30.0, 220.0, 0.0, 310.0]), luck: 5)
    _ = game.accept(game.bo, game.offer(game.ann, "bo", [1, 13], []))
    known = game.known_to(game.bo, 100)
    expect known == [:old_mill, :urn_column]

    expect game.accept(game.bo, game.offer(game.ann, "bo", [9], [])).status() == 200
    game.expect_plans_to(game.bo, known)

    _ = [game.join(cy), game.accept(cy, game.offer(game.ann, "cy", [1, 9, 13], []))]
    expect game.get(cy, "/map").body == game.get(game.bo, "/map").body
  })
}

// Where each landmark really is.
fn sites_in(game: Game) -> List<Vector> {
  json.decode<List<Point>>(game.get(game.host, "/ground").json_at("landmarks"))
    .map(it => it.vector())
}

// Where each of a mapmaker's notes was really written.
fn written_at(places: [(Int, Int)]) -> List<Vector> { places.map(((x, y)) => vec2(F64(x), F64(y))) }

test "two walks that leave mine_chimney in doubt don't make a map sure of it" with scenarios {
  with_server(() => {
    game = Game(ground: 103_185)
    game.play_day("crown_hill", legs_on([108.4, 219.0, 144.1, 114.7]), luck: 201)
    game.play_day("crown_hill", legs_on([308.6, 83.9, 257.3, 128.7]), luck: 202)
    places = written_at([
      (2_112, 2_712),
      (2_579, 2_545),
      (2_245, 2_149),
      (2_274, 2_108),
      (2_274, 2_108),
      (2_112, 2_712),
      (1_722, 3_029),
      (2_208, 3_074),
      (1_725, 2_972),
      (2_112, 2_712),
    ])

    found = misses(game.map(game.ann), sites_in(game), places)
    expect found.size >= 10 and found.filter(miss => miss > 2.0) == []
  })
}

test "a walk that leaves watchtower in doubt doesn't make a map sure of it" with scenarios {
  with_server(() => {
    game = Game(ground: 508)
    game.play_day("beacon_hill", legs_on([157.6, 290.9, 30.8, 130.7]), luck: 301)
    places =
      written_at([(1_387, 1_612), (1_555, 1_159), (1_114, 1_322), (1_358, 1_740), (1_737, 1_425)])
    found = misses(game.map(game.ann), sites_in(game), places)
    expect found.size >= 4 and found.filter(miss => miss > 2.0) == []
  })
}

test "a note says who walked which legs and when, and so does a rival's list of it" with scenarios {
  with_server(() => {
    game = Game()
    game.end_day()
    cy = sign_up("cy")
    expect game.join(cy).int_at("day") == 2

    legs = `[{"bearing":0,"metres":80},{"bearing":90,"metres":30}]`
    walked = game.post(cy, "/walks", `{"from":"crown_hill","legs":LEGS}`.replace("LEGS", legs))
    expect [0, 1, 2].map(i => walked.int_at("notes.{i}.paced")) == [0, 80, 30]

    // Yesterday's unused walk isn't carried over.
    expect game.walk(game.bo).status() == 201 and game.walk(game.bo).status() == 409

    _ = game.accept(game.bo, game.offer(cy, "bo", [2], []))
    listed = game.get(game.bo, "/mapmakers/cy/notes")
    expect [0, 1, 2].map(i => listed.json_at("notes.{i}.is_held")) == ["false", "true", "false"]
    for reply in [walked, listed] {
      expect reply.text_at("notes.0.author") == "cy" and reply.int_at("notes.0.day") == 2
      expect reply.text_at("notes.0.at") == "crown_hill"
    }
  })
}

test "bearings that come back through trading don't change a map" with scenarios {
  with_server(() => {
    (game, cy) = (Game(), sign_up("cy"))
    _ = game.join(cy)
    game.survey([game.ann])
    (own, numbers) = (game.map(game.ann), game.numbers(game.ann))

    // They go round a ring, in another order and with repeats.
    _ = game.accept(game.bo, game.offer(game.ann, "bo", numbers[5..] + numbers, []))
    _ = game.accept(game.bo, game.offer(cy, "bo", [], numbers.reversed()))
    receipt = game.accept(game.ann, game.offer(cy, "ann", numbers, []))
    expect receipt.json_at("new_notes") == "[]" and receipt.int_at("already_held.size") == 10
    for player in [game.ann, game.bo, cy] { expect game.map(player) == own }

    // A rival's own bearings are new, so they do count.
    fresh = game.walk(game.bo).int_at("notes.0.number")
    _ = game.accept(game.ann, game.offer(game.bo, "ann", [fresh], []))
    expect game.map(game.ann).landmarks[0].bearings > own.landmarks[0].bearings
  })
}

test "rivals see no bearings until both have agreed, and then each gets their side" with scenarios {
  with_server(() => {
    (game, cy) = (Game(), sign_up("cy"))
    _ = game.join(cy)
    (anns, _) = (game.walk(game.ann), game.walk(game.bo, "crown_hill"))
    listed = game.get(game.bo, "/mapmakers/ann/notes")
    expect listed.int_at("notes.size") == 5 and not listed.body.contains("bearing")
    expect listed.json_at("notes.0.sighted.0") == anns.json_at("notes.0.sightings.0.landmark")

    offer = game.offer(game.ann, "bo", [1], [6, 7])
    expect game.get(game.bo, "/offers").json_at("offers.0") == offer.body
    expect game.get(cy, "/offers").int_at("offers.size") == 0
    expect game.accept(cy, offer).status() == 404
    expect is_refusal(game.accept(game.ann, offer), 403, "own_offer")
    expect game.note_count(game.ann) == 5 and game.note_count(game.bo) == 5

    expect game.accept(game.bo, offer).json_at("new_notes") == "[1]"
    expect game.numbers(game.ann) == [1, 2, 3, 4, 5, 6, 7]
    expect game.get(game.bo, "/notes").json_at("notes.0") == anns.json_at("notes.0")
    expect game.accept(game.bo, offer).status() == 404
  })
}

test "each stop is scouted, and a rival sees the reports only with the note" with scenarios {
  with_server(() => {
    // Every stop of this walk has water or a cliff within 800 m.
    game = Game()
    walked = game.walk(game.ann, "crown_hill")
    for i in 0..5 { expect walked.int_at("notes.{i}.scouts.size") > 0 }

    listed = game.get(game.bo, "/mapmakers/ann/notes")
    expect listed.int_at("notes.size") == 5
    for word in ["scouts", "paced", "water", "cliff"] { expect not listed.contains(word) }

    _ = game.accept(game.bo, game.offer(game.ann, "bo", [1], []))
    expect game.get(game.bo, "/notes").json_at("notes.0.scouts") == walked.json_at("notes.0.scouts")
  })
}

test "a traded note brings its hazards, and doesn't add to them when it comes back" with scenarios {
  with_server(() => {
    game = Game()
    reports = game.walk(game.ann).int_at("notes.0.scouts.size")
    own = game.map(game.ann)
    expect reports > 0 and game.map(game.bo).hazards == []

    _ = game.accept(game.bo, game.offer(game.ann, "bo", [1], []))
    expect game.map(game.bo).hazards.sum(it => it.reports) == reports

    expect game.accept(game.ann, game.offer(game.bo, "ann", [1], [])).status() == 200
    expect game.map(game.ann) == own
  })
}

test "an offer is of held notes, to one rival at a time, and can be declined" with scenarios {
  with_server(() => {
    game = Game(days: 1)
    _ = game.walk(game.ann)
    expect is_refusal(game.offer(game.ann, "bo", [6], []), 409, "not_held")
    expect is_refusal(game.offer(game.ann, "bo", [1], [2]), 409, "not_held")
    expect is_refusal(game.offer(game.ann, "bo", [], []), 400, "empty_offer")
    expect is_refusal(game.offer(game.ann, "ann", [1], []), 400, "own_offer")
    expect game.offer(game.ann, "hal", [1], []).status() == 404

    declined = game.offer(game.ann, "bo", [1], [])
    expect is_refusal(game.offer(game.ann, "bo", [2], []), 409, "offer_open")
    expect game.drop_offer(game.bo, declined).status() == 204

    late = game.offer(game.ann, "bo", [2], [])
    game.end_day()
    expect is_refusal(game.accept(game.bo, late), 409, "season_over")
    expect game.note_count(game.bo) == 0

    // It can still be withdrawn, but no new one can be made.
    expect game.drop_offer(game.ann, late).status() == 204
    expect is_refusal(game.offer(game.ann, "bo", [2], []), 409, "season_over")
    expect game.get(game.bo, "/offers").int_at("offers.size") == 0
  })
}

test "whatever fails, and though it's withdrawn at that moment, a trade is all or nothing"
    with scenarios {
  with_server(() => {
    game = Game()
    _ = [game.walk(game.ann), game.walk(game.bo)]
    offer = game.offer(game.ann, "bo", [1], [6])
    replies = simulate(() => tasks.map_index(2, i => {
      if i == 0 { game.accept(game.bo, offer) } else { game.drop_offer(game.ann, offer) }
    }))

    counts = [game.note_count(game.ann), game.note_count(game.bo)]
    expect counts == [5, 5] or counts == [6, 6]
    if replies[0].end is :status(200) { expect counts == [6, 6] }
    if replies[1].end is :status(204) { expect counts == [5, 5] }
  })
}

test "when trades, a walk and the season's end come at once, a notebook gets just what succeeded"
    with scenarios {
  with_server(() => {
    (game, cy) = (Game(days: 1), sign_up("cy"))
    _ = [game.join(cy), game.walk(game.bo), game.walk(cy)]
    offers = [game.offer(game.bo, "ann", [1, 2], []), game.offer(cy, "ann", [6], [])]
    statuses = simulate(only: [], () => tasks.map_index(4, i => {
      match i {
        0 | 1 => game.accept(game.ann, offers[i]).status()
        2 => game.walk(game.ann).status()
        else => game.post(game.host, "/nightfall", `{"day":1}`).status()
      }
    }))

    var expected = List<Int>()
    gains: List<(Int, List<Int>)> = [(200, [1, 2]), (200, [6]), (201, [11, 12, 13, 14, 15])]
    for i, (success, numbers) in gains {
      if statuses[i] == success { expected += numbers } else { expect statuses[i] == 409 }
    }

    expect statuses[3] == 200 and game.numbers(game.ann) == expected
  })
}

test "only the host opens a commission, and only for a new destination" with scenarios {
  with_server(() => {
    game = Game()
    expect is_refusal(
      game.post(game.ann, "/commissions", `{"destination":"needle"}`),
      403,
      "host_only",
    )
    opened = game.commission("needle")
    expect opened.body == `{"destination":"needle","prize":50,"is_open":true}`
    expect game.get(game.bo, "/commissions").json_at("commissions.0") == opened.body
    for known in ["needle", "crown_hill"] {
      expect is_refusal(game.commission(known), 409, "not_new")
    }

    for prize in [0, 1_001] {
      body = json.object().put("destination", "gibbet").put("prize", prize).finish()
      expect game.post(game.host, "/commissions", body).status() == 400
    }

    expect game.post(game.host, "/commissions", `{"destination":"gibbet"}`).int_at("prize") == 20
  })
}

test "a mapmaker has one trail a day, to where their map puts the destination" with scenarios {
  with_server(() => {
    game = Game()
    game.survey([game.ann])
    goal = game.best_known(game.ann)[0]
    expect game.publish(game.ann, goal).status() == 404
    _ = game.commission(goal)
    expect is_refusal(game.publish(game.bo, goal), 409, "not_on_map")
    expect is_refusal(game.publish(game.ann, goal, from: goal), 400, "not_a_hilltop")

    via = `{"from":"crown_hill","via":[{"x":2000,"y":2000}]}`
    published = game.post(game.ann, "/commissions/{goal}/trails", via)
    expect published.status() == 201 and published.int_at("legs.size") == 2
    end = game.map(game.ann).landmarks.first_where(it => it.landmark.name == goal)
      else panic("it's placed")
    (east, north) = (F64(end.x - 2_000), F64(end.y - 2_000))
    expect F64(published.int_at("legs.1.metres")) == (east * east + north * north).sqrt().round()
    expect is_refusal(game.publish(game.ann, goal), 409, "already_published")

    // A rival sees how it went, but can't copy it.
    seen = game.get(game.bo, "/commissions/{goal}/trails")
    expect seen.json_at("trails.0.hikers") == published.json_at("hikers")
    expect not seen.body.contains("bearing")

    game.end_day()
    again = game.post(game.ann, "/commissions/{goal}/trails", via)
    expect again.json_at("hikers") == published.json_at("hikers")
  })
}

test "a trail runs from its hilltop through up to 12 points in order, and is the day's only one"
    with scenarios {
  with_server(() => {
    game = Game()
    game.survey([game.ann])
    goals = game.best_known(game.ann)
    _ = [game.commission(goals[0]), game.commission(goals[1])]

    // The nth point is n × 10 m north of the one before.
    hill = game.map(game.ann).landmarks[1]
    points = List.filled_by(13, i => "\{\"x\":{hill.x},\"y\":{hill.y + (i + 1) * (i + 2) * 5}}")
    (path, body) = ("/commissions/{goals[0]}/trails", `{"from":"crown_hill","via":[VIA]}`)
    expect game.post(game.ann, path, body.replace("VIA", points.join(","))).status() == 400
    published = game.post(game.ann, path, body.replace("VIA", points[..12].join(",")))
    for i in 0..12 {
      expect published.int_at("legs.{i}.metres") == (i + 1) * 10
      expect published.json_at("legs.{i}.bearing") == "0.0"
    }

    expect is_refusal(game.publish(game.ann, goals[1]), 409, "already_published")
  })
}

test "a check uses nothing up, and has the legs that publishing then lays out despite its warnings"
    with scenarios {
  with_server(() => {
    game = Game(days: 3)
    game.survey([game.ann])
    (goal, hazard) = (game.best_known(game.ann)[0], game.map(game.ann).hazards[0])
    path = "/check?from=crown_hill&to={goal}&via={hazard.x},{hazard.y},0,3999"
    checked = game.get(game.ann, path)
    for leg in [1, 2] {
      warning = json.object().put("leg", leg).put("x", hazard.x).put("y", hazard.y)
      expect checked.json_at("warnings").contains(warning.put("by", hazard.by.name).finish())
    }

    _ = game.commission(goal)
    trail = `{"from":"crown_hill","via":VIA}`.replace("VIA", checked.json_at("via"))
    published = game.post(game.ann, "/commissions/{goal}/trails", trail)
    expect published.status() == 201 and published.json_at("legs") == checked.json_at("legs")
    expect checked.int_at("metres") == [0, 1, 2].sum(i => published.int_at("legs.{i}.metres"))

    game.end_season()
    expect game.get(game.ann, path).body == checked.body
  })
}

fn Game.plans(self, client: TestClient) -> List<Reply> {
  @best_known(client).map(goal => @get(client, "/plan?from=crown_hill&to={goal}"))
}

test "a plan replies as a check of it does, uses nothing up, and can be published" with scenarios {
  with_server(() => {
    game = Game(days: 3)
    game.survey([game.ann])
    plans = game.plans(game.ann)
    detour = plans.find_where(it => it.int_at("via.size") > 0) else panic("a lake is in the way")
    (goal, planned) = (game.best_known(game.ann)[detour], plans[detour])
    ends = "?from=crown_hill&to={goal}"
    via = json.decode<List<Point>>(planned.json_at("via")).map(it => "{it.x},{it.y}").join(",")
    expect game.get(game.ann, "/check{ends}&via={via}").body == planned.body
    expect game.get(game.ann, "/check{ends}").int_at("warnings.size")
      > planned.int_at("warnings.size")
    for _ in 0..3 {
      expect game.get(game.ann, "/plan{ends}").body == planned.body
    }

    _ = game.commission(goal)
    trail = `{"from":"crown_hill","via":VIA}`.replace("VIA", planned.json_at("via"))
    published = game.post(game.ann, "/commissions/{goal}/trails", trail)
    expect published.status() == 201 and published.json_at("legs") == planned.json_at("legs")

    // She may see the ground now, but her plan still doesn't.
    game.end_season()
    expect game.get(game.ann, "/plan{ends}").body == planned.body
  })
}

test "notes that come back through trading change no plan" with scenarios {
  with_server(() => {
    game = Game()
    game.survey([game.ann])
    (own, numbers) = (game.plans(game.ann).map(it => it.body), game.numbers(game.ann))
    expect game.accept(game.bo, game.offer(game.ann, "bo", numbers, [])).status() == 200
    expect game.accept(game.ann, game.offer(game.bo, "ann", numbers, [])).status() == 200
    for player in [game.ann, game.bo] { expect game.plans(player).map(it => it.body) == own }
  })
}

test "a check or a plan is for a mapmaker, from a hilltop to a landmark on their map"
    with scenarios {
  with_server(() => {
    (game, route) = (Game(), each("/check", "/plan"))
    fair = "{route}?from=beacon_hill&to=crown_hill"
    expect game.get(game.ann, fair).int_at("legs.size") == 1
    expect is_refusal(game.get(game.host, fair), 403, "mapmakers_only")
    expect game.get(sign_up("cy"), fair).status() == 404
    for (query, status, code) in [
      ("from=needle&to=crown_hill", 400, "not_a_hilltop"),
      ("from=x&to=crown_hill", 400, "unknown_landmark"),
      ("from=beacon_hill&to=x", 400, "unknown_landmark"),
      ("from=beacon_hill&to=needle", 409, "not_on_map"),
    ] {
      expect is_refusal(game.get(game.ann, "{route}?{query}"), status, code)
    }

    expect game.get(game.ann, "{route}?from=beacon_hill").status() == 400
    expect game.get(game.ann, "{route}?from=beacon_hill&to=beacon_hill").body
      == `{"via":[],"legs":[],"metres":0,"warnings":[]}`
  })
}

test "a check takes up to 12 whole points inside the valley" with scenarios {
  with_server(() => {
    (game, path) = (Game(), "/check?from=beacon_hill&to=crown_hill&via=")
    twelve = List.filled_by(12, i => "{i},3999").join(",")
    expect game.get(game.ann, path + twelve).int_at("legs.size") == 13
    expect game.get(game.ann, path).json_at("via") == "[]"
    for via in [
      "5",
      "4000,0",
      "0,4000",
      "-1,0",
      "1.5,2",
      "a,b",
      "1,2,",
      ",",
      "1,,2,3",
      "1,%202",
      "99999999999999999999,0",
      "{twelve},5,5",
    ] {
      expect game.get(game.ann, path + via).status() == 400
    }
  })
}

test "a plan refuses waypoints, whoever asks, and points to a check" with scenarios {
  with_server(() => {
    (game, ends) = (Game(), "?from=beacon_hill&to=crown_hill")
    for client in [game.ann, game.host, sign_up("jo")] {
      for via in ["1000,1000", "x", "%20"] {
        refused = game.get(client, "/plan{ends}&via={via}")
        expect refused.status() == 400 and refused.text_at("message").contains("/check")
        expect refused.text_at("error") == game.get(client, "/check{ends}&via=x").text_at("error")
      }
    }

    // As in a check, that comes after a bad end, and before one that's off the map.
    expect is_refusal(
      game.get(game.ann, "/plan?from=needle&to=gibbet&via=1,1"),
      400,
      "not_a_hilltop",
    )
    expect game.get(game.ann, "/plan?from=beacon_hill&to=needle&via=1,1").status() == 400

    planned = game.get(game.ann, "/plan{ends}&via=")
    expect planned.status() == 200 and planned.body == game.get(game.ann, "/plan{ends}").body
    expect game.get(game.ann, "/check{ends}&via=1000,1000").status() == 200
  })
}

test "a commission goes to the earlier of two equal trails, and is then closed and public"
    with scenarios {
  with_server(() => {
    game = Game()
    game.survey([game.ann])
    _ = game.accept(game.bo, game.offer(game.ann, "bo", game.numbers(game.ann), []))
    (goal, arrived) = game.reach_somewhere()
    expect game.publish(game.bo, goal).int_at("hikers.arrived") == arrived
    expect is_refusal(game.post(game.bo, "/commissions/{goal}/award", ""), 403, "host_only")

    expect game.award(goal).text_at("winner") == "ann"
    expect is_refusal(game.award(goal), 409, "commission_closed")
    expect game.get(game.bo, "/commissions/{goal}/trails").int_at("trails.0.legs.size") == 1
    game.end_day()
    expect is_refusal(game.publish(game.bo, goal), 409, "commission_closed")

    table_now = game.get(game.bo, "/standings")
    expect table_now.text_at("standings.0.mapmaker") == "ann"
    expect table_now.int_at("standings.0.score.total") == arrived + 50
    expect table_now.int_at("standings.1.score.total") == arrived

    // The season's end doesn't pay it again.
    game.end_season()
    expect game.get(game.bo, "/standings").body == table_now.body
  })
}

test "equal trails do equally well on any day, and the season's end pays each commission once"
    with scenarios, Luck = FreshLuck {} {
  with_server(() => {
    game = Game()
    game.survey([game.ann])
    _ = game.accept(game.bo, game.offer(game.ann, "bo", game.numbers(game.ann), []))
    goals = game.best_known(game.ann)
    for goal in goals { _ = game.commission(goal) }

    // Each of them tries every goal, in opposite orders.
    var results = List<Reply>()
    for i, goal in goals {
      results.push(game.publish(game.ann, goal, "crown_hill"))
      expect game.publish(game.bo, goals[goals.size - 1 - i], "crown_hill").status() == 201
      game.end_day()
    }

    // Another party would show most on a trail that brings some of its hikers, and not all.
    arrivals = results.map(result => result.int_at("hikers.arrived"))
    close = arrivals.find_where(arrived => 0 < arrived < 20) else panic("one trail is borderline")
    for _ in 0..6 {
      again = game.publish(game.ann, goals[close], "crown_hill")
      expect again.json_at("hikers") == results[close].json_at("hikers")
      game.end_day()
    }

    game.end_season()
    var prizes = Map<Text, Int>()
    for i, goal in goals {
      tried = game.get(game.bo, "/commissions/{goal}/trails")
      expect tried.json_at("trails.0.hikers") == tried.json_at("trails.1.hikers")
      expect tried.json_at("trails.0.legs") == tried.json_at("trails.1.legs")
      if arrivals[i] > 0 {
        prizes.get_or_insert(tried.text_at("trails.0.mapmaker"), 0) += 50
      }
    }

    standings = game.get(game.host, "/standings")
    for i in 0..2 {
      expect standings.int_at("standings.{i}.score.hikers") == arrivals.sum()
      expect standings.int_at("standings.{i}.score.prizes")
        == prizes[standings.text_at("standings.{i}.mapmaker")]
    }
  })
}

test "the highest score is listed first, and equal scores by name" with scenarios {
  with_server(() => {
    game = Game()
    for name in ["cy", "al"] { _ = game.join(sign_up(name)) }
    expect game.ranking() == ["al", "ann", "bo", "cy"]

    game.survey([game.ann])
    _ = game.reach_somewhere()
    expect game.ranking() == ["ann", "al", "bo", "cy"]
    expect game.get(game.bo, "").json_at("mapmakers") == `["al","ann","bo","cy"]`
  })
}

test "the season's end awards what's still open, unless nobody arrived" with scenarios {
  with_server(() => {
    game = Game()
    game.survey([game.ann])
    (goal, _) = game.reach_somewhere()
    untried = game.best_known(game.ann).last() else panic("the map has landmarks")
    _ = game.commission(untried)
    expect is_refusal(game.award(untried), 409, "no_arrivals")

    game.end_season()
    listed = game.get(game.bo, "/commissions").body
    expect listed.contains(
      `"GOAL","prize":50,"is_open":false,"winner":"ann"}`.replace("GOAL", goal)
    )
    expect listed.contains(`"GOAL","prize":50,"is_open":false}`.replace("GOAL", untried))
    expect game.get(game.bo, "/standings").int_at("standings.0.score.prizes") == 50
    expect is_refusal(game.commission("needle"), 409, "season_over")
  })
}

test "when awards and trails come at once, there's one award and one trail each" with scenarios {
  with_server(() => {
    game = Game()
    game.survey([game.ann])
    _ = game.accept(game.bo, game.offer(game.ann, "bo", game.numbers(game.ann), []))
    (goal, _) = game.reach_somewhere()
    statuses = simulate(only: [], () => tasks.map_index(4, i => {
      if i < 2 { game.publish(game.bo, goal).status() } else { game.award(goal).status() }
    }))

    expect statuses[2..].sorted() == [200, 409] and statuses[..2].has(409)
    trails = game.get(game.bo, "/commissions/{goal}/trails").int_at("trails.size")
    expect trails == 1 + statuses.count(status => status == 201)
    expect game.get(game.bo, "/standings").int_at("standings.0.score.prizes") == 50
  })
}

// To the next two tests, which find each route by themselves, a customer is one valley's people.
fn set_up_valley(name: Str) -> Customer {
  game = Game(Cast(prefix: name), days: 8)
  game.survey([game.ann, game.bo])
  _ = game.accept(game.bo, game.offer(game.ann, "{name}bo", [1], [6]))
  _ = game.offer(game.ann, "{name}bo", [2], [7])
  _ = game.get(game.bo, "/mapmakers/{name}ann/notes")
  _ = hand_over(game.host, game.valley, "{name}hal")

  _ = game.award(game.reach_somewhere().0)

  // This one is left open, for the tests to carry on with.
  game.end_day()
  goal = game.best_known(game.ann).last() else panic("the map has landmarks")
  _ = game.commission(goal)
  _ = game.get(game.ann, "/check?from=crown_hill&to={goal}&via=1,2,3,4")
  _ = game.get(game.ann, "/plan?from=crown_hill&to={goal}&via=")
  via = `{"from":"crown_hill","via":[{"x":1,"y":2},{"x":3,"y":4}]}`
  _ = game.post(game.bo, "/commissions/{goal}/trails", via)

  spare = log_in("{name}hal")
  Customer {
    people: [game.host, game.ann, game.bo],
    leavers: [(spare, spare.new_request("POST", "/logout", ""))],
  }
}

test "each route keeps valleys apart" with scenarios {
  set_time_limit(5m)

  // An invitation is meant to work for whoever has it, and a host may name any member.
  exceptions: List<access_test.Exception> = [
    :shared_input("POST /valleys/:valley/mapmakers", "invitation"),
    :shared_input("POST /valleys/:valley/host", "to"),
  ]
  access_test.run(with_server, set_up_valley, exceptions)
}

// This sends thousands of generated requests, and fails if one breaks a rule in state.stet, causes
// a panic or gets a 500.
test "no sequence of requests breaks a rule" (seed: request_search.Seed) with scenarios {
  set_time_limit(5m)
  request_search.run(with_server, seed, set_up_valley)
}
