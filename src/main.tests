// These tests run the real server on a simulated network, disk and clock.
import json { Json }
import tasks
import server/access_test { Customer }
import server/request_search
import server/scenarios {
  Reply, TestClient, anonymous, as_user, count_files_containing, fill_in_path, kill, served_routes,
  start, stored_rows,
}
import ./ground { Point }
import ./luck { Luck, RealLuck }
import ./scenes/helpers {
  Cast, enter, FixedLuck, Game, hand_over, is_refusal, legs_on, log_in, open_valley, sign_up,
  square, with_server,
}

with Luck = FixedLuck {}

// The first valley gets that ground too, but no seed comes twice.
shared type FreshLuck { latest: u64 = 1 }

FreshLuck is Luck {
  fn seed(edit self) -> u64 {
    @latest += 1
    @latest
  }
}

test "only the host opens a commission, and only for a new destination" with scenarios {
  with_server(() => {
    game = Game()
    expect is_refusal(
      game.post(game.ann, "/commissions", `{"destination":"needle"}`),
      403,
      "host_only",
    )
    opened = game.commission("needle")
    expect opened.body == `{"destination":"needle","prize":50,"is_open":true}`
    expect game.get(game.bo, "/commissions").json_at("commissions.0") == opened.body
    for known in ["needle", "crown_hill"] {
      expect is_refusal(game.commission(known), 409, "not_new")
    }

    for prize in [0, 1_001] {
      body = json.object().put("destination", "gibbet").put("prize", prize).finish()
      expect game.post(game.host, "/commissions", body).status() == 400
    }

    expect game.post(game.host, "/commissions", `{"destination":"gibbet"}`).int_at("prize") == 20
  })
}

test "a mapmaker has one trail a day, to where their map puts the destination" with scenarios {
  with_server(() => {
    game = Game()
    game.survey([game.ann])
    goal = game.best_known(game.ann)[0]
    expect game.publish(game.ann, goal).status() == 404
    _ = game.commission(goal)
    expect is_refusal(game.publish(game.bo, goal), 409, "not_on_map")
    expect is_refusal(game.publish(game.ann, goal, from: goal), 400, "not_a_hilltop")

    via = `{"from":"crown_hill","via":[{"x":2000,"y":2000}]}`
    published = game.post(game.ann, "/commissions/{goal}/trails", via)
    expect published.status() == 201 and published.int_at("legs.size") == 2
    end = game.map(game.ann).landmarks.first_where(it => it.landmark.name == goal)
      else panic("it's placed")
    (east, north) = (F64(end.x - 2_000), F64(end.y - 2_000))
    expect F64(published.int_at("legs.1.metres")) == (east * east + north * north).sqrt().round()
    expect is_refusal(game.publish(game.ann, goal), 409, "already_published")

    // A rival sees how it went, but can't copy it.
    seen = game.get(game.bo, "/commissions/{goal}/trails")
    expect seen.json_at("trails.0.hikers") == published.json_at("hikers")
    expect not seen.body.contains("bearing")

    game.end_day()
    again = game.post(game.ann, "/commissions/{goal}/trails", via)
    expect again.json_at("hikers") == published.json_at("hikers")
  })
}

test "a trail runs from its hilltop through up to 12 points in order, and is the day's only one"
    with scenarios {
  with_server(() => {
    game = Game()
    game.survey([game.ann])
    goals = game.best_known(game.ann)
    _ = [game.commission(goals[0]), game.commission(goals[1])]

    // The nth point is n × 10 m north of the one before.
    hill = game.map(game.ann).landmarks[1]
    points = List.filled_by(13, i => "\{\"x\":{hill.x},\"y\":{hill.y + (i + 1) * (i + 2) * 5}}")
    (path, body) = ("/commissions/{goals[0]}/trails", `{"from":"crown_hill","via":[VIA]}`)
    expect game.post(game.ann, path, body.replace("VIA", points.join(","))).status() == 400
    published = game.post(game.ann, path, body.replace("VIA", points[..12].join(",")))
    for i in 0..12 {
      expect published.int_at("legs.{i}.metres") == (i + 1) * 10
      expect published.json_at("legs.{i}.bearing") == "0.0"
    }

    expect is_refusal(game.publish(game.ann, goals[1]), 409, "already_published")
  })
}

test "a check uses nothing up, and has the legs that publishing then lays out despite its warnings"
    with scenarios {
  with_server(() => {
    game = Game(days: 3)
    game.survey([game.ann])
    (goal, hazard) = (game.best_known(game.ann)[0], game.map(game.ann).hazards[0])
    path = "/check?from=crown_hill&to={goal}&via={hazard.x},{hazard.y},0,3999"
    checked = game.get(game.ann, path)
    for leg in [1, 2] {
      warning = json.object().put("leg", leg).put("x", hazard.x).put("y", hazard.y)
      expect checked.json_at("warnings").contains(warning.put("by", hazard.by.name).finish())
    }

    _ = game.commission(goal)
    trail = `{"from":"crown_hill","via":VIA}`.replace("VIA", checked.json_at("via"))
    published = game.post(game.ann, "/commissions/{goal}/trails", trail)
    expect published.status() == 201 and published.json_at("legs") == checked.json_at("legs")
    expect checked.int_at("metres") == [0, 1, 2].sum(i => published.int_at("legs.{i}.metres"))

    game.end_season()
    expect game.get(game.ann, path).body == checked.body
  })
}

fn Game.plans(self, client: TestClient) -> List<Reply> {
  @best_known(client).map(goal => @get(client, "/plan?from=crown_hill&to={goal}"))
}

test "a plan replies as a check of it does, uses nothing up, and can be published" with scenarios {
  with_server(() => {
    game = Game(days: 3)
    game.survey([game.ann])
    plans = game.plans(game.ann)
    detour = plans.find_where(it => it.int_at("via.size") > 0) else panic("a lake is in the way")
    (goal, planned) = (game.best_known(game.ann)[detour], plans[detour])
    ends = "?from=crown_hill&to={goal}"
    via = json.decode<List<Point>>(planned.json_at("via")).map(it => "{it.x},{it.y}").join(",")
    expect game.get(game.ann, "/check{ends}&via={via}").body == planned.body
    expect game.get(game.ann, "/check{ends}").int_at("warnings.size")
      > planned.int_at("warnings.size")
    for _ in 0..3 {
      expect game.get(game.ann, "/plan{ends}").body == planned.body
    }

    _ = game.commission(goal)
    trail = `{"from":"crown_hill","via":VIA}`.replace("VIA", planned.json_at("via"))
    published = game.post(game.ann, "/commissions/{goal}/trails", trail)
    expect published.status() == 201 and published.json_at("legs") == planned.json_at("legs")

    // She may see the ground now, but her plan still doesn't.
    game.end_season()
    expect game.get(game.ann, "/plan{ends}").body == planned.body
  })
}

test "notes that come back through trading change no plan" with scenarios {
  with_server(() => {
    game = Game()
    game.survey([game.ann])
    (own, numbers) = (game.plans(game.ann).map(it => it.body), game.numbers(game.ann))
    expect game.accept(game.bo, game.offer(game.ann, "bo", numbers, [])).status() == 200
    expect game.accept(game.ann, game.offer(game.bo, "ann", numbers, [])).status() == 200
    for player in [game.ann, game.bo] { expect game.plans(player).map(it => it.body) == own }
  })
}

test "a check or a plan is for a mapmaker, from a hilltop to a landmark on their map"
    with scenarios {
  with_server(() => {
    (game, route) = (Game(), each("/check", "/plan"))
    fair = "{route}?from=beacon_hill&to=crown_hill"
    expect game.get(game.ann, fair).int_at("legs.size") == 1
    expect is_refusal(game.get(game.host, fair), 403, "mapmakers_only")
    expect game.get(sign_up("cy"), fair).status() == 404
    for (query, status, code) in [
      ("from=needle&to=crown_hill", 400, "not_a_hilltop"),
      ("from=x&to=crown_hill", 400, "unknown_landmark"),
      ("from=beacon_hill&to=x", 400, "unknown_landmark"),
      ("from=beacon_hill&to=needle", 409, "not_on_map"),
    ] {
      expect is_refusal(game.get(game.ann, "{route}?{query}"), status, code)
    }

    expect game.get(game.ann, "{route}?from=beacon_hill").status() == 400
    expect game.get(game.ann, "{route}?from=beacon_hill&to=beacon_hill").body
      == `{"via":[],"legs":[],"metres":0,"warnings":[]}`
  })
}

test "a check takes up to 12 whole points inside the valley" with scenarios {
  with_server(() => {
    (game, path) = (Game(), "/check?from=beacon_hill&to=crown_hill&via=")
    twelve = List.filled_by(12, i => "{i},3999").join(",")
    expect game.get(game.ann, path + twelve).int_at("legs.size") == 13
    expect game.get(game.ann, path).json_at("via") == "[]"
    for via in [
      "5",
      "4000,0",
      "0,4000",
      "-1,0",
      "1.5,2",
      "a,b",
      "1,2,",
      ",",
      "1,,2,3",
      "1,%202",
      "99999999999999999999,0",
      "{twelve},5,5",
    ] {
      expect game.get(game.ann, path + via).status() == 400
    }
  })
}

test "a plan refuses waypoints, whoever asks, and points to a check" with scenarios {
  with_server(() => {
    (game, ends) = (Game(), "?from=beacon_hill&to=crown_hill")
    for client in [game.ann, game.host, sign_up("jo")] {
      for via in ["1000,1000", "x", "%20"] {
        refused = game.get(client, "/plan{ends}&via={via}")
        expect refused.status() == 400 and refused.text_at("message").contains("/check")
        expect refused.text_at("error") == game.get(client, "/check{ends}&via=x").text_at("error")
      }
    }

    // As in a check, that comes after a bad end, and before one that's off the map.
    expect is_refusal(
      game.get(game.ann, "/plan?from=needle&to=gibbet&via=1,1"),
      400,
      "not_a_hilltop",
    )
    expect game.get(game.ann, "/plan?from=beacon_hill&to=needle&via=1,1").status() == 400

    planned = game.get(game.ann, "/plan{ends}&via=")
    expect planned.status() == 200 and planned.body == game.get(game.ann, "/plan{ends}").body
    expect game.get(game.ann, "/check{ends}&via=1000,1000").status() == 200
  })
}

test "a commission goes to the earlier of two equal trails, and is then closed and public"
    with scenarios {
  with_server(() => {
    game = Game()
    game.survey([game.ann])
    _ = game.accept(game.bo, game.offer(game.ann, "bo", game.numbers(game.ann), []))
    (goal, arrived) = game.reach_somewhere()
    expect game.publish(game.bo, goal).int_at("hikers.arrived") == arrived
    expect is_refusal(game.post(game.bo, "/commissions/{goal}/award", ""), 403, "host_only")

    expect game.award(goal).text_at("winner") == "ann"
    expect is_refusal(game.award(goal), 409, "commission_closed")
    expect game.get(game.bo, "/commissions/{goal}/trails").int_at("trails.0.legs.size") == 1
    game.end_day()
    expect is_refusal(game.publish(game.bo, goal), 409, "commission_closed")

    table_now = game.get(game.bo, "/standings")
    expect table_now.text_at("standings.0.mapmaker") == "ann"
    expect table_now.int_at("standings.0.score.total") == arrived + 50
    expect table_now.int_at("standings.1.score.total") == arrived

    // The season's end doesn't pay it again.
    game.end_season()
    expect game.get(game.bo, "/standings").body == table_now.body
  })
}

test "equal trails do equally well on any day, and the season's end pays each commission once"
    with scenarios, Luck = FreshLuck {} {
  with_server(() => {
    game = Game()
    game.survey([game.ann])
    _ = game.accept(game.bo, game.offer(game.ann, "bo", game.numbers(game.ann), []))
    goals = game.best_known(game.ann)
    for goal in goals { _ = game.commission(goal) }

    // Each of them tries every goal, in opposite orders.
    var results = List<Reply>()
    for i, goal in goals {
      results.push(game.publish(game.ann, goal, "crown_hill"))
      expect game.publish(game.bo, goals[goals.size - 1 - i], "crown_hill").status() == 201
      game.end_day()
    }

    // Another party would show most on a trail that brings some of its hikers, and not all.
    arrivals = results.map(result => result.int_at("hikers.arrived"))
    close = arrivals.find_where(arrived => 0 < arrived < 20) else panic("one trail is borderline")
    for _ in 0..6 {
      again = game.publish(game.ann, goals[close], "crown_hill")
      expect again.json_at("hikers") == results[close].json_at("hikers")
      game.end_day()
    }

    game.end_season()
    var prizes = Map<Text, Int>()
    for i, goal in goals {
      tried = game.get(game.bo, "/commissions/{goal}/trails")
      expect tried.json_at("trails.0.hikers") == tried.json_at("trails.1.hikers")
      expect tried.json_at("trails.0.legs") == tried.json_at("trails.1.legs")
      if arrivals[i] > 0 {
        prizes.get_or_insert(tried.text_at("trails.0.mapmaker"), 0) += 50
      }
    }

    standings = game.get(game.host, "/standings")
    for i in 0..2 {
      expect standings.int_at("standings.{i}.score.hikers") == arrivals.sum()
      expect standings.int_at("standings.{i}.score.prizes")
        == prizes[standings.text_at("standings.{i}.mapmaker")]
    }
  })
}

test "the highest score is listed first, and equal scores by name" with scenarios {
  with_server(() => {
    game = Game()
    for name in ["cy", "al"] { _ = game.join(sign_up(name)) }
    expect game.ranking() == ["al", "ann", "bo", "cy"]

    game.survey([game.ann])
    _ = game.reach_somewhere()
    expect game.ranking() == ["ann", "al", "bo", "cy"]
    expect game.get(game.bo, "").json_at("mapmakers") == `["al","ann","bo","cy"]`
  })
}

test "the season's end awards what's still open, unless nobody arrived" with scenarios {
  with_server(() => {
    game = Game()
    game.survey([game.ann])
    (goal, _) = game.reach_somewhere()
    untried = game.best_known(game.ann).last() else panic("the map has landmarks")
    _ = game.commission(untried)
    expect is_refusal(game.award(untried), 409, "no_arrivals")

    game.end_season()
    listed = game.get(game.bo, "/commissions").body
    expect listed.contains(
      `"GOAL","prize":50,"is_open":false,"winner":"ann"}`.replace("GOAL", goal)
    )
    expect listed.contains(`"GOAL","prize":50,"is_open":false}`.replace("GOAL", untried))
    expect game.get(game.bo, "/standings").int_at("standings.0.score.prizes") == 50
    expect is_refusal(game.commission("needle"), 409, "season_over")
  })
}

test "when awards and trails come at once, there's one award and one trail each" with scenarios {
  with_server(() => {
    game = Game()
    game.survey([game.ann])
    _ = game.accept(game.bo, game.offer(game.ann, "bo", game.numbers(game.ann), []))
    (goal, _) = game.reach_somewhere()
    statuses = simulate(only: [], () => tasks.map_index(4, i => {
      if i < 2 { game.publish(game.bo, goal).status() } else { game.award(goal).status() }
    }))

    expect statuses[2..].sorted() == [200, 409] and statuses[..2].has(409)
    trails = game.get(game.bo, "/commissions/{goal}/trails").int_at("trails.size")
    expect trails == 1 + statuses.count(status => status == 201)
    expect game.get(game.bo, "/standings").int_at("standings.0.score.prizes") == 50
  })
}

// To the next two tests, which find each route by themselves, a customer is one valley's people.
fn set_up_valley(name: Str) -> Customer {
  game = Game(Cast(prefix: name), days: 8)
  game.survey([game.ann, game.bo])
  _ = game.accept(game.bo, game.offer(game.ann, "{name}bo", [1], [6]))
  _ = game.offer(game.ann, "{name}bo", [2], [7])
  _ = game.get(game.bo, "/mapmakers/{name}ann/notes")
  _ = hand_over(game.host, game.valley, "{name}hal")

  _ = game.award(game.reach_somewhere().0)

  // This one is left open, for the tests to carry on with.
  game.end_day()
  goal = game.best_known(game.ann).last() else panic("the map has landmarks")
  _ = game.commission(goal)
  _ = game.get(game.ann, "/check?from=crown_hill&to={goal}&via=1,2,3,4")
  _ = game.get(game.ann, "/plan?from=crown_hill&to={goal}&via=")
  via = `{"from":"crown_hill","via":[{"x":1,"y":2},{"x":3,"y":4}]}`
  _ = game.post(game.bo, "/commissions/{goal}/trails", via)

  spare = log_in("{name}hal")
  Customer {
    people: [game.host, game.ann, game.bo],
    leavers: [(spare, spare.new_request("POST", "/logout", ""))],
  }
}

test "each route keeps valleys apart" with scenarios {
  set_time_limit(5m)

  // An invitation is meant to work for whoever has it, and a host may name any member.
  exceptions: List<access_test.Exception> = [
    :shared_input("POST /valleys/:valley/mapmakers", "invitation"),
    :shared_input("POST /valleys/:valley/host", "to"),
  ]
  access_test.run(with_server, set_up_valley, exceptions)
}

// This sends thousands of generated requests, and fails if one breaks a rule in state.stet, causes
// a panic or gets a 500.
test "no sequence of requests breaks a rule" (seed: request_search.Seed) with scenarios {
  set_time_limit(5m)
  request_search.run(with_server, seed, set_up_valley)
}
