// Commissions, the trails that compete for them, and the standings.
import json
import tasks
import server/scenarios { Reply }
import ../luck { Luck }
import ./helpers { FixedLuck, Game, is_refusal, sign_up, with_server }

with scenarios, Luck = FixedLuck {}

// The first valley gets the same ground as with `FixedLuck`, but no seed comes twice.
shared type FreshLuck { latest: u64 = 1 }

FreshLuck is Luck {
  fn seed(edit self) -> u64 {
    @latest += 1
    @latest
  }
}

test "only the host opens a commission, and only for a new destination" {
  with_server(() => {
    game = Game()
    expect is_refusal(
      game.post(game.ann, "/commissions", `{"destination":"needle"}`),
      403,
      "host_only",
    )
    opened = game.commission("needle")
    expect opened.body == `{"destination":"needle","prize":50,"is_open":true}`
    expect game.get(game.bo, "/commissions").json_at("commissions.0") == opened.body
    for known in ["needle", "crown_hill"] {
      expect is_refusal(game.commission(known), 409, "not_new")
    }

    for prize in [0, 1_001] {
      body = json.object().put("destination", "gibbet").put("prize", prize).finish()
      expect game.post(game.host, "/commissions", body).status() == 400
    }

    expect game.post(game.host, "/commissions", `{"destination":"gibbet"}`).int_at("prize") == 20
  })
}

test "commissions are listed by destination, and no other place has trails or an award" {
  with_server(() => {
    game = Game()
    for body in [
      `{"destination":"yew_tree","prize":1}`,
      `{"destination":"needle","prize":1000}`,
      `{"destination":"dovecote"}`,
    ] {
      expect game.post(game.host, "/commissions", body).status() == 201
    }

    listed = game.get(game.ann, "/commissions")
    expect listed.int_at("commissions.size") == 3
    expect [0, 1, 2].map(i => listed.text_at("commissions.{i}.destination"))
      == ["dovecote", "needle", "yew_tree"]
    expect game.get(game.ann, "/commissions/needle/trails").body == `{"trails":[]}`

    for place in ["gibbet", "atlantis"] {
      expect is_refusal(game.get(game.ann, "/commissions/{place}/trails"), 404, "not_found")
      expect is_refusal(game.award(place), 404, "not_found")
    }
  })
}

test "a mapmaker has one trail a day, to where their map puts the destination" {
  with_server(() => {
    game = Game()
    game.survey([game.ann])
    goal = game.best_known(game.ann)[0]
    expect game.publish(game.ann, goal).status() == 404
    _ = game.commission(goal)
    expect is_refusal(game.publish(game.bo, goal), 409, "not_on_map")
    expect is_refusal(game.publish(game.ann, goal, from: goal), 400, "not_a_hilltop")

    via = `{"from":"crown_hill","via":[{"x":2000,"y":2000}]}`
    published = game.post(game.ann, "/commissions/{goal}/trails", via)
    expect published.status() == 201 and published.int_at("legs.size") == 2
    end = game.map(game.ann).landmarks.first_where(it => it.landmark.name == goal)
      else panic("it's placed")
    (east, north) = (F64(end.x - 2_000), F64(end.y - 2_000))
    expect F64(published.int_at("legs.1.metres")) == (east * east + north * north).sqrt().round()
    expect is_refusal(game.publish(game.ann, goal), 409, "already_published")

    // A rival sees how it went, but can't copy it.
    seen = game.get(game.bo, "/commissions/{goal}/trails")
    expect seen.json_at("trails.0.hikers") == published.json_at("hikers")
    expect not seen.body.contains("bearing")

    game.end_day()
    again = game.post(game.ann, "/commissions/{goal}/trails", via)
    expect again.json_at("hikers") == published.json_at("hikers")
  })
}

test "a trail runs from its hilltop through up to 12 points in order, and is the day's only one" {
  with_server(() => {
    game = Game()
    game.survey([game.ann])
    goals = game.best_known(game.ann)
    _ = [game.commission(goals[0]), game.commission(goals[1])]

    // The nth point is n × 10 m north of the one before.
    hill = game.map(game.ann).landmarks[1]
    points = List.filled_by(13, i => "\{\"x\":{hill.x},\"y\":{hill.y + (i + 1) * (i + 2) * 5}}")
    (path, body) = ("/commissions/{goals[0]}/trails", `{"from":"crown_hill","via":[VIA]}`)
    expect game.post(game.ann, path, body.replace("VIA", points.join(","))).status() == 400
    published = game.post(game.ann, path, body.replace("VIA", points[..12].join(",")))
    for i in 0..12 {
      expect published.int_at("legs.{i}.metres") == (i + 1) * 10
      expect published.json_at("legs.{i}.bearing") == "0.0"
    }

    expect is_refusal(game.publish(game.ann, goals[1]), 409, "already_published")
  })
}

test "a commission goes to the earlier of two equal trails, and is then closed and public" {
  with_server(() => {
    game = Game()
    game.survey([game.ann])
    _ = game.accept(game.bo, game.offer(game.ann, "bo", game.numbers(game.ann), []))
    (goal, arrived) = game.reach_somewhere()
    expect game.publish(game.bo, goal).int_at("hikers.arrived") == arrived
    expect is_refusal(game.post(game.bo, "/commissions/{goal}/award", ""), 403, "host_only")

    expect game.award(goal).text_at("winner") == "ann"
    expect is_refusal(game.award(goal), 409, "commission_closed")
    expect game.get(game.bo, "/commissions/{goal}/trails").int_at("trails.0.legs.size") == 1
    game.end_day()
    expect is_refusal(game.publish(game.bo, goal), 409, "commission_closed")

    table_now = game.get(game.bo, "/standings")
    expect table_now.text_at("standings.0.mapmaker") == "ann"
    expect table_now.int_at("standings.0.score.total") == arrived + 50
    expect table_now.int_at("standings.1.score.total") == arrived

    // The season's end doesn't pay it again.
    game.end_season()
    expect game.get(game.bo, "/standings").body == table_now.body
  })
}

test "equal trails do equally well on any day, and the season's end pays each commission once"
    with Luck = FreshLuck {} {
  with_server(() => {
    game = Game()
    game.survey([game.ann])
    _ = game.accept(game.bo, game.offer(game.ann, "bo", game.numbers(game.ann), []))
    goals = game.best_known(game.ann)
    for goal in goals { _ = game.commission(goal) }

    // Each of them tries every goal, in opposite orders.
    var results = List<Reply>()
    for i, goal in goals {
      results.push(game.publish(game.ann, goal, "crown_hill"))
      expect game.publish(game.bo, goals[goals.size - 1 - i], "crown_hill").status() == 201
      game.end_day()
    }

    // Another party would show most on a trail that brings some of its hikers, and not all.
    arrivals = results.map(result => result.int_at("hikers.arrived"))
    close = arrivals.find_where(arrived => 0 < arrived < 20) else panic("one trail is borderline")
    for _ in 0..6 {
      again = game.publish(game.ann, goals[close], "crown_hill")
      expect again.json_at("hikers") == results[close].json_at("hikers")
      game.end_day()
    }

    game.end_season()
    var prizes = Map<Text, Int>()
    for i, goal in goals {
      tried = game.get(game.bo, "/commissions/{goal}/trails")
      expect tried.json_at("trails.0.hikers") == tried.json_at("trails.1.hikers")
      expect tried.json_at("trails.0.legs") == tried.json_at("trails.1.legs")
      if arrivals[i] > 0 {
        prizes.get_or_insert(tried.text_at("trails.0.mapmaker"), 0) += 50
      }
    }

    standings = game.get(game.host, "/standings")
    for i in 0..2 {
      expect standings.int_at("standings.{i}.score.hikers") == arrivals.sum()
      expect standings.int_at("standings.{i}.score.prizes")
        == prizes[standings.text_at("standings.{i}.mapmaker")]
    }
  })
}

test "the highest score is listed first, and equal scores by name" {
  with_server(() => {
    game = Game()
    for name in ["cy", "al"] { _ = game.join(sign_up(name)) }
    expect game.ranking() == ["al", "ann", "bo", "cy"]

    game.survey([game.ann])
    _ = game.reach_somewhere()
    expect game.ranking() == ["ann", "al", "bo", "cy"]
    expect game.get(game.bo, "").json_at("mapmakers") == `["al","ann","bo","cy"]`
  })
}

test "the season's end awards what's still open, unless nobody arrived" {
  with_server(() => {
    game = Game()
    game.survey([game.ann])
    (goal, _) = game.reach_somewhere()
    untried = game.best_known(game.ann).last() else panic("the map has landmarks")
    _ = game.commission(untried)
    expect is_refusal(game.award(untried), 409, "no_arrivals")

    game.end_season()
    listed = game.get(game.bo, "/commissions").body
    expect listed.contains(
      `"GOAL","prize":50,"is_open":false,"winner":"ann"}`.replace("GOAL", goal)
    )
    expect listed.contains(`"GOAL","prize":50,"is_open":false}`.replace("GOAL", untried))
    expect game.get(game.bo, "/standings").int_at("standings.0.score.prizes") == 50
    expect is_refusal(game.commission("needle"), 409, "season_over")
  })
}

test "when awards and trails come at once, there's one award and one trail each" {
  with_server(() => {
    game = Game()
    game.survey([game.ann])
    _ = game.accept(game.bo, game.offer(game.ann, "bo", game.numbers(game.ann), []))
    (goal, _) = game.reach_somewhere()
    statuses = simulate(only: [], () => tasks.map_index(4, i => {
      if i < 2 { game.publish(game.bo, goal).status() } else { game.award(goal).status() }
    }))

    expect statuses[2..].sorted() == [200, 409] and statuses[..2].has(409)
    trails = game.get(game.bo, "/commissions/{goal}/trails").int_at("trails.size")
    expect trails == 1 + statuses.count(status => status == 201)
    expect game.get(game.bo, "/standings").int_at("standings.0.score.prizes") == 50
  })
}
