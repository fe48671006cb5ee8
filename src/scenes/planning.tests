// Checking a trail, and planning one.
import json
import server/scenarios { Reply, TestClient }
import ../ground { Point }
import ../luck { Luck }
import ./helpers { FixedLuck, Game, is_refusal, sign_up, with_server }

with scenarios, Luck = FixedLuck {}

fn Game.plans(self, client: TestClient) -> List<Reply> {
  @best_known(client).map(goal => @get(client, "/plan?from=crown_hill&to={goal}"))
}

test "a check uses nothing up, and has the legs that publishing then lays out despite its warnings" {
  with_server(() => {
    game = Game(days: 3)
    game.survey([game.ann])
    (goal, hazard) = (game.best_known(game.ann)[0], game.map(game.ann).hazards[0])
    path = "/check?from=crown_hill&to={goal}&via={hazard.x},{hazard.y},0,3999"
    checked = game.get(game.ann, path)
    for leg in [1, 2] {
      warning = json.object().put("leg", leg).put("x", hazard.x).put("y", hazard.y)
      expect checked.json_at("warnings").contains(warning.put("by", hazard.by.name).finish())
    }

    _ = game.commission(goal)
    trail = `{"from":"crown_hill","via":VIA}`.replace("VIA", checked.json_at("via"))
    published = game.post(game.ann, "/commissions/{goal}/trails", trail)
    expect published.status() == 201 and published.json_at("legs") == checked.json_at("legs")
    expect checked.int_at("metres") == [0, 1, 2].sum(i => published.int_at("legs.{i}.metres"))

    game.end_season()
    expect game.get(game.ann, path).body == checked.body
  })
}

test "a plan replies as a check of it does, uses nothing up, and can be published" {
  with_server(() => {
    game = Game(days: 3)
    game.survey([game.ann])
    plans = game.plans(game.ann)
    detour = plans.find_where(it => it.int_at("via.size") > 0) else panic("a lake is in the way")
    (goal, planned) = (game.best_known(game.ann)[detour], plans[detour])
    ends = "?from=crown_hill&to={goal}"
    via = json.decode<List<Point>>(planned.json_at("via")).map(it => "{it.x},{it.y}").join(",")
    expect game.get(game.ann, "/check{ends}&via={via}").body == planned.body
    expect game.get(game.ann, "/check{ends}").int_at("warnings.size")
      > planned.int_at("warnings.size")
    for _ in 0..3 {
      expect game.get(game.ann, "/plan{ends}").body == planned.body
    }

    _ = game.commission(goal)
    trail = `{"from":"crown_hill","via":VIA}`.replace("VIA", planned.json_at("via"))
    published = game.post(game.ann, "/commissions/{goal}/trails", trail)
    expect published.status() == 201 and published.json_at("legs") == planned.json_at("legs")

    // She may see the ground now, but her plan still doesn't.
    game.end_season()
    expect game.get(game.ann, "/plan{ends}").body == planned.body
  })
}

test "notes that come back through trading change no plan" {
  with_server(() => {
    game = Game()
    game.survey([game.ann])
    (own, numbers) = (game.plans(game.ann).map(it => it.body), game.numbers(game.ann))
    expect game.accept(game.bo, game.offer(game.ann, "bo", numbers, [])).status() == 200
    expect game.accept(game.ann, game.offer(game.bo, "ann", numbers, [])).status() == 200
    for player in [game.ann, game.bo] { expect game.plans(player).map(it => it.body) == own }
  })
}

test "a check or a plan is for a mapmaker, from a hilltop to a landmark on their map" {
  with_server(() => {
    (game, route) = (Game(), each("/check", "/plan"))
    fair = "{route}?from=beacon_hill&to=crown_hill"
    expect game.get(game.ann, fair).int_at("legs.size") == 1
    expect is_refusal(game.get(game.host, fair), 403, "mapmakers_only")
    expect game.get(sign_up("cy"), fair).status() == 404
    for (query, status, code) in [
      ("from=needle&to=crown_hill", 400, "not_a_hilltop"),
      ("from=x&to=crown_hill", 400, "unknown_landmark"),
      ("from=beacon_hill&to=x", 400, "unknown_landmark"),
      ("from=beacon_hill&to=needle", 409, "not_on_map"),
    ] {
      expect is_refusal(game.get(game.ann, "{route}?{query}"), status, code)
    }

    expect game.get(game.ann, "{route}?from=beacon_hill").status() == 400
    expect game.get(game.ann, "{route}?from=beacon_hill&to=beacon_hill").body
      == `{"via":[],"legs":[],"metres":0,"warnings":[]}`
  })
}

test "a check takes up to 12 whole points inside the valley" {
  with_server(() => {
    (game, path) = (Game(), "/check?from=beacon_hill&to=crown_hill&via=")
    twelve = List.filled_by(12, i => "{i},3999").join(",")
    expect game.get(game.ann, path + twelve).int_at("legs.size") == 13
    expect game.get(game.ann, path).json_at("via") == "[]"
    for via in [
      "5",
      "4000,0",
      "0,4000",
      "-1,0",
      "1.5,2",
      "a,b",
      "1,2,",
      ",",
      "1,,2,3",
      "1,%202",
      "99999999999999999999,0",
      "{twelve},5,5",
    ] {
      expect game.get(game.ann, path + via).status() == 400
    }
  })
}

test "a plan refuses waypoints, whoever asks, and points to a check" {
  with_server(() => {
    (game, ends) = (Game(), "?from=beacon_hill&to=crown_hill")
    for client in [game.ann, game.host, sign_up("jo")] {
      for via in ["1000,1000", "x", "%20"] {
        refused = game.get(client, "/plan{ends}&via={via}")
        expect refused.status() == 400 and refused.text_at("message").contains("/check")
        expect refused.text_at("error") == game.get(client, "/check{ends}&via=x").text_at("error")
      }
    }

    // As in a check, that comes after a bad end, and before one that's off the map.
    expect is_refusal(
      game.get(game.ann, "/plan?from=needle&to=gibbet&via=1,1"),
      400,
      "not_a_hilltop",
    )
    expect game.get(game.ann, "/plan?from=beacon_hill&to=needle&via=1,1").status() == 400

    planned = game.get(game.ann, "/plan{ends}&via=")
    expect planned.status() == 200 and planned.body == game.get(game.ann, "/plan{ends}").body
    expect game.get(game.ann, "/check{ends}&via=1000,1000").status() == 200
  })
}
