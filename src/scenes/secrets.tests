// Keeping the ground, a rival's bearings and an open commission's trails secret.
//
// Most of these scenes play the same game in twin valleys that differ in one secret. Whoever isn't
// in on it then tries every route of each, and has to get the same replies. server/two_worlds would
// find the routes by itself, but it tries every pair of numbers in a reply, and never finishes
// here.
import random
import server/rules
import server/saved_state
import server/scenarios { TestClient, anonymous, kill, start }
import ../access
import ../landmarks { Landmark }
import ../landscape
import ../luck { Luck }
import ../state { database, Walk }
import ../surveyor
import ./helpers { Cast, FixedLuck, Game, sign_up, with_server }
import ./routes { listed_routes, reads, told_by, without_ids, writes }

with scenarios, Luck = FixedLuck {}

// Opens a valley on the ground of each seed, with the same host, and Ann, Bo and Cy as mapmakers.
// Returns Cy too.
fn twins(seeds: [u64; 2]) -> (List<Game>, TestClient) {
  cast = Cast(["ann", "bo", "cy"])
  (seeds.map(seed => Game(cast, days: 10, ground: seed)), cast.mapmakers["cy"])
}

fn expect_kept(games: [Game], owner: TestClient, outsiders: [TestClient], goal: Str) {
  expect reads(games[0], owner, goal) != reads(games[1], owner, goal)
  for client in outsiders {
    expect reads(games[0], client, goal) == reads(games[1], client, goal)
    expect writes(games[0], client, goal) == writes(games[1], client, goal)

    listed = client.get("/valleys")
    if listed.status() == 200 and listed.int_at("valleys.size") > 0 {
      expect without_ids(listed.json_at("valleys.0")) == without_ids(listed.json_at("valleys.1"))
    }
  }
}

// Gives each mapmaker in every valley the notes of a walk on this seed's ground, and not on their
// own. No route could, so it's done while the server is stopped.
fn plant_walks(seed: u64, from: Landmark) {
  var rng = random.new(seed)
  visit = surveyor.walk(landscape.generate(seed), from, [], edit rng)[0]
  kill()
  scenarios.main_host().run_function(() => {
    opened = database.open()
    operator = opened.operator()
    with saved_state.Store = take opened {
      for ((valley, member), mapmaker) in database.state().mapmakers.all().to_list() {
        database.change(rules.no_caller(), (state, tx) => {
          tx.act_for(operator, member)
          day = access.valley(state, valley, member).day
          number = state.add_note(valley, mapmaker.name, day, visit)
          state.walks.insert((valley, member, day), Walk { notes: [number] })
          state.add_to_notebook(valley, member, [number])
        })
      }

      database.close()
    }
  })

  start([])
}

test "a mapmaker who hasn't walked can't tell anything of the ground but its hilltops" {
  with_server(() => {
    // These two seeds make different ground, with its hilltops in the same places.
    (games, _) = twins([7, 150])
    for game in games { _ = game.commission("needle") }
    expect_kept(games, games[0].host, [games[0].bo, anonymous(), sign_up("di")], "needle")
  })
}

test "a mapmaker with a map can't tell more of the ground than their notes and hikers do" {
  with_server(() => {
    (games, cy) = twins([7, 150])
    for hilltop in landmarks.hilltops {
      plant_walks(7, hilltop)
      for game in games { game.end_day() }
    }

    goal = games[0].best_known(games[0].bo)[0]
    for game in games {
      _ = game.commission(goal)
      for rival in [game.ann, cy] { _ = game.offer(rival, "bo", game.numbers(rival), []) }
    }

    // On both grounds, every hiker meets a lake on the first leg.
    trail = `{"from":"crown_hill","via":[{"x":200,"y":0}]}`
    var told = List<Text>()
    for client in [games[0].bo, sign_up("di")] {
      in_first = writes(games[0], client, goal, trail)
      expect in_first == writes(games[1], client, goal, trail)
      told += in_first
    }

    // A walk's notes are meant to differ, but not its refusals.
    refusals = games.map(game => {
      unplaced = game.map(cy).unplaced[0].landmark.name
      off_map = game.walk(cy, unplaced)
      expect game.walk(cy).status() == 201
      [told_by(off_map), told_by(game.walk(cy))]
    })

    expect refusals[0] == refusals[1]

    // A request that's turned away early would hide a leak, so each route has to have served one of
    // them, unless it's forbidden to mapmakers.
    for (method, path) in listed_routes(games[0]) {
      expect told.any(it => {
        it.starts_with("{method} {path} 20") or it.starts_with("{method} {path} 403")
      })
    }
  })
}

test "nobody can tell a rival's bearings, even once they're traded to someone else" {
  with_server(() => {
    (games, cy) = twins([2, 2])
    var goal = ""
    for i, game in games {
      // Ann only looks around, so her errors differ, but not what she sights.
      expect game.walk(game.ann, legs: [], luck: u64(i)).status() == 201
      expect game.accept(cy, game.offer(game.ann, "cy", [1], [])).status() == 200

      // Bo has a map of his own, and has asked for that note in vain.
      game.survey([game.bo])
      expect game.offer(game.ann, "bo", [], [3]).status() == 201
      expect game.offer(game.bo, "cy", [2], [1]).status() == 201
      goal = game.best_known(game.bo)[0]
      _ = game.commission(goal)
    }

    expect_kept(games, games[0].ann, [games[0].host, games[0].bo, sign_up("di")], goal)
    expect told_by(games[0].walk(games[0].bo)) == told_by(games[1].walk(games[1].bo))
  })
}

test "nobody can tell where a rival's trail goes while its commission is open" {
  with_server(() => {
    (games, _) = twins([2, 2])
    var goal = ""
    for i, game in games {
      game.survey([game.ann, game.bo])
      goal = game.best_known(game.ann)[0]
      _ = game.commission(goal)

      // Every hiker is halted on the first leg, so both parties report the same.
      via = [`{"x":2700,"y":0}`, `{"x":2701,"y":5},{"x":9,"y":9}`][i]
      trail = `{"from":"beacon_hill","via":[VIA]}`.replace("VIA", via)
      expect game.post(game.ann, "/commissions/{goal}/trails", trail).status() == 201
    }

    expect_kept(games, games[0].ann, [games[0].host, games[0].bo, sign_up("di")], goal)
    expect told_by(games[0].walk(games[0].bo)) == told_by(games[1].walk(games[1].bo))
  })
}

// The access test in main.tests can't tell one valley's map or ground from another's, so this tries
// those.
test "another valley's people can't see a map or the ground, even after the season" {
  with_server(() => {
    (game, other) = (Game(days: 1), Game(Cast(prefix: "x")))
    game.end_day()
    ends = "?from=beacon_hill&to=crown_hill"
    for path in ["/map", "/map.txt", "/ground", "/check{ends}", "/plan{ends}"] {
      expect game.get(game.ann, path).status() == 200
      expect game.get(other.host, path).status() == 404
        and game.get(other.ann, path).status() == 404
      expect game.get(anonymous(), path).status() == 401
    }
  })
}
