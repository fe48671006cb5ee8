// These two tests find each of the server's routes by themselves. The scenes of each subject are in
// scenes/.
import server/access_test { Customer }
import server/request_search
import server/scenarios
import ./luck { Luck }
import ./scenes/helpers { Cast, FixedLuck, Game, hand_over, log_in, with_server }

with Luck = FixedLuck {}

// To these tests, a customer is one valley's people.
fn set_up_valley(name: Str) -> Customer {
  game = Game(Cast(prefix: name), days: 8)
  game.survey([game.ann, game.bo])
  _ = game.accept(game.bo, game.offer(game.ann, "{name}bo", [1], [6]))
  _ = game.offer(game.ann, "{name}bo", [2], [7])
  _ = game.get(game.bo, "/mapmakers/{name}ann/notes")
  _ = hand_over(game.host, game.valley, "{name}hal")

  _ = game.award(game.reach_somewhere().0)

  // This one is left open, for the tests to carry on with.
  game.end_day()
  goal = game.best_known(game.ann).last() else panic("the map has landmarks")
  _ = game.commission(goal)
  _ = game.get(game.ann, "/check?from=crown_hill&to={goal}&via=1,2,3,4")
  _ = game.get(game.ann, "/plan?from=crown_hill&to={goal}&via=")
  via = `{"from":"crown_hill","via":[{"x":1,"y":2},{"x":3,"y":4}]}`
  _ = game.post(game.bo, "/commissions/{goal}/trails", via)

  spare = log_in("{name}hal")
  Customer {
    people: [game.host, game.ann, game.bo],
    leavers: [(spare, spare.new_request("POST", "/logout", ""))],
  }
}

test "each route keeps valleys apart" with scenarios {
  set_time_limit(5m)

  // An invitation is meant to work for whoever has it, and a host may name any member.
  exceptions: List<access_test.Exception> = [
    :shared_input("POST /valleys/:valley/mapmakers", "invitation"),
    :shared_input("POST /valleys/:valley/host", "to"),
  ]
  access_test.run(with_server, set_up_valley, exceptions)
}

// This sends thousands of generated requests, and fails if any breaks one of `State.rules`,
// causes a panic or gets a 500.
test "no sequence of requests breaks a rule" (seed: request_search.Seed) with scenarios {
  set_time_limit(5m)
  request_search.run(with_server, seed, set_up_valley)
}
