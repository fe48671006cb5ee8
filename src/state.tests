// These tests break each rule in `State.rules` on purpose. The routes never do, so nothing else
// would notice if a rule were weakened or removed.
import ./landscape

fn valley_of(host: Str) -> Valley {
  hilltops = [Point { x: 1, y: 1 }, Point { x: 2, y: 2 }]
  Valley { name: "Far", host, invitation: "", hilltops, last_day: 9 }
}

// Hal hosts the valley "v", where Ann and Bo play.
fn game() -> State {
  var state = State {}
  state.add_valley("v", valley_of("hal"), landscape.generate(1))
  for name in ["ann", "bo"] { state.mapmakers.put(("v", name), Mapmaker { name }) }
  state
}

// Returns the rule that `user_id` would break by this edit of `game()`, or "" if there's none.
fn broken_by(user_id: Str, make_edit: fn(edit State)) -> Text {
  before = game()
  var after = copy before, tx = saved_state.fake_tx(user_id, Moment.epoch())
  make_edit(edit after)
  saved_state.run_rules(before, after, edit tx)
  tx.broken_rule.map(rule => "{rule}") else ""
}

test "only its host changes a valley" {
  expect broken_by("hal", state => {
    _ = state.valleys.update("v", it => { it.day = 2 })
  }) == ""

  expect broken_by("ann", state => {
    _ = state.valleys.update("v", it => { it.day = 2 })
  }).contains("only its host")

  expect broken_by("ann", state => state.valleys.put("w", valley_of("hal")))
    .contains("only its host")
}

fn add_valleys(edit state: State, count: Int) {
  for i in 0..count { state.valleys.put("{i}", valley_of("hal")) }
}

test "a member hosts at most 200 valleys" {
  expect broken_by("hal", state => add_valleys(edit state, 199)) == ""
  expect broken_by("hal", state => add_valleys(edit state, 200)).contains("200 valleys")
}

test "the ground never changes" {
  expect broken_by("hal", state => state.grounds.put("v", landscape.generate(2))).contains("ground")
}

test "the host doesn't play" {
  expect broken_by("cy", state => state.mapmakers.put(("v", "cy"), Mapmaker { name: "cy" })) == ""
  expect broken_by("hal", state => state.mapmakers.put(("v", "hal"), Mapmaker { name: "hal" }))
    .contains("doesn't play")
}

fn add_mapmakers(edit state: State, count: Int) {
  for i in 0..count { state.mapmakers.put(("v", "{i}"), Mapmaker { name: "{i}" }) }
}

test "a valley has at most 16 mapmakers" {
  expect broken_by("0", state => add_mapmakers(edit state, 14)) == ""
  expect broken_by("0", state => add_mapmakers(edit state, 15)).contains("full")
}

fn host_and_seat_ann(edit state: State, count: Int) {
  add_valleys(edit state, count)
  for i in 0..count {
    state.mapmakers.put(("{i}", "ann"), Mapmaker { name: "ann" })
  }
}

test "a member plays in at most 200 valleys" {
  var before = game(), tx = saved_state.fake_tx("ann", Moment.epoch())
  host_and_seat_ann(edit before, 199)
  saved_state.run_rules(before, before, edit tx)
  expect tx.broken_rule is none

  before.valleys.put("w", valley_of("cy"))
  var after = copy before
  after.mapmakers.put(("w", "ann"), Mapmaker { name: "ann" })
  saved_state.run_rules(before, after, edit tx)
  expect tx.broken_rule is some(rule) and "{rule}".contains("play in more than 200")
}
