// These tests break each rule in `State.rules` on purpose. The routes never do, so nothing else
// would notice if a rule were weakened or removed.

fn valley_of(host: Str) -> Valley { Valley { name: "Far", host, invitation: "", last_day: 9 } }

// Hal hosts the valley "v".
fn game() -> State {
  var state = State {}
  state.valleys.put("v", valley_of("hal"))
  state
}

// Returns the rule that `user_id` would break by this edit of `game()`, or "" if there's none.
fn broken_by(user_id: Str, make_edit: fn(edit State)) -> Text {
  before = game()
  var after = copy before, tx = saved_state.fake_tx(user_id, Moment.epoch())
  make_edit(edit after)
  saved_state.run_rules(before, after, edit tx)
  tx.broken_rule.map(rule => "{rule}") else ""
}

test "only its host changes a valley" {
  expect broken_by("hal", state => {
    _ = state.valleys.update("v", it => { it.day = 2 })
  }) == ""

  expect broken_by("ann", state => {
    _ = state.valleys.update("v", it => { it.day = 2 })
  }).contains("only its host")

  expect broken_by("ann", state => state.valleys.put("w", valley_of("hal")))
    .contains("only its host")
}

fn add_valleys(edit state: State, count: Int) {
  for i in 0..count { state.valleys.put("{i}", valley_of("hal")) }
}

test "a member hosts at most 200 valleys" {
  expect broken_by("hal", state => add_valleys(edit state, 199)) == ""
  expect broken_by("hal", state => add_valleys(edit state, 200)).contains("200 valleys")
}
