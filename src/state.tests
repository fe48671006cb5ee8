// These tests break each rule in `State.rules` on purpose. The routes never do, so nothing else
// would notice if a rule were weakened or removed.
import ./landscape

fn valley_of(host: Str) -> Valley {
  hilltops = [Point { x: 1, y: 1 }, Point { x: 2, y: 2 }]
  Valley { name: "Far", host, invitation: "", hilltops, last_day: 9 }
}

fn note_by(author: Str, day: Int) -> Note {
  Note { author, day, stop: Stop { at: none, paced: 0, halted_by: none, sightings: [] } }
}

// `add_note` only takes a real visit, so these tests write their notes themselves.
fn write_note(edit state: State, note: Note) -> Int {
  number = state.notes.count_under("v") + 1
  state.notes.insert(("v", number), note)
  number
}

fn take_walk(edit state: State, name: Str, day: Int) {
  number = write_note(edit state, note_by(name, day))
  state.walks.put(("v", name, day), Walk { notes: [number] })
  _ = state.mapmakers.update(("v", name), it => it.notebook.add([number]))
}

// Hal hosts the valley "v", where Ann and Bo play. It's day 1, and Bo has walked and written
// note 1.
fn game() -> State {
  var state = State {}
  state.valleys.put("v", valley_of("hal"))
  state.grounds.put("v", landscape.generate(1))
  for name in ["ann", "bo"] { state.mapmakers.put(("v", name), Mapmaker { name }) }
  take_walk(edit state, "bo", 1)
  state
}

// Returns the rule that `user_id` would break by this edit of `game()`, or "" if there's none.
fn broken_by(user_id: Str, make_edit: fn(edit State)) -> Text {
  broken_from(game(), user_id, make_edit)
}

fn broken_from(before: State, user_id: Str, make_edit: fn(edit State)) -> Text {
  var after = copy before, tx = saved_state.fake_tx(user_id, Moment.epoch())
  make_edit(edit after)
  saved_state.run_rules(before, after, edit tx)
  tx.broken_rule.map(rule => "{rule}") else ""
}

test "only its host changes a valley" {
  expect broken_by("hal", state => {
    _ = state.valleys.update("v", it => { it.day = 2 })
  }) == ""

  expect broken_by("ann", state => {
    _ = state.valleys.update("v", it => { it.day = 2 })
  }).contains("only its host")

  expect broken_by("ann", state => state.valleys.put("w", valley_of("hal")))
    .contains("only its host")
}

fn hand_to(edit state: State, name: Str) {
  state.valleys.put("v", valley_of(name))
  state.former_hosts.put(("v", "hal"), FormerHost {})
}

// `game()`, once Hal has handed it to Ida.
fn handed_game() -> State {
  var state = game()
  hand_to(edit state, "ida")
  state
}

test "only its host hands a valley over" {
  expect broken_by("hal", state => hand_to(edit state, "ida")) == ""
  expect broken_by(each("ann", "ida", ""), state => hand_to(edit state, "ida"))
    .contains("only its host")
  expect broken_from(handed_game(), "hal", state => hand_to(edit state, "hal"))
    .contains("only its host")
}

test "a mapmaker isn't made the host" {
  expect broken_by("hal", state => hand_to(edit state, "ann")).contains("isn't made the host")
}

test "a valley remembers just who has hosted it" {
  for rule in [
    broken_by("hal", state => state.valleys.put("v", valley_of("ida"))),
    broken_by("hal", state => state.former_hosts.put(("v", "cy"), FormerHost {})),
    broken_from(handed_game(), "ida", state => state.former_hosts.remove(("v", "hal"))),
  ] {
    expect rule.contains("remembers")
  }
}

test "a handover changes just the host" {
  expect broken_by("hal", state => {
    hand_to(edit state, "ida")
    match each(0..9) {
      0 => state.valleys.put("v", Valley { ..valley_of("ida"), day: 2 })
      1 => state.valleys.put("v", Valley { ..valley_of("ida"), invitation: "new" })
      2 => state.valleys.put("v", Valley { ..valley_of("ida"), takes_newcomers: false })
      3 => give(edit state, "ann", [1])
      4 => state.walks.remove(("v", "bo", 1))
      5 => state.notes.remove(("v", 1))
      6 => state.offers.put(("v", "o"), gift)
      7 => state.commissions.put(("v", "needle"), to_needle)
      else => state.trails.put(("v", 1), trail_by("bo", 3))
    }
  }).contains("just the host")
}

fn add_valleys(edit state: State, count: Int) {
  made = state.ground("v")
  for i in 0..count {
    state.valleys.put("{i}", valley_of("hal"))
    state.grounds.put("{i}", made)
  }
}

test "a member hosts at most 200 valleys" {
  expect broken_by("hal", state => add_valleys(edit state, 199)) == ""
  expect broken_by("hal", state => add_valleys(edit state, 200)).contains("200 valleys")
}

// Returns the rule that's broken if Ida hands the valley back to Hal, who hosts this many others.
fn broken_by_handing_back(others: Int) -> Text {
  var before = handed_game()
  add_valleys(edit before, others)
  broken_from(before, "ida", state => {
    state.valleys.put("v", valley_of("hal"))
    state.former_hosts.put(("v", "ida"), FormerHost {})
  })
}

test "no handover takes a member past 100 valleys" {
  expect broken_by_handing_back(99) == ""
  expect broken_by_handing_back(each(100, 200)).contains("past 100 valleys")
}

test "a member who was handed 200 valleys before that rule can run them, and hand them on" {
  var full = handed_game()
  for i in 0..199 { full.valleys.put("{i}", valley_of("ida")) }
  expect broken_from(full, "ida", state => {
    state.valleys.put("v", Valley { ..valley_of("ida"), day: 2 })
  }) == ""

  expect broken_from(full, "ida", state => {
    state.valleys.put("v", valley_of("jo"))
    state.former_hosts.put(("v", "ida"), FormerHost {})
  }) == ""
}

test "a valley is opened with its ground" {
  expect broken_by("hal", state => state.valleys.put("w", valley_of("hal"))).contains("its ground")
}

test "the ground never changes" {
  expect broken_by("hal", state => state.grounds.put("v", landscape.generate(2))).contains("ground")
}

test "the hilltops never move" {
  expect broken_by("hal", state => {
    _ = state.valleys.update("v", it => { it.hilltops[1] = Point { x: 3, y: 3 } })
  }).contains("hilltops")
}

test "a host, past or present, doesn't play" {
  expect broken_by("cy", state => state.mapmakers.put(("v", "cy"), Mapmaker { name: "cy" })) == ""
  expect broken_by("hal", state => state.mapmakers.put(("v", "hal"), Mapmaker { name: "hal" }))
    .contains("doesn't play")

  name = each("hal", "ida")
  expect broken_from(handed_game(), name, state => {
    state.mapmakers.put(("v", name), Mapmaker { name })
  }).contains("doesn't play")
}

test "nobody joins a closed valley" {
  var closed = game()
  closed.valleys.put("v", Valley { ..valley_of("hal"), takes_newcomers: false })
  expect broken_from(closed, each("cy", "hal"), state => {
    state.mapmakers.put(("v", "cy"), Mapmaker { name: "cy" })
  }).contains("closed valley")

  expect broken_from(closed, "ann", state => state.valleys.put("v", valley_of("hal")))
    .contains("only its host")
  expect broken_from(closed, "ann", state => take_walk(edit state, "ann", 1)) == ""
}

fn add_mapmakers(edit state: State, count: Int) {
  for i in 0..count { state.mapmakers.put(("v", "{i}"), Mapmaker { name: "{i}" }) }
}

test "a valley has at most 16 mapmakers" {
  expect broken_by("0", state => add_mapmakers(edit state, 14)) == ""
  expect broken_by("0", state => add_mapmakers(edit state, 15)).contains("full")
}

fn host_and_seat_ann(edit state: State, count: Int) {
  add_valleys(edit state, count)
  for i in 0..count {
    state.mapmakers.put(("{i}", "ann"), Mapmaker { name: "ann" })
  }
}

test "a member plays in at most 200 valleys" {
  var before = game(), tx = saved_state.fake_tx("ann", Moment.epoch())
  host_and_seat_ann(edit before, 199)
  saved_state.run_rules(before, before, edit tx)
  expect tx.broken_rule is none

  before.valleys.put("w", valley_of("cy"))
  var after = copy before
  after.mapmakers.put(("w", "ann"), Mapmaker { name: "ann" })
  saved_state.run_rules(before, after, edit tx)
  expect tx.broken_rule is some(rule) and "{rule}".contains("play in more than 200")
}

test "a mapmaker has one walk a day" {
  expect broken_by("ann", state => take_walk(edit state, "ann", 1)) == ""
  expect broken_by("bo", state => take_walk(edit state, "bo", each(1, 2))).contains("one walk")
  expect broken_by("bo", state => take_walk(edit state, "ann", 1)).contains("one walk")
  expect broken_by("bo", state => state.walks.remove(("v", "bo", 1))).contains("one walk")
}

test "a note is written on a walk, and never changes" {
  name = each("ann", "bo")
  expect broken_by(name, state => { _ = write_note(edit state, state.note("v", 1)) })
    .contains("a note is")
  expect broken_by(name, state => state.notes.put(("v", 1), note_by("cy", 1))).contains("a note is")
  expect broken_by(name, state => state.notes.remove(("v", 1))).contains("a note is")
}

// Bo asks for nothing in return for note 1.
const gift = Offer { from: "bo", to: "ann", gives: [1], wants: [] }

test "an offer is its maker's own, of notes that are held" {
  expect broken_by("bo", state => state.offers.put(("v", "o"), gift)) == ""
  expect broken_by("ann", state => state.offers.put(("v", "o"), gift)).contains("an offer is")

  // Its terms can't be changed under the rival who's about to accept them.
  var offered = game()
  offered.offers.put(("v", "o"), gift)
  expect broken_from(offered, "bo", state => state.offers.put(("v", "o"), Offer {
    ..gift,
    gives: [],
  })).contains("an offer is")

  unheld = each(Offer { ..gift, gives: [2] }, Offer { ..gift, wants: [1] })
  expect broken_by("bo", state => state.offers.put(("v", "o"), unheld)).contains("an offer is")
}

fn give(edit state: State, name: Str, numbers: [Int]) {
  _ = state.mapmakers.update(("v", name), it => it.notebook.add(numbers))
}

// Bo has offered note 1 for Ann's note 2. Returns the rule that's broken if `user_id` removes that
// offer, and gives Ann and Bo these notes.
fn broken_by_settling(user_id: Str, to_ann: [Int], to_bo: [Int]) -> Text {
  var before = game()
  take_walk(edit before, "ann", 1)
  take_walk(edit before, "bo", 2)
  before.offers.put(("v", "o"), Offer { ..gift, wants: [2] })
  broken_from(before, user_id, state => {
    state.offers.remove(("v", "o"))
    give(edit state, "ann", to_ann)
    give(edit state, "bo", to_bo)
  })
}

test "a notebook only grows, by its owner's walk or an agreed trade" {
  expect broken_by_settling("ann", [1], [2]) == "" and broken_by_settling("bo", [], []) == ""
  expect broken_by_settling("cy", [], []).contains("an offer is")
  expect broken_by_settling("bo", [1], [2]).contains("a notebook")
  expect broken_by_settling("ann", [1], []).contains("a notebook")
  expect broken_by_settling("ann", [1, 3], [2]).contains("a notebook")
  expect broken_by("ann", state => give(edit state, "ann", [1])).contains("a notebook")
  expect broken_by("bo", state => state.mapmakers.put(("v", "bo"), Mapmaker { name: "bo" }))
    .contains("a notebook")
}

const to_needle = Commission { destination: :needle, prize: 5, party: 0 }

fn trail_by(maker: Str, arrived: Int) -> Trail {
  report = Report { arrived, lost: 20 - arrived, halted: [] }
  Trail { maker, day: 1, from: :beacon_hill, destination: :needle, legs: [], report }
}

test "only the host opens or awards a commission" {
  expect broken_by("hal", state => state.commissions.put(("v", "needle"), to_needle)) == ""
  expect broken_by("ann", state => state.commissions.put(("v", "needle"), to_needle))
    .contains("only the host")
}

test "a trail is published today, for an open commission, and never changes" {
  var before = game()
  before.commissions.put(("v", "needle"), to_needle)
  before.commissions.put(("v", "gibbet"), Commission {
    ..to_needle,
    destination: :gibbet,
    winner: "bo",
  })

  before.trails.put(("v", 1), trail_by("bo", 3))
  own = trail_by("ann", 3)
  expect broken_from(before, "ann", state => state.trails.put(("v", 2), own)) == ""
  expect broken_from(before, "ann", state => state.trails.put(("v", 1), own)).contains("a trail is")

  wrong = each(
    Trail { ..own, maker: "cy" },
    Trail { ..own, day: 2 },
    Trail { ..own, destination: :gibbet },
  )
  expect broken_from(before, "ann", state => state.trails.put(("v", 2), wrong))
    .contains("a trail is")
}

// Returns the rule that's broken if the host changes the commission like this, when Bo's trail is
// better than Ann's.
fn broken_by_awarding(earlier: Commission, later: Commission) -> Text {
  var before = game()
  before.commissions.put(("v", "needle"), earlier)
  before.trails.put(("v", 1), trail_by("ann", 3))
  before.trails.put(("v", 2), trail_by("bo", 4))
  broken_from(before, "hal", state => state.commissions.put(("v", "needle"), later))
}

test "a commission is awarded once, to its best trail" {
  (to_ann, to_bo) =
    (Commission { ..to_needle, winner: "ann" }, Commission { ..to_needle, winner: "bo" })
  expect broken_by_awarding(to_needle, to_bo) == ""
  expect broken_by_awarding(to_needle, to_ann).contains("awarded once")
  expect broken_by_awarding(to_needle, Commission { ..to_bo, prize: 6 }).contains("awarded once")
  expect broken_by_awarding(to_ann, each(to_bo, to_needle)).contains("awarded once")
  expect broken_by("hal", state => state.commissions.put(("v", "needle"), to_bo))
    .contains("awarded once")

  // Nor can it be removed, to be opened and paid again.
  var paid = game()
  paid.commissions.put(("v", "needle"), to_bo)
  expect broken_from(paid, "hal", state => state.commissions.remove(("v", "needle")))
    .contains("awarded once")
}

fn on_day(day: Day, is_over: Bool = false) -> Valley { Valley { ..valley_of("hal"), day, is_over } }

// Returns the rule that's broken if the host changes the valley like this. Its last day is the 9th.
fn broken_by_moving(earlier: Valley, later: Valley) -> Text {
  var before = State {}
  before.valleys.put("v", earlier)
  broken_from(before, "hal", state => state.valleys.put("v", later))
}

test "a season runs forward, a day at a time" {
  expect broken_by_moving(on_day(8), on_day(9)) == ""
  expect broken_by_moving(on_day(9), on_day(9, is_over: true)) == ""
  for (earlier, later) in [
    (on_day(2), on_day(1)),
    (on_day(2), on_day(4)),
    (on_day(9), on_day(10)),
    (on_day(8), on_day(8, is_over: true)),
    (on_day(8), on_day(9, is_over: true)),
    (on_day(9, is_over: true), on_day(9)),
    (on_day(2), Valley { ..on_day(2), last_day: 2 }),
  ] {
    expect broken_by_moving(earlier, later).contains("runs forward")
  }

  expect broken_by("hal", state => state.valleys.put("w", on_day(2))).contains("runs forward")
  expect broken_by("hal", state => state.valleys.remove("v")).contains("runs forward")
}

test "nobody joins, trades or commissions after the season" {
  var over = game()
  over.valleys.put("v", on_day(9, is_over: true))
  for rule in [
    broken_from(over, "cy", state => state.mapmakers.put(("v", "cy"), Mapmaker { name: "cy" })),
    broken_from(over, "bo", state => state.offers.put(("v", "o"), gift)),
    broken_from(over, "hal", state => state.commissions.put(("v", "needle"), to_needle)),
  ] {
    expect rule.contains("after the season")
  }

  over.offers.put(("v", "o"), gift)
  expect broken_from(over, "bo", state => state.offers.remove(("v", "o"))) == ""
  expect broken_from(over, "ann", state => {
    state.offers.remove(("v", "o"))
    give(edit state, "ann", [1])
  }).contains("after the season")
}
