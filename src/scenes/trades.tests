// Offering notes, and trading them.
import json
import tasks
import server/scenarios
import ../luck { Luck }
import ./helpers { FixedLuck, Game, is_refusal, numbers_in, sign_up, with_server }

with scenarios, Luck = FixedLuck {}

test "bearings that come back through trading don't change a map" {
  with_server(() => {
    (game, cy) = (Game(), sign_up("cy"))
    _ = game.join(cy)
    game.survey([game.ann])
    (own, numbers) = (game.map(game.ann), game.numbers(game.ann))

    // They go round a ring, in another order and with repeats.
    _ = game.accept(game.bo, game.offer(game.ann, "bo", numbers[5..] + numbers, []))
    _ = game.accept(game.bo, game.offer(cy, "bo", [], numbers.reversed()))
    receipt = game.accept(game.ann, game.offer(cy, "ann", numbers, []))
    expect receipt.json_at("new_notes") == "[]" and receipt.int_at("already_held.size") == 10
    for player in [game.ann, game.bo, cy] { expect game.map(player) == own }

    // A rival's own bearings are new, so they do count.
    fresh = game.walk(game.bo).int_at("notes.0.number")
    _ = game.accept(game.ann, game.offer(game.bo, "ann", [fresh], []))
    expect game.map(game.ann).landmarks[0].bearings > own.landmarks[0].bearings
  })
}

test "rivals see no bearings until both have agreed, and then each gets their side" {
  with_server(() => {
    (game, cy) = (Game(), sign_up("cy"))
    _ = game.join(cy)
    (anns, _) = (game.walk(game.ann), game.walk(game.bo, "crown_hill"))
    listed = game.get(game.bo, "/mapmakers/ann/notes")
    expect listed.int_at("notes.size") == 5 and not listed.body.contains("bearing")
    expect listed.json_at("notes.0.sighted.0") == anns.json_at("notes.0.sightings.0.landmark")

    offer = game.offer(game.ann, "bo", [1], [6, 7])
    expect game.get(game.bo, "/offers").json_at("offers.0") == offer.body
    expect game.get(cy, "/offers").int_at("offers.size") == 0
    expect game.accept(cy, offer).status() == 404
    expect is_refusal(game.accept(game.ann, offer), 403, "own_offer")
    expect game.note_count(game.ann) == 5 and game.note_count(game.bo) == 5

    expect game.accept(game.bo, offer).json_at("new_notes") == "[1]"
    expect game.numbers(game.ann) == [1, 2, 3, 4, 5, 6, 7]
    expect game.get(game.bo, "/notes").json_at("notes.0") == anns.json_at("notes.0")
    expect game.accept(game.bo, offer).status() == 404
  })
}

test "a rival's notes are listed a page at a time" {
  with_server(() => {
    (game, path) = (Game(), "/mapmakers/ann/notes")
    _ = game.walk(game.ann)
    pages: List<(Str, List<Int>, Int?)> = [
      ("limit=2", [1, 2], 2),
      ("after=2&limit=3", [3, 4, 5], none),
      ("after=5", [], none),
      ("limit=1000", [1, 2, 3, 4, 5], none),
    ]

    for (query, numbers, next) in pages {
      page = game.get(game.bo, "{path}?{query}")
      expect page.status() == 200 and numbers_in(page) == numbers
      expect json.parse(page.body).at("next").opt_int() == next
    }

    for limit in [0, 1_001] {
      expect game.get(game.bo, "{path}?limit={limit}").status() == 400
    }
  })
}

test "a traded note brings its hazards, and doesn't add to them when it comes back" {
  with_server(() => {
    game = Game()
    reports = game.walk(game.ann).int_at("notes.0.scouts.size")
    own = game.map(game.ann)
    expect reports > 0 and game.map(game.bo).hazards == []

    _ = game.accept(game.bo, game.offer(game.ann, "bo", [1], []))
    expect game.map(game.bo).hazards.sum(it => it.reports) == reports

    expect game.accept(game.ann, game.offer(game.bo, "ann", [1], [])).status() == 200
    expect game.map(game.ann) == own
  })
}

test "an offer is of held notes, to one rival at a time, and can be declined" {
  with_server(() => {
    game = Game(days: 1)
    _ = game.walk(game.ann)
    expect is_refusal(game.offer(game.ann, "bo", [6], []), 409, "not_held")
    expect is_refusal(game.offer(game.ann, "bo", [1], [2]), 409, "not_held")
    expect is_refusal(game.offer(game.ann, "bo", [], []), 400, "empty_offer")
    expect is_refusal(game.offer(game.ann, "ann", [1], []), 400, "own_offer")
    expect game.offer(game.ann, "hal", [1], []).status() == 404

    declined = game.offer(game.ann, "bo", [1], [])
    expect is_refusal(game.offer(game.ann, "bo", [2], []), 409, "offer_open")
    expect game.drop_offer(game.bo, declined).status() == 204

    late = game.offer(game.ann, "bo", [2], [])
    game.end_day()
    expect is_refusal(game.accept(game.bo, late), 409, "season_over")
    expect game.note_count(game.bo) == 0

    // It can still be withdrawn, but no new one can be made.
    expect game.drop_offer(game.ann, late).status() == 204
    expect is_refusal(game.offer(game.ann, "bo", [2], []), 409, "season_over")
    expect game.get(game.bo, "/offers").int_at("offers.size") == 0
  })
}

test "an offer names each note once, and two that cross can both be accepted" {
  with_server(() => {
    game = Game()
    _ = [game.walk(game.ann), game.walk(game.bo, legs: [])]
    anns = game.offer(game.ann, "bo", [3, 1, 3], [])
    expect anns.status() == 201 and anns.json_at("gives") == "[1,3]"

    bos = game.offer(game.bo, "ann", [6], [1])
    expect bos.status() == 201
    expect game.accept(game.ann, bos).json_at("new_notes") == "[6]"
    expect game.accept(game.bo, anns).body == `{"new_notes":[3],"already_held":[1]}`
  })
}

test "whatever fails, and though it's withdrawn at that moment, a trade is all or nothing" {
  with_server(() => {
    game = Game()
    _ = [game.walk(game.ann), game.walk(game.bo)]
    offer = game.offer(game.ann, "bo", [1], [6])
    replies = simulate(() => tasks.map_index(2, i => {
      if i == 0 { game.accept(game.bo, offer) } else { game.drop_offer(game.ann, offer) }
    }))

    counts = [game.note_count(game.ann), game.note_count(game.bo)]
    expect counts == [5, 5] or counts == [6, 6]
    if replies[0].end is :status(200) { expect counts == [6, 6] }
    if replies[1].end is :status(204) { expect counts == [5, 5] }
  })
}

test "when trades, a walk and the season's end come at once, a notebook gets just what succeeded" {
  with_server(() => {
    (game, cy) = (Game(days: 1), sign_up("cy"))
    _ = [game.join(cy), game.walk(game.bo), game.walk(cy)]
    offers = [game.offer(game.bo, "ann", [1, 2], []), game.offer(cy, "ann", [6], [])]
    statuses = simulate(only: [], () => tasks.map_index(4, i => {
      match i {
        0 | 1 => game.accept(game.ann, offers[i]).status()
        2 => game.walk(game.ann).status()
        else => game.post(game.host, "/nightfall", `{"day":1}`).status()
      }
    }))

    var expected = List<Int>()
    gains: List<(Int, List<Int>)> = [(200, [1, 2]), (200, [6]), (201, [11, 12, 13, 14, 15])]
    for i, (success, numbers) in gains {
      if statuses[i] == success { expected += numbers } else { expect statuses[i] == 409 }
    }

    expect statuses[3] == 200 and game.numbers(game.ann) == expected
  })
}
