// Ordering a walk, and reading its notes.
import tasks
import server/scenarios
import ../luck { Luck, RealLuck }
import ../travel { Leg }
import ./helpers { FixedLuck, Game, is_refusal, sign_up, with_server }

with scenarios, Luck = FixedLuck {}

test "a mapmaker has one walk a day, and only they get its notes" {
  with_server(() => {
    game = Game(days: 2)
    walked = game.walk(game.ann)
    expect walked.status() == 201 and walked.text_at("notes.0.at") == "beacon_hill"
    expect game.get(game.ann, "/notes").body == walked.body and game.note_count(game.bo) == 0
    expect is_refusal(game.walk(game.ann), 409, "already_walked")
    expect is_refusal(game.walk(game.host), 403, "mapmakers_only")
    expect is_refusal(game.walk(game.bo, "needle"), 409, "not_on_map")
    expect is_refusal(game.walk(game.bo, "atlantis"), 400, "unknown_landmark")

    game.end_day()
    expect game.walk(game.ann).int_at("notes.4.number") == 10
    expect game.get(game.ann, "/notes?after=2&limit=4").int_at("next") == 6
    expect not game.get(game.ann, "/notes?after=6&limit=4").body.contains("next")

    game.end_day()
    expect is_refusal(game.walk(game.bo), 409, "season_over")
  })
}

test "whatever fails, a walk that's sent again gets the same bearings, once"
    with Luck = RealLuck {} {
  with_server(() => {
    game = Game()
    ann = game.ann.with_header("idempotency-key", "k")
    first = simulate(() => game.walk(ann))
    again = game.walk(ann)
    expect again.status() == 201 and game.get(game.ann, "/notes").body == again.body
    if first.end is :status(201) { expect first.body == again.body }
  })
}

test "a walk has at most four legs and 2 km, on real bearings" {
  with_server(() => {
    game = Game()
    step = `{"bearing":0,"metres":1}`
    for legs in [
      `{"bearing":360,"metres":1}`,
      `{"bearing":-1,"metres":1}`,
      `{"bearing":0,"metres":0}`,
      `{"bearing":0,"metres":2000},{"bearing":0,"metres":1}`,
      List.filled(5, step).join(","),
    ] {
      body = `{"from":"crown_hill","legs":[LEGS]}`.replace("LEGS", legs)
      expect game.post(game.ann, "/walks", body).status() == 400
    }

    expect game.note_count(game.ann) == 0
  })
}

test "a walk's refusals come in order" {
  with_server(() => {
    (game, jo) = (Game(days: 1), sign_up("jo"))
    expect game.walk(game.ann).status() == 201
    expect is_refusal(game.walk(jo, legs: [Leg { bearing: 0.0, metres: 2_001 }]), 400, "too_far")
    expect game.walk(jo, legs: []).status() == 404

    off_map = game.map(game.ann).unplaced[0].landmark.name
    expect is_refusal(game.walk(game.ann, off_map), 409, "already_walked")

    game.end_day()
    expect is_refusal(game.walk(game.ann, off_map), 409, "season_over")
    expect is_refusal(game.walk(game.host, off_map), 403, "mapmakers_only")
  })
}

test "of walks that are ordered at once, each mapmaker gets one" {
  with_server(() => {
    game = Game()
    players = [game.ann, game.bo, game.ann, game.bo]
    statuses = simulate(only: [], () => tasks.map_index(4, i => game.walk(players[i]).status()))
    expect statuses.sorted() == [201, 201, 409, 409]
    expect game.note_count(game.ann) == 5 and game.note_count(game.bo) == 5
  })
}

test "a note says who walked which legs and when, and so does a rival's list of it" {
  with_server(() => {
    game = Game()
    game.end_day()
    cy = sign_up("cy")
    expect game.join(cy).int_at("day") == 2

    legs = `[{"bearing":0,"metres":80},{"bearing":90,"metres":30}]`
    walked = game.post(cy, "/walks", `{"from":"crown_hill","legs":LEGS}`.replace("LEGS", legs))
    expect [0, 1, 2].map(i => walked.int_at("notes.{i}.paced")) == [0, 80, 30]

    // Yesterday's unused walk isn't carried over.
    expect game.walk(game.bo).status() == 201 and game.walk(game.bo).status() == 409

    _ = game.accept(game.bo, game.offer(cy, "bo", [2], []))
    listed = game.get(game.bo, "/mapmakers/cy/notes")
    expect [0, 1, 2].map(i => listed.json_at("notes.{i}.is_held")) == ["false", "true", "false"]
    for reply in [walked, listed] {
      expect reply.text_at("notes.0.author") == "cy" and reply.int_at("notes.0.day") == 2
      expect reply.text_at("notes.0.at") == "crown_hill"
    }
  })
}

test "each stop is scouted, and a rival sees the reports only with the note" {
  with_server(() => {
    // Every stop of this walk has water or a cliff within 800 m.
    game = Game()
    walked = game.walk(game.ann, "crown_hill")
    for i in 0..5 { expect walked.int_at("notes.{i}.scouts.size") > 0 }

    listed = game.get(game.bo, "/mapmakers/ann/notes")
    expect listed.int_at("notes.size") == 5
    for word in ["scouts", "paced", "water", "cliff"] { expect not listed.contains(word) }

    _ = game.accept(game.bo, game.offer(game.ann, "bo", [1], []))
    expect game.get(game.bo, "/notes").json_at("notes.0.scouts") == walked.json_at("notes.0.scouts")
  })
}
