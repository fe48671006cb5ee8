// Opening a valley, the hosting key, and the days of a season.
import server/scenarios { Reply, count_files_containing, kill, start, stored_rows }
import ../luck { Luck, RealLuck }
import ../main
import ./helpers { Cast, FixedLuck, Game, is_refusal, open_valley, sign_up, with_server }

with scenarios, Luck = FixedLuck {}

test "a valley is opened once for each idempotency key, even across a crash" {
  with_server(() => {
    hal = sign_up("hal").with_header("idempotency-key", "k")
    opened = open_valley(hal)
    expect opened.status() == 201 and opened.int_at("day") == 1 and opened.int_at("last_day") == 10

    kill()
    start([])
    expect open_valley(hal).text_at("id") == opened.text_at("id")
  })
}

test "each valley has its own ground, and each walk its own errors" with Luck = RealLuck {} {
  with_server(() => {
    (game, other) = (Game(), Game(Cast(prefix: "x")))
    expect game.get(game.host, "/ground").body != other.get(other.host, "/ground").body

    (anns, bos) = (game.walk(game.ann), game.walk(game.bo))
    expect anns.json_at("notes.0.sightings") != bos.json_at("notes.0.sightings")
  })
}

test "a valley needs a name, and a season of 1 to 100 days" {
  with_server(() => {
    hal = sign_up("hal")
    for body in [`{"name":""}`, `{"name":"Far","days":0}`, `{"name":"Far","days":101}`] {
      expect hal.post("/valleys", body).status() == 400
    }
  })
}

test "a valley's name has up to 80 characters, however many bytes they take" {
  with_server(() => {
    hal = sign_up("hal")
    expect open_valley(hal, "é".repeat(80)).status() == 201
    expect open_valley(hal, "é".repeat(81)).status() == 400
  })
}

test "once there's a hosting key, strangers can't fill the server, and older valleys play on" {
  with_server(() => {
    game = Game()
    start(["HOSTING_KEY=open sesame"])
    for client in [sign_up("cy"), sign_up("di"), game.host] {
      expect is_refusal(open_valley(client), 403, "hosting_key")
    }

    expect stored_rows("valleys").size == 1 and stored_rows("grounds").size == 1
    expect game.walk(game.ann).status() == 201 and game.commission("needle").status() == 201
    game.end_day()
  })
}

test "only the exact hosting key opens a valley, and nothing else needs it or shows it" {
  scenarios.run(main.main, settings: ["HOSTING_KEY=open sesame"], () => {
    cast = Cast()
    hal = cast.host
    var refused: List<Reply> = [open_valley(hal)]
    for key in ["Open Sesame", "", "open", "open sesame ", " open sesame", "open sesame\0"] {
      refused.push(open_valley(hal, key: key))
    }

    for key in ["null", "true", `["open sesame"]`] {
      refused.push(hal.post("/valleys", `{"name":"Far","key":KEY}`.replace("KEY", key)))
    }

    expect refused.all(it => is_refusal(it, 403, "hosting_key") and not it.contains("sesame"))
    expect hal.get("/valleys").int_at("valleys.size") == 0
    expect Luck.seed never called

    game = Game(cast, key: "open sesame")
    expect game.valley.json_at("takes_newcomers") == "true"
    for reply in [game.valley, game.join(sign_up("cy")), game.walk(game.ann)] {
      expect reply.status() == 201 and not reply.contains("sesame")
    }

    expect scenarios.Checkpoint {}.places_reached("sesame") == []
    expect count_files_containing("sesame") == 0
  })
}

test "with no hosting key, or an empty one, anyone may host and `key` is ignored" {
  with_server(() => {
    if each(false, true) { start(["HOSTING_KEY="]) }
    hal = sign_up("hal")
    expect open_valley(hal).status() == 201
    for key in [`"anything"`, `""`, "null", "7"] {
      expect hal.post("/valleys", `{"name":"Far","key":KEY}`.replace("KEY", key)).status() == 201
    }
  })
}

test "the host ends each day once, and the ground is hidden until the last has ended" {
  with_server(() => {
    game = Game(days: 2)
    expect is_refusal(game.post(game.ann, "/nightfall", `{"day":1}`), 403, "host_only")
    expect game.post(game.host, "/nightfall", `{"day":1}`).int_at("day") == 2
    expect is_refusal(game.post(game.host, "/nightfall", `{"day":1}`), 409, "wrong_day")
    expect is_refusal(game.get(game.ann, "/ground"), 403, "ground_hidden")

    game.end_day()
    expect game.get(game.ann, "/ground").body == game.get(game.host, "/ground").body
    expect is_refusal(game.post(game.host, "/nightfall", `{"day":2}`), 409, "season_over")
    expect is_refusal(game.join(sign_up("cy")), 409, "season_over")
  })
}
