// Handing a valley to a new host, and how many valleys a member may host.
import tasks
import server/scenarios { TestClient, kill, start, stored_rows }
import ../ground
import ../luck { Luck }
import ./helpers { Cast, FixedLuck, Game, hand_over, is_refusal, open_valley, sign_up, with_server }
import ./routes { reads }

with scenarios, Luck = FixedLuck {}

fn valley_count(client: TestClient) -> Int { client.get("/valleys").int_at("valleys.size") }

test "a handover moves the valley to its new host, and the old one gets 404" {
  with_server(() => {
    (game, ida) = (Game(days: 3), sign_up("Ida"))
    game.end_day()
    (shown, ground) = (game.get(game.host, ""), game.get(game.host, "/ground"))
    handed = hand_over(game.host, game.valley, "IDA")
    expect handed.status() == 200 and handed.body == `{"host":"Ida"}`

    listed = ida.get("/valleys")
    expect listed.json_at("valleys.0") == shown.body and listed.int_at("valleys.0.day") == 2
    expect listed.text_at("valleys.0.invitation") == game.invitation
    expect game.get(ida, "/ground").body == ground.body

    expect valley_count(game.host) == 0
    expect reads(game, game.host, "needle").all(told => told.split(' ').get(2) == "404")
    for refused in [
      game.post(game.host, "/nightfall", `{"day":2}`),
      game.set_entry(game.host, false),
      game.commission("needle"),
      game.award("needle"),
      hand_over(game.host, game.valley, "hal"),
    ] {
      expect is_refusal(refused, 404, "not_found")
    }

    expect game.post(ida, "/nightfall", `{"day":2}`).int_at("day") == 3
    expect game.join(sign_up("jo")).status() == 201
  })
}

test "a handover's refusals come in order and change nothing, and nor does naming oneself" {
  with_server(() => {
    (game, jo, _) = (Game(days: 3), sign_up("jo"), sign_up("Ida"))
    saved = stored_rows("valleys")
    for body in [`{}`, `{"to":null}`, `{"to":7}`, `{"to":["Ida"]}`, `{"to":""}`] {
      for client in [game.host, game.ann, jo] {
        expect game.post(client, "/host", body).status() == 400
      }
    }

    for name in ["nobody", "ida\0", "x".repeat(65_000)] {
      expect is_refusal(hand_over(game.host, game.valley, name), 404, "no_such_member")
    }

    expect hand_over(game.host, game.valley, "HAL").body == `{"host":"hal"}`
    for name in ["Ida", "nobody", "ann", "jo"] {
      expect is_refusal(hand_over(game.ann, game.valley, name), 403, "host_only")
      expect is_refusal(hand_over(jo, game.valley, name), 404, "not_found")
    }

    expect stored_rows("valleys") == saved and stored_rows("former_hosts").size == 0

    game.end_season()
    for name in ["Ida", "nobody", "ann", "hal"] {
      expect is_refusal(hand_over(game.host, game.valley, name), 409, "season_over")
    }

    expect is_refusal(hand_over(game.ann, game.valley, "Ida"), 403, "host_only")
    expect is_refusal(hand_over(jo, game.valley, "Ida"), 404, "not_found")
  })
}

test "no handover lets a mapmaker see the ground, or lets someone who could see it play" {
  with_server(() => {
    (game, other, ida) = (Game(), Game(Cast(prefix: "x")), sign_up("Ida"))
    expect is_refusal(hand_over(game.host, game.valley, "ann"), 409, "is_mapmaker")
    expect is_refusal(game.get(game.ann, "/ground"), 403, "ground_hidden")

    // What someone does in another valley makes no difference.
    expect hand_over(game.host, game.valley, "Ida").status() == 200
    expect hand_over(ida, game.valley, "xann").status() == 200
    expect other.join(game.host).status() == 201

    kill()
    start([])
    expect game.set_entry(other.ann, each(true, false)).status() == 200
    expect is_refusal(game.join(other.ann), 409, "is_host")
    for former in [game.host, ida] { expect is_refusal(game.join(former), 409, "was_host") }
  })
}

test "after a handover the game goes on as it stood" {
  with_server(() => {
    (game, ida, goal) = (Game(days: 3), sign_up("Ida"), "hermitage")
    _ = [game.set_entry(game.host, false), game.walk(game.ann)]
    game.end_day()
    Luck.seed.answer_next(4)  // This party loses two of its hikers on Ann's trail.
    _ = [game.commission(goal), game.walk(game.ann, "crown_hill")]
    offer = game.offer(game.ann, "bo", [1], [])
    expect game.publish(game.ann, goal).int_at("hikers.arrived") == 18

    told = [game.ann, game.bo, game.host].map(client => reads(game, client, goal))
    expect hand_over(game.host, game.valley, "Ida").status() == 200
    expect [game.ann, game.bo, ida].map(client => reads(game, client, goal)) == told
    expect is_refusal(game.join(sign_up("jo")), 409, "entry_closed")
    expect is_refusal(game.walk(game.ann), 409, "already_walked")
    expect is_refusal(game.publish(game.ann, goal), 409, "already_published")

    expect game.accept(game.bo, offer).json_at("new_notes") == "[1]"
    expect game.post(ida, "/commissions/{goal}/award", "").text_at("winner") == "ann"
    expect game.get(ida, "/standings").int_at("standings.0.score.total") == 68
    expect game.post(ida, "/commissions", `{"destination":"needle"}`).status() == 201
  })
}

test "a handover needs no hosting key, outlasts a kill, and can be handed back" {
  with_server(() => {
    (game, ida) = (Game(days: 3), sign_up("Ida"))
    start(["HOSTING_KEY=open sesame"])
    expect hand_over(game.host, game.valley, "Ida").status() == 200

    kill()
    start(["HOSTING_KEY=open sesame"])
    expect is_refusal(open_valley(ida), 403, "hosting_key")
    expect hand_over(ida, game.valley, "hal").text_at("host") == "hal"
    expect game.post(ida, "/nightfall", `{"day":1}`).status() == 404
    game.end_day()
    expect is_refusal(game.join(game.host), 409, "is_host")
  })
}

test "of two handovers at once, just one is made" {
  with_server(() => {
    (game, names) = (Game(days: 3), ["Ida", "jo"])
    heirs = names.map(name => sign_up(name))
    replies =
      simulate(only: [], () => tasks.map_index(2, i => hand_over(game.host, game.valley, names[i])))
    expect replies.map(it => it.status()).sorted() == [200, 404]
    for i, reply in replies {
      if reply.status() == 200 {
        expect reply.text_at("host") == names[i] and valley_count(heirs[i]) == 1
      } else {
        expect valley_count(heirs[i]) == 0
      }
    }

    expect valley_count(game.host) == 0
  })
}

test "someone who joins as they're handed the valley either plays or hosts" {
  with_server(() => {
    (game, ida) = (Game(), sign_up("Ida"))
    replies = simulate(only: [], () => tasks.map_index(2, i => {
      if i == 0 { hand_over(game.host, game.valley, "Ida") } else { game.join(ida) }
    }))

    if replies[0].status() == 200 {
      expect is_refusal(replies[1], 409, "is_host")
      expect is_refusal(game.walk(ida), 403, "mapmakers_only")
    } else {
      expect is_refusal(replies[0], 409, "is_mapmaker") and replies[1].status() == 201
      expect is_refusal(game.get(ida, "/ground"), 403, "ground_hidden")
    }
  })
}

test "whatever fails, a valley has one host, and its handover is safe to retry" {
  with_server(() => {
    (game, ida) = (Game(), sign_up("Ida"))
    hal = game.host.with_header("idempotency-key", "k")
    first = simulate(() => hand_over(hal, game.valley, "Ida"))
    is_handed = valley_count(ida) == 1
    expect valley_count(game.host) + valley_count(ida) == 1
    expect is_refusal(game.join(game.host), 409, if is_handed { "was_host" } else { "is_host" })
    if first.end is :status(200) { expect is_handed }
    expect hand_over(hal, game.valley, "Ida").body == `{"host":"Ida"}`

    // A late repeat doesn't take the valley from him again.
    expect hand_over(ida, game.valley, "hal").status() == 200
    expect hand_over(hal, game.valley, "Ida").status() == 200 and valley_count(ida) == 0
  })
}

test "a handed valley counts towards its new host's 200, and no longer the old one's" {
  set_time_limit(120s)
  with_server(() => {
    (game, ida, jo) = (Game(days: 3), sign_up("Ida"), sign_up("jo"))
    spare = open_valley(game.host)
    expect hand_over(game.host, spare, "Ida").status() == 200
    for _ in 0..199 {
      for host in [game.host, ida] { expect open_valley(host).status() == 201 }
    }

    // That one is among her 200, so she can't open another until she hands it on.
    expect is_refusal(open_valley(ida), 409, "too_many_valleys")
    expect hand_over(ida, spare, "jo").status() == 200
    expect open_valley(ida).status() == 201

    expect hand_over(game.host, game.valley, "hal").status() == 200
    expect is_refusal(hand_over(game.host, game.valley, "Ida"), 409, "too_many_valleys")
    expect game.join(ida).status() == 201
    expect is_refusal(hand_over(game.host, game.valley, "Ida"), 409, "too_many_valleys")
    expect valley_count(game.host) == 200

    expect hand_over(game.host, game.valley, "jo").status() == 200 and valley_count(jo) == 2
    expect [0, 1].map(_ => open_valley(game.host).status()) == [201, 409]

    // A missing hosting key is still the first refusal.
    start(["HOSTING_KEY=open sesame"])
    expect is_refusal(open_valley(ida), 403, "hosting_key")
    expect valley_count(ida) == 201  // She plays in one.
  })
}

test "a stranger can hand a member 100 valleys, and they can still open 100 of their own" {
  set_time_limit(120s)
  with_server(() => {
    (eve, hal) = (sign_up("eve"), sign_up("hal"))
    for _ in 0..100 {
      expect hand_over(eve, open_valley(eve), "hal").status() == 200
    }

    expect is_refusal(hand_over(eve, open_valley(eve), "hal"), 409, "too_many_valleys")
    expect valley_count(eve) == 1

    own = List.filled_by(100, _ => open_valley(hal))
    expect own.all(opened => opened.status() == 201)
    expect is_refusal(open_valley(hal), 409, "too_many_valleys")
    expect hand_over(hal, own[0], "hal").status() == 200 and valley_count(hal) == 200
  })
}

test "of two handovers at once to a member who hosts 99, just one is made" {
  set_time_limit(120s)
  with_server(() => {
    (ida, hosts) = (sign_up("Ida"), [sign_up("eve"), sign_up("hal")])
    for _ in 0..99 { _ = open_valley(ida) }
    opened = hosts.map(host => open_valley(host))
    replies =
      simulate(only: [], () => tasks.map_index(2, i => hand_over(hosts[i], opened[i], "Ida")))
    expect replies.count(it => it.status() == 200) == 1 and valley_count(ida) == 100
    for i, reply in replies {
      expect valley_count(hosts[i])
        == if is_refusal(reply, 409, "too_many_valleys") { 1 } else { 0 }
    }
  })
}
