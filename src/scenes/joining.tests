// Joining a valley, and closing it to newcomers.
import tasks
import server/scenarios { kill, start }
import ../luck { Luck }
import ./helpers { FixedLuck, Game, is_refusal, sign_up, with_server }

with scenarios, Luck = FixedLuck {}

test "a mapmaker joins once, by the host's invitation, and is given two hilltops" {
  with_server(() => {
    (game, cy) = (Game(), sign_up("cy"))
    expect game.get(cy, "").status() == 404 and cy.get("/valleys").int_at("valleys.size") == 0
    expect game.post(cy, "/mapmakers", `{"invitation":"guess"}`).status() == 404
    expect is_refusal(game.join(game.host), 409, "is_host")

    joined = game.join(cy)
    expect joined.json_at("mapmakers") == `["ann","bo","cy"]`
      and not joined.contains(game.invitation)
    expect joined.int_at("hilltops.size") == 2
    expect joined.json_at("hilltops.1") == game.get(game.host, "/ground").json_at("landmarks.1")
    expect cy.get("/valleys").json_at("valleys.0") == joined.body
    expect is_refusal(game.join(cy), 409, "already_joined")
  })
}

test "a closed valley takes no newcomers until its host opens it, and its mapmakers play on" {
  with_server(() => {
    (game, cy) = (Game(), sign_up("cy"))
    for _ in 0..2 {
      closed = game.set_entry(game.host, false)
      expect closed.status() == 200 and closed.json_at("takes_newcomers") == "false"
      expect closed.body == game.get(game.host, "").body
    }

    expect is_refusal(game.join(cy), 409, "entry_closed") and game.get(cy, "").status() == 404
    expect game.post(cy, "/mapmakers", `{"invitation":"guess"}`).status() == 404
    expect is_refusal(game.join(game.host), 409, "is_host")
    expect is_refusal(game.join(game.ann), 409, "already_joined")
    expect game.walk(game.ann).status() == 201
    expect game.accept(game.bo, game.offer(game.ann, "bo", [1], [])).status() == 200

    game.end_day()
    kill()
    start([])
    expect is_refusal(game.join(cy), 409, "entry_closed")
    expect game.ann.get("/valleys").json_at("valleys.0.takes_newcomers") == "false"

    expect game.set_entry(game.host, true).json_at("takes_newcomers") == "true"
    expect game.join(cy).status() == 201
  })
}

test "only the host closes a valley, and only during the season" {
  with_server(() => {
    (game, cy) = (Game(days: 1), sign_up("cy"))
    expect is_refusal(game.set_entry(game.ann, false), 403, "host_only")
    expect game.set_entry(cy, false).status() == 404
    for body in [`{}`, `{"takes_newcomers":null}`, `{"takes_newcomers":"false"}`] {
      expect game.post(game.host, "/entry", body).status() == 400
    }

    expect game.get(game.ann, "").json_at("takes_newcomers") == "true"

    _ = game.set_entry(game.host, false)
    game.end_day()
    for late in [game.set_entry(game.host, true), game.set_entry(game.host, false), game.join(cy)] {
      expect is_refusal(late, 409, "season_over")
    }
  })
}

test "a valley with 16 mapmakers is full, and that's the last refusal" {
  with_server(() => {
    (game, jo) = (Game(), sign_up("jo"))
    for i in 0..14 { expect game.join(sign_up("player{i}")).status() == 201 }

    refused = game.join(jo)
    expect is_refusal(refused, 409, "conflict")
    expect refused.text_at("message") == "The valley is full."
    expect game.get(jo, "").status() == 404
    expect is_refusal(game.join(game.ann), 409, "already_joined")

    _ = game.set_entry(game.host, false)
    expect is_refusal(game.join(jo), 409, "entry_closed")
  })
}

test "when newcomers race the closing, the host's reply names everyone who got in" {
  with_server(() => {
    (game, names) = (Game(), ["cy", "di"])
    newcomers = names.map(name => sign_up(name))
    replies = simulate(only: [], () => tasks.map_index(3, i => {
      if i == 1 { game.set_entry(game.host, false) } else { game.join(newcomers[i / 2]) }
    }))

    playing = replies[1].json_at("mapmakers")
    expect game.get(game.host, "").json_at("mapmakers") == playing
    for i, joined in [replies[0], replies[2]] {
      if playing.contains(names[i]) {
        expect joined.status() == 201
      } else {
        expect is_refusal(joined, 409, "entry_closed")
      }
    }
  })
}
