// Members' accounts, and how their names are matched and ordered.
import json
import random
import server/scenarios { as_user }
import ../luck { Luck }
import ./helpers {
  Cast, enter, FixedLuck, Game, hand_over, is_refusal, log_in, sign_up, with_server,
}

with scenarios, Luck = FixedLuck {}

// These members share a password, so that it's right whichever of them a typed name matches.
const same_password = "a long password"

// Members, in the order of their names in lower case.
const odd_names: List<Text> = [
  "_x", "Ida", "Jo@example.com", "Straße", "Zoë", "élan", "Émile", "ΟΔΟΣ", "аnn",
]

// What someone might type for one of those.
const typed_names: List<Text> = [
  "IDA",
  " ida ",
  "\tida\n",
  "id",
  "i da",
  "\u{00a0}ida",
  "\u{ff29}da",
  "i\u{200b}da",
  "İda",
  "ıda",
  "ZOË",
  "Zoe\u{0308}",
  "Zoe",
  "jo@EXAMPLE.com",
  "jo",
  "STRAßE",
  "strasse",
  "οδος",
  "οδοσ",
  "АNN",
  "a/b",
  "",
  " ",
]

// Has each of these members sign up and join, and take a walk of one note.
fn Game.seat_all(self, names: [Text]) {
  for name in names {
    player = sign_up(name, same_password)
    expect @join(player).status() == 201
    expect @walk(player, legs: []).status() == 201
  }
}

test "a new host is named just as they'd log in" {
  with_server(() => {
    game = Game()
    for name in odd_names { expect enter("/join", name, same_password).status() == 200 }

    for name in typed_names {
      login = enter("/login", name, same_password)
      handed = hand_over(game.host, game.valley, name)
      match login.status() {
        200 => {
          expect handed.text_at("host") == login.text_at("name")
          expect hand_over(as_user("heir").with_login(login), game.valley, "hal").status() == 200
        }
        401 => expect is_refusal(handed, 404, "no_such_member")
        else => expect login.status() == 400 and handed.status() == 400
      }
    }
  })
}

test "a rival is named just as they'd log in, in an offer and in a listing" {
  with_server(() => {
    game = Game()
    game.seat_all(odd_names)
    mine = game.walk(game.ann).int_at("notes.0.number")
    for typed in typed_names {
      login = enter("/login", typed, same_password)
      offered = game.offer(game.ann, typed, [mine], [])
      if login.status() == 200 {
        expect offered.status() == 201 and offered.text_at("to") == login.text_at("name")
        expect game.drop_offer(game.ann, offered).status() == 204
      } else {
        expect offered.status() == 404
      }

      listed = game.get(game.ann, "/mapmakers/{typed.percent_encode()}/notes")
      if typed.contains("\t") or typed.contains("/") {
        expect is_refusal(listed, 400, "odd_path")  // The server refuses these in any path.
      } else if typed == "" {
        expect listed.status() == 308  // It tidies the doubled slash away.
      } else if login.status() == 200 {
        expect listed.text_at("notes.0.author") == login.text_at("name")
      } else {
        expect listed.status() == 404
      }
    }
  })
}

test "a rival's name needs no capital, and is spelled in replies as they signed up" {
  with_server(() => {
    (game, _) = (Game(Cast(["cy", "Bo", "ann"])), sign_up("jo"))
    _ = [game.walk(game.ann), game.walk(game.bo)]
    offered = game.offer(game.ann, " bO ", [1], [])
    expect offered.status() == 201 and offered.text_at("to") == "Bo"
    expect is_refusal(game.offer(game.ann, "BO", [1], []), 409, "offer_open")
    expect is_refusal(game.offer(game.ann, "ANN", [1], []), 400, "own_offer")

    // A member who doesn't play here is like a name that nobody has.
    outsider = game.offer(game.ann, "jo", [1], [])
    expect outsider.status() == 404 and outsider.body == game.offer(game.ann, "di", [1], []).body

    listed = game.get(game.ann, "/mapmakers/bo/notes")
    expect listed.text_at("notes.0.author") == "Bo"
    expect listed.body == game.get(game.ann, "/mapmakers/Bo/notes").body
  })
}

test "names are listed in their order in lower case, whoever joined first" (seed: u64) {
  with_server(() => {
    var rng = random.new(seed), joining = copy odd_names
    rng.shuffle(edit joining)
    game = Game()
    game.seat_all(joining)

    expected = odd_names[..1] + ["ann", "bo"] + odd_names[1..]
    expect json.decode<List<Text>>(game.get(game.ann, "").json_at("mapmakers")) == expected
    expect game.ranking() == expected
  })
}

test "a capital doesn't move a name up a list" {
  with_server(() => {
    game = Game(Cast(["cy", "Bo", "ann"]))
    expect game.get(game.ann, "").json_at("mapmakers") == `["ann","Bo","cy"]`
    expect game.ranking() == ["ann", "Bo", "cy"]
  })
}

test "logging out ends just the token that it's sent with" {
  with_server(() => {
    game = Game()
    again = log_in("ann")
    expect game.ann.post("/logout", "").status() == 204
    expect game.get(game.ann, "/notes").status() == 401
    expect game.get(again, "/notes").status() == 200
  })
}
