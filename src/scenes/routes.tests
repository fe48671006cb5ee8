// Every route under a valley, for the scenes that have to try them all.
import codec
import json
import server/scenarios { Reply, TestClient, fill_in_path, served_routes }
import ../luck { Luck }
import ./helpers { FixedLuck, Game, is_refusal, with_server }

with scenarios, Luck = FixedLuck {}

// The routes under a valley that read. Each has its case in `privacy.Get`.
const read_paths: List<Text> = [
  "",
  "/ground",
  "/notes",
  "/map",
  "/map.txt",
  "/check",
  "/plan",
  "/mapmakers/:name/notes",
  "/offers",
  "/commissions",
  "/commissions/:destination/trails",
  "/standings",
]

const straight_trail = `{"from":"crown_hill"}`

// The method, the path and a body of each that writes, apart from a walk.
fn write_requests(game: Game, trail: Str = straight_trail) -> List<(Text, Text, Text)> {
  today = game.get(game.host, "").int_at("day")
  [
    ("POST", "/mapmakers", json.object().put("invitation", game.invitation).finish()),
    ("POST", "/offers/:id/accept", ""),
    ("DELETE", "/offers/:id", ""),
    ("POST", "/offers", `{"to":"ann","wants":[1]}`),
    ("POST", "/commissions", `{"destination":"gibbet"}`),
    ("POST", "/commissions/:destination/award", ""),
    ("POST", "/commissions/:destination/trails", trail),
    ("POST", "/entry", `{"takes_newcomers":true}`),
    ("POST", "/host", `{"to":"hal"}`),
    ("POST", "/nightfall", json.object().put("day", today).finish()),
  ]
}

pub fn listed_routes(game: Game) -> List<(Text, Text)> {
  gets: List<(Text, Text)> = read_paths.map(path => ("GET", path))
  gets + write_requests(game).map(((method, path, _)) => (method, path))
}

// Ids and invitations are 32 random digits, so they differ between twins anyway.
pub fn without_ids(body: Str) -> Text {
  body.split('"')
    .map(part => if part.size == 32 and codec.from_hex(part) is not none { "ID" } else { part })
    .join("\"")
}

pub fn headers_of(reply: Reply) -> Text {
  reply.header_text.lines()[1..].filter(line => not line.starts_with("date:")).join("; ")
}

pub fn told_by(reply: Reply) -> Text {
  "{reply.status()} {without_ids(reply.body)} {headers_of(reply)}"
}

// What a client is told by every route that reads.
pub fn reads(game: Game, client: TestClient, goal: Str) -> List<Text> {
  ends = "?from=crown_hill&to={goal}"  // A route ignores these if it has no use for them.
  read_paths.flat_map(pattern => {
    query = if pattern == "/check" { "{ends}&via=200,0" } else { ends }
    paths = fill_in_path(pattern.replace(":destination", goal), ["ann", "cy"])
    paths.map(path => "GET {pattern} {told_by(game.get(client, path + query))}")
  })
}

// What a client is told by each of those writes, by sending it again, and by the reads after that.
pub fn writes(
  game: Game,
  client: TestClient,
  goal: Str,
  trail: Str = straight_trail,
) -> List<Text> {
  var told = List<Text>()
  for (method, pattern, body) in write_requests(game, trail) {
    offers = game.get(game.bo, "/offers")
    offer = if offers.int_at("offers.size") > 0 { offers.text_at("offers.0.id") } else { "none" }
    path = pattern.replace(":id", offer).replace(":destination", goal)
    for _ in 0..2 {
      reply = client.call(method, "{game.path}{path}", body)
      told.push("{method} {pattern} {told_by(reply)}")
    }

    told += reads(game, client, goal)
  }

  told
}

// If this fails, add the new route to `read_paths` and `privacy.Get`, or to `write_requests`.
test "no route is left out of the checks of secrets" {
  with_server(() => {
    game = Game()
    listed = listed_routes(game).map(((method, path)) => "{method} /valleys/:valley{path}")
    tried_apart: List<Text> = ["GET /valleys", "POST /valleys/:valley/walks"]
    outside_any_valley: List<Text> = [
      "POST /join", "POST /login", "POST /logout", "POST /valleys", "GET /healthz",
    ]

    served = served_routes().map(((method, path)) => "{method} {path}")
    expect served.sorted() == (listed + tried_apart + outside_any_valley).sorted()
    expect game.get(game.ann, "/relief").status() == 404
    expect is_refusal(game.get(game.ann, "/ground"), 403, "ground_hidden")
  })
}
