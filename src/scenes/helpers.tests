// What the scenes share. A scene runs the real server on a simulated network, disk and clock.
import json { Json }
import server/scenarios { Reply, TestClient, anonymous, as_user }
import ../chart { Chart }
import ../compass { Bearing }
import ../luck { Luck }
import ../main
import ../travel { Leg }

// Every valley gets the same ground, which the tests that compare two valleys rely on.
pub data FixedLuck {}

pub FixedLuck is Luck {
  fn seed(self) -> u64 { 2 }
}

pub fn with_server(scene: fn()) { scenarios.run(main.main, scene) }

// Sends a name to /join or /login. Unless it's given, each name has a password of its own.
pub fn enter(path: Str, name: Str, password: Str? = none) -> Reply {
  secret = password else "{name} password"
  anonymous().post(path, "name={name.percent_encode()}&password={secret.percent_encode()}", :form)
}

pub fn sign_up(name: Str, password: Str? = none) -> TestClient {
  as_user(name).with_login(enter("/join", name, password))
}

pub fn log_in(name: Str) -> TestClient { as_user(name).with_login(enter("/login", name)) }

pub data Opening is Json { name: Text, days: Int?, key: Text? }

pub fn open_valley(
  host: TestClient,
  name: Str = "Far",
  days: Int? = none,
  key: Str? = none,
) -> Reply {
  host.post("/valleys", json.encode(Opening { name, days, key }))
}

pub fn hand_over(client: TestClient, valley: Reply, to: Str) -> Reply {
  client.post("/valleys/{valley.text_at("id")}/host", json.object().put("to", to).finish())
}

pub fn is_refusal(reply: Reply, status: Int, code: Str) -> Bool {
  reply.status() == status and reply.body.contains(code)
}

// The members who take part in a game. Its mapmakers join in this order, and include Ann and Bo.
pub data Cast { prefix: Text, host: TestClient, mapmakers: Map<Text, TestClient> }

// Signs up Hal, who hosts, and the mapmakers. Everyone's name begins with `prefix`.
pub fn Cast.new(mapmakers: [Str] = ["ann", "bo"], prefix: Str = "") -> Cast {
  Cast {
    prefix,
    host: sign_up("{prefix}hal"),
    mapmakers: Map.of(mapmakers, name => (name.lower_ascii(), sign_up("{prefix}{name}"))),
  }
}

// A valley that's being played. `valley` is the reply to opening it, and `path` is where its routes
// begin.
pub data Game {
  valley: Reply,
  path: Text,
  invitation: Text,
  host: TestClient,
  ann: TestClient,
  bo: TestClient,
}

// `ground` is the seed of its ground, and `key` is the hosting key to send.
pub fn Game.new(cast: Cast? = none, days: Int = 30, ground: u64? = none, key: Str? = none) -> Game {
  Cast { prefix, host, mapmakers } = (cast else Cast())
  if ground is some(seed) { Luck.seed.answer_next(seed) }
  valley = open_valley(host, "{prefix}far", days, key)
  game = Game {
    valley,
    path: "/valleys/{valley.text_at("id")}",
    invitation: valley.text_at("invitation"),
    host,
    ann: mapmakers["ann"],
    bo: mapmakers["bo"],
  }

  for _, player in mapmakers { expect game.join(player).status() == 201 }
  game
}

pub fn Game.get(self, client: TestClient, path: Str) -> Reply { client.get("{@path}{path}") }

pub fn Game.post(self, client: TestClient, path: Str, body: Str) -> Reply {
  client.post("{@path}{path}", body)
}

pub fn Game.join(self, client: TestClient) -> Reply {
  @post(client, "/mapmakers", json.object().put("invitation", @invitation).finish())
}

pub fn Game.set_entry(self, client: TestClient, takes_newcomers: Bool) -> Reply {
  @post(client, "/entry", json.object().put("takes_newcomers", takes_newcomers).finish())
}

pub fn Game.end_day(self) {
  day = @get(@host, "").int_at("day")
  expect @post(@host, "/nightfall", json.object().put("day", day).finish()).status() == 200
}

pub fn Game.end_season(self) {
  while @get(@host, "").json_at("is_over") == "false" { @end_day() }
}

pub fn legs_on(bearings: [Bearing]) -> List<Leg> {
  bearings.map(bearing => Leg { bearing, metres: 500 })
}

pub const square: List<Leg> = legs_on([0.0, 90.0, 180.0, 270.0])

// A square makes five notes. `luck` is the seed of the walk's errors.
pub fn Game.walk(
  self,
  client: TestClient,
  from: Str = "beacon_hill",
  legs: List<Leg> = square,
  luck: u64? = none,
) -> Reply {
  if luck is some(seed) { Luck.seed.answer_next(seed) }
  @post(client, "/walks", json.object().put("from", from).put("legs", legs).finish())
}

// Has the mapmakers walk from each hilltop, which takes two days.
pub fn Game.survey(self, players: [TestClient]) {
  for hilltop in ["beacon_hill", "crown_hill"] {
    for player in players { expect @walk(player, hilltop).status() == 201 }
    @end_day()
  }
}

pub fn Game.note_count(self, client: TestClient) -> Int {
  @get(client, "/notes").int_at("notes.size")
}

pub fn numbers_in(page: Reply) -> List<Int> {
  List.filled_by(Size(page.int_at("notes.size")), i => page.int_at("notes.{i}.number"))
}

pub fn Game.numbers(self, client: TestClient) -> List<Int> { numbers_in(@get(client, "/notes")) }

pub fn Game.map(self, client: TestClient) -> Chart {
  json.try_decode<Chart>(@get(client, "/map").body) else panic("the reply is a map")
}

// The landmarks that a mapmaker has fitted, with the best known first.
pub fn Game.best_known(self, client: TestClient) -> List<Text> {
  @map(client).landmarks[2..].sorted_by(it => it.error.major).map(it => copy it.landmark.name)
}

pub fn Game.offer(self, from: TestClient, to: Str, gives: List<Int>, wants: List<Int>) -> Reply {
  @post(
    from,
    "/offers",
    json.object().put("to", to).put("gives", gives).put("wants", wants).finish(),
  )
}

pub fn Game.accept(self, client: TestClient, offer: Reply) -> Reply {
  @post(client, "/offers/{offer.text_at("id")}/accept", "")
}

// Withdraws an offer, or declines it.
pub fn Game.drop_offer(self, client: TestClient, offer: Reply) -> Reply {
  client.delete("{@path}/offers/{offer.text_at("id")}")
}

pub fn Game.commission(self, destination: Str) -> Reply {
  @post(
    @host,
    "/commissions",
    json.object().put("destination", destination).put("prize", 50).finish(),
  )
}

pub fn Game.publish(
  self,
  client: TestClient,
  destination: Str,
  from: Str = "beacon_hill",
) -> Reply {
  @post(client, "/commissions/{destination}/trails", json.object().put("from", from).finish())
}

pub fn Game.award(self, destination: Str) -> Reply {
  @post(@host, "/commissions/{destination}/award", "")
}

pub fn Game.ranking(self) -> List<Text> {
  shown = @get(@host, "/standings")
  List.filled_by(Size(shown.int_at("standings.size")), i => shown.text_at("standings.{i}.mapmaker"))
}

// Opens a commission for each landmark that Ann knows well, and has her try a straight trail to it,
// one a day, until hikers arrive. Returns that destination, and how many did.
pub fn Game.reach_somewhere(self) -> (Text, Int) {
  for goal in @best_known(@ann) {
    _ = @commission(goal)
    arrived = @publish(@ann, goal).int_at("hikers.arrived")
    if arrived > 0 { return (goal, arrived) }
    @end_day()
  }

  panic("no hiker arrived anywhere")
}
