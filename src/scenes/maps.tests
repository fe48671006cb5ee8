// What a map shows, that it keeps what was known well, and that it's honest about its doubts.
import json
import vectors { Vec2, vec2 }
import server/scenarios { TestClient }
import ../ground { Point }
import ../landmarks { Landmark }
import ../luck { Luck }
import ../miss { misses }
import ../travel { Leg }
import ./helpers { FixedLuck, Game, is_refusal, legs_on, sign_up, square, with_server }

with scenarios, Luck = FixedLuck {}

// A day on which only Ann walks.
fn Game.play_day(self, from: Str, legs: List<Leg>, luck: u64) {
  expect @walk(@ann, from, legs, luck).status() == 201
  @end_day()
}

// The fitted landmarks on a mapmaker's map whose ellipses reach no further than this.
fn Game.known_to(self, client: TestClient, metres: Int) -> List<Landmark> {
  @map(client).landmarks[2..].filter(it => it.error.major <= metres).map(it => it.landmark)
}

fn Game.expect_plans_to(self, client: TestClient, goals: [Landmark]) {
  for goal in goals {
    expect @get(client, "/plan?from=beacon_hill&to={goal.name}").status() == 200
  }
}

// Where each landmark really is.
fn sites_in(game: Game) -> List<Vec2<F64>> {
  json.decode<List<Point>>(game.get(game.host, "/ground").json_at("landmarks"))
    .map(it => it.vector())
}

// Where each of a mapmaker's notes was really written.
fn written_at(places: [(Int, Int)]) -> List<Vec2<F64>> {
  places.map(((x, y)) => vec2(F64(x), F64(y)))
}

test "a mapmaker who hasn't walked has a sheet with just the two hilltops" {
  with_server(() => {
    game = Game()
    sheet = game.get(game.bo, "/map.txt").body
    lines = sheet.lines()
    expect lines.size == 48

    inside_border = lines[1..41].map(line => line[1..81]).join("")
    expect inside_border.replace(" ", "").bytes.sorted() == "BC".bytes
    expect lines[46].starts_with(" B beacon_hill ") and lines[46].ends_with("known")
    expect lines[47].starts_with(" C crown_hill ") and lines[47].ends_with("known")
  })
}

test "walks fill in the walker's own map, and the next may start from anywhere on it" {
  with_server(() => {
    game = Game()
    game.survey([game.ann])
    expect game.map(game.bo).landmarks.size == 2 and game.map(game.bo).stops == []

    found = game.map(game.ann).landmarks[2].landmark.name
    expect game.get(game.ann, "/map.txt").body.contains(found)
    expect game.walk(game.ann, found).text_at("notes.0.at") == found
    expect is_refusal(game.walk(game.bo, found), 409, "not_on_map")
  })
}

test "a landmark that's sighted but not fixed can't start a walk or end a trail" {
  with_server(() => {
    game = Game()
    _ = game.walk(game.ann, legs: [])
    game.end_day()
    sighted = game.map(game.ann).unplaced[0].landmark.name
    _ = game.commission(sighted)
    expect is_refusal(game.walk(game.ann, sighted), 409, "not_on_map")
    expect is_refusal(game.publish(game.ann, sighted), 409, "not_on_map")
  })
}

test "a third walk and a fourth keep the landmarks that two fixed well" {
  with_server(() => {
    game = Game(ground: 202_528)
    game.play_day("beacon_hill", legs_on([77.8; 4]), luck: 411)
    game.play_day("beacon_hill", legs_on([175.6; 4]), luck: 412)
    known = game.known_to(game.ann, 100)
    expect known == [:yew_tree, :viaduct, :eagle_rock, :gibbet, :juniper_cairn, :mine_chimney]

    game.play_day("needle", legs_on([195.5; 4]), luck: 413)
    game.expect_plans_to(game.ann, known)
    game.play_day("beacon_hill", square, luck: 415)
    game.expect_plans_to(game.ann, known)
  })
}

test "a second walk keeps the landmarks that the first fixed well" {
  with_server(() => {
    game = Game(ground: 100_559)
    game.play_day("beacon_hill", legs_on([351.6, 328.4, 14.7, 219.1]), luck: 261)
    known = game.known_to(game.ann, 100)
    expect known == [:gibbet, :iron_cross, :mine_chimney, :three_sisters, :watchtower]

    game.play_day("beacon_hill", legs_on([299.3, 155.4, 212.7, 77.2]), luck: 262)
    game.expect_plans_to(game.ann, known)
  })
}

test "a walk from one fitted landmark towards others keeps those that were fixed well" {
  with_server(() => {
    game = Game(ground: 1_003_946)
    out = [Leg { bearing: 8.7, metres: 400 }, Leg { bearing: 126.4, metres: 1_600 }]
    game.play_day("crown_hill", out, luck: 461)

    known = game.known_to(game.ann, 100)
    expect known == [:shepherds_hut, :watchtower]

    onward = [Leg { bearing: 202.7, metres: 1_369 }, Leg { bearing: 350.1, metres: 631 }]
    game.play_day("yew_tree", onward, luck: 462)

    game.expect_plans_to(game.ann, known)
  })
}

test "a traded note keeps the landmarks that were fixed well, whenever it comes" {
  with_server(() => {
    (game, cy) = (Game(ground: 1_520), sign_up("cy"))
    game.play_day("beacon_hill", legs_on([100.0, 330.0, 220.0, 210.0]), luck: 2)
    game.play_day("beacon_hill", legs_on([350.0, 330.0, 150.0, 140.0]), luck: 4)
    game.play_day("crown_hill", legs_on([30.0, 220.0, 0.0, 310.0]), luck: 5)
    _ = game.accept(game.bo, game.offer(game.ann, "bo", [1, 13], []))
    known = game.known_to(game.bo, 100)
    expect known == [:old_mill, :urn_column]

    expect game.accept(game.bo, game.offer(game.ann, "bo", [9], [])).status() == 200
    game.expect_plans_to(game.bo, known)

    _ = [game.join(cy), game.accept(cy, game.offer(game.ann, "cy", [1, 9, 13], []))]
    expect game.get(cy, "/map").body == game.get(game.bo, "/map").body
  })
}

test "two walks that leave mine_chimney in doubt don't make a map sure of it" {
  with_server(() => {
    game = Game(ground: 103_185)
    game.play_day("crown_hill", legs_on([108.4, 219.0, 144.1, 114.7]), luck: 201)
    game.play_day("crown_hill", legs_on([308.6, 83.9, 257.3, 128.7]), luck: 202)
    places = written_at([
      (2_112, 2_712),
      (2_579, 2_545),
      (2_245, 2_149),
      (2_274, 2_108),
      (2_274, 2_108),
      (2_112, 2_712),
      (1_722, 3_029),
      (2_208, 3_074),
      (1_725, 2_972),
      (2_112, 2_712),
    ])

    found = misses(game.map(game.ann), sites_in(game), places)
    expect found.size >= 10 and found.filter(miss => miss > 2.0) == []
  })
}

test "a walk that leaves watchtower in doubt doesn't make a map sure of it" {
  with_server(() => {
    game = Game(ground: 508)
    game.play_day("beacon_hill", legs_on([157.6, 290.9, 30.8, 130.7]), luck: 301)
    places =
      written_at([(1_387, 1_612), (1_555, 1_159), (1_114, 1_322), (1_358, 1_740), (1_737, 1_425)])
    found = misses(game.map(game.ann), sites_in(game), places)
    expect found.size >= 4 and found.filter(miss => miss > 2.0) == []
  })
}
