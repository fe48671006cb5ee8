// What a walk or a trail tells its maker.
import json { Json }
import server/scenarios
import ../luck { Luck }
import ./helpers { FixedLuck, Game, with_server }
import ./routes { headers_of }

with scenarios, Luck = FixedLuck {}

// All that a walk and a trail may tell. They're written out here, so that a field that's added to
// the program's own types isn't let through.
data ToldSighting { landmark: Text, bearing: F64 }
data ToldScout { bearing: F64, paced: Int, by: Text }

data ToldNote {
  number: Int,
  author: Text,
  day: Int,
  at: Text?,
  paced: Int,
  halted_by: Text?,
  sightings: List<ToldSighting>,
  scouts: List<ToldScout>,
}

data ToldWalk is Json { notes: List<ToldNote> }
data ToldLeg { bearing: F64, metres: Int }
data ToldHoldup { leg: Int, by: Text, hikers: Int }
data ToldHikers { arrived: Int, lost: Int, halted: List<ToldHoldup> }

data ToldTrail is Json {
  number: Int,
  mapmaker: Text,
  day: Int,
  from: Text,
  legs: List<ToldLeg>,
  hikers: ToldHikers,
}

// These two replies are meant to depend on the ground, so the twins in secrets.tests can't
// judge all of them.
test "a walk or a trail tells just what its list then shows, and that has no more than it should" {
  with_server(() => {
    game = Game()
    walked = game.walk(game.bo)
    listed = game.get(game.bo, "/notes")
    expect walked.body == listed.body and headers_of(walked) == headers_of(listed)

    game.survey([game.ann])
    for goal in game.best_known(game.ann) {
      expect json.decode_strict<ToldWalk>(game.walk(game.ann, goal).body).notes.size == 5

      _ = game.commission(goal)
      published = game.publish(game.ann, goal)
      expect published.body == game.get(game.ann, "/commissions/{goal}/trails").json_at("trails.0")
      expect json.decode_strict<ToldTrail>(published.body).mapmaker == "ann"
      game.end_day()
    }
  })
}
