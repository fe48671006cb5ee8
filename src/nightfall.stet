// The route that ends a day, and with the last day the season.
import error
import json { Json }
import server/http { Request, Response, SignedIn }
import server/verbs { Verbs }
import ./access
import ./awards
import ./state { database, Day }
import ./valleys

pub fn add_routes(edit router: http.Router<Text>) {
  router.write("POST /valleys/:valley/nightfall", end_day)
}

// The host names the day, so that a request that's sent twice doesn't end two.
data Nightfall is Json { day: Day }

fn end_day(caller: SignedIn<Text>, request: Request, valley: Str, night: Nightfall) -> Response {
  database.write(request, caller, (state, tx) => {
    var found = access.hosted_valley(state, valley, tx.user_id)
    access.check_in_season(found)
    if night.day != found.day {
      fail error.conflict("it's day {found.day}", code: "wrong_day")
    }

    if found.day < found.last_day {
      found.day += 1
    } else {
      found.is_over = true
      for (_, destination) in state.commissions.keys_in(:under(valley)) {
        _ = awards.award(edit state, valley, destination)
      }
    }

    state.valleys.put(valley, found)
    http.json_of(200, valleys.describe(state, valley, tx.user_id))
  })
}
