// The routes that check or plan a trail on a mapmaker's own map, before they publish it.
import error
import server/http { Request, SignedIn }
import server/verbs { Verbs }
import ./chart { Chart }
import ./course { Check, Course, Waypoints }
import ./ground { Coordinate, Point }
import ./landmarks
import ./maps
import ./planner
import ./position { Position }
import ./state { database, State }

pub fn add_routes(edit router: http.Router<Text>) {
  router.read("GET /valleys/:valley/check", show_check)
  router.read("GET /valleys/:valley/plan", show_plan)
}

// The reply warns of each hazard that its trail passes on this map, between these two landmarks.
spec fn is_warned(reply: Check, drawn: Chart, from: Str, to: Str) -> Bool {
  any start in drawn.landmarks {
    any end in drawn.landmarks {
      start.landmark.name == from
        and end.landmark.name == to
        and reply.warns_of_all(
          Position { x: start.x, y: start.y },
          Position { x: end.x, y: end.y },
          drawn.hazards,
        )
    }
  }
}

pub data TrailQuery is http.Query { from: Text, to: Text, via: Text = "" }

// If waypoints were asked for, the reply's trail has just those.
spec fn heeds_via(reply: Check, asked: TrailQuery) -> Bool {
  asked.via == "" or (parse_via(asked.via) is some(points) and reply.via == points)
}

// Reads points that are written as "x,y,x,y".
fn parse_via(text: Str) -> Waypoints? {
  var points = List<Point>()
  if not text.is_empty() {
    for pair in text.split(',').list().chunks(2) {
      [x, y] = pair else return none
      points.push(Point { x: try parse_coordinate(x), y: try parse_coordinate(y) })
    }
  }

  Waypoints.of(points)
}

fn parse_coordinate(text: Str) -> Coordinate? { Coordinate.of(try text.bytes.parse_digits(10)) }

pub fn check_for(state: State, valley: Str, member: Str, asked: TrailQuery) -> Check {
  claim if succeeds {
    any maps.map_for(_, id, owner) returned drawn {
      id == valley and owner == member and is_warned(result, drawn, asked.from, asked.to)
    }
  }

  claim if succeeds { heeds_via(result, asked) }

  (from, to) = (course.start_named(asked.from), landmarks.named(asked.to))
  via = error.check_field(
    "via",
    parse_via(asked.via),
    "must be up to 12 points, written x,y,x,y in whole metres from 0 to 3999",
  )

  drawn = maps.map_for(state, valley, member)
  course.lay_out(drawn, from, via, to).check(drawn.hazards)
}

fn show_check(caller: SignedIn<Text>, request: Request, valley: Str, asked: TrailQuery) -> Check {
  claim before maps.map_for(_, _, owner) { owner == caller.id }

  database.read(request, state => check_for(state, valley, caller.id, asked))
}

pub fn plan_for(state: State, valley: Str, member: Str, asked: TrailQuery) -> Check {
  claim if succeeds {
    any maps.map_for(_, id, owner) returned drawn {
      id == valley and owner == member and is_warned(result, drawn, asked.from, asked.to)
    }
  }

  claim if succeeds { heeds_via(result, asked) }

  (from, to) = (course.start_named(asked.from), landmarks.named(asked.to))
  if not asked.via.is_empty() {
    refusal = error.bad_request("a plan chooses its own via, so ask /check to try yours")
    fail error.with_field(refusal, "via")
  }

  drawn = maps.map_for(state, valley, member)
  straight = course.lay_out(drawn, from, [], to)
  via = planner.choose_via(drawn.hazards, straight.start, straight.end)
  Course { ..straight, via }.check(drawn.hazards)
}

fn show_plan(caller: SignedIn<Text>, request: Request, valley: Str, asked: TrailQuery) -> Check {
  claim before maps.map_for(_, _, owner) { owner == caller.id }

  database.read(request, state => plan_for(state, valley, caller.id, asked))
}
