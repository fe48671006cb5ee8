// The route that shows a valley's real ground.
import json { Json }
import server/http { Request, SignedIn }
import server/verbs { Verbs }
import ./access
import ./ground { cell_size, cells_across, Site }
import ./landmarks { Landmark }
import ./state { database, State }

pub fn add_routes(edit router: http.Router<Text>) {
  router.read("GET /valleys/:valley/ground", show)
}

// `heights` has the rows from south to north, and each runs from west to east.
pub data GroundReply is Json { cell_size: Int, landmarks: List<Site>, heights: List<List<u16>> }

pub fn ground_for(state: State, valley: Str, member: Str) -> GroundReply {
  real = access.ground_to_show(state, valley, member)
  GroundReply {
    cell_size,
    landmarks: Landmark.all.map(landmark => Site(landmark, real.site(landmark))),
    heights: real.terrain.heights.chunks(cells_across).map(row => copy row),
  }
}

fn show(caller: SignedIn<Text>, request: Request, valley: Str) -> GroundReply {
  // It's the caller who has to be allowed to see it.
  claim before access.ground_to_show(_, _, member) { member == caller.id }

  database.read(request, state => ground_for(state, valley, caller.id))
}
