// The routes that show a mapmaker their map.
import server/http { Request, Response, SignedIn }
import server/verbs { Verbs }
import ./access
import ./chart { Chart }
import ./sheet
import ./state { database, State }

pub fn add_routes(edit router: http.Router<Text>) {
  router.read("GET /valleys/:valley/map", show)
  router.read("GET /valleys/:valley/map.txt", show_sheet)
}

pub fn map_for(state: State, valley: Str, member: Str) -> Chart {
  // The fit is given each note in the mapmaker's notebook exactly once, and no others.
  claim before chart.draw(_, given) {
    every number: Int {
      given.count(note => note.0 == number)
        == if state.has_note(valley, member, number) { 1 } else { 0 }
    }
  }

  // Each is just as it was saved.
  claim before chart.draw(_, given) {
    every note in given { state.saved_note(valley, note.0)?.stop == note.1 }
  }

  claim if succeeds {
    any chart.draw(_, _) returned drawn { drawn == result }
  }

  seat = access.seat(state, valley, member)
  chart.draw(seat.valley.hilltops, access.stops_held(state, seat))
}

// Fitting a large map takes a while, so a route that writes calls this before its change begins.
pub fn read(caller: SignedIn<Text>, request: Request, valley: Str) -> Chart {
  database.read(request, state => map_for(state, valley, caller.id))
}

fn show(caller: SignedIn<Text>, request: Request, valley: Str) -> Chart {
  read(caller, request, valley)
}

fn show_sheet(caller: SignedIn<Text>, request: Request, valley: Str) -> Response {
  http.text(200, sheet.draw(read(caller, request, valley)))
}
