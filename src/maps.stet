// The routes that show a mapmaker their map.
import server/http { Request, Response, SignedIn }
import server/verbs { Verbs }
import ./access { Seat }
import ./chart { Chart }
import ./sheet
import ./state { database, State }

pub fn add_routes(edit router: http.Router<Text>) {
  router.read("GET /valleys/:valley/map", show)
  router.read("GET /valleys/:valley/map.txt", show_sheet)
}

fn chart_of(state: State, seat: Seat) -> Chart {
  // The fit is given each note in the notebook exactly once, and no others.
  claim before chart.draw(_, given) {
    every number: Int {
      given.count(note => note.0 == number)
        == if seat.mapmaker.notebook.numbers.has(number) { 1 } else { 0 }
    }
  }

  numbers = seat.mapmaker.notebook.in_order()
  chart.draw(
    seat.valley.hilltops,
    numbers.map(number => (number, access.note(state, seat, number).stop)),
  )
}

// Fitting a large map takes a while, so a route that writes calls this before its change begins.
pub fn read(caller: SignedIn<Text>, request: Request, valley: Str) -> Chart {
  database.read(request, state => chart_of(state, access.seat(state, valley, caller.id)))
}

fn show(caller: SignedIn<Text>, request: Request, valley: Str) -> Chart {
  read(caller, request, valley)
}

fn show_sheet(caller: SignedIn<Text>, request: Request, valley: Str) -> Response {
  http.text(200, sheet.draw(read(caller, request, valley)))
}
