// Awarding a commission, as its host or the season's end does.
import ./judging
import ./landmarks { Landmark }
import ./state { Commission, entries, State }

// How many hikers the trail with this number brought to the destination.
spec fn arrivals(state: State, valley: Str, number: Int, destination: Landmark) -> Int {
  trail = state.trails.row((valley, number)) else return 0
  if trail.destination == destination { trail.report.arrived } else { 0 }
}

spec fn is_best_trail(state: State, valley: Str, number: Int, goal: Landmark, maker: Str) -> Bool {
  most = arrivals(state, valley, number, goal)
  most > 0 and state.trails.row((valley, number))?.maker == maker and every other: Int {
    if other < number {
      arrivals(state, valley, other, goal) < most
    } else {
      arrivals(state, valley, other, goal) <= most
    }
  }
}

// Gives a commission to its best trail. If it has a winner, or no hiker has arrived, it stays as it
// is.
pub fn award(edit state: State, valley: Str, destination: Str) -> Commission {
  // It goes to the maker of a trail to it that brought somebody, and that no other trail beat, nor
  // equalled earlier. It's left unpaid only if no trail brought anybody.
  claim if (old state).commissions.row((valley, destination))?.winner is none {
    if result.winner is some(maker) {
      any number: Int {
        is_best_trail(state, valley, number, result.destination, maker)
      }
    } else {
      every number: Int { arrivals(state, valley, number, result.destination) <= 0 }
    }
  }

  claim state.commissions.row((valley, destination)) == result

  var commission = state.commission(valley, destination) else panic("the commission exists")
  if commission.winner is not none { return commission }
  commission.winner = judging.winner(entries(state.trails, valley, commission.destination))
  state.commissions.put((valley, destination), commission)
  commission
}
