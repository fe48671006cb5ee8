// Who may do what in a valley. To anyone who's neither its host nor one of its mapmakers, a valley
// doesn't exist.
import error
import ./ground { Ground }
import ./notes { Note }
import ./state { Mapmaker, State, Valley }

// Returns the valley for its host or any of its mapmakers.
pub fn valley(state: State, id: Str, member: Str) -> Valley {
  found = error.found(state.valleys.get(id))
  if found.host != member and not state.mapmakers.has((id, member)) { fail error.not_found() }
  found
}

pub fn hosted_valley(state: State, id: Str, member: Str) -> Valley {
  found = valley(state, id, member)
  if found.host != member {
    fail error.forbidden("only the host may do that", code: "host_only")
  }

  found
}

// A mapmaker's place in a valley.
pub check Seat {
  pub readonly valley_id: Text,
  pub readonly valley: Valley,
  pub readonly member: Text,
  pub readonly mapmaker: Mapmaker,
}

pub fn seat(state: State, id: Str, member: Str) -> Seat {
  found = valley(state, id, member)
  mapmaker = state.mapmakers.get((id, member))
    else fail error.forbidden("the host doesn't play", code: "mapmakers_only")
  Seat { valley_id: id, valley: found, member, mapmaker }
}

// Returns a note from the mapmaker's own notebook, bearings and all.
pub fn note(state: State, holder: Seat, number: Int) -> Note {
  claim if succeeds { holder.mapmaker.notebook.numbers.has(number) }

  if not holder.mapmaker.notebook.numbers.has(number) { fail error.not_found() }
  state.note(holder.valley_id, number)
}

// Returns the real ground, if this member may be shown it.
pub fn ground_to_show(state: State, id: Str, member: Str) -> Ground {
  claim if succeeds {
    state.valleys.row(id) is some(it) and (it.host == member or it.is_over)
  }

  found = valley(state, id, member)
  if found.host != member and not found.is_over {
    fail error.forbidden("the ground is hidden until the season is over", code: "ground_hidden")
  }

  state.ground(id)
}
