// Proves that a bearing or a scout's report which comes back through trading never counts twice.
// Nothing calls this code.
import ./maps
import ./notes
import ./state { State }
import ./trades

// A trade that brings a mapmaker only notes that they already hold leaves their map just as it was,
// whichever side of it they're on.
pub fn returning_notes_change_no_map(
  edit state: State,
  valley: Str,
  taker: Str,
  id: Str,
  viewer: Str,
) -> ProofOnly<Bool> fails nothing {
  claim result

  offer = state.offers.get((valley, id)) else return proof_only(true)
  spec is_nothing_new = every number: Int {
    if offer.owes(viewer, number) { state.has_note(valley, viewer, number) }
  }

  before = maps.map_for(state, valley, viewer) catch _ { return proof_only(true) }
  had = state.mapmaker(valley, viewer).notebook
  _ = trades.make_trade(edit state, valley, taker, id) catch _ { return proof_only(true) }
  after = maps.map_for(state, valley, viewer) catch _ { return proof_only(false) }
  proof notes.same_notes_have_one_order(had, state.mapmaker(valley, viewer).notebook)
  proof_only(if is_nothing_new { identical(before, after) })
}
