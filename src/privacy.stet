// Proves that no GET's reply or refusal depends on a secret that's kept from its caller. Each proof
// makes a reply, swaps the secret for any other, and makes the reply again. Nothing calls this
// code.
import error
import server/members { Member }
import ./chart { Chart }
import ./commissions { CommissionsReply, StandingsReply, TrailsReply }
import ./course { Check }
import ./ground { Ground }
import ./grounds { GroundReply }
import ./maps
import ./notes { Stop }
import ./paging { Page }
import ./planning { TrailQuery }
import ./state { State }
import ./trades { Catalogue, OffersReply }
import ./valleys { ValleyReply, ValleysReply }
import ./walks { NotesReply }

// Every GET route that reads the stored data. /map.txt is drawn from the reply to /map.
pub type Get =
  | valleys
  | valley
  | ground
  | notes(Page)
  | map
  | check(TrailQuery)
  | plan(TrailQuery)
  | catalogue(named: Member?, page: Page)
  | offers
  | commissions
  | trails(destination: Text)
  | standings

type Outcome =
  | valleys(ValleysReply)
  | valley(ValleyReply)
  | ground(GroundReply)
  | notes(NotesReply)
  | map(Chart)
  | check(Check)
  | plan(Check)
  | catalogue(Catalogue)
  | offers(OffersReply)
  | commissions(CommissionsReply)
  | trails(TrailsReply)
  | standings(StandingsReply)
  | refused(error.Error)

fn reply_to(state: State, valley: Str, member: Str, get: Get) -> Outcome {
  match get {
    :valleys => :valleys(valleys.valleys_for(state, member))
    :valley => :valley(valleys.describe(state, valley, member))
    :ground => :ground(grounds.ground_for(state, valley, member))
    :notes(page) => :notes(walks.notes_for(state, valley, member, page))
    :map => :map(maps.map_for(state, valley, member))
    :check(asked) => :check(planning.check_for(state, valley, member, asked))
    :plan(asked) => :plan(planning.plan_for(state, valley, member, asked))
    :catalogue(named, page) => :catalogue(trades.catalogue_for(state, valley, member, named, page))
    :offers => :offers(trades.offers_for(state, valley, member))
    :commissions => :commissions(commissions.commissions_for(state, valley, member))
    :trails(destination) => :trails(commissions.trails_for(state, valley, member, destination))
    :standings => :standings(commissions.standings_for(state, valley, member))
  }
}

fn outcome_of(state: State, valley: Str, member: Str, get: Get) -> Outcome {
  reply_to(state, valley, member, get) catch refusal { :refused(refusal) }
}

// A valley's ground makes no difference to anyone but its host, and its own mapmakers once the
// season is over.
pub fn hidden_ground_changes_no_reply(
  edit state: State,
  asked_about: Str,
  member: Str,
  get: Get,
  valley: Str,
  other: Ground,
) -> ProofOnly<Bool> fails nothing {
  claim result

  if state.valleys.get(valley) is some(it)
      and (it.host == member or (it.is_over and state.mapmakers.has((valley, member)))) {
    return proof_only(true)
  }

  before = outcome_of(state, asked_about, member, get)
  state.replace_ground(valley, other)
  after = outcome_of(state, asked_about, member, get)
  proof_only(identical(before, after))
}

// Of a note that a member doesn't hold, they can learn where it was written and what it sighted.
// Its bearings, paces, obstacle and scouts make no difference to them.
pub fn unheld_bearings_change_no_reply(
  edit state: State,
  asked_about: Str,
  member: Str,
  get: Get,
  valley: Str,
  number: Int,
  other: Stop,
) -> ProofOnly<Bool> fails nothing {
  claim result

  spec is_secret = not state.has_note(valley, member, number)
    and state.saved_note(valley, number) is some(note)
    and note.stop.at == other.at
    and note.stop.sightings.map(it => it.landmark) == other.sightings.map(it => it.landmark)

  before = outcome_of(state, asked_about, member, get)
  state.replace_stop(valley, number, other)
  after = outcome_of(state, asked_about, member, get)
  proof_only(if is_secret { identical(before, after) })
}
