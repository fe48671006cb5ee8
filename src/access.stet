// Who may do what in a valley, and when. To anyone who's neither its host nor one of its mapmakers,
// a valley doesn't exist.
import error
import json { Json }
import settings
import sha256
import ./ground { Ground }
import ./landmarks { Landmark }
import ./notes { Note, Stop }
import ./state { Mapmaker, Offer, State, Trail, Valley }
import ./travel { Leg }

// Who may open a valley: whoever has the key, or anyone if there's none.
pub type Hosting { key: settings.Secret? }

pub fn Hosting.from_settings() -> Hosting { Hosting { key: settings.secret("HOSTING_KEY") } }

// `sent` is what a request gave as its key, which may be any JSON.
pub fn Hosting.admits(self, sent: json.Tree?) -> Bool {
  claim if @key is some(key) {
    result == (sent is some(:text(text)) and text == key.expose())
  } else {
    result
  }

  key = @key else return true
  sent is some(:text(text)) and sha256.constant_time_eq(key.expose(), text)
}

// Returns the valley for its host or any of its mapmakers.
pub fn valley(state: State, id: Str, member: Str) -> Valley {
  found = error.found(state.valleys.get(id))
  if found.host != member and not state.mapmakers.has((id, member)) { fail error.not_found() }
  found
}

pub fn hosted_valley(state: State, id: Str, member: Str) -> Valley {
  found = valley(state, id, member)
  if found.host != member {
    fail error.forbidden("only the host may do that", code: "host_only")
  }

  found
}

pub fn check_in_season(found: Valley) {
  if found.is_over {
    fail error.conflict("the season is over", code: "season_over")
  }
}

pub fn invitation_to_show(found: Valley, member: Str) -> Text? {
  if member == found.host { found.invitation } else { none }
}

// Fails unless this member may join the valley. `State.rules` refuses them if it's full.
pub fn check_newcomer(state: State, id: Str, member: Str, invitation: Str) {
  found = error.found(state.valleys.get(id))
  if not sha256.constant_time_eq(found.invitation, invitation) { fail error.not_found() }
  check_in_season(found)
  if found.host == member {
    fail error.conflict("the host has seen the ground, so can't play", code: "is_host")
  }

  if state.former_hosts.has((id, member)) {
    fail error.conflict("a former host has seen the ground, so can't play", code: "was_host")
  }

  if state.mapmakers.has((id, member)) {
    fail error.conflict("you have already joined", code: "already_joined")
  }

  if not found.takes_newcomers {
    fail error.conflict("the host has closed the valley to newcomers", code: "entry_closed")
  }
}

// A mapmaker's place in a valley.
pub check Seat {
  pub readonly valley_id: Text,
  pub readonly valley: Valley,
  pub readonly member: Text,
  pub readonly mapmaker: Mapmaker,
}

pub fn seat(state: State, id: Str, member: Str) -> Seat {
  found = valley(state, id, member)
  mapmaker = state.mapmakers.get((id, member))
    else fail error.forbidden("the host doesn't play", code: "mapmakers_only")
  Seat { valley_id: id, valley: found, member, mapmaker }
}

// Returns these notes from the mapmaker's own notebook, bearings and all, each with its number.
pub fn notes_held(state: State, holder: Seat, numbers: [Int]) -> List<(Int, Note)> {
  claim succeeds == every number in numbers { holder.mapmaker.notebook.numbers.has(number) }

  if not holder.mapmaker.notebook.has_all(numbers) { fail error.not_found() }
  numbers.map(number => (number, state.note(holder.valley_id, number)))
}

// Returns the number and the stop of every note in the mapmaker's own notebook, oldest first.
pub fn stops_held(state: State, holder: Seat) -> List<(Int, Stop)> {
  holder.mapmaker.notebook.in_order()
    .map(number => (number, state.note(holder.valley_id, number).stop))
}

// What any mapmaker in the valley may know of a note, so as to ask for it. It has no bearings, and
// nothing of the scouts.
pub data Listing is Json {
  number: Int,
  author: Text,
  day: Int,
  at: Landmark?,
  sighted: List<Landmark>,
  is_held: Bool,  // by the one who's asking
}

pub fn listing(state: State, asker: Seat, number: Int) -> Listing {
  found = state.note(asker.valley_id, number)
  Listing {
    number,
    author: found.author,
    day: found.day,
    at: found.stop.at,
    sighted: found.stop.sightings.map(sighting => sighting.landmark),
    is_held: asker.mapmaker.notebook.numbers.has(number),
  }
}

// An offer is only seen by its two parties.
pub fn offer(state: State, party: Seat, id: Str) -> Offer {
  found = error.found(state.offers.get((party.valley_id, id)))
  if not found.involves(party.member) { fail error.not_found() }
  found
}

pub fn offers(state: State, party: Seat) -> List<(Text, Offer)> {
  var found = List<(Text, Offer)>()
  for row in state.offers.all().under(party.valley_id) {
    if row.value().involves(party.member) { found.push((row.key().1, row.value())) }
  }

  found
}

pub fn offer_to_accept(state: State, party: Seat, id: Str) -> Offer {
  found = offer(state, party, id)
  if found.to != party.member {
    fail error.forbidden("it's your own offer", code: "own_offer")
  }

  found
}

// Until a commission closes, a trail's legs are only shown to its maker, so that no rival can copy
// it.
pub fn legs_to_show(state: State, valley_id: Str, trail: Trail, member: Str) -> List<Leg>? {
  claim (result is not none)
    == (member == trail.maker
      or state.commissions.row((valley_id, trail.destination.name))?.winner is not none
      or state.valleys.row(valley_id)?.is_over != false)

  commission = state.commissions.get((valley_id, trail.destination.name))
    else panic("every trail has its commission")
  if member == trail.maker or not state.is_open(valley_id, commission) { trail.legs } else { none }
}

// Returns the real ground, if this member may be shown it.
pub fn ground_to_show(state: State, id: Str, member: Str) -> Ground {
  claim if succeeds {
    state.valleys.row(id) is some(it)
      and (it.host == member or (it.is_over and state.mapmakers.has((id, member))))
  }

  found = valley(state, id, member)
  if found.host != member and not found.is_over {
    fail error.forbidden("the ground is hidden until the season is over", code: "ground_hidden")
  }

  state.ground(id)
}
