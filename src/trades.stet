// The routes for trading notes. A trade copies notes' numbers between notebooks, and never the
// notes themselves, so a note that comes back is the one that's already there.
import error
import json { Json }
import server/http { Created, Reply, Request, Response, SignedIn }
import server/members { Member }
import server/verbs { Verbs }
import ./access { Listing }
import ./accounts
import ./paging { Page }
import ./state { database, Mapmaker, Offer, State }

pub fn add_routes(edit router: http.Router<Text>) {
  router.read("GET /valleys/:valley/mapmakers/:name/notes", browse)
  router.read("GET /valleys/:valley/offers", list)
  router.write("POST /valleys/:valley/offers/:id/accept", accept)
  router.write("DELETE /valleys/:valley/offers/:id", drop)

  // There's room to offer every note of the longest season for every other.
  router.with(http.Options { max_body: 131_072 }, group => {
    group.write("POST /valleys/:valley/offers", propose)
  })
}

// Returns a mapmaker's member id too. `named` is none if no member has the name that was given.
fn find_mapmaker(state: State, valley: Str, named: Member?) -> (Text, Mapmaker) {
  if named is some(member) and state.mapmakers.get((valley, member.id)) is some(mapmaker) {
    return (member.id, mapmaker)
  }

  fail error.not_found("the valley has no such mapmaker")
}

pub data Catalogue is Json { notes: List<Listing>, next: Int? }

pub fn catalogue_for(
  state: State,
  valley: Str,
  member: Str,
  named: Member?,
  page: Page,
) -> Catalogue {
  seat = access.seat(state, valley, member)
  (numbers, next) = page.of(find_mapmaker(state, valley, named).1.notebook)
  Catalogue { notes: numbers.map(number => access.listing(state, seat, number)), next }
}

fn browse(
  caller: SignedIn<Text>,
  request: Request,
  valley: Str,
  name: Str,
  page: Page,
) -> Catalogue {
  named = accounts.named(database.members(), name)
  database.read(request, state => catalogue_for(state, valley, caller.id, named, page))
}

pub data OfferReply is Json { id: Text, from: Text, to: Text, gives: List<Int>, wants: List<Int> }

fn describe(state: State, valley: Str, id: Str, offer: Offer) -> OfferReply {
  OfferReply {
    id,
    from: state.mapmaker(valley, offer.from).name,
    to: state.mapmaker(valley, offer.to).name,
    gives: offer.gives,
    wants: offer.wants,
  }
}

data Proposal is Json { to: Text, gives: List<Int> = [], wants: List<Int> = [] }

fn propose(caller: SignedIn<Text>, request: Request, valley: Str, proposal: Proposal) -> Response {
  (gives, wants) = (Set.of(proposal.gives).keys().sorted(), Set.of(proposal.wants).keys().sorted())
  error.check(gives.size + wants.size > 0, "an offer needs a note", code: "empty_offer")

  database.write(request, caller, (state, tx) => {
    seat = access.seat(state, valley, tx.user_id)
    access.check_in_season(seat.valley)
    (to, rival) = find_mapmaker(state, valley, accounts.named(tx.members, proposal.to))
    error.check(to != tx.user_id, "you can't trade with yourself", code: "own_offer")

    // Notebooks only grow, so this still holds when the offer is accepted.
    if not seat.mapmaker.notebook.has_all(gives) or not rival.notebook.has_all(wants) {
      fail error.conflict("a mapmaker can only give notes that they hold", code: "not_held")
    }

    (id, offer) = (tx.new_id(), Offer { from: tx.user_id, to, gives, wants })
    if state.offers.has_conflict((valley, id), offer) {
      fail error.conflict("your last offer to them is still open", code: "offer_open")
    }

    state.offers.insert((valley, id), offer)
    Created(describe(state, valley, id, offer)).respond()
  })
}

pub data OffersReply is Json { offers: List<OfferReply> }

pub fn offers_for(state: State, valley: Str, member: Str) -> OffersReply {
  own = access.offers(state, access.seat(state, valley, member))
  OffersReply { offers: own.map(((id, offer)) => describe(state, valley, id, offer)) }
}

fn list(caller: SignedIn<Text>, request: Request, valley: Str) -> OffersReply {
  database.read(request, state => offers_for(state, valley, caller.id))
}

pub data Receipt is Json { new_notes: List<Int>, already_held: List<Int> }

fn accept(caller: SignedIn<Text>, request: Request, valley: Str, id: Str) -> Response {
  database.write(request, caller, (state, tx) => {
    http.json_of(200, make_trade(edit state, valley, tx.user_id, id))
  })
}

pub fn make_trade(edit state: State, valley: Str, member: Str, id: Str) -> Receipt {
  // The mapmaker that an offer was made to can accept it until the season is over. Nobody else can.
  claim succeeds
    == ((old state).offers.row((valley, id))?.to == member
      and (old state).mapmakers.row((valley, member)) is not none
      and (old state).valleys.row(valley)?.is_over == false)

  // Each side gains just what it was promised, and no other notebook in the valley changes.
  claim if succeeds and (old state).offers.row((valley, id)) is some(offer) {
    every holder: Text, number: Int {
      state.has_note(valley, holder, number)
        == ((old state).has_note(valley, holder, number) or offer.owes(holder, number))
    }
  }

  // No note is written, copied or changed, and the offer can't be accepted again.
  claim every number: Int {
    state.saved_note(valley, number) == (old state).saved_note(valley, number)
  }

  claim if succeeds { state.offers.row((valley, id)) is none }

  seat = access.seat(state, valley, member)
  offer = access.offer_to_accept(state, seat, id)
  access.check_in_season(seat.valley)

  state.add_to_notebook(valley, offer.to, offer.gives)
  state.add_to_notebook(valley, offer.from, offer.wants)
  state.offers.remove((valley, id))

  held = seat.mapmaker.notebook.numbers
  Receipt {
    new_notes: offer.gives.filter(number => not held.has(number)),
    already_held: offer.gives.filter(number => held.has(number)),
  }
}

// Withdraws an offer, or declines it.
fn drop(caller: SignedIn<Text>, request: Request, valley: Str, id: Str) -> Response {
  database.write(request, caller, (state, tx) => {
    _ = access.offer(state, access.seat(state, valley, tx.user_id), id)
    state.offers.remove((valley, id))
    http.empty(204)
  })
}
