// The rules of offers, and of how a notebook gains notes.
part of state

fn trade_rules(before: State, after: State, edit tx: Tx) {
  State { mapmakers, notes, offers, .. } = after

  honest_offers = offers.all_changes(before.offers, ((valley, _), earlier, later) => {
    match (earlier, later) {
      (none, some(offer)) => offer.from == tx.user_id
        and before.holds(valley, offer.from, offer.gives)
        and before.holds(valley, offer.to, offer.wants)
      (some(offer), none) => offer.involves(tx.user_id)
      _ => false
    }
  })

  kept_honest_offers = tx.keeps_rule(
    "an offer is its maker's own, of notes that are held, and never changes",
    honest_offers,
  )
  proved require kept_honest_offers

  fairly_gained = mapmakers.all_changes(before.mapmakers, ((valley, member), earlier, later) => {
    had = earlier.map(it => copy it.notebook.numbers) else Set<Int>()
    traded = traded_to(member, valley, tx.user_id, before, after)
    later is some(now)
      and now.notebook.numbers.has_all(had)
      and now.notebook.numbers.difference(had).all(number => {
        is_new = notes.has((valley, number)) and not before.notes.has((valley, number))
        traded.has(number) or (is_new and member == tx.user_id)
      })
  })

  kept_fairly_gained =
    tx.keeps_rule("a notebook only grows, by its owner's walk or an agreed trade", fairly_gained)
  proved require kept_fairly_gained
}

fn State.holds(self, valley: Str, member: Str, numbers: [Int]) -> Bool {
  @mapmakers.get((valley, member)) is some(it) and it.notebook.has_all(numbers)
}

// Whether the offer was made to `user`, and both of its parties have got their side.
fn State.has_settled(self, valley: Str, offer: Offer, user: Str) -> Bool {
  offer.to == user
    and @holds(valley, offer.to, offer.gives)
    and @holds(valley, offer.from, offer.wants)
}

spec fn has_side(numbers: Set<Int>, offer: Offer, member: Str) -> Bool {
  every number: Int {
    if offer.owes(member, number) { numbers.has(number) }
  }
}

// The notes that `member` is owed by the offers that `user` accepted in a change.
fn traded_to(member: Str, valley: Str, user: Str, before: State, after: State) -> Set<Int> {
  claim every id: Text {
    if before.offers.row((valley, id)) is some(offer)
        and not after.offers.has((valley, id))
        and after.has_settled(valley, offer, user) {
      has_side(result, offer, member)
    }
  }

  var owed = Set<Int>()
  open = before.offers.all().under(valley).to_list()
  for done, (key, offer) in open {
    invariant every i in 0..done {
      if not after.offers.has(open[i].0) and after.has_settled(valley, open[i].1, user) {
        has_side(owed, open[i].1, member)
      }
    }

    if after.offers.has(key) or not after.has_settled(valley, offer, user) { continue }
    if member == offer.to { owed.extend(offer.gives) }
    if member == offer.from { owed.extend(offer.wants) }
  }

  owed
}
