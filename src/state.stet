// The stored data, and the rules that every change to it has to follow.
part state/rows

import server/saved_state { Tx }
import server/store
import ./ground { Ground, Point }
import ./hikers { Report }
import ./judging { Entry }
import ./landmarks { Landmark }
import ./notes { Note, Notebook, Stop }
import ./surveyor { Visit }
import ./travel { Leg }

pub const most_hosted = 200
pub const most_hosted_after_handover = 100

// Every key begins with a valley's id.
pub type State {
  pub valleys: store.Table<Text, Valley, store.InMemory, ValleyIndexes> = store.Table(),
  grounds: store.Table<Text, Ground> = store.Table(),

  // By member.
  pub former_hosts: store.Table<(Text, Text), FormerHost> = store.Table(),

  // By member.
  pub mapmakers: store.Table<(Text, Text), Mapmaker, store.InMemory, MapmakerIndexes> =
    store.Table(),

  // By member and day.
  pub walks: store.Table<(Text, Text, Int), Walk> = store.Table(),

  // By number.
  notes: store.Table<(Text, Int), Note> = store.Table(),

  // By id.
  pub offers: store.Table<(Text, Text), Offer, store.InMemory, OfferIndexes> = store.Table(),

  // By their destination's name.
  pub commissions: store.Table<(Text, Text), Commission> = store.Table(),

  // By number, in the order that they were published.
  pub trails: store.Table<(Text, Int), Trail, store.InMemory, TrailIndexes> = store.Table(),
}

pub State is store.Tables

pub fn State.add_valley(edit self, id: Str, take valley: Valley, take ground: Ground) {
  // Every map is built on the hilltops that mapmakers are given, so those have to be the real ones.
  proved require valley.hilltops[0] == ground.sites[Int(Landmark.beacon_hill)]
  proved require valley.hilltops[1] == ground.sites[Int(Landmark.crown_hill)]

  @valleys.insert(id, valley)
  @grounds.insert(id, ground)
}

pub fn State.has_ever_hosted(self, valley: Str, member: Str) -> Bool {
  @valleys.get(valley)?.host == member or @former_hosts.has((valley, member))
}

// Nobody plays in a valley whose ground they could ever have been shown as its host.
spec fn State.has_no_host_playing(self) -> Bool {
  every valley: Text, member: Text {
    if @mapmakers.row((valley, member)) is not none {
      @valleys.row(valley) is some(it)
        and it.host != member
        and @former_hosts.row((valley, member)) is none
    }
  }
}

pub proof fn no_host_plays_at_first() { claim State {}.has_no_host_playing() }

// The ground is the game's secret, so package.stet lists the modules that may call this.
pub fn State.ground(self, valley: Str) -> Ground {
  @grounds.get(valley) else panic("every valley has its ground")
}

// Notes are private, so package.stet lists the modules that may call this too.
pub fn State.note(self, valley: Str, number: Int) -> Note {
  @notes.get((valley, number)) else panic("a notebook only has the numbers of real notes")
}

// These are for the proofs in privacy.stet. `State.rules` would refuse to save either change.
pub fn State.replace_ground(edit self, valley: Str, take other: Ground) {
  @grounds.put(valley, other)
}

pub fn State.replace_stop(edit self, valley: Str, number: Int, take other: Stop) {
  _ = @notes.update((valley, number), note => { note.stop = other })
}

// What claims call the rows of those two private tables.
pub spec fn State.saved_ground(self, valley: Str) -> Ground? { @grounds.row(valley) }

pub spec fn State.saved_note(self, valley: Str, number: Int) -> Note? {
  @notes.row((valley, number))
}

pub spec fn State.has_note(self, valley: Str, member: Str, number: Int) -> Bool {
  @mapmakers.row((valley, member)) is some(it) and it.notebook.numbers.has(number)
}

// Saves the note of a visit, and returns its number. No route writes a note in any other way.
pub fn State.add_note(edit self, valley: Str, author: Str, day: Int, visit: Visit) -> Int {
  // Nobody sights a landmark through the ground of the valley that they're playing in.
  proved require @saved_ground(valley) is some(real) and visit.is_true_to(real)
  claim (old self).saved_note(valley, result) is none
  claim @saved_note(valley, result) == Note { author, day, stop: visit.stop }
  claim every id: Text, other: Int {
    (id == valley and other == result) or @saved_note(id, other) == (old self).saved_note(id, other)
  }

  number = @notes.count_under(valley) + 1
  @notes.insert((valley, number), Note { author, day, stop: visit.stop })
  number
}

pub fn State.mapmaker(self, valley: Str, member: Str) -> Mapmaker {
  @mapmakers.get((valley, member)) else panic("a mapmaker never leaves a valley")
}

pub fn State.add_to_notebook(edit self, valley: Str, member: Str, numbers: [Int]) {
  var holder = @mapmaker(valley, member)
  holder.notebook.add(numbers)
  @mapmakers.put((valley, member), holder)
}

pub fn State.is_open(self, valley: Str, commission: Commission) -> Bool {
  commission.winner is none and @valleys.get(valley) is some(it) and not it.is_over
}

// The next two take just this table, so a proof can see that an award doesn't change their answers.
pub type Trails = store.Table<(Text, Int), Trail, store.InMemory, TrailIndexes>

// Returns each trail with its number, earliest first.
pub fn trails_to(trails: Trails, valley: Str, destination: Landmark) -> List<(Int, Trail)> {
  claim every (number, trail) in result {
    trails.row((valley, number)) == trail and trail.destination == destination
  }

  claim every number: Int {
    if trails.row((valley, number)) is some(trail) and trail.destination == destination {
      result.any(it => it.0 == number)
    }
  }

  claim every j in 0..result.size {
    every i in 0..j { result[i].0 < result[j].0 }
  }

  rows = trails.all_with_key(it => it.destination, (valley, destination.name)).to_list()
  rows.map((((_, number), trail)) => (number, trail))
}

pub fn entries(trails: Trails, valley: Str, destination: Landmark) -> List<Entry> {
  trails_to(trails, valley, destination)
    .map(((_, trail)) => Entry { maker: trail.maker, arrived: trail.report.arrived })
}

pub fn State.commission(self, valley: Str, destination: Str) -> Commission? {
  found = try @commissions.get((valley, destination))
  if found.destination.name != destination { panic("a commission is kept under its destination") }
  found
}

fn State.holds(self, valley: Str, member: Str, numbers: [Int]) -> Bool {
  @mapmakers.get((valley, member)) is some(it) and it.notebook.has_all(numbers)
}

// Whether the offer was made to `user`, and both of its parties have got their side.
fn State.has_settled(self, valley: Str, offer: Offer, user: Str) -> Bool {
  offer.to == user
    and @holds(valley, offer.to, offer.gives)
    and @holds(valley, offer.from, offer.wants)
}

spec fn has_side(numbers: Set<Int>, offer: Offer, member: Str) -> Bool {
  every number: Int {
    if offer.owes(member, number) { numbers.has(number) }
  }
}

// The notes that `member` is owed by the offers that `user` accepted in a change.
fn traded_to(member: Str, valley: Str, user: Str, before: State, after: State) -> Set<Int> {
  claim every id: Text {
    if before.offers.row((valley, id)) is some(offer)
        and not after.offers.has((valley, id))
        and after.has_settled(valley, offer, user) {
      has_side(result, offer, member)
    }
  }

  var owed = Set<Int>()
  open = before.offers.all().under(valley).to_list()
  for done, (key, offer) in open {
    invariant every i in 0..done {
      if not after.offers.has(open[i].0) and after.has_settled(valley, open[i].1, user) {
        has_side(owed, open[i].1, member)
      }
    }

    if after.offers.has(key) or not after.has_settled(valley, offer, user) { continue }
    if member == offer.to { owed.extend(offer.gives) }
    if member == offer.from { owed.extend(offer.wants) }
  }

  owed
}

fn State.is_in_season(self, valley: Str) -> Bool {
  @valleys.get(valley) is some(it) and not it.is_over
}

fn State.is_today(self, valley: Str, day: Int) -> Bool {
  @valleys.get(valley) is some(it) and it.day == day and not it.is_over
}

pub const database = saved_state.Database<State>.new()

pub State is saved_state.Stored {
  keeps_members = true

  // This runs after every change, whichever route made it. If a rule is broken, nothing is saved.
  fn rules(before: State, after: State, edit tx: Tx) {
    // A new table won't compile until it's listed here.
    State { valleys, grounds, former_hosts, mapmakers, walks, notes, offers, commissions, trails } =
      after

    by_host = valleys.all_old_rows(before.valleys, valley => valley.host == tx.user_id)
      and valleys.all_changes(before.valleys, (_, earlier, later) => {
        earlier is not none or later?.host == tx.user_id
      })

    kept_by_host = tx.keeps_rule("only its host changes a valley", by_host)
    proved require kept_by_host

    // So no day comes twice, and the ground is shown only once the last has ended, for good.
    runs_forward = valleys.all_changes(before.valleys, (_, earlier, later) => {
      match (earlier, later) {
        (none, some(opened)) => opened.day == 1 and not opened.is_over
        (some(was), some(now)) => now.last_day == was.last_day and now.is_at_or_just_after(was)
        (_, none) => false
      }
    })

    kept_runs_forward = tx.keeps_rule("a season runs forward, a day at a time", runs_forward)
    proved require kept_runs_forward

    // So only `add_valley` can open one, and main.stet says who may call that.
    has_ground = valleys.all_changes(before.valleys, (id, earlier, _) => {
      earlier is not none or grounds.has(id)
    })

    kept_has_ground = tx.keeps_rule("a valley is opened with its ground", has_ground)
    proved require kept_has_ground

    same_ground = grounds.all_old_rows(before.grounds, _ => false)
    kept_same_ground = tx.keeps_rule("the ground never changes", same_ground)
    proved require kept_same_ground

    same_hilltops = valleys.all_changes(before.valleys, (_, earlier, later) => {
      earlier is none or earlier?.hilltops == later?.hilltops
    })

    kept_same_hilltops = tx.keeps_rule("the hilltops never move", same_hilltops)
    proved require kept_same_hilltops

    // A host sees the ground, so the next three rules keep hosts and mapmakers apart for good.
    host_is_out = mapmakers.all_changes(before.mapmakers, ((valley, member), earlier, _) => {
      earlier is not none or (valleys.has(valley) and not after.has_ever_hosted(valley, member))
    })

    kept_host_is_out = tx.keeps_rule("a host, past or present, doesn't play", host_is_out)
    proved require kept_host_is_out

    no_player_hosts = valleys.all_changes(before.valleys, (id, earlier, later) => {
      (some(was), some(now)) = (earlier, later) else return true
      now.host == was.host or not mapmakers.has((id, now.host))
    })

    kept_no_player_hosts = tx.keeps_rule("a mapmaker isn't made the host", no_player_hosts)
    proved require kept_no_player_hosts

    remembered = former_hosts.all_changes(before.former_hosts, ((valley, member), _, later) => {
      later is not none and before.valleys.get(valley)?.host == member
    })
      and valleys.all_changes(before.valleys, (id, earlier, _) => {
        was = earlier else return true
        after.has_ever_hosted(id, was.host)
      })

    kept_remembered = tx.keeps_rule("a valley remembers just who has hosted it", remembered)
    proved require kept_remembered

    if not tx.skips_proof {
      proved require if before.has_no_host_playing() { after.has_no_host_playing() }
    }

    // Maps and scores are worked out from these tables, so they stay as they were too.
    same_play = mapmakers.all_changes(before.mapmakers, (_, _, _) => false)
      and walks.all_changes(before.walks, (_, _, _) => false)
      and notes.all_changes(before.notes, (_, _, _) => false)
      and offers.all_changes(before.offers, (_, _, _) => false)
      and commissions.all_changes(before.commissions, (_, _, _) => false)
      and trails.all_changes(before.trails, (_, _, _) => false)

    just_the_host = valleys.all_changes(before.valleys, (_, earlier, later) => {
      (some(was), some(now)) = (earlier, later) else return true
      now.host == was.host or (same_play and now == Valley { ..was, host: now.host })
    })

    kept_just_the_host = tx.keeps_rule("a handover changes just the host", just_the_host)
    proved require kept_just_the_host

    // A new host isn't asked, so others mustn't be able to use up all of their room.
    leaves_room = valleys.all_changes(before.valleys, (_, earlier, later) => {
      (some(was), some(now)) = (earlier, later) else return true
      now.host == was.host
        or valleys.count_by(it => it.host, now.host) <= most_hosted_after_handover
    })

    kept_leaves_room = tx.keeps_rule("no handover takes a member past 100 valleys", leaves_room)
    proved require kept_leaves_room

    was_let_in = mapmakers.all_changes(before.mapmakers, ((valley, _), earlier, _) => {
      earlier is not none or (before.valleys.get(valley) is some(it) and it.takes_newcomers)
    })

    kept_was_let_in = tx.keeps_rule("nobody joins a closed valley", was_let_in)
    proved require kept_was_let_in

    one_walk = walks.all_changes(before.walks, ((valley, member, day), earlier, _) => {
      earlier is none and member == tx.user_id and before.is_today(valley, day)
    })

    kept_one_walk = tx.keeps_rule("a mapmaker has one walk a day", one_walk)
    proved require kept_one_walk

    // So a copy of a note can't be saved under a second number, as by a trade.
    from_a_walk = notes.all_changes(before.notes, ((valley, number), earlier, later) => {
      earlier is none
        and later is some(note)
        and not before.walks.has((valley, tx.user_id, note.day))
        and walks.get((valley, tx.user_id, note.day)) is some(walk)
        and walk.notes.has(number)
    })

    kept_from_a_walk = tx.keeps_rule("a note is written on a walk, and never changes", from_a_walk)
    proved require kept_from_a_walk

    honest_offers = offers.all_changes(before.offers, ((valley, _), earlier, later) => {
      match (earlier, later) {
        (none, some(offer)) => offer.from == tx.user_id
          and before.holds(valley, offer.from, offer.gives)
          and before.holds(valley, offer.to, offer.wants)
        (some(offer), none) => offer.involves(tx.user_id)
        _ => false
      }
    })

    kept_honest_offers = tx.keeps_rule(
      "an offer is its maker's own, of notes that are held, and never changes",
      honest_offers,
    )
    proved require kept_honest_offers

    fairly_gained = mapmakers.all_changes(before.mapmakers, ((valley, member), earlier, later) => {
      had = earlier.map(it => copy it.notebook.numbers) else Set<Int>()
      traded = traded_to(member, valley, tx.user_id, before, after)
      later is some(now)
        and now.notebook.numbers.has_all(had)
        and now.notebook.numbers.difference(had).all(number => {
          is_new = notes.has((valley, number)) and not before.notes.has((valley, number))
          traded.has(number) or (is_new and member == tx.user_id)
        })
    })

    kept_fairly_gained =
      tx.keeps_rule("a notebook only grows, by its owner's walk or an agreed trade", fairly_gained)
    proved require kept_fairly_gained

    // An offer may still be withdrawn then.
    in_season = mapmakers.all_changes(
      before.mapmakers,
      ((valley, _), _, _) => before.is_in_season(valley),
    )
      and offers.all_changes(
        before.offers,
        ((valley, _), _, later) => later is none or before.is_in_season(valley),
      )
      and commissions.all_changes(
        before.commissions,
        ((valley, _), _, _) => before.is_in_season(valley),
      )

    kept_in_season =
      tx.keeps_rule("nobody joins, trades or commissions after the season", in_season)
    proved require kept_in_season

    from_host = commissions.all_changes(before.commissions, ((valley, _), _, _) => {
      valleys.get(valley) is some(it) and it.host == tx.user_id
    })

    kept_from_host = tx.keeps_rule("only the host opens or awards a commission", from_host)
    proved require kept_from_host

    paid_once = commissions.all_changes(before.commissions, ((valley, _), earlier, later) => {
      match (earlier, later) {
        (none, some(opened)) => opened.winner is none
        (some(open), some(awarded)) => before.is_open(valley, open)
          and awarded == Commission {
            ..open,
            winner: judging.winner(entries(trails, valley, open.destination)),
          }
        (_, none) => false
      }
    })

    kept_paid_once = tx.keeps_rule("a commission is awarded once, to its best trail", paid_once)
    proved require kept_paid_once

    in_time = trails.all_changes(before.trails, ((valley, _), earlier, later) => {
      earlier is none
        and later is some(trail)
        and trail.maker == tx.user_id
        and before.is_today(valley, trail.day)
        and before.commissions.get((valley, trail.destination.name)) is some(commission)
        and before.is_open(valley, commission)
    })

    kept_in_time = tx.keeps_rule(
      "a trail is published today, for an open commission, and never changes",
      in_time,
    )
    proved require kept_in_time

    has_room = mapmakers.all_changes(before.mapmakers, ((valley, _), _, _) => {
      mapmakers.count_under(valley) <= 16
    })

    tx.guard_rule("a valley has at most 16 mapmakers", has_room, message: "The valley is full.")

    tx.guard_rule(
      "a member plays in at most 200 valleys",
      mapmakers.count_by(it => it.member, tx.user_id) <= 200,
      message: "You can't play in more than 200 valleys.",
    )

    can_host = valleys.all_new_values(
      before.valleys,
      valley => valley.host,
      host => { valleys.count_by(it => it.host, host) <= most_hosted },
    )

    tx.guard_rule("a member hosts at most 200 valleys", can_host)
  }
}
