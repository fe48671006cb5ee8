// The stored tables. Their rows' types, and the rules that every change has to follow, are in
// state/.
part state/rows
part state/rules/seasons
part state/rules/hosts
part state/rules/grounds
part state/rules/notes
part state/rules/trades
part state/rules/commissions
part state/rules/limits

import server/saved_state { Tx }
import server/store
import ./ground { Ground, Point }
import ./hikers { Report }
import ./judging { Entry }
import ./landmarks { Landmark }
import ./notes { Note, Notebook, Stop }
import ./surveyor { Visit }
import ./travel { Leg }

pub type Trails = store.Table<(Text, Int), Trail, store.InMemory, TrailIndexes>

// Every key begins with a valley's id.
pub type State {
  pub valleys: store.Table<Text, Valley, store.InMemory, ValleyIndexes> = store.Table(),
  grounds: store.Table<Text, Ground> = store.Table(),

  // By member.
  pub former_hosts: store.Table<(Text, Text), FormerHost> = store.Table(),

  // By member.
  pub mapmakers: store.Table<(Text, Text), Mapmaker, store.InMemory, MapmakerIndexes> =
    store.Table(),

  // By member and day.
  pub walks: store.Table<(Text, Text, Int), Walk> = store.Table(),

  // By number.
  notes: store.Table<(Text, Int), Note> = store.Table(),

  // By id.
  pub offers: store.Table<(Text, Text), Offer, store.InMemory, OfferIndexes> = store.Table(),

  // By their destination's name.
  pub commissions: store.Table<(Text, Text), Commission> = store.Table(),

  // By number, in the order that they were published.
  pub trails: Trails = store.Table(),
}

pub State is store.Tables

pub fn State.add_valley(edit self, id: Str, take valley: Valley, take ground: Ground) {
  // Every map is built on the hilltops that mapmakers are given, so those have to be the real ones.
  proved require valley.hilltops[0] == ground.sites[Int(Landmark.beacon_hill)]
  proved require valley.hilltops[1] == ground.sites[Int(Landmark.crown_hill)]

  @valleys.insert(id, valley)
  @grounds.insert(id, ground)
}

// The ground is the game's secret, so package.stet lists the modules that may call this.
pub fn State.ground(self, valley: Str) -> Ground {
  @grounds.get(valley) else panic("every valley has its ground")
}

// Notes are private, so package.stet lists the modules that may call this too.
pub fn State.note(self, valley: Str, number: Int) -> Note {
  @notes.get((valley, number)) else panic("a notebook only has the numbers of real notes")
}

// These are for the proofs in privacy.stet. `State.rules` would refuse to save either change.
pub fn State.replace_ground(edit self, valley: Str, take other: Ground) {
  @grounds.put(valley, other)
}

pub fn State.replace_stop(edit self, valley: Str, number: Int, take other: Stop) {
  _ = @notes.update((valley, number), note => { note.stop = other })
}

// What claims call the rows of those two private tables.
pub spec fn State.saved_ground(self, valley: Str) -> Ground? { @grounds.row(valley) }

pub spec fn State.saved_note(self, valley: Str, number: Int) -> Note? {
  @notes.row((valley, number))
}

pub spec fn State.has_note(self, valley: Str, member: Str, number: Int) -> Bool {
  @mapmakers.row((valley, member)) is some(it) and it.notebook.numbers.has(number)
}

// Saves the note of a visit, and returns its number. No route writes a note in any other way.
pub fn State.add_note(edit self, valley: Str, author: Str, day: Int, visit: Visit) -> Int {
  // Nobody sights a landmark through the ground of the valley that they're playing in.
  proved require @saved_ground(valley) is some(real) and visit.is_true_to(real)
  claim (old self).saved_note(valley, result) is none
  claim @saved_note(valley, result) == Note { author, day, stop: visit.stop }
  claim every id: Text, other: Int {
    (id == valley and other == result) or @saved_note(id, other) == (old self).saved_note(id, other)
  }

  number = @notes.count_under(valley) + 1
  @notes.insert((valley, number), Note { author, day, stop: visit.stop })
  number
}

pub fn State.mapmaker(self, valley: Str, member: Str) -> Mapmaker {
  @mapmakers.get((valley, member)) else panic("a mapmaker never leaves a valley")
}

pub fn State.add_to_notebook(edit self, valley: Str, member: Str, numbers: [Int]) {
  var holder = @mapmaker(valley, member)
  holder.notebook.add(numbers)
  @mapmakers.put((valley, member), holder)
}

pub fn State.is_open(self, valley: Str, commission: Commission) -> Bool {
  commission.winner is none and @valleys.get(valley) is some(it) and not it.is_over
}

// Returns each trail with its number, earliest first. This and `entries` take just the one table,
// so a proof can see that an award doesn't change their answers.
pub fn trails_to(trails: Trails, valley: Str, destination: Landmark) -> List<(Int, Trail)> {
  claim every (number, trail) in result {
    trails.row((valley, number)) == trail and trail.destination == destination
  }

  claim every number: Int {
    if trails.row((valley, number)) is some(trail) and trail.destination == destination {
      result.any(it => it.0 == number)
    }
  }

  claim every j in 0..result.size {
    every i in 0..j { result[i].0 < result[j].0 }
  }

  rows = trails.all_with_key(it => it.destination, (valley, destination.name)).to_list()
  rows.map((((_, number), trail)) => (number, trail))
}

pub fn entries(trails: Trails, valley: Str, destination: Landmark) -> List<Entry> {
  trails_to(trails, valley, destination)
    .map(((_, trail)) => Entry { maker: trail.maker, arrived: trail.report.arrived })
}

pub fn State.commission(self, valley: Str, destination: Str) -> Commission? {
  found = try @commissions.get((valley, destination))
  if found.destination.name != destination { panic("a commission is kept under its destination") }
  found
}

fn State.is_today(self, valley: Str, day: Int) -> Bool {
  @valleys.get(valley) is some(it) and it.day == day and not it.is_over
}

pub const database = saved_state.Database<State>.new()

pub State is saved_state.Stored {
  keeps_members = true

  // This runs after every change, whichever route made it. If a rule is broken, nothing is saved.
  fn rules(before: State, after: State, edit tx: Tx) {
    // A new table won't compile until it's listed here, so that it isn't left without rules.
    State {
      valleys: _,
      grounds: _,
      former_hosts: _,
      mapmakers: _,
      walks: _,
      notes: _,
      offers: _,
      commissions: _,
      trails: _,
    } = after

    // If several rules are broken, the first is the one that's reported.
    season_rules(before, after, edit tx)
    host_rules(before, after, edit tx)
    ground_rules(before, after, edit tx)
    note_rules(before, after, edit tx)
    trade_rules(before, after, edit tx)
    commission_rules(before, after, edit tx)
    limit_rules(before, after, edit tx)

    // This proves that the hosts' rules are enough. It has to stay in this function, since the
    // subjects' `proved require` lines are passed on to the routes only while it has one too.
    //
    // `skips_proof` leaves out the tests that break a rule on purpose. It lets no route off, since
    // package.stet forbids `skip_proof`.
    if not tx.skips_proof {
      proved require if before.has_no_host_playing() { after.has_no_host_playing() }
    }
  }
}
