// The stored data, and the rules that every change to it has to follow.
import server/saved_state { Tx }
import server/store

pub const longest_season = 100

pub type Day = Int where 1 <= it <= longest_season
pub type ValleyName = Text where 1 <= it.char_count() <= 80

// One game. `host` is a member's id.
pub data Valley {
  name: ValleyName,
  host: Text,
  invitation: Text,
  last_day: Day,
  day: Day = 1,
  is_over: Bool = false,
}

pub data ValleyIndexes { host: store.Index<Text> }

pub ValleyIndexes is store.Indexes<Text, Valley> {
  fn add_keys(edit self, _id: Text, valley: Valley) { @host.add(valley.host) }
}

pub type State {
  pub valleys: store.Table<Text, Valley, store.InMemory, ValleyIndexes> = store.Table(),
}

pub State is store.Tables

pub const database = saved_state.Database<State>.new()

pub State is saved_state.Stored {
  keeps_members = true

  // This runs after every change, whichever route made it. If a rule is broken, nothing is saved.
  fn rules(before: State, after: State, edit tx: Tx) {
    // A new table won't compile until it's listed here.
    State { valleys } = after

    by_host = valleys.all_old_rows(before.valleys, valley => valley.host == tx.user_id)
      and valleys.all_new_values(before.valleys, valley => valley.host, id => id == tx.user_id)
    tx.guard_rule("only its host changes a valley", by_host)

    tx.guard_rule(
      "a member hosts at most 200 valleys",
      valleys.count_by(it => it.host, tx.user_id) <= 200,
      message: "You can't host more than 200 valleys.",
    )
  }
}
