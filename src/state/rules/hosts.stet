// The rules of hosting: what a host decides, that no host plays, and what a handover changes.
part of state

fn host_rules(before: State, after: State, edit tx: Tx) {
  State { valleys, former_hosts, mapmakers, .. } = after

  by_host = valleys.all_old_rows(before.valleys, valley => valley.host == tx.user_id)
    and valleys.all_changes(before.valleys, (_, earlier, later) => {
      earlier is not none or later?.host == tx.user_id
    })

  kept_by_host = tx.keeps_rule("only its host changes a valley", by_host)
  proved require kept_by_host

  was_let_in = mapmakers.all_changes(before.mapmakers, ((valley, _), earlier, _) => {
    earlier is not none or (before.valleys.get(valley) is some(it) and it.takes_newcomers)
  })

  kept_was_let_in = tx.keeps_rule("nobody joins a closed valley", was_let_in)
  proved require kept_was_let_in

  // A host sees the ground, so the next three rules keep hosts and mapmakers apart for good.
  host_is_out = mapmakers.all_changes(before.mapmakers, ((valley, member), earlier, _) => {
    earlier is not none or (valleys.has(valley) and not after.has_ever_hosted(valley, member))
  })

  kept_host_is_out = tx.keeps_rule("a host, past or present, doesn't play", host_is_out)
  proved require kept_host_is_out

  no_player_hosts = all_handovers(before, after, (id, _, now) => not mapmakers.has((id, now.host)))
  kept_no_player_hosts = tx.keeps_rule("a mapmaker isn't made the host", no_player_hosts)
  proved require kept_no_player_hosts

  remembered = former_hosts.all_changes(before.former_hosts, ((valley, member), _, later) => {
    later is not none and before.valleys.get(valley)?.host == member
  })
    and valleys.all_changes(before.valleys, (id, earlier, _) => {
      was = earlier else return true
      after.has_ever_hosted(id, was.host)
    })

  kept_remembered = tx.keeps_rule("a valley remembers just who has hosted it", remembered)
  proved require kept_remembered

  // Maps and scores are worked out from the play, so they stay as they were too.
  just_the_host = all_handovers(before, after, (_, was, now) => {
    now == Valley { ..was, host: now.host } and is_same_play(before, after)
  })

  kept_just_the_host = tx.keeps_rule("a handover changes just the host", just_the_host)
  proved require kept_just_the_host
}

// Whether `holds` is true of each valley that has a new host. It's given the valley's id, and the
// valley as it was and as it is now.
fn all_handovers(before: State, after: State, holds: fn(Text, Valley, Valley) -> Bool) -> Bool {
  after.valleys.all_changes(before.valleys, (id, earlier, later) => {
    (some(was), some(now)) = (earlier, later) else return true
    now.host == was.host or holds(id, was, now)
  })
}

fn State.has_ever_hosted(self, valley: Str, member: Str) -> Bool {
  @valleys.get(valley)?.host == member or @former_hosts.has((valley, member))
}

fn is_same_play(before: State, after: State) -> Bool {
  after.mapmakers.all_changes(before.mapmakers, (_, _, _) => false)
    and after.walks.all_changes(before.walks, (_, _, _) => false)
    and after.notes.all_changes(before.notes, (_, _, _) => false)
    and after.offers.all_changes(before.offers, (_, _, _) => false)
    and after.commissions.all_changes(before.commissions, (_, _, _) => false)
    and after.trails.all_changes(before.trails, (_, _, _) => false)
}

// Nobody plays in a valley whose ground they could ever have been shown as its host.
spec fn State.has_no_host_playing(self) -> Bool {
  every valley: Text, member: Text {
    if @mapmakers.row((valley, member)) is not none {
      @valleys.row(valley) is some(it)
        and it.host != member
        and @former_hosts.row((valley, member)) is none
    }
  }
}

pub proof fn no_host_plays_at_first() { claim State {}.has_no_host_playing() }
