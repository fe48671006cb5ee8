// The rules of walks, and of the notes that are written on them.
part of state

fn note_rules(before: State, after: State, edit tx: Tx) {
  State { walks, notes, .. } = after

  one_walk = walks.all_changes(before.walks, ((valley, member, day), earlier, _) => {
    earlier is none and member == tx.user_id and before.is_today(valley, day)
  })

  kept_one_walk = tx.keeps_rule("a mapmaker has one walk a day", one_walk)
  proved require kept_one_walk

  // So a copy of a note can't be saved under a second number, as by a trade.
  from_a_walk = notes.all_changes(before.notes, ((valley, number), earlier, later) => {
    earlier is none
      and later is some(note)
      and not before.walks.has((valley, tx.user_id, note.day))
      and walks.get((valley, tx.user_id, note.day)) is some(walk)
      and walk.notes.has(number)
  })

  kept_from_a_walk = tx.keeps_rule("a note is written on a walk, and never changes", from_a_walk)
  proved require kept_from_a_walk
}
