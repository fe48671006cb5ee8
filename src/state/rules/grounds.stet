// The rules of a valley's ground and hilltops.
part of state

fn ground_rules(before: State, after: State, edit tx: Tx) {
  State { valleys, grounds, .. } = after

  // So only `add_valley` can open one, and main.stet says who may call that.
  has_ground = valleys.all_changes(before.valleys, (id, earlier, _) => {
    earlier is not none or grounds.has(id)
  })

  kept_has_ground = tx.keeps_rule("a valley is opened with its ground", has_ground)
  proved require kept_has_ground

  same_ground = grounds.all_old_rows(before.grounds, _ => false)
  kept_same_ground = tx.keeps_rule("the ground never changes", same_ground)
  proved require kept_same_ground

  same_hilltops = valleys.all_changes(before.valleys, (_, earlier, later) => {
    earlier is none or earlier?.hilltops == later?.hilltops
  })

  kept_same_hilltops = tx.keeps_rule("the hilltops never move", same_hilltops)
  proved require kept_same_hilltops
}
