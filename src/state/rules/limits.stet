// The limits on a valley's mapmakers, and on how many valleys a member hosts or plays in.
part of state

pub const most_hosted = 200
pub const most_hosted_after_handover = 100

fn limit_rules(before: State, after: State, edit tx: Tx) {
  State { valleys, mapmakers, .. } = after

  // A new host isn't asked, so others mustn't be able to use up all of their room.
  leaves_room = all_handovers(before, after, (_, _, now) => {
    valleys.count_by(it => it.host, now.host) <= most_hosted_after_handover
  })

  kept_leaves_room = tx.keeps_rule("no handover takes a member past 100 valleys", leaves_room)
  proved require kept_leaves_room

  can_host = valleys.all_new_values(
    before.valleys,
    valley => valley.host,
    host => { valleys.count_by(it => it.host, host) <= most_hosted },
  )

  tx.guard_rule("a member hosts at most 200 valleys", can_host)

  has_room = mapmakers.all_changes(before.mapmakers, ((valley, _), _, _) => {
    mapmakers.count_under(valley) <= 16
  })

  tx.guard_rule("a valley has at most 16 mapmakers", has_room, message: "The valley is full.")

  tx.guard_rule(
    "a member plays in at most 200 valleys",
    mapmakers.count_by(it => it.member, tx.user_id) <= 200,
    message: "You can't play in more than 200 valleys.",
  )
}
