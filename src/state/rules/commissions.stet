// The rules of commissions and their trails.
part of state

fn commission_rules(before: State, after: State, edit tx: Tx) {
  State { valleys, commissions, trails, .. } = after

  from_host = commissions.all_changes(before.commissions, ((valley, _), _, _) => {
    valleys.get(valley) is some(it) and it.host == tx.user_id
  })

  kept_from_host = tx.keeps_rule("only the host opens or awards a commission", from_host)
  proved require kept_from_host

  paid_once = commissions.all_changes(before.commissions, ((valley, _), earlier, later) => {
    match (earlier, later) {
      (none, some(opened)) => opened.winner is none
      (some(open), some(awarded)) => before.is_open(valley, open)
        and awarded == Commission {
          ..open,
          winner: judging.winner(entries(trails, valley, open.destination)),
        }
      (_, none) => false
    }
  })

  kept_paid_once = tx.keeps_rule("a commission is awarded once, to its best trail", paid_once)
  proved require kept_paid_once

  in_time = trails.all_changes(before.trails, ((valley, _), earlier, later) => {
    earlier is none
      and later is some(trail)
      and trail.maker == tx.user_id
      and before.is_today(valley, trail.day)
      and before.commissions.get((valley, trail.destination.name)) is some(commission)
      and before.is_open(valley, commission)
  })

  kept_in_time =
    tx.keeps_rule("a trail is published today, for an open commission, and never changes", in_time)
  proved require kept_in_time
}
