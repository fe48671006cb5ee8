// The rules of a season: how its days pass, and what ends with it.
part of state

fn season_rules(before: State, after: State, edit tx: Tx) {
  State { valleys, mapmakers, offers, commissions, .. } = after

  // So no day comes twice, and the ground is shown only once the last has ended, for good.
  runs_forward = valleys.all_changes(before.valleys, (_, earlier, later) => {
    match (earlier, later) {
      (none, some(opened)) => opened.day == 1 and not opened.is_over
      (some(was), some(now)) => now.last_day == was.last_day and now.is_at_or_just_after(was)
      (_, none) => false
    }
  })

  kept_runs_forward = tx.keeps_rule("a season runs forward, a day at a time", runs_forward)
  proved require kept_runs_forward

  // An offer may still be withdrawn then.
  in_season = mapmakers.all_changes(
    before.mapmakers,
    ((valley, _), _, _) => before.is_in_season(valley),
  )
    and offers.all_changes(
      before.offers,
      ((valley, _), _, later) => later is none or before.is_in_season(valley),
    )
    and commissions.all_changes(
      before.commissions,
      ((valley, _), _, _) => before.is_in_season(valley),
    )

  kept_in_season = tx.keeps_rule("nobody joins, trades or commissions after the season", in_season)
  proved require kept_in_season
}

fn Valley.is_at_or_just_after(self, was: Valley) -> Bool {
  if @day == was.day and @is_over == was.is_over { return true }
  if was.is_over { return false }
  if @is_over {
    @day == was.day and was.day >= was.last_day
  } else {
    @day == was.day + 1 and @day <= was.last_day
  }
}

fn State.is_in_season(self, valley: Str) -> Bool {
  @valleys.get(valley) is some(it) and not it.is_over
}
