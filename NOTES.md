# Notes

## Open questions about the spec
- **Who may sign up, and when may an old valley go?** Here anyone may, and nothing is deleted, so a
  stranger can fill the server for good. With 512 MB, 33 accounts that open 6,400 valleys do it in
  about 10 s, and then everyone's walks get 507. Opening fewer wouldn't help much, since one valley's
  notes and offers can take 45 MB. Before it's public, sign-up needs a gate, or valleys an expiry.
- **Is one account one player?** Here it's taken on trust. A host can play under a second name,
  having seen the ground. A mapmaker can reuse the invitation to get more walks, or to fill the
  valley. The alternative is for the host to admit each mapmaker, and not to see the ground either.
- **Must a landmark appear as soon as it could be fixed?** The spec says "only once". Here spots are
  fixed one at a time, so in the first four days about one map in 20 lacks a landmark that its
  bearings would fix if they were all taken together.
- **Who ends a day?** The spec says only that walks are daily. Here the host ends each day, so a
  season can take an evening or a month. No clock does it for them.
- **What does it mean that a host "awards" a commission?** Here the host names a new destination and
  a prize, every mapmaker may compete, and the host chooses when to award it. The hikers decide who
  gets it.
- **What is traded, maps or notes?** The spec says both. Here it's notes, so trading a map means
  trading the notes behind it. A fitted position is never traded, since it would hide which bearings
  it came from.
- **How much may a mapmaker learn without trading?** Here every rival sees which landmarks a note was
  written at and sighted, and how each trail's hikers did. Both tell a little about the ground.

## Rules that must always hold
1. Nobody sights a landmark through the ground.
2. A landmark is on my map only once my bearings fix it, and the map is honest about how far out it
   may be.
3. A bearing that comes back to me through trading never counts as a second observation.
4. A rival gets bearings from me only by a trade that we both agreed to, and then I get my side too.
5. No mapmaker sees the real ground until the season is over.
6. Nobody gets more than one walk and one trail a day.
7. A commission is paid once, to the trail that brought the most hikers to the real destination.

## Other rules
**Walks**
- A surveyor's compass is out by 1° (one standard deviation) and never by more than 3°, and their
  stride by 3%. So a walk doesn't go quite where it was ordered.
- A surveyor's eye is 2 m up, and sights a landmark's top. The ground is in flat 25 m squares, and
  distance alone hides nothing.
- Water, the valley's edge, or a step of over 12 m halts a leg. The surveyor takes bearings there,
  and starts the next leg from there.
- A surveyor who stops within 60 m of a landmark, with nothing in the way, goes and stands at it.
- A day's unused walk or trail isn't carried over. Mapmakers may join on any day of the season.

**Maps**
- Only bearings are fitted. A note's paced distance is just for its reader.
- Spots are fixed one at a time, outward from the hilltops. A cluster that only its bearings taken
  all together would fix stays off the map.
- A fixed spot also stays off the map while its ellipse reaches over 300 m from its centre. A new
  note can now and then widen an ellipse, and so take a doubtful spot off again.
- A bearing is set aside if the fit puts its landmark less than 45 m ahead of the surveyor, who
  would nearly always have gone and stood at it. A spot that needed that bearing stays off the map.
  A landmark's count of `bearings` still includes it.
- A fresh bearing along an old line is a new observation, whoever took it.

**Trades**
- A mapmaker may pass on any note that they hold, and has one open offer to each rival at a time.
- An offer can't be made or accepted after the season, but it can be withdrawn. A settled one isn't
  kept.

**Commissions**
- A destination is new if it's not a hilltop and has had no commission in that valley.
- A trail needs its destination on its maker's map.
- The same 20 hikers try every trail of a commission, so equal trails do equally well.
- A hiker's compass is out by 0.7° and their stride by 1.2%, the same way on every leg. They give up
  at the first obstacle. They've arrived if they end within 75 m of the destination, even if halted.
- A trail's legs are shown only to its maker until the commission closes, and then to the valley.
- The season's end awards each open commission. One that no hiker reached is paid to nobody.
- Equal scores are listed by name.

**Limits**
- A valley has at most 16 mapmakers. A member hosts at most 200 valleys, and plays in at most 200.
- Valleys and accounts can't be deleted, and nobody leaves a valley.
