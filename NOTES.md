# Notes

## Rules that must always hold
1. Nobody sights a landmark through the ground.
2. A landmark is on my map only once my bearings fix it, and the map is honest about how far out it
   may be.
3. A new note never costs me the landmarks that my bearings still fix well.
4. My map, hazards, checks and plans depend only on which notes I hold and the two hilltops, and never
   on the real ground.
5. A checked or planned trail never passes within 75 m of a hazard on my map without warning me of it.
6. A bearing or a scout's report that comes back to me through trading never counts twice.
7. A rival gets bearings or scouts' reports from me only by a trade that we both agreed to, and then
   I get my side too.
8. Nobody gets more than one walk and one trail a day.
9. A commission is paid once, to the trail that brought the most hikers to the real destination.
10. No mapmaker sees the real ground until the season is over. So nobody plays in a valley that they
    host or have hosted, even if they were handed it unasked and never looked.
11. When there's a hosting key, nobody opens a valley without it.
12. Nobody joins a valley while its host has closed it, even if the two requests race.
13. A valley has exactly one host at a time, and only that host can hand it over, even if requests race.
14. A handover changes nobody's notes, map, trails or score.
15. No handover takes a member past 100 hosted valleys.

## Other rules
**Hosting and joining**
- A request that's refused for its hosting key makes no ground. No reply or log shows the key.
- A malformed body gets its 400 before the key is looked at. A `key` that isn't text is a wrong key.
- A valley's name has 1 to 80 characters, however many bytes they take.
- The host ends each day. No clock does it for them.
- A valley takes newcomers until its host closes it. If they open it again, the same invitation works.
- Joining is refused first for a wrong invitation, then for a finished season, to the host or a former
  one, to someone who has joined, because the valley is closed, and only then because it's full.
- A handover's blank `to` is malformed.
- A name that looks like an email address is just a name. Whoever signed up with it gets the valley.
- A former host who repeats a write's idempotency key gets its first reply, and nothing is done
  again. So a handover is safe to retry.

**Walks**
- A surveyor's compass is out by 1° (one standard deviation) and never by more than 3°, and their
  stride by 3%. So a walk doesn't go quite where it was ordered.
- A surveyor's eye is 2 m up, and sights a landmark's top. The ground is in flat 25 m squares, and
  distance alone hides nothing.
- Water, the valley's edge, or a step of over 12 m halts a leg. The surveyor takes bearings there,
  and starts the next leg from there.
- A surveyor who stops within 60 m of a landmark, with nothing in the way, goes and stands at it.
- From where the surveyor stands at each stop, 24 scouts go 800 m, one every 15°, each with a
  surveyor's errors of their own. Only those that water or a cliff halts report.
- A day's unused walk or trail isn't carried over. Mapmakers may join on any day of the season.

**Maps**
- Only bearings are fitted. A surveyor's paced distance is just for the note's reader, and a scout's
  only places a hazard.
- Spots are fixed one at a time, outward from the hilltops. A landmark needn't appear as soon as all
  the bearings together could fix it.
- A fixed spot also stays off the map while its ellipse reaches over 300 m from its centre.
- Where the bearings leave it in real doubt how far apart two spots are, their ellipses allow for
  their being much further apart than they were fitted.
- A bearing counts however short it is. The fit just leans against putting a landmark less than 30 m
  ahead of the surveyor, who would nearly always have gone and stood at it.
- A fresh bearing along an old line is a new observation, whoever took it.
- A scout's report counts while its note's stop or landmark is on the map with a `major` of at most
  100 m. So a hazard moves with that spot as the fit changes, and can leave the map with it.
- A report's point is rounded to whole metres, with an exact half going away from zero.

**Checks and plans**
- A waypoint that repeats the point before it makes no leg, and so gets no warning. A trail from a
  hilltop to itself, with no `via`, has no legs and no warnings.
- A hazard that's near two legs is two warnings, and so is a square with both water and a cliff. A
  plan counts warnings, and not the reports behind them.
- The numbers in `via` are plain digits. An empty `via` is the same as none.
- As in publishing, a bad `from`, `to` or `via` gets its 400 before the caller's place in the valley is
  looked at, and `not_on_map` comes last. That goes for any `via` in a plan too.

**Trades**
- Notes are traded, and never fitted positions.
- A rival's name that's blank, or that no mapmaker in the valley has, gets the same 404.
- Rivals may see where a note was written, without trading for it.
- A mapmaker may pass on any note that they hold.
- An offer can't be made or accepted after the season, but it can be withdrawn. A settled one isn't
  kept.

**Commissions**
- A destination is new if it's not a hilltop and has had no commission in that valley.
- A trail needs its destination on its maker's map.
- A hiker's compass is out by 0.7° and their stride by 1.2%, the same way on every leg. They give up
  at the first obstacle. They've arrived if they end within 75 m of the destination, even if halted.
- Once a commission closes, its trails' legs are shown to the whole valley.

**Limits**
- A valley counts against its host even after its season.
- Nobody leaves a valley.
