# Notes

## Open questions about the spec
- **Who ends a day?** The spec says only that walks are daily. Here the host ends each day, so a
  season can take an evening or a month. No clock does it for them.
- **What does it mean that a host "awards" a commission?** Here the host names a new destination and
  a prize, every mapmaker may compete, and the host chooses when to award it. The hikers decide who
  gets it.
- **What is traded, maps or notes?** The spec says both. Here it's notes, so trading a map means
  trading the notes behind it. A fitted position is never traded, since it would hide which bearings
  it came from.

## Rules that must always hold
1. Nobody sights a landmark through the ground.
2. A landmark is on my map only once my bearings fix it, and the map is honest about how far out it
   may be.
3. A bearing that comes back to me through trading never counts as a second observation.
4. Rivals get my bearings only by a trade that we both agreed to, and then I get my side of it too.
5. No mapmaker sees the real ground until the season is over.
6. Nobody gets more than one walk and one trail a day.
7. A commission is paid once, to the trail that brought the most hikers to the real destination.
