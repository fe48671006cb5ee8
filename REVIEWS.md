# Reviews

## 2027-01-07, at 497981f

Two bugs, both in the map, and both rare. I found none in handovers, trades, scores or storage.

**To repeat them,** run a scene like those in src/main.tests, with a `Luck` whose first seed is the
ground's and whose later ones are the walks'. One mapmaker takes one walk a day, of four 500 m legs
on the bearings given, and then asks for `/map`. I saw each this way, with the program unchanged.

### Bug 1: one more ordinary walk can wipe a whole map
Ground seed 202528:

| Day | Seed | From | Bearings | The map then has |
|-|-|-|-|-|
| 1 | 411 | beacon_hill | 77.8 four times | just the hilltops |
| 2 | 412 | beacon_hill | 175.6 four times | 16 more landmarks, 7 stops and 28 hazards |
| 3 | 413 | needle | 195.5 four times | **just the hilltops, no stops and 8 hazards** |

- **Right answer:** day 2's landmarks stay, or nearly all do. Each was inside its ellipse, and their
  bearings are all still held. NOTES.md only lets a new note take off "a doubtful spot". yew_tree was
  known to 58 m, and now has 11 bearings from all round it, the nearest taken from 198 m.
- **What it did:** it lists all 21 sighted landmarks as `unplaced`. A plan to yew_tree went from 200
  to 409, and a walk from needle gets 409. After another walk (seed 415, from beacon_hill, on 0, 90,
  180 and 270) the map was still blank. A note can't be given up, so the player can't undo it.
- **Another:** ground 100559, with both walks from beacon_hill. Seed 261, on 351.6, 328.4, 14.7 and
  219.1, places 13 landmarks. Seed 262, on 299.3, 155.4, 212.7 and 77.2, leaves none.
- **How often:** in 1.3 million random three-day games, 4 maps were wiped and 2 more ended a day 5 or
  6 landmarks down. A landmark that was known to 100 m left the map 241 times, though NOTES.md's 45 m
  rule may fairly account for many of those.

### Bug 2: a map can be sure of places that are far out
Ground seed 103185, with both walks from crown_hill. Seed 201 is on 108.4, 219.0, 144.1 and 114.7,
and seed 202 on 308.6, 83.9, 257.3 and 128.7.

| Spot | On the map | Its `major` | Really at | Out by |
|-|-|-|-|-|
| mine_chimney | 2438, 2290 | 300 m | 3412, 1062 | 1,567 m |
| yew_tree | 2301, 2446 | 64 m | 2112, 2312 | 232 m |
| note 4's stop | 2387, 2342 | 53 m | 2274, 2108 | 260 m |

- **Right answer:** ellipses that are honest about that (rule 2), or those spots left off the map. A
  95% ellipse is missed now and then, but not by five times its size.
- **What it did:** 7 of the 10 fitted landmarks are outside their ellipses, by up to 5.4 times. The
  stop's ellipse is small enough for its scouts to count as hazards. A plan to mine_chimney gets 200.
- **Another, with one walk:** ground 508, and seed 301 from beacon_hill on 157.6, 290.9, 30.8 and
  130.7. watchtower is put at 1311, 1841 with a `major` of 229 m. It's 1,150 m away, at 962, 2937.
- **How often:** in the same games, 9 maps of 4 million had a landmark over three ellipses out.

### For the owner to decide
- **Should a handover change the invitation?** A former host is refused, but I signed up again under
  another name, and joined with the invitation that they'd kept. They had been able to see the ground,
  and the new host sees only a new name. Closing the valley stops it. The ticket keeps the invitation.
- **Should a member be able to turn a valley down?** I had a stranger fill a member's 200 with
  handovers, and that member's own `POST /valleys` then got 409. They can hand each one on. But if
  they end its season it counts against them for good, since it can't then be handed over or deleted.
- **Should a host be able to bar someone for good?** A member who was handed a valley unasked, and
  handed it straight back, gets 409 `was_host`. NOTES.md asks this too.
- **Should trades match a name as logging in does?** With a mapmaker called `Bo`, an offer to `bo` and
  `/mapmakers/bo/notes` get 404, though a handover ignores case.

### What else I tried
- About 6 million maps on generated ground, of 1 to 1,600 walks, with long, short, straight and
  repeated legs. None panicked. Overall, about 19 landmarks in 20 were inside their ellipses.
- Twelve seasons with trades on the built server, against models of my own: the hazards of 288 maps,
  the warnings and legs of 276 trails, 88 plans by brute force, and the final scores. All agreed.
- 90 races of two handovers, a join and a closing. Eight walks at once. Repeated idempotency keys, a
  stranger's GETs, wrong hosting keys, 30 odd names, and numbers at and past each limit.
- Kills and restarts, and data reached through a link. A second server on the same data, and a journal
  cut short, are both refused at startup.
- The largest season, with all 16 mapmakers holding 7,920 notes, and 240 open offers of them all.
  Sixteen walks or trails at once took 1 s. 200 maps at once took 9 s, and memory peaked at 1 GB.

## 2027-01-08, at 9720b83

I found no new kind of bug. But **bug 1 is about 30 times commoner than measured above, and a trade
can set it off too.** So README.md's "about one in a million" is too hopeful. I replayed both cases
below through the real routes, in a scene with a fixed `Luck` as above.

### Bug 1, by a trade: accepting one note can wipe a map
Ground seed 1520. Ann takes three walks of four 500 m legs, one a day:

| Seed | From | Bearings |
|-|-|-|
| 2 | beacon_hill | 100, 330, 220, 210 |
| 4 | beacon_hill | 350, 330, 150, 140 |
| 5 | crown_hill | 30, 220, 0, 310 |

She gives notes 1 and 13 to Bo, who hasn't walked. His map has 12 fitted landmarks, with old_mill
known to 49 m. Then she gives him note 9.

- **Right answer:** those landmarks stay, since he still holds the bearings that fixed them. Note 9 is
  an ordinary one, written about 180 m from the nearest landmark. Ann's own map has it, and fits 20.
- **What it did:** Bo has no fitted landmarks, and 18 `unplaced`. His plan to old_mill went from 200 to
  409. He can't see a note's bearings before he accepts it, or give it up afterwards.
- **How often:** among 1.2 million newcomers who each got up to 8 random notes, one at a time, 131 maps
  went from four or more fitted landmarks to none.

### Bug 1, by walking towards landmarks on one's own map
Ground seed 1003946. Seed 461 is from crown_hill, on 8.7 for 400 m and 126.4 for 1,600 m. It places 8
landmarks, with watchtower known to 46 m. Seed 462 is from yew_tree, on 202.7 for 1,369 m and 350.1
for 631 m.

- **Right answer:** those landmarks stay, for the same reason.
- **What it did:** it left none, and a plan to watchtower went from 200 to 409. Here a third walk
  brought the map back.
- **How often:** 99 such wipes in a million three-day games of this kind, or **1 game in 10,000**. In a
  longer game, a map of 17 landmarks was wiped as late as day 5.

### For the owner to decide
- **Should two mapmakers be able to have names that look the same?** `аnn`, with a Cyrillic first
  letter, joined beside `ann`. The host judges who's playing by that list, and offers go by name too.

### What else I tried
- Over 15 million maps, drawn by the program's own modules: from single traded notes, from walks
  between landmarks, and from 100 days of the same walk, of short legs or of none. None panicked, and
  in each kind of play about 19 spots in 20 were inside their ellipses. Bug 2 stayed rare, though four
  traded notes once put a landmark 5.4 ellipses out.
- Sixty seasons on the built server, against my own models of the real ground. 2,426 scouts' reports
  and the arrivals on 1,200 trails were within what their errors allow. Of 8,441 lines of sight, all
  agreed but two, which just touch a square's corner and were fairly hidden.
- Whether plans help. Of 212 that made a detour, 120 brought more hikers than the straight trail, and 5
  brought fewer.
- 150 races of the last nightfall, an award, three trails, two accepts and a withdrawal. Each had the
  right winner, and no half of a trade.
- README.md's example game in 600 valleys. Its trail was always published. In 224 no hiker arrived, so
  the award was refused, as README.md says it may be.
- Odd names in `/mapmakers/:name/notes` and in offers, 24 joins at once for 14 places, the edges of
  paging, an idempotency key reused in another valley, by a rival and after logging out, and hosting
  keys that are blank, padded or not UTF-8. All were handled rightly.
- Filling a 512 MB server that has a hosting key. Fifteen mapmakers made and withdrew 455,000 offers with
  idempotency keys, until they got 429 or 507. Another valley could still walk and commission.
