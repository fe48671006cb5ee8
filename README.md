# Maps of the Far Valley

This is an exploration game that's played over HTTP. Players build maps from imperfect compass
bearings, trade their notes, and are judged by whether simulated hikers arrive.

A **host** opens a valley. It's 4 km square, with hills, lakes, cliffs and 24 landmarks, and only the
host sees the real ground. The players are **mapmakers**, who are told where two hilltops are.

Each day a mapmaker may order one **walk**. They get a **note** for each stop, with bearings to the
landmarks in view, and with the water and cliffs that **scouts** met nearby. The server fits a **map**
to the notes that they hold, whether their own or traded. It has an error ellipse for each position,
and marks what the scouts met as **hazards**.

The host offers prizes, called **commissions**, for routes to new destinations. Each day a mapmaker may
publish one **trail**, which ends wherever their map puts the destination. Twenty hikers follow it over
the real ground, and the trail that brings the most of them wins.

## Playing a first game

Build the server and start it.

    stet build
    tmp/main

Then run this in another terminal, with jq and curl 7.82 or later. Hal hosts a season of two days, and
Ann plays it. To run it again, choose two new names.

```sh
# These helpers sign a member up, and send requests with a member's token.
url=http://127.0.0.1:8080
sign_up() { curl -s $url/join --json "{\"name\": \"$1\", \"password\": \"a long password\"}" | jq -r .token; }
get() { curl -s -H "Authorization: Bearer $1" "$url$2"; }
post() { curl -s -H "Authorization: Bearer $1" "$url$2" --json "$3"; }

# 1. Both sign up. Hal opens a valley, and Ann joins it with his invitation.
hal=$(sign_up hal) ann=$(sign_up ann)
opened=$(post $hal /valleys '{"name": "Far Valley", "days": 2}')
valley=/valleys/$(echo "$opened" | jq -r .id)
post $ann $valley/mapmakers "$(echo "$opened" | jq '{invitation}')" | jq -c .hilltops

# 2. Ann walks three legs from one hilltop, and reads the bearings in her first note.
legs='[{"bearing": 0, "metres": 600}, {"bearing": 120, "metres": 900}, {"bearing": 200, "metres": 500}]'
post $ann $valley/walks "{\"from\": \"beacon_hill\", \"legs\": $legs}" | jq -c '.notes[0].sightings'

# 3. Hal ends the day, so Ann may walk again. This time she starts from the other hilltop.
post $hal $valley/nightfall '{"day": 1}' | jq -c '{day}'
post $ann $valley/walks "{\"from\": \"crown_hill\", \"legs\": $legs}" | jq -c '.notes[0].sightings'

# 4. She looks at her map. Each letter is a landmark that her bearings have fixed.
get $ann $valley/map.txt

# 5. Hal offers 50 points for a trail to the landmark that she knows best, apart from the hilltops.
goal=$(get $ann $valley/map | jq -r '.landmarks[2:] | min_by(.error.major).landmark')
post $hal $valley/commissions "{\"destination\": \"$goal\", \"prize\": 50}" | jq -c .

# 6. Ann asks for a plan that avoids the hazards on her map, and reads any warnings that are left.
plan=$(get $ann "$valley/plan?from=beacon_hill&to=$goal")
echo "$plan" | jq -c '{via, warnings}'

# 7. She publishes it as her trail, and learns how many of the 20 hikers arrived.
post $ann $valley/commissions/$goal/trails "$(echo "$plan" | jq '{from: "beacon_hill", via}')" | jq -c .hikers

# 8. Hal ends the last day, which awards the commission if any hiker arrived. Ann reads her score.
post $hal $valley/nightfall '{"day": 2}' | jq -c '{is_over}'
get $ann $valley/standings | jq -c .standings
```

Every valley is different, and Ann may well score nothing. **Unscouted ground gives no warnings,** so
a plan that has none may still lead into a lake. In a longer season she would walk where the trail
goes, or trade for a rival's notes, and then plan again.

## Running it for other people

The server listens on `HOST` and `PORT`, which are 127.0.0.1 and 8080 unless you set them. It keeps its
data in the folder that `DATA` names, or else in data.

**On a public server, set `HOSTING_KEY`,** or any stranger can fill it with valleys. Opening a valley
then takes exactly that text as `key`, and nothing else needs it. Make it long and random, since
wrong guesses aren't limited. If it's unset or empty, anyone may host, and `key` is ignored. Even
with a key, anyone may sign up, key holders and hosts are trusted, and no valley or account is deleted.

**Names that look alike may be different members,** such as `ann` and `аnn`, whose first letter is
Cyrillic. If you host a valley, look twice at its list of mapmakers, and close it once everyone has
joined. Closing it also keeps out a former host who signs up again, since they know the invitation.

## The API

Bodies are JSON. Positions are metres east (`x`) and north (`y`) of the south-west corner, and
bearings are degrees clockwise from north, with at most one decimal place. A refusal has an `error`
code and a `message`. A write may carry an `idempotency-key` header, so that it's safe to retry.

In the tables, `…` stands for `/valleys/:id`, and "both" means the valley's host and its mapmakers.
Any other member gets 404 there, except when they join. NOTES.md has the game's finer rules.

Every valley has the same landmarks, in different places. The hilltops are `beacon_hill` and
`crown_hill`. The others are `abbey_spire`, `dovecote`, `eagle_rock`, `flagstaff`, `gibbet`,
`hermitage`, `iron_cross`, `juniper_cairn`, `kings_barrow`, `lone_pine`, `mine_chimney`, `needle`,
`old_mill`, `plague_stone`, `quarry_crane`, `ravens_oak`, `shepherds_hut`, `three_sisters`,
`urn_column`, `viaduct`, `watchtower` and `yew_tree`.

### Accounts

| Route | Who | What it does |
|-|-|-|
| `POST /join` | anyone | Signs up with a `name` and `password` |
| `POST /login` | anyone | Logs in with the same |
| `POST /logout` | any member | Ends the token that it's sent with |

Signing up and logging in each return a bearer `token`. Wherever a request names a member, case and
the spaces around the name don't matter, and replies spell it as they signed up. A valley's mapmakers,
and equal scores, go in the order of their names in lower case.

### Valleys

| Route | Who | What it does |
|-|-|-|
| `POST /valleys` | any member | Opens a valley |
| `GET /valleys` | any member | Lists the valleys that you host or play in |
| `GET …` | both | Shows the day, the hilltops and the mapmakers |
| `POST …/mapmakers` | any member | Joins, with the `invitation` |
| `POST …/entry` | host | Sets whether it `takes_newcomers` |
| `POST …/host` | host | Hands the valley `to` a member |
| `POST …/nightfall` | host | Ends the `day` that it names |
| `GET …/ground` | host, and both after the season | Shows the real heights and landmarks |

Opening a valley takes a `name`, and from 1 to 100 `days`, which is 10 if you leave it out. The reply
has its `id` and `invitation`. If the server has a hosting key, a missing or wrong `key` gets 403
`hosting_key`. After that, a member who hosts 200 valleys gets 409 `too_many_valleys`. Ending the last
day ends the season.

A valley has at most 16 mapmakers, and a member plays in at most 200 valleys. The host can close it or
open it until the season is over. While its `takes_newcomers` is false, a newcomer gets 409
`entry_closed`. **A host sees the ground, so nobody who has hosted a valley can join it.** The host gets
409 `is_host`, and a former host gets 409 `was_host`.

A handover takes effect at once, and returns the new host's name as `host`. They aren't asked, and need
no hosting key. The game goes on as it stood, with the same invitation. The valley moves to the new
host's list and counts towards their 200, and the old host gets 404. Naming yourself succeeds however
many you host. After refusing a bad `to`, and anyone but the host, it gives the first of these that
applies:
1. 409 `season_over`, if the season is over.
2. 404 `no_such_member`, if nobody has that name.
3. 409 `too_many_valleys`, if they host 100 or more other valleys.
4. 409 `is_mapmaker`, if they play in this one.

### Walks and maps

| Route | Who | What it does |
|-|-|-|
| `POST …/walks` | mapmaker | Orders today's walk |
| `GET …/notes` | mapmaker | Lists your notes |
| `GET …/map` | mapmaker | Shows your map |
| `GET …/map.txt` | mapmaker | Draws your map for a terminal |

A walk goes `from` a landmark on your map, along up to 4 `legs`, for up to 2 km in all. Each leg has a
`bearing` and `metres`. The reply has a note for the start and for each leg's end. A note's `scouts`
has the `bearing` and the metres `paced` of each scout that was halted `by` `water` or a `cliff`.

Notes are listed 200 at a time, unless you give a `limit` from 1 to 1,000. To read on, pass a page's
`next` as `after`.

A map has the `landmarks` and `stops` that are placed, each with a 95% `error` ellipse, and the
landmarks that are sighted but `unplaced`. Its `hazards` count the scouts' `reports` of each kind (`by`)
in each 50 m square, whose centre is `x` and `y`. They're in order of x, then y, then cliff before
water. In the drawing, water (`~`) covers cliffs (`^`), and stops and landmarks cover both.

### Trades

| Route | Who | What it does |
|-|-|-|
| `GET …/mapmakers/:name/notes` | mapmaker | Lists what a rival's notes sighted |
| `POST …/offers` | mapmaker | Offers a trade `to` a rival |
| `GET …/offers` | mapmaker | Lists the open offers to you and from you |
| `POST …/offers/:id/accept` | its recipient | Makes the trade |
| `DELETE …/offers/:id` | either party | Withdraws or declines it |

A rival's notes are listed in pages as your own are, but without their bearings. An offer is of the
notes numbered in `gives` for those in `wants`, and one of the two may be empty. You can have one open
offer to each rival at a time. After a trade, both of you keep what you gave.

### Checks and plans

| Route | Who | What it does |
|-|-|-|
| `GET …/check` | mapmaker | Warns of the hazards along a trail that you give |
| `GET …/plan` | mapmaker | Chooses a trail that avoids hazards |

A check lays out a trail `from` a hilltop `to` a landmark on your map, `via` up to 12 points that are
written `x,y,x,y`. It returns `via` as publishing takes it, the `legs`, their total `metres`, and
`warnings`. Each leg has a warning for every hazard within 75 m, with the `leg` (from 1), `x`, `y` and
`by`.

A plan takes `from` and `to`, chooses `via`, and replies as a check of that would. A `via` of your own
gets 400, unless it's empty. It considers every trail with up to two waypoints at multiples of 200 m,
from 200 to 3,800. It takes the fewest warnings, then the fewest waypoints, then the least `metres`,
then the lowest coordinates in the order that they're written.

Checks and plans need no commission, use nothing up, and work after the season. Warnings never stop
you publishing.

### Commissions and trails

| Route | Who | What it does |
|-|-|-|
| `POST …/commissions` | host | Opens one for a new `destination` |
| `GET …/commissions` | both | Lists them by destination, with their winners |
| `POST …/commissions/:destination/trails` | mapmaker | Publishes today's trail |
| `GET …/commissions/:destination/trails` | both | Lists its trails, and how their hikers did |
| `POST …/commissions/:destination/award` | host | Closes it, and pays the best trail |
| `GET …/standings` | both | Shows the scores |

A commission has a `prize` of 1 to 1,000 points, which is 20 if you leave it out. A trail goes `from` a
hilltop, `via` up to 12 points of `x` and `y`. The reply says how many hikers `arrived`, were `lost`,
or were `halted`, and by what. The same 20 hikers try every trail of a commission. While it's open, a
trail's legs are shown only to its maker.

The host chooses when to award a commission, but is refused until a hiker has arrived. The season's
end awards each one that's still open, and pays nobody for one that no hiker reached. Your score is a
point for each hiker on your best trail to each destination, plus your prizes.

## How far to trust a map

**A 95% ellipse is still missed now and then, and unlucky bearings can mislead any map.** Where the
bearings leave a spot doubtful, its ellipse is widened or it stays off the map. A new note may move a
spot, widen its ellipse, or take a doubtful one off.

These figures are from 8 million maps, drawn by the program's own modules on 25,000 generated valleys.
They're of the first three days, when maps are least sure. The players walked at random, in short
steps or towards their own landmarks, or were given up to 8 notes one at a time. **The tests don't
repeat that measurement.** They check looser bounds on far fewer maps.

| What was counted | How often |
|-|-|
| A landmark or a stop is outside its ellipse | About 1 in 23 |
| A map has a spot over two ellipses out | About 1 in 7,600 |
| A map has a spot over three ellipses out | 2 of the 8 million, and the worst was 3.2 |
| A new note or walk takes off a landmark that was known to within 100 m | Never seen |
| A new note or walk takes a map from four or more fitted landmarks to none | Never seen |

## How sure it is

### What's proved

`stet prove --list-claims` lists the claims. They're about calls that don't panic, and they trust the
store to keep its rows. They speak of accounts, and anyone can sign up twice. Most in this first list
are about the function that does a route's work, and not about reading the request or sending the reply.

- **Hosting.** No route makes a ground or opens a valley unless a key was admitted in that request.
  If there's a hosting key, just that text is admitted, and otherwise anything is.
- **Hilltops.** A valley is opened with its two hilltops just where they really are.
- **Handovers.** During the season, the host can hand a valley to any member who hosts fewer than 100
  and doesn't play in it, and nobody else can. That member is then its one host, and no other valley
  changes.
- **Sightings.** Each landmark in a saved note was in view: no point of the line from an eye 2 m above
  where the surveyor stood to the landmark's top is under that valley's ground. They stood at the
  walk's start, where a leg took them, or at a landmark within 60 m of there. A walk returns its new
  notes just as they were saved, and only the walker gains them.
- **Maps.** A map is fitted only to the bearings in its owner's saved notes, and to none of them
  twice. Apart from the hilltops, a landmark or a stop is on it only if two of those bearings cross
  at 10° or more and tie it to spots that were fixed before it, and so on back to the hilltops. The
  fit leaves out no spot that's fixed in that way. No ellipse on a map reaches over 300 m.
- **Hazards.** The tally of scouts' reports counts each point that it's given once, in the hazard of
  its own square and kind. It makes no other hazards, and they're in order.
- **Warnings.** Wherever a checked or planned trail goes within 75 m of a hazard on the caller's own
  map, the reply has a warning of that hazard. The trail here is the straight lines from its start,
  through the reply's `via`, to its end, and this says nothing of one that has no legs.
- **Waypoints.** If a check or a plan is given a `via`, it's either refused or replies with just the
  points that were read from it.
- **Trades.** An offer can be accepted by the mapmaker that it was made to until the season is over,
  and by nobody else. Each side then gains just the notes that it was promised, and no note is
  copied. A trade that brings someone only notes that they hold leaves their map exactly as it was,
  hazards and all.
- **Trails.** A trail is saved with the legs that were laid out for it, and with the report of its
  commission's own 20 hikers on the real ground, so equal trails do equally well. A hiker counts just
  when their walk ends within 75 m of the real destination. A commission's list of trails shows nobody
  a rival's legs while it's open.
- **Awards.** An award goes to the earliest of the commission's trails with the most arrivals, and to
  nobody if none arrived.
- **Secrets.** No GET's reply or refusal depends on a valley's ground, except for its host, and its
  mapmakers after the season. Nor does one depend on the bearings, paces, obstacle or scouts in a
  note that the member doesn't hold. That covers the routes listed in src/privacy.stet, and says
  nothing of timing. The hilltops, notes and hikers' reports come from the ground, so they do tell a
  mapmaker something of it, as the game intends.
- **Callers.** /ground, /check and /plan ask for the ground or the map in their caller's own name.

These rules are proved for every route. They're also checked on each change, which isn't saved if it
breaks one.
- Only its host ends a valley's day or hands it over. Its season runs forward a day at a time, and its
  ground and hilltops never change.
- A handover changes nothing of the valley but its host and its list of former hosts. It changes no
  note, notebook, walk, offer, commission or trail, which are what maps and scores come from.
- No handover takes a member past 100 hosted valleys.
- Nobody plays in a valley that they host or have hosted.
- Nobody joins, trades or commissions after the season.
- Nobody joins a valley that's closed to newcomers, and only its host closes or opens it.
- A mapmaker has one walk a day. A note is written only on a walk, and never changes.
- An offer is its maker's own, of notes that are held, and never changes. A notebook only grows, by
  its owner's walk or by an accepted offer in which both got their side.
- Only the host opens or awards a commission. It's awarded once, to its winner.
- A trail is published today by its maker, for an open commission, and never changes.

### What the compiler checks

- Only three routes can reach `State.ground`, each through one function. They're /ground to show it, a
  walk to send its surveyor and scouts, and a trail to send its hikers.
- Routes can only call `State.note` through the three functions that serve a note's holder or list it
  without its bearings.

### What's only checked on each change

- A mapmaker has one trail a day, and one open offer to each rival.
- A valley has at most 16 mapmakers. A member hosts at most 200 valleys, and plays in at most 200.

### What's only tested

- **Maps. It isn't proved that a map is right, or that a fitted spot is shown and stays shown.** Tests
  cover the fit and its ellipses, that a new note keeps the landmarks that were known well, and that
  the two bearings that fix a spot tie it to different places.
- **Routes.** Each route gives its proved function just what you sent, and replies with its answer.
  The GETs other than /ground, /check and /plan ask in their caller's own name. Fair requests are
  accepted, and refusals come in order.
- **Hosting and joining.** The hosting key is read from its setting, and no reply, log or file has it.
  Joining a valley takes its invitation, and only its host is shown that.
- **Names.** A new host's or a rival's name matches as in logging in, and names are listed in order.
- **Walks.** Tests cover where a leg takes someone, each bearing's value, that whatever is in plain
  view is sighted, and what scouts report. They also cover how far out surveyors', scouts' and hikers'
  compasses and strides are.
- **Hazards.** Tests cover which reports count, that each gives just one point and in the right place,
  and that the map shows the tally unchanged.
- **Checks and plans.** A `via` is read correctly, and a plan always refuses one. A reply's `legs` follow
  the lines that were checked, though hikers stray from them a little. Warnings have the right `leg`
  and order, and there are no others. A plan is the best of the trails that it has to consider.
- **Trails and scores.** Publishing lays out the legs that a check or a plan showed, and the hikers
  walk them. The season's end awards each open commission. Scores add up, and are listed in order.
- **Secrets.** No write gives away the ground or a rival's bearings, and no route gives away a rival's
  legs while their commission is open. No route reads notes in another mapmaker's name,
  and no other function of the state module gives out a ground or a note. To test that, outsiders try
  each route of twin valleys that differ only in that secret. A test fails if a route is neither listed
  for that nor excused, as signing in and opening a valley are. On twin grounds, each listed route has
  to serve a mapmaker or forbid them. A leak in a state that the twins never reach, such as after an
  award, could still pass.
- **Replies.** A walk's or a trail's reply is just what its list then shows, with no unexpected field.
- **Other valleys.** No route shows another valley's data. The access test can't judge /map, /map.txt,
  /check, /plan or /ground, which have no names in them, so a test of their own tries those five.
- **Races and faults.** Tests cover requests that race, and what's kept through crashes and disk faults.
- **Old data.** A valley that was saved before `takes_newcomers`, scouts or handovers existed still
  opens. It takes newcomers, can be handed over, and has its next walk scouted.
- **Size.** A script plays the largest season, with 16 mapmakers and 8,000 notes. Its map takes about
  0.1 s to draw, and a plan about 0.05 s more at worst.
