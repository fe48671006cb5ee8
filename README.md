# Maps of the Far Valley

An exploration game, served over HTTP. Players build maps from imperfect bearings, trade them, and
are judged by whether simulated hikers arrive.

A **host** opens a valley: 4 km square, with hills, lakes, cliffs and 24 landmarks. **Mapmakers** are
told only where two hilltops are. Each day they may order one **walk**, and get a **note** of the
compass bearings taken at each stop, and of the water and cliffs that **scouts** met around it. The
server fits a **map** to the notes that they hold, their own or traded, with an error ellipse for
each position, and the scouts' **hazards**. The host opens **commissions** for new destinations. Each
day a mapmaker may publish one **trail**, which ends wherever their map puts the destination, and 20
hikers follow it over the real ground. The trail that brings the most wins.

## Running it

    stet build
    tmp/main

It listens on `HOST` and `PORT` (127.0.0.1:8080), and keeps its data in the folder `DATA` (data).

**On a public server, set `HOSTING_KEY`,** or any stranger can fill it with valleys. Opening a valley
then takes exactly that text as `key`, and nothing else needs it. Make it long and random, since
wrong guesses aren't limited. If it's unset or empty, anyone may host, and `key` is ignored. Even
with a key, sign-up is open, key holders are trusted, and nothing is deleted.

**Hosts: names that look alike may be different members,** such as `ann` and `аnn`, whose first
letter is Cyrillic. Look twice at a valley's list of mapmakers, and close it once everyone has joined.

With curl and jq, here are the first two days of a game:

```sh
url=http://127.0.0.1:8080
join() { curl -s $url/join --json "{\"name\": \"$1\", \"password\": \"a long password\"}" | jq -r .token; }
get() { curl -s -H "Authorization: Bearer $1" "$url$2"; }
post() { curl -s -H "Authorization: Bearer $1" "$url$2" --json "$3"; }

hal=$(join hal) ann=$(join ann)
opened=$(post $hal /valleys '{"name": "Far Valley", "days": 10}')
valley=/valleys/$(echo "$opened" | jq -r .id)
post $ann $valley/mapmakers "$(echo "$opened" | jq '{invitation}')"

legs='[{"bearing": 0, "metres": 600}, {"bearing": 120, "metres": 900}, {"bearing": 200, "metres": 500}]'
post $ann $valley/walks "{\"from\": \"beacon_hill\", \"legs\": $legs}"
post $hal $valley/nightfall '{"day": 1}'
post $ann $valley/walks "{\"from\": \"crown_hill\", \"legs\": $legs}"
get $ann $valley/map.txt

goal=$(get $ann $valley/map | jq -r '.landmarks[2].landmark')
post $hal $valley/commissions "{\"destination\": \"$goal\", \"prize\": 50}"
plan=$(get $ann "$valley/plan?from=beacon_hill&to=$goal")
echo "$plan" | jq .warnings
post $ann $valley/commissions/$goal/trails "$(echo "$plan" | jq '{from: "beacon_hill", via}')"
post $hal $valley/commissions/$goal/award ''
get $ann $valley/standings
```

**Unscouted ground gives no warnings.** A plan only knows the hazards on your map, so one with no
warnings may still lead into a lake. If no hiker arrives, the award is refused. Walk where the trail
goes, and plan again.

## The API

Bodies are JSON. Positions are metres east (`x`) and north (`y`) of the south-west corner, and
bearings are degrees clockwise from north, with at most one decimal place. A refusal has an `error`
code and a `message`. A write may carry an `idempotency-key` header, so that it's safe to retry.
A member is named as in logging in, without case or the spaces around the name, and replies spell it
as they signed up. A valley's mapmakers, and equal scores, go in the order of their names in lower case.

| Route | Who | What it does |
|-|-|-|
| `POST /join`, `/login` | anyone | Takes `name` and `password`, and returns a bearer `token`. `POST /logout` ends it |
| `POST /valleys` | any member | Opens a valley with a `name` and 1 to 100 `days` (10), and returns its `id` and `invitation`. If the server has a hosting key, a missing or wrong `key` gets 403 `hosting_key`. After that, a member who hosts 200 gets 409 `too_many_valleys` |
| `GET /valleys` | any member | The valleys that you host or play in |

The rest are under `/valleys/:id`. "Both" is the host and the mapmakers, and anyone else gets 404.

| Route | Who | What it does |
|-|-|-|
| `GET` | both | The day, the two hilltops, the mapmakers' names, and whether it `takes_newcomers` |
| `POST /mapmakers` | any member | Joins, with the `invitation`. The host gets 409 `is_host`, and a former host 409 `was_host` |
| `POST /entry` | host | Sets `takes_newcomers`, until the season is over. While it's false, a newcomer gets 409 `entry_closed` |
| `POST /host` | host | Hands the valley `to` a member, and returns their name as `host`. The new host isn't asked, and needs no hosting key |
| `POST /nightfall` | host | Ends the `day` that it names. Ending the last one ends the season |
| `GET /ground` | host, and all after the season | The real heights and landmarks |
| `POST /walks` | mapmaker | Walks `from` a landmark on your map, along up to 4 `legs` of `bearing` and `metres`, 2 km in all. Returns a note for the start and for each leg's end. Its `scouts` has the `bearing` and metres `paced` of each scout that was halted `by` `water` or a `cliff` |
| `GET /notes` | mapmaker | Your notes, `limit` (200) at a time. Pass a page's `next` as `after` |
| `GET /map` | mapmaker | Placed `landmarks` and `stops`, each with a 95% `error` ellipse, and the landmarks that are sighted but `unplaced`. Its `hazards` count the scouts' `reports` for each 50 m square (its centre's `x` and `y`) and kind (`by`), in order of x, then y, then cliff before water |
| `GET /map.txt` | mapmaker | The same, drawn for a terminal. Water (`~`) covers cliffs (`^`), and stops and landmarks cover both |
| `GET /check` | mapmaker | Lays out a trail `from` a hilltop `to` a landmark on your map, `via` up to 12 points written `x,y,x,y`. Returns `via` as publishing takes it, the `legs`, their total `metres`, and `warnings`. Each leg has one for every hazard within 75 m, with the `leg` (from 1), `x`, `y` and `by` |
| `GET /plan` | mapmaker | Takes `from` and `to`, chooses `via`, and replies as a check of that would. A `via` of your own gets 400, unless it's empty |
| `GET /mapmakers/:name/notes` | mapmaker | What a rival's notes sighted, without the bearings, in pages as above |
| `POST /offers` | mapmaker | Offers `to` a rival the notes numbered in `gives` for those in `wants`. Either may be empty |
| `GET /offers` | mapmaker | The open offers to you and from you |
| `POST /offers/:id/accept` | its recipient | Makes the trade. Both of you keep what you gave |
| `DELETE /offers/:id` | either party | Withdraws or declines it |
| `POST /commissions` | host | Opens one for a new `destination`, with a `prize` of 1 to 1,000 points (20) |
| `GET /commissions` | both | All of them, with their winners |
| `POST /commissions/:destination/trails` | mapmaker | Publishes a trail `from` a hilltop, `via` up to 12 points of `x` and `y`. Returns how many hikers `arrived`, were `lost`, or were `halted`, and by what |
| `GET /commissions/:destination/trails` | both | Its trails, and how their hikers did |
| `POST /commissions/:destination/award` | host | Closes it, and pays the best trail |
| `GET /standings` | both | A point for each hiker on your best trail to each destination, plus your prizes |

A plan considers every trail with up to two waypoints at multiples of 200 m, from 200 to 3,800. It
takes the fewest warnings, then the fewest waypoints, then the least `metres`, then the lowest
coordinates in the order that they're written. Checks and plans need no commission, use nothing up,
and work after the season. Warnings never stop you publishing.

A handover takes effect at once, and the game goes on as it stood. The valley moves to the new host's
list and counts towards their 200, and the old host gets 404. After the refusals of a bad `to` and of
anyone but the host, the first of these that applies is given: 409 `season_over`, 404
`no_such_member`, 409 `too_many_valleys` if they host 100 or more other valleys, and 409
`is_mapmaker`. Naming yourself succeeds however many you host. **A host sees the ground, so a valley
can't be handed to one of its mapmakers, and nobody who has hosted it can join it.**

The landmarks' names are in src/landmarks.stet, and NOTES.md has the game's finer rules.

## How far to trust a map

**A 95% ellipse is still missed now and then, and unlucky bearings can mislead any map.** Where the
bearings leave a spot doubtful, its ellipse is widened or it stays off the map. A new note may move a
spot, widen its ellipse, or take a doubtful one off.

These figures are from 8 million maps, drawn by the program's own modules on 25,000 generated valleys.
They're of the first three days, when maps are least sure. The players walked at random, in short
steps or towards their own landmarks, or were given up to 8 notes one at a time.

| What was counted | How often |
|-|-|
| A landmark or a stop is outside its ellipse | About 1 in 23 |
| A map has a spot over two ellipses out | About 1 in 7,600 |
| A map has a spot over three ellipses out | 2 of the 8 million, and the worst was 3.2 |
| A new note or walk takes off a landmark that was known to within 100 m | Never seen |
| A new note or walk takes a map from four or more fitted landmarks to none | Never seen |

## How sure it is

`stet prove --list-claims` lists the claims. They're about calls that don't panic, and they trust the
store to keep its rows. Three gaps are shared by the rules below:
- Most proofs are about the function that does a route's work. That the route gives it just what you
  sent, and replies with its answer, is only tested unless a rule says otherwise.
- That a GET asks in its caller's own name is proved for /ground, /check and /plan, and only tested
  for the rest.
- The rules are about accounts, and anyone can sign up twice. A former host still knows the
  invitation, so they can join under a new name unless the valley is closed.

**Proved**
- **Hosting.** No route makes a ground or opens a valley unless a key was admitted in that request.
  If there's a hosting key, just that text is admitted, and otherwise anything is. Reading the
  setting, and that no reply, log or file has the key, are only tested.
- **Handovers.** During the season, the host can hand a valley to any member who hosts fewer than 100
  and doesn't play in it, and nobody else can. That member is then its one host, and no other valley
  changes. Finding the member by name, the reply, and which refusal is given, are only tested.
- **Sightings.** Each landmark in a saved note was in view: no point of the line from an eye 2 m above
  where the surveyor stood to the landmark's top is under that valley's ground. They stood at the
  walk's start, where a leg took them, or at a landmark within 60 m of there. A walk's reply is its
  new notes just as they were saved, and only the walker gains them. Where a leg takes someone, each
  bearing's value, and that whatever is in plain view is sighted, are only tested.
- **Hilltops.** A valley is opened with its two hilltops just where they really are.
- **Maps.** A map is fitted only to the bearings in its owner's saved notes, and to none of them
  twice. Apart from the hilltops, a landmark or a stop is on it only if two of those bearings cross
  at 10° or more and tie it to spots that were fixed before it, and so on back to the hilltops. The
  fit leaves out no spot that's fixed in that way. No ellipse reaches over 300 m. **It isn't proved
  that a map is right, or that a fitted spot is shown and stays shown.** Those are only tested and
  measured, as below. It's also only tested that the two bearings tie a spot to different places.
- **Hazards.** Each scout's report that counts is turned into a point, and the points are tallied. The
  tally counts each point once, in the hazard of its own square and kind. It makes no other hazards,
  and they're in order. Which reports count, that each gives just one point and in the right place,
  and that the map shows the tally unchanged, are only tested.
- **Warnings.** Wherever a checked or planned trail goes within 75 m of a hazard on the caller's own
  map, the reply has a warning of that hazard. The trail here is the straight lines from its start,
  through the reply's `via`, to its end, and one with no legs gets no warnings. That the reply's
  `legs` follow those lines is only tested, and hikers stray from them a little. A warning's `leg`,
  their order, that a reply has no others, and that a plan is the best trail, are only tested too.
- **Waypoints.** If a check or a plan is given a `via`, it's either refused or replies with just those
  points. Reading them from the text, and that a plan always refuses them, are only tested.
- **Trades.** An offer can be accepted by the mapmaker that it was made to until the season is over,
  and by nobody else. Each side then gains just the notes that it was promised, and no note is
  copied. A trade that brings someone only notes that they hold leaves their map exactly as it was,
  hazards and all.
- **Secrets.** No GET's reply or refusal depends on a valley's ground, except for its host, and its
  mapmakers after the season. Nor does one depend on the bearings, paces, obstacle or scouts in a
  note that the caller doesn't hold. That covers the routes listed in src/privacy.stet, and says
  nothing of timing. The hilltops, notes and hikers' reports come from the ground, so they do tell a
  mapmaker something of it, as the game intends.
- **Trails.** A commission's list of trails shows nobody a rival's legs while it's open.
- **Writes and new routes.** Only three routes can reach `State.ground`, each through one function:
  `GET /ground` to show it, a walk to send its surveyor and scouts, and a trail to send its hikers.
  Routes can only call `State.note` through the three functions that serve its holder or list it
  without bearings. The compiler checks that. It wouldn't stop a route that read notes in another
  mapmaker's name, or a new function in src/state.stet that read the tables itself. That there are
  none of those, and that no write's reply gives a secret away, are only tested.
- **Commissions.** The function that saves a trail keeps its legs as they were laid out, and gives
  it the report of its commission's own 20 hikers on the real ground, so equal trails do equally
  well. A hiker counts just when their walk ends within 75 m of the real destination. An award goes
  to the earliest of the commission's trails with the most arrivals, and to nobody if none arrived.
  Laying out a trail, walking the hikers, and that the season's end awards each open commission, are
  only tested.

**Proved for every route,** and also checked on each change, which isn't saved if it breaks one
- Only its host ends a valley's day or hands it over. Its season runs forward a day at a time, and its
  ground and hilltops never change.
- A handover changes nothing of the valley but its host and its list of former hosts. It changes no
  note, notebook, walk, offer, commission or trail, which are what maps and scores come from.
- No handover takes a member past 100 hosted valleys.
- Nobody plays in a valley that they host or have hosted.
- Nobody joins, trades or commissions after the season.
- Nobody joins a valley that's closed to newcomers, and only its host closes or opens it.
- A mapmaker has one walk a day. A note is written only on a walk, and never changes.
- An offer is its maker's own, of notes that are held, and never changes. A notebook only grows, by
  its owner's walk or by an accepted offer in which both got their side.
- Only the host opens or awards a commission. It's awarded once, to its winner.
- A trail is published today by its maker, for an open commission, and never changes.

**Only checked on each change**
- A mapmaker has one trail a day, and one open offer to each rival.
- A valley has at most 16 mapmakers. A member hosts at most 200 valleys, and plays in at most 200.

**Only tested**
- The fit and its ellipses, and that a new note keeps the landmarks that were known well.
- That a rival's name matches as in logging in, and the order of names.
- How far out surveyors', scouts' and hikers' compasses and strides are, and what scouts report.
- That publishing lays out the legs that a check or a plan showed.
- That no other route gives away an open commission's legs, and that no write gives away the ground
  or a rival's bearings. Outsiders try each route of twin valleys that differ only in that secret.
  A test fails if the server has a route that isn't listed for that, or excused, as signing in and
  opening a valley are. On twin grounds, each listed route has to serve a mapmaker or forbid them. A
  leak in a state that the twins never reach, such as after an award, could still pass.
- That a walk's or a trail's reply is just what its list then shows, with no field beyond today's.
- That no route shows another valley's data. The access test can't judge /map, /map.txt, /check,
  /plan or /ground, which have no names in them, so scenes try those five.
- That joining a valley takes its invitation, and that only its host is shown that.
- That fair requests are accepted, the scores and their order, requests that race, and what's kept
  through crashes and disk faults.
- That a valley saved before `takes_newcomers` or scouts existed opens as it was, with no scouts or
  hazards. It takes newcomers, and its next walk is scouted.
- The largest season, with 16 mapmakers and 8,000 notes. Its map takes about 0.1 s to draw,
  and a plan about 0.05 s more at worst.
