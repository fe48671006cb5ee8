# Maps of the Far Valley

An exploration game, served over HTTP. Players build maps from imperfect bearings, trade them, and
are judged by whether simulated hikers arrive.

A **host** opens a valley: 4 km square, with hills, lakes, cliffs and 24 landmarks. **Mapmakers** are
told only where two hilltops are. Each day they may order one **walk**, and get a **note** of the
compass bearings taken at each stop. The server fits a **map** to the notes that they hold, their
own or traded, with an error ellipse for each position. The host opens **commissions** for new
destinations. Each day a mapmaker may publish one **trail**, which ends wherever their map puts the
destination, and 20 hikers follow it over the real ground. The trail that brings the most wins.

## Running it

    stet build
    tmp/main

It listens on `HOST` and `PORT` (127.0.0.1:8080), and keeps its data in the folder `DATA` (data).
With curl and jq, here are the first two days of a game:

```sh
url=http://127.0.0.1:8080
join() { curl -s $url/join --json "{\"name\": \"$1\", \"password\": \"a long password\"}" | jq -r .token; }
get() { curl -s -H "Authorization: Bearer $1" "$url$2"; }
post() { curl -s -H "Authorization: Bearer $1" "$url$2" --json "$3"; }

hal=$(join hal) ann=$(join ann)
opened=$(post $hal /valleys '{"name": "Far Valley", "days": 10}')
valley=/valleys/$(echo "$opened" | jq -r .id)
post $ann $valley/mapmakers "$(echo "$opened" | jq '{invitation}')"

legs='[{"bearing": 0, "metres": 600}, {"bearing": 120, "metres": 900}, {"bearing": 200, "metres": 500}]'
post $ann $valley/walks "{\"from\": \"beacon_hill\", \"legs\": $legs}"
post $hal $valley/nightfall '{"day": 1}'
post $ann $valley/walks "{\"from\": \"crown_hill\", \"legs\": $legs}"
get $ann $valley/map.txt

goal=$(get $ann $valley/map | jq -r '.landmarks[2].landmark')
post $hal $valley/commissions "{\"destination\": \"$goal\", \"prize\": 50}"
post $ann $valley/commissions/$goal/trails '{"from": "beacon_hill"}'
post $hal $valley/commissions/$goal/award ''
get $ann $valley/standings
```

If no hiker arrives, the award is refused. Walk some more, or lead them round the lake with `via`.

## The API

Bodies are JSON. Positions are metres east (`x`) and north (`y`) of the south-west corner, and
bearings are degrees clockwise from north, with at most one decimal place. A refusal has an `error`
code and a `message`. A write may carry an `idempotency-key` header, so that it's safe to retry.

| Route | Who | What it does |
|-|-|-|
| `POST /join`, `/login` | anyone | Takes `name` and `password`, and returns a bearer `token`. `POST /logout` ends it |
| `POST /valleys` | any member | Opens a valley with a `name` and 1 to 100 `days` (10), and returns its `id` and `invitation` |
| `GET /valleys` | any member | The valleys that you host or play in |

The rest are under `/valleys/:id`. "Both" is the host and the mapmakers, and anyone else gets 404.

| Route | Who | What it does |
|-|-|-|
| `GET` | both | The day, the two hilltops and the mapmakers' names |
| `POST /mapmakers` | any member | Joins, with the `invitation` |
| `POST /nightfall` | host | Ends the `day` that it names. Ending the last one ends the season |
| `GET /ground` | host, and all after the season | The real heights and landmarks |
| `POST /walks` | mapmaker | Walks `from` a landmark on your map, along up to 4 `legs` of `bearing` and `metres`, 2 km in all. Returns a note for the start and for each leg's end |
| `GET /notes` | mapmaker | Your notes, `limit` (200) at a time. Pass a page's `next` as `after` |
| `GET /map` | mapmaker | Placed `landmarks` and `stops`, each with a 95% `error` ellipse, and the landmarks that are sighted but `unplaced` |
| `GET /map.txt` | mapmaker | The same, drawn for a terminal |
| `GET /mapmakers/:name/notes` | mapmaker | What a rival's notes sighted, without the bearings, in pages as above |
| `POST /offers` | mapmaker | Offers `to` a rival the notes numbered in `gives` for those in `wants`. Either may be empty |
| `GET /offers` | mapmaker | The open offers to you and from you |
| `POST /offers/:id/accept` | its recipient | Makes the trade. Both of you keep what you gave |
| `DELETE /offers/:id` | either party | Withdraws or declines it |
| `POST /commissions` | host | Opens one for a new `destination`, with a `prize` of 1 to 1,000 points (20) |
| `GET /commissions` | both | All of them, with their winners |
| `POST /commissions/:destination/trails` | mapmaker | Publishes a trail `from` a hilltop, `via` up to 12 points of `x` and `y`. Returns how many hikers `arrived`, were `lost`, or were `halted`, and by what |
| `GET /commissions/:destination/trails` | both | Its trails, and how their hikers did |
| `POST /commissions/:destination/award` | host | Closes it, and pays the best trail |
| `GET /standings` | both | A point for each hiker on your best trail to each destination, plus your prizes |

The landmarks' names are in src/landmarks.stet, and NOTES.md has the game's finer rules.

## How sure it is

**Proved**
- A bearing is taken to a landmark only if no point of the line of sight is under the ground. That
  the line runs from the surveyor's eye to the landmark's top, and that whatever is in plain view is
  sighted, are only tested.
- Apart from the hilltops, a landmark is on a map only if two bearings that cross at 10° or more tie
  it to spots that were fixed before it, and so on back to the hilltops. Reading those bearings out
  of the notes, and that a landmark does appear once it's fixed, are only tested.
- Adding a note that's already in a notebook leaves it with the same notes. A map is drawn from each
  note in the notebook exactly once, with as many bearings as those notes have.
- The one function that hands out the real ground gives it only to the host, until the season is over.
- Among a commission's trails, the winner is the earliest of those with the most arrivals, and
  there's none if nobody arrived. A hiker counts just when their walk ends within 75 m of the goal.
  Gathering the trails, and walking the hikers, are only tested.

**Checked on every change to the data,** which isn't saved if it breaks one
- A note is written only on a walk and never changes, so no trade can make a second copy of it.
- A notebook only grows, by its owner's walk or by an accepted offer in which both got their side.
- A mapmaker has one walk and one trail a day, and the host doesn't play.
- A commission is awarded once, to its winner.

**Only tested**
- The fit and its ellipses. On generated valleys, about 19 landmarks in 20 are inside theirs. In a
  trial of 180,000 very sparse maps, nine settled on a wrong shape, with landmarks several ellipses
  out.
- That a map is unchanged when its notes go round a ring of trades and come back.
- That no route shows a rival's bearings, an open commission's legs or another valley's data.
- The scores, requests that race, and what's kept through crashes and disk faults.
- The largest season, with 16 mapmakers and 8,000 notes. Its map takes about 0.1 to 0.3 s to draw.
