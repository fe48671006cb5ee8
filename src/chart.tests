import random
import vectors { Vec2 }
import ./compass { Degrees }
import ./ground { Ground }
import ./landscape
import ./miss { misses }
import ./notes { ScoutReport, Sighting }
import ./surveyor
import ./travel { Leg }

const two_hills = [Point { x: 1_000, y: 1_000 }, Point { x: 3_000, y: 1_000 }]

fn stop_at(at: Landmark?, seen: [(Landmark, Bearing)]) -> Stop {
  sightings = seen.map(((landmark, bearing)) => Sighting { landmark, bearing })
  Stop { at, paced: 0, halted_by: none, sightings }
}

test "a blank sheet has just the two hilltops, exactly" {
  blank = draw(two_hills, [])
  expect blank.landmarks.map(it => (it.landmark, it.x, it.y, it.error.major))
    == [(:beacon_hill, 1_000, 1_000, 0), (:crown_hill, 3_000, 1_000, 0)]
  expect blank.unplaced == [] and blank.stops == []
}

test "a landmark waits off the map until a second bearing crosses the first" {
  first = (1, stop_at(:beacon_hill, [(:needle, 45.0)]))
  expect draw(two_hills, [first]).unplaced == [Unplaced { landmark: :needle, bearings: 1 }]

  // This stop fixes itself at (2000, 500), by its bearings to the hilltops.
  second = (2, stop_at(none, [(:beacon_hill, 296.6), (:crown_hill, 63.4), (:needle, 0.0)]))
  drawn = draw(two_hills, [first, second])
  expect drawn.find(:needle) is some(Placed { x: 2_000, y: 2_000, bearings: 2, .. })
  expect drawn.unplaced == [] and drawn.stops.map(it => (it.note, it.x, it.y)) == [(2, 2_000, 499)]
}

test "the ellipse is longest along the rays, and one that's too long keeps a landmark off the map" {
  for (lean, is_placed) in [(20, true), (6, false)] {
    from_beacon = stop_at(:beacon_hill, [(:needle, Degrees.units(lean * 10))])
    from_crown = stop_at(:crown_hill, [(:needle, Degrees.units(3_600 - lean * 10))])
    needle = draw(two_hills, [(1, from_beacon), (2, from_crown)]).find(:needle)
    expect (needle is not none) == is_placed
    if needle is some(found) {
      // A degree is 51.03 m there. These are 2.448 × 51.03 / √2, over sin 20° and over cos 20°.
      expect found.error.major == 259 and found.error.minor == 94
      expect found.error.bearing == 0.0 or found.error.bearing == 180.0
    }
  }
}

test "a landmark or a stop is on the map with an ellipse of up to 300 m, and no wider" {
  // The ellipse reaches 30.21 m over the square of the sine of the lean: 296.9 m, or 303.2 m.
  (lean, major) = each((186, some(297)), (184, none))
  from_beacon = stop_at(:beacon_hill, [(:needle, Degrees.units(lean))])
  from_crown = stop_at(:crown_hill, [(:needle, Degrees.units(3_600 - lean))])
  looking_back = stop_at(none, [
    (:beacon_hill, Degrees.units(1_800 + lean)),
    (:crown_hill, Degrees.units(1_800 - lean)),
  ])

  drawn = draw(two_hills, [(1, from_beacon), (2, from_crown), (3, looking_back)])
  expect drawn.find(:needle)?.error.major == major and drawn.stops.first()?.error.major == major
  expect drawn.unplaced.size == if major is none { 1 } else { 0 }

  for (reach, plotted) in [(299.9, some(300)), (300.1, none)] {
    covariance = Block.diagonal(reach * reach / 5.991)
    expect plot(Estimate { position: vec2(0.0, 0.0), covariance }).map(it => it.error.major)
      == plotted
  }
}

test "each stop has its own note's number and obstacle, oldest first" {
  // The first stop can't be fixed until the others have fixed the needle.
  late = stop_at(none, [(:beacon_hill, 180.0), (:needle, 90.0)])
  from_beacon = stop_at(:beacon_hill, [(:needle, 45.0)])
  early = stop_at(none, [(:beacon_hill, 296.6), (:crown_hill, 63.4), (:needle, 0.0)])
  loose = stop_at(none, [(:crown_hill, 10.0)])
  drawn = draw(two_hills, [
    (4, Stop { ..late, halted_by: :water }),
    (7, from_beacon),
    (8, loose),
    (9, early),
  ])

  expect drawn.stops.map(it => (it.note, it.x, it.y, it.halted_by))
    == [(4, 1_000, 2_000, some(:water)), (9, 2_000, 499, none)]
}

fn water_at(bearing: Bearing, paced: Int) -> ScoutReport {
  ScoutReport { bearing, paced, by: :water }
}

test "reports from a hilltop are counted by square and kind" {
  hilltop = stop_at(:beacon_hill, [])
  underfoot = ScoutReport { bearing: 0.0, paced: 0, by: :cliff }
  drawn = draw(
    [Point { x: 1_000, y: 2_000 }, two_hills[1]],
    [
      (1, Stop { ..hilltop, scouts: [underfoot, water_at(90.0, 500)] }),
      (2, Stop { ..hilltop, scouts: [water_at(90.0, 549)] }),
      (3, Stop { ..hilltop, scouts: [water_at(90.0, 550)] }),
    ],
  )

  expect drawn.hazards == [
    Hazard { x: 1_025, y: 2_025, by: :cliff, reports: 1 },
    Hazard { x: 1_525, y: 2_025, by: :water, reports: 2 },
    Hazard { x: 1_575, y: 2_025, by: :water, reports: 1 },
  ]
}

test "reports count from a landmark or a stop with an ellipse of up to 100 m, and no wider" {
  (major, eastings) = each((100, "510 720"), (101, ""))
  error = Ellipse { major, minor: 1, bearing: 0.0 }
  scouts: List<ScoutReport> = [water_at(90.0, 10)]
  var plots = List.filled<Plot?>(first_stop + 2, none)
  plots[Int(Landmark.needle)] = Plot { at: Position { x: 500, y: 0 }, error }
  plots[first_stop + 1] = Plot { at: Position { x: 710, y: 0 }, error }
  findings = findings_in(
    [(4, Stop { ..stop_at(:needle, []), scouts }), (9, Stop { ..stop_at(none, []), scouts })],
    plots,
  )

  expect findings.map(it => "{it.at.x}").join(" ") == eastings
}

test "scouts move nothing on the map, and those from a spot that's off it add no hazards" {
  plain = [
    (4, stop_at(none, [(:crown_hill, 10.0)])),
    (7, stop_at(:needle, [(:beacon_hill, 225.0)])),
    (9, stop_at(none, [(:beacon_hill, 296.6), (:crown_hill, 63.4)])),  // at (2000, 499)
  ]

  scouted = plain.map(((number, stop)) => (number, Stop { ..stop, scouts: [water_at(0.0, 50)] }))
  hazard = Hazard { x: 2_025, y: 525, by: :water, reports: 1 }
  expect draw(two_hills, scouted) == Chart { ..draw(two_hills, plain), hazards: [hazard] }
}

test "even bearings that make no sense give a map" (stops: [Stop]) {
  expect draw(two_hills, List.filled_by(stops.size, i => (i, stops[i]))).landmarks.size >= 2
}

// Walks at random from the landmarks that are on the map so far, and returns each day's map.
fn explore(real: Ground, seed: Int, days: Int, metres: travel.Metres) -> List<Chart> {
  given = [real.site(:beacon_hill), real.site(:crown_hill)]
  var rng = random.new(seed), book = List<(Int, Stop)>(), charts = List<Chart>()
  var latest = draw(given, book)
  for _ in 0..days {
    from = rng.choice(latest.landmarks) else panic("the hilltops are on every map")
    legs = List.filled_by(4, _ => Leg { bearing: Degrees.units(rng.below(3_600)), metres })
    for visit in surveyor.walk(real, from.landmark, legs, edit rng) {
      book.push((book.size, visit.stop))
    }

    latest = draw(given, book)
    charts.push(latest)
  }

  charts
}

fn sites_of(real: Ground) -> List<Vec2<F64>> { real.sites.map(site => site.vector()) }

test "on real ground, 19 landmarks in 20 are inside their ellipses, and a week places most" {
  set_time_limit(120s)
  var early = List<F64>(), late = List<F64>()
  for seed in 0..60 {
    real = landscape.generate(u64(seed))
    charts = explore(real, seed, 7, 500)
    early += misses(charts[1], sites_of(real))
    late += misses(charts[6], sites_of(real))
  }

  expect late.size > 60 * 17
  for found in [early, late] {
    expect 92 <= found.count(miss => miss <= 1.0) * 100 / found.size <= 97
    expect found.all(miss => miss < 2.0)
  }
}

// An early version of the fit shrank these surveys to a point, or put a landmark behind the
// surveyor.
test "a survey with short baselines isn't sure of a wrong answer" {
  (seed, metres) = each((98, 100), (151, 100), (314, 30), (552, 100))
  real = landscape.generate(u64(seed))
  for drawn in explore(real, seed, 8, metres) {
    expect misses(drawn, sites_of(real)).all(miss => miss < 2.2)
  }
}

// In each of these, a landmark and the stops that sighted it can be drawn into a huddle, hundreds
// of metres from where it really is.
test "a landmark isn't placed with confidence at the feet of a surveyor who saw it from afar" {
  (seed, walks, metres) =
    each((282, 282_003, 500), (73, 73_002, 100), (316, 316_011, 100), (253, 253_003, 65))
  real = landscape.generate(u64(seed))
  for drawn in explore(real, walks, 6, metres) {
    expect misses(drawn, sites_of(real)).all(miss => miss < 2.2)
  }
}

// A survey on flat ground, with its truth: each landmark's site, and where each note was written.
data Survey { sites: List<Vec2<F64>>, places: List<Vec2<F64>> = [], book: List<(Int, Stop)> = [] }

fn Survey.new(edit rng: random.Rng, site: fn(edit random.Rng) -> Vec2<F64>) -> Survey {
  Survey { sites: two_hills.map(hill => hill.vector()) + List.filled_by(22, _ => site(edit rng)) }
}

fn anywhere(edit rng: random.Rng) -> Vec2<F64> { vec2(rng.float(), rng.float()).scale(4_000.0) }

fn step_from(here: Vec2<F64>, metres: F64, edit rng: random.Rng) -> Vec2<F64> {
  here + compass.direction(360.0 * rng.float()).scale(metres)
}

// Writes a note, unless the surveyor would have gone and stood at a landmark. Each one is sighted
// `percent` times in 100.
fn Survey.look_from(edit self, here: Vec2<F64>, percent: Int, edit rng: random.Rng) {
  if @sites.any(site => (site - here).length() <= 60.0) { return }

  var seen = List<(Landmark, Bearing)>()
  for i, site in @sites {
    if rng.below(100) >= percent { continue }
    error = compass.slight_error(edit rng, 1.0)
    seen.push((Landmark.all[i], compass.bearing_along(site - here, error)))
  }

  @book.push((@book.size + 1, stop_at(none, seen)))
  @places.push(here)
}

// Goes from the first hilltop in random steps, until there are this many notes.
fn Survey.wander(edit self, notes: Int, metres: F64, percent: Int, edit rng: random.Rng) {
  var here = @sites[0]
  while @book.size < notes {
    here = step_from(here, metres, edit rng)
    @look_from(here, percent, edit rng)
  }
}

// A survey is hard to fit if its stops are close together, with half of the landmarks hidden from
// each.
fn cramped_survey(seed: Int) -> Survey {
  var rng = random.new(seed), survey = Survey(edit rng, anywhere)
  survey.wander(10, 100.0, 50, edit rng)
  survey
}

test "in cramped surveys, 19 spots in 20 are inside their ellipses, and none is far outside" {
  set_time_limit(120s)
  var found = List<F64>()
  for seed in 0..10_000 {
    survey = cramped_survey(seed)
    found += misses(draw(two_hills, survey.book), survey.sites, survey.places)
  }

  expect found.size > 45_000  // So it can't pass by leaving everything off the map.
  expect 94 <= found.count(miss => miss <= 1.0) * 100 / found.size <= 96
  expect found.count(miss => miss > 3.0) == 0
  expect found.count(miss => miss > 2.0) < found.size / 2_000
}

fn up_a_glen(edit rng: random.Rng) -> Vec2<F64> {
  heading = compass.direction(20.0 + 20.0 * rng.float())
  two_hills[0].vector() + heading.scale(300.0 + 2_600.0 * rng.float())
}

// It's harder still if the landmarks are nearly in line. The bearings then say little of how far
// off they are, and may fit a huddle as well as they fit the truth.
fn narrow_survey(seed: Int) -> Survey {
  var rng = random.new(seed), survey = Survey(edit rng, up_a_glen)
  survey.wander(5, 150.0, 70, edit rng)
  survey
}

test "in narrow surveys, 19 spots in 20 are inside their ellipses, and none is far outside" {
  set_time_limit(120s)
  var found = List<F64>()
  for seed in 0..15_000 {
    survey = narrow_survey(seed)
    found += misses(draw(two_hills, survey.book), survey.sites, survey.places)
  }

  expect found.size > 55_000
  expect 94 <= found.count(miss => miss <= 1.0) * 100 / found.size <= 97
  expect found.count(miss => miss > 3.0) == 0
  expect found.count(miss => miss > 2.0) < found.size / 2_000
}

// Each stop is just too far from a landmark for the surveyor to go and stand at it. So the fit has
// short rays, and much of the map may rest on one.
fn near_miss_survey(seed: Int) -> Survey {
  var rng = random.new(seed), survey = Survey(edit rng, anywhere)
  while survey.book.size < 6 {
    near = survey.sites[rng.below(if rng.below(2) == 0 { 2 } else { 24 })]
    survey.look_from(step_from(near, 61.0 + 20.0 * rng.float(), edit rng), 60, edit rng)
  }

  survey
}

test "a landmark that's known to within 100 m stays on the map, whatever note comes next" {
  set_time_limit(120s)
  var kept = 0, lost = List<(Int, Landmark)>()
  for seed in 0..1_500 {
    for survey in [near_miss_survey(seed), narrow_survey(seed), cramped_survey(seed)] {
      var known = List<Landmark>()
      for held in 1..=survey.book.size {
        drawn = draw(two_hills, survey.book[..held])
        for landmark in known {
          if drawn.find(landmark) is none { lost.push((seed, landmark)) } else { kept += 1 }
        }

        known = drawn.landmarks[2..].filter(it => it.error.major <= 100).map(it => it.landmark)
      }
    }
  }

  expect lost.size == 0
  expect kept > 3_000  // So it can't pass by never knowing a landmark that well.
}
