import vectors { vec2 }
import ./ground { Cell, Terrain }
import ./scatter { scatter_by }

// The landmarks stand in four rows of six, 600 m apart, beginning with Beacon Hill at (500, 500).
fn orchard(height_of: fn(Cell) -> u16) -> Ground {
  sites = List.filled_by(24, i => Point { x: 500 + i % 6 * 600, y: 500 + i / 6 * 600 })
  Ground { terrain: Terrain(height_of), sites }
}

test "on a plain every other landmark is sighted, within three degrees" (seed: u64) {
  plain = orchard(_ => 10)
  var rng = random.new(seed)
  [Visit { stop, .. }] = walk(plain, :beacon_hill, [], edit rng) else panic("there's one stop")
  expect stop.sightings.map(it => it.landmark) == Landmark.all[1..]
  for sighting in stop.sightings {
    truth = plain.site(sighting.landmark).vector() - plain.site(:beacon_hill).vector()
    read = compass.direction(compass.degrees_of(sighting.bearing))
    expect read.dot(truth) / truth.length() >= (3.051).to_radians().cos()
  }
}

test "a wall halts a leg and hides what's behind it, and the next leg goes on from there" (
  seed: u64,
) {
  walled = orchard(cell => if cell.column == 32 { 500 } else { 10 })  // from x = 800
  var rng = random.new(seed)
  legs = [Leg { bearing: 90.0, metres: 900 }, Leg { bearing: 333.5, metres: 670 }]
  stops = walk(walled, :beacon_hill, legs, edit rng).map(visit => visit.stop)
  expect stops[1].halted_by == some(:cliff) and 270 < stops[1].paced < 335 and stops[1].at is none
  expect stops[2].halted_by is none and stops[2].paced == 670
  expect stops[1].sightings.size == 4
  for stop in stops {
    expect stop.sightings.all(it => walled.site(it.landmark).x == 500)
  }
}

test "a surveyor goes to a landmark that's close, unless there's water in between" {
  (plain, moated) = (orchard(_ => 10), orchard(cell => if cell.column == 21 { 0 } else { 10 }))
  expect landmark_in_reach(plain, Point { x: 560, y: 500 }) == some(:beacon_hill)
  expect landmark_in_reach(plain, Point { x: 561, y: 500 }) is none
  expect landmark_in_reach(moated, Point { x: 560, y: 500 }) is none

  var rng = random.new(1)
  stop = walk(plain, :beacon_hill, [Leg { bearing: 90.0, metres: 600 }], edit rng)[1].stop
  expect stop.at == some(:crown_hill) and stop.sightings.size == 23
}

// Where 600 walks that are ordered 2 km east from (500, 500) really end, and their notes there.
fn walks_east(height_of: fn(Cell) -> u16) -> List<Visit> {
  // All the landmarks stand at the start, so that none draws the surveyor aside.
  real = Ground { terrain: Terrain(height_of), sites: List.filled(24, Point { x: 500, y: 500 }) }
  var rng = random.new(1)
  List.filled_by(600, _ => {
    walk(real, :beacon_hill, [Leg { bearing: 90.0, metres: 2_000 }], edit rng)[1]
  })
}

test "a leg is walked with a compass that's out by 1°, and a stride that's out by 3%" {
  offsets = walks_east(_ => 10).map(visit => visit.place.vector() - vec2(500.0, 500.0))
  expect scatter_by(offsets.map(it => it.y.atan2(it.x).to_degrees()), 1.0)
  expect scatter_by(offsets.map(it => it.length() / 2_000.0 - 1.0), 0.03)
}

test "a halted surveyor's paces are out by 3% too, so they don't give away the real distance" {
  visits = walks_east(cell => if cell.column == 60 { 0 } else { 10 })  // from x = 1500
  expect visits.all(visit => visit.place.x == 1_499)
  expect scatter_by(visits.map(visit => F64(visit.stop.paced) / 999.0 - 1.0), 0.03)
}

test "each bearing is taken from where the surveyor really stands, with its own error of 1°" {
  plain = orchard(_ => 10)
  var rng = random.new(1), errors = List<F64>(), changes = List<F64>()
  for _ in 0..40 {
    visit = walk(plain, :beacon_hill, [Leg { bearing: 20.0, metres: 1_000 }], edit rng)[1]
    for i, sighting in visit.stop.sightings {
      truth = plain.site(sighting.landmark).vector() - visit.place.vector()
      read = compass.direction(compass.degrees_of(sighting.bearing))
      error = read.cross(truth).atan2(read.dot(truth)).to_degrees()
      if i > 0 { changes.push(error - errors[errors.size - 1]) }
      errors.push(error)
    }
  }

  expect scatter_by(errors, 1.0) and errors.all(error => error.abs() <= 3.051)
  expect scatter_by(changes, (2.0).sqrt())
}

// What the scouts report on a walk with no legs from a hilltop at `place`.
fn scouts_from(place: Point, terrain: Terrain, edit rng: Rng) -> List<ScoutReport> {
  real = Ground { terrain, sites: List.filled(24, place) }
  walk(real, :beacon_hill, [], edit rng)[0].scouted(terrain, edit rng).stop.scouts
}

test "scouts report a lake, and not open ground or the valley's edge" (seed: u64) {
  lake = Terrain(cell => if cell.column >= 60 { 0 } else { 10 })  // from x = 1500
  var rng = random.new(seed)
  scouts = scouts_from(Point { x: 1_000, y: 300 }, lake, edit rng)
  expect scouts.any(it => it.bearing == 90.0 and 450 <= it.paced <= 560)
  expect scouts.all(it => it.by == :water and 45.0 <= it.bearing <= 120.0)
}

test "24 scouts report in order of bearing, even one that's halted before a step" (seed: u64) {
  pillar = Terrain(cell => if cell.column == 40 and cell.row == 40 { 23 } else { 10 })
  var rng = random.new(seed)
  scouts = scouts_from(Point { x: 1_012, y: 1_024 }, pillar, edit rng)
  expect scouts.map(it => compass.degrees_of(it.bearing)) == List.filled_by(24, i => F64(i * 15))
  expect scouts.all(it => it.by == :cliff) and scouts[0].paced == 0
}

test "each scout has a surveyor's errors, of their own" {
  // The shores are 700 m north, east, south and west.
  island = Terrain(cell => if 52 <= cell.column <= 107 and 52 <= cell.row <= 107 { 10 } else { 0 })
  var rng = random.new(1), strides = List<F64>(), differences = List<F64>()
  for _ in 0..600 {
    scouts = scouts_from(Point { x: 2_000, y: 2_000 }, island, edit rng)
    [south, west] = scouts.filter(it => it.bearing == 180.0 or it.bearing == 270.0)
      else panic("both reach the shore")
    strides.push(F64(south.paced) / 700.0 - 1.0)
    differences.push(F64(south.paced - west.paced) / 700.0)
  }

  expect scatter_by(strides, 0.03) and scatter_by(differences, 0.03 * (2.0).sqrt())

  // A degree is 14 m in 800, and about one compass in six is out by that much to the right.
  lake = Terrain(cell => if cell.column >= 60 { 0 } else { 10 })
  var strays = 0
  for _ in 0..600 {
    if scouts_from(Point { x: 1_486, y: 0 }, lake, edit rng)[0].bearing == 0.0 { strays += 1 }
  }

  expect 75 <= strays <= 125
}

test "scouts go 800 m from where the surveyor stands, and change nothing else in the note" {
  // Crown Hill is at x = 1100, and the leg ends some 40 m short of it.
  real = orchard(cell => if cell.column == 76 { 0 } else { 10 })  // from x = 1900
  var rng = random.new(1), halted = 0
  visit = walk(real, :beacon_hill, [Leg { bearing: 90.0, metres: 560 }], edit rng)[1]
  expect visit.stop.at == some(:crown_hill)
  for _ in 0..400 {
    stop = visit.scouted(real.terrain, edit rng).stop
    expect Stop { ..stop, scouts: [] } == visit.stop
    halted += stop.scouts.count(it => it.bearing == 90.0)
  }

  expect 170 <= halted <= 230
}
