import ./ground { Cell, Terrain }

// The landmarks stand in four rows of six, 600 m apart, beginning with Beacon Hill at (500, 500).
fn orchard(height_of: fn(Cell) -> u16) -> Ground {
  sites = List.filled_by(24, i => Point { x: 500 + i % 6 * 600, y: 500 + i / 6 * 600 })
  Ground { terrain: Terrain(height_of), sites }
}

test "on a plain every other landmark is sighted, within three degrees" (seed: u64) {
  plain = orchard(_ => 10)
  var rng = random.new(seed)
  [Visit { stop, .. }] = walk(plain, :beacon_hill, [], edit rng) else panic("there's one stop")
  expect stop.sightings.map(it => it.landmark) == Landmark.all[1..]
  for sighting in stop.sightings {
    truth = plain.site(sighting.landmark).vector() - plain.site(:beacon_hill).vector()
    read = compass.direction(compass.degrees_of(sighting.bearing))
    expect read.dot(truth) / truth.length() >= (3.051).to_radians().cos()
  }
}

test "a wall halts a leg and hides what's behind it, and the next leg goes on from there" (
  seed: u64,
) {
  walled = orchard(cell => if cell.column == 32 { 500 } else { 10 })  // from x = 800
  var rng = random.new(seed)
  legs = [Leg { bearing: 90.0, metres: 900 }, Leg { bearing: 333.5, metres: 670 }]
  stops = walk(walled, :beacon_hill, legs, edit rng).map(visit => visit.stop)
  expect stops[1].halted_by == some(:cliff) and 270 < stops[1].paced < 335 and stops[1].at is none
  expect stops[2].halted_by is none and stops[2].paced == 670
  expect stops[1].sightings.size == 4
  for stop in stops {
    expect stop.sightings.all(it => walled.site(it.landmark).x == 500)
  }
}

test "a surveyor goes to a landmark that's close, unless there's water in between" {
  (plain, moated) = (orchard(_ => 10), orchard(cell => if cell.column == 21 { 0 } else { 10 }))
  expect landmark_in_reach(plain, Point { x: 560, y: 500 }) == some(:beacon_hill)
  expect landmark_in_reach(plain, Point { x: 561, y: 500 }) is none
  expect landmark_in_reach(moated, Point { x: 560, y: 500 }) is none

  var rng = random.new(1)
  stop = walk(plain, :beacon_hill, [Leg { bearing: 90.0, metres: 600 }], edit rng)[1].stop
  expect stop.at == some(:crown_hill) and stop.sightings.size == 23
}
