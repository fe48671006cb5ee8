import vectors { Vec2, vec2 }
import ./course { Course }
import ./ground { Cell, Terrain }
import ./position { Position }
import ./scatter { scatter_by }

// Beacon Hill is at (1000, 1000), and every other landmark is 1 km east of it.
fn ground_of(height_of: fn(Cell) -> u16) -> Ground {
  sites = List.filled_by(24, i => Point { x: if i == 0 { 1_000 } else { 2_000 }, y: 1_000 })
  Ground { terrain: Terrain(height_of), sites }
}

// Sends a party from Beacon Hill to each of these points in turn.
fn try_trail(real: Ground, points: [(Int, Int)], seed: u64) -> Report {
  var via = points.map(((x, y)) => Point { x, y })
  end = via.pop() else panic("a trail has an end")
  laid = Course { start: Position(real.site(:beacon_hill)), via, end: Position(end) }
  send(real, :beacon_hill, laid.legs(), :needle, seed)
}

test "a true map brings everyone, and one that's 150 m out brings nobody" (seed: u64) {
  plain = ground_of(_ => 10)
  expect try_trail(plain, [(2_000, 1_000)], seed) == Report { arrived: 20, lost: 0, halted: [] }
  expect try_trail(plain, [(2_000, 1_150)], seed) == Report { arrived: 0, lost: 20, halted: [] }

  // Passing the destination on the way to somewhere else isn't arriving.
  expect try_trail(plain, [(2_000, 1_000), (2_500, 1_000)], seed).arrived == 0
}

test "a map that's a little out brings some, and always the same ones" {
  plain = ground_of(_ => 10)
  report = try_trail(plain, [(2_000, 1_075)], 1)
  expect 4 < report.arrived < 16 and report.arrived + report.lost == 20
  expect try_trail(plain, [(2_000, 1_075)], 1) == report
}

test "a lake halts hikers, unless the trail goes round it" (seed: u64) {
  lakeland = ground_of(cell => if cell.column == 60 and cell.row < 50 { 0 } else { 10 })
  expect try_trail(lakeland, [(1_200, 1_000), (2_000, 1_000)], seed)
    == Report { arrived: 0, lost: 0, halted: [Holdup { leg: 2, by: :water, hikers: 20 }] }
  expect try_trail(lakeland, [(1_500, 1_400), (2_000, 1_000)], seed).arrived == 20
}

test "a hiker's compass is out by 0.7°, and their stride by 1.2%" {
  hikers = List.filled_by(50, seed => party_of(u64(seed))).flat_map(party => copy party)
  expect scatter_by(hikers.map(it => it.degrees), 0.7)
  expect scatter_by(hikers.map(it => it.stride), 0.012)
  expect hikers.size == 1_000 and Set.of(hikers.map(it => it.stride.bits())).size == 1_000
}

// Where a hiker gets to by going 1 km east and then 75 m north, with nothing in the way.
fn end_of_dogleg(hiker: Drift) -> Vec2<F64> {
  east = compass.direction(90.0 + hiker.degrees).scale(1_000.0)
  north = compass.direction(hiker.degrees).scale(75.0)
  vec2(1_000.0, 1_000.0) + (east + north).scale(1.0 + hiker.stride)
}

test "each hiker of the party is out the same way on every leg" (seed: u64) {
  misses = party_of(seed).map(it => (end_of_dogleg(it) - vec2(2_000.0, 1_000.0)).length())
  report = try_trail(ground_of(_ => 10), [(2_000, 1_000), (2_000, 1_075)], seed)

  // Each leg ends on a whole metre.
  expect misses.count(miss => miss < 73.5) <= report.arrived <= misses.count(miss => miss < 76.5)

  // So a hiker who turns back retraces their steps.
  there_and_back = [Leg { bearing: 45.0, metres: 2_000 }, Leg { bearing: 225.0, metres: 2_000 }]
  ending = hike(ground_of(_ => 10), :beacon_hill, there_and_back, party_of(seed)[0])
  expect ending.at.is_within(1, Point { x: 1_000, y: 1_000 })
}

test "a hiker who's halted within 75 m has arrived, and isn't reported as halted" {
  (goal, halt) = (Point { x: 500, y: 500 }, Halt { leg: 2, by: :cliff })
  (near, far) = (Point { x: 545, y: 560 }, Point { x: 545, y: 561 })
  endings = [
    Ending { at: far, halt },
    Ending { at: near, halt },
    Ending { at: far, halt: Halt { leg: 1, by: :water } },
    Ending { at: far, halt: none },
    Ending { at: far, halt },
  ]

  halted = [Holdup { leg: 1, by: :water, hikers: 1 }, Holdup { leg: 2, by: :cliff, hikers: 2 }]
  expect report_on(endings, goal) == Report { arrived: 1, lost: 1, halted }
}
