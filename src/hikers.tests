import vectors { vec2 }
import ./ground { Cell, Terrain }

// Beacon Hill is at (1000, 1000), and every other landmark is 1 km east of it.
fn ground_of(height_of: fn(Cell) -> u16) -> Ground {
  sites = List.filled_by(24, i => Point { x: if i == 0 { 1_000 } else { 2_000 }, y: 1_000 })
  Ground { terrain: Terrain(height_of), sites }
}

fn try_trail(real: Ground, points: [(F64, F64)], seed: u64) -> Report {
  legs = legs_through([vec2(1_000.0, 1_000.0)] + points.map(((x, y)) => vec2(x, y)))
  send(real, :beacon_hill, legs, :needle, seed)
}

test "points become legs, and one that's repeated adds none" {
  points = [vec2(0.0, 0.0), vec2(0.0, 0.0), vec2(300.0, 400.0), vec2(0.0, 400.0)]
  expect legs_through(points)
    == [Leg { bearing: 36.9, metres: 500 }, Leg { bearing: 270.0, metres: 300 }]
}

test "a true map brings everyone, and one that's 150 m out brings nobody" (seed: u64) {
  plain = ground_of(_ => 10)
  expect try_trail(plain, [(2_000.0, 1_000.0)], seed) == Report { arrived: 20, lost: 0, halted: [] }
  expect try_trail(plain, [(2_000.0, 1_150.0)], seed) == Report { arrived: 0, lost: 20, halted: [] }

  // Passing the destination on the way to somewhere else isn't arriving.
  expect try_trail(plain, [(2_000.0, 1_000.0), (2_500.0, 1_000.0)], seed).arrived == 0
}

test "a map that's a little out brings some, and always the same ones" {
  plain = ground_of(_ => 10)
  report = try_trail(plain, [(2_000.0, 1_075.0)], 1)
  expect 4 < report.arrived < 16 and report.arrived + report.lost == 20
  expect try_trail(plain, [(2_000.0, 1_075.0)], 1) == report
}

test "a lake halts hikers, unless the trail goes round it" (seed: u64) {
  lakeland = ground_of(cell => if cell.column == 60 and cell.row < 50 { 0 } else { 10 })
  expect try_trail(lakeland, [(1_200.0, 1_000.0), (2_000.0, 1_000.0)], seed)
    == Report { arrived: 0, lost: 0, halted: [Holdup { leg: 2, by: :water, hikers: 20 }] }
  expect try_trail(lakeland, [(1_500.0, 1_400.0), (2_000.0, 1_000.0)], seed).arrived == 20
}
