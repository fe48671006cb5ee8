import random
import ./landscape

// A plain at 10 m, where every landmark stands at (2012, 512). The needle's top is at 32 m.
fn plain_with(bumps: [(Cell, u16)]) -> Ground {
  terrain = Terrain(cell => bumps.first_where(bump => bump.0 == cell)?.1 else 10)
  Ground { terrain, sites: List.filled(Landmark.all.size, Point { x: 2_012, y: 512 }) }
}

test "a rock hides a landmark only if it's higher than the line of sight" {
  // The line climbs from 12 m to 32 m, and is at 22 m where it reaches the rock.
  (rock, west) = (Cell { column: 41, row: 20 }, Point { x: 38, y: 512 })
  expect can_see(plain_with([]), west, :needle)
  expect can_see(plain_with([(rock, 22)]), west, :needle)
  expect not can_see(plain_with([(rock, 23)]), west, :needle)
  expect not can_see(plain_with([(rock, 22)]), west, :juniper_cairn)
  expect can_see(plain_with([(Cell { column: 41, row: 21 }, 900)]), west, :needle)
}

test "a line of sight can't slip between two rocks that touch at a corner" {
  rocks: List<(Cell, u16)> = [
    (Cell { column: 71, row: 10 }, 90),
    (Cell { column: 70, row: 11 }, 90),
  ]
  expect not can_see(plain_with(rocks), Point { x: 1_512, y: 12 }, :needle)
}

// The least height of the line above the ground, found by looking every few centimetres.
fn least_clearance(terrain: Terrain, line: Line) -> F64 {
  var least = F64.infinity()
  for step in 0..=100_000 {
    share = F64(step) / 100_000.0
    place = line.from.vector().mix(line.to.vector(), share)
    altitude = F64(line.from_altitude) + share * F64(line.to_altitude - line.from_altitude)
    (column, row) =
      ((place.x / 25.0).to_int_clamped(0, 159), (place.y / 25.0).to_int_clamped(0, 159))
    least = min(least, altitude - F64(terrain.height(Cell { column, row })))
  }

  least
}

test "a landmark is seen just when a slow search finds the line clear" {
  seed = u64(each(0..4))
  made = landscape.generate(seed)
  var rng = random.new(seed), seen = 0
  for _ in 0..8 {
    here = Point { x: rng.below(4_000), y: rng.below(4_000) }
    for landmark in Landmark.all {
      clearance = least_clearance(made.terrain, line_of_sight(made, here, landmark))
      if can_see(made, here, landmark) {
        expect clearance >= -1e-9
        seen += 1
      } else {
        expect clearance < 0.01  // The search can step over the very edge of a cell.
      }
    }
  }

  expect 20 < seen < 170
}
