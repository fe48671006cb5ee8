// Finds the positions that fit the bearings best. Each spot starts where two of its rays cross, and
// then the springs move them all, a round at a time, until they come to rest.
import vectors { Vec2, vec2 }
import ./equations { solve }
import ./fixing { Fix, Ray }
import ./springs { heading_of, pulls_of, Spring }

// A fit nearly always settles in a few rounds.
const most_settling_rounds = 50

// It has settled once a round moves no spot by this many metres.
const settled_move = 0.05

// Returns each spot's position.
pub fn settle(
  hilltops: [Vec2<F64>; 2],
  rays: [Ray],
  fixes: [Fix],
  spot_count: Size,
) -> List<Vec2<F64>> {
  var positions = List.filled(spot_count, vec2(0.0, 0.0))
  for spot, hilltop in hilltops { positions[spot] = hilltop }
  for fix in fixes { positions[fix.spot] = first_guess(fix, positions) }

  for _ in 0..most_settling_rounds {
    solution = solve(rays.map(ray => Spring(ray, pulls_of(ray, positions))))
    if solution.move(edit positions) < settled_move { break }
  }

  positions
}

fn other_end(ray: Ray, spot: Size) -> Size {
  if ray.to == spot { ray.from } else { ray.to }
}

// Where the fix's two rays cross.
fn first_guess(fix: Fix, positions: [Vec2<F64>]) -> Vec2<F64> {
  (a, b) = (positions[other_end(fix.first, fix.spot)], positions[other_end(fix.second, fix.spot)])
  (along_a, along_b) = (heading_of(fix.first), heading_of(fix.second))
  a + along_a.scale((b - a).cross(along_b) / along_a.cross(along_b))
}
