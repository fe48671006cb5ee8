// Fits positions to bearings by least squares, and works out how uncertain they are.
//
// fixing.stet decides which spots the bearings fix, settling.stet finds their positions, and
// widening.stet their covariances. Those two treat each bearing as a spring (springs.stet), and
// solve for all of the spots together (equations.stet).
import vectors { Vec2 }
import ./fixing { Fix, is_complete, is_well_founded, known_spots, Ray }
import ./matrix { Block }
import ./settling { settle }
import ./widening { covariances_of }

// The covariance is in square metres.
pub data Estimate { position: Vec2<F64>, covariance: Block }

// It has an estimate for each fix, in the same order.
pub data Fit { fixes: List<Fix>, estimates: List<Estimate> }

// No bearing between fixed spots is set aside, since a whole map may rest on it. One that can't be
// trusted widens the covariances instead.
pub fn estimate(hilltops: [Vec2<F64>; 2], rays: [Ray], spot_count: Size) -> Fit {
  claim is_well_founded(result.fixes, rays)

  // Whatever the fit makes of the bearings, every spot that they fix gets an estimate.
  claim is_complete(result.fixes, rays, spot_count) and result.estimates.size == result.fixes.size

  // No bearing is made up, or counted more often than it was taken.
  claim before settle(_, fitted, _, _) { is_drawn_from(fitted, rays) }
  claim before covariances_of(counted, _) { is_drawn_from(counted, rays) }

  fixes = fixing.find_fixes(rays, spot_count)
  usable = between_fixed_spots(rays, fixes, spot_count)
  positions = settle(hilltops, usable, fixes, spot_count)
  covariances = covariances_of(usable, positions)
  estimates = fixes.map(fix => {
    Estimate { position: positions[fix.spot], covariance: covariances[fix.spot] }
  })

  Fit { fixes, estimates }
}

spec fn is_drawn_from(part: [Ray], whole: [Ray]) -> Bool {
  every ray: Ray { part.count(it => it == ray) <= whole.count(it => it == ray) }
}

fn between_fixed_spots(rays: [Ray], fixes: [Fix], spot_count: Size) -> List<Ray> {
  var is_fixed = List.filled_by(spot_count, spot => spot < known_spots)
  for fix in fixes { is_fixed[fix.spot] = true }
  rays.filter(ray => is_fixed[ray.from] and is_fixed[ray.to])
}
