// Decides which spots a set of bearings is enough to fix, before any position is worked out. This
// can't be left to the fit, because faulty bearings never quite agree, and so seem to pin down
// spots that are really free to slide.
import ./compass { Bearing }
import ./landmarks { Landmark }

// A spot is a landmark or a surveyor's stop, by number. The first two are the known hilltops.
pub const known_spots = 2

// The landmarks are the spots below this number, and the stops are the rest.
pub const first_stop = Landmark.all.size

// One bearing, taken at one spot to another.
pub data Ray { from: Size, to: Size, bearing: Bearing }

// In tenths of a degree. It's more than two compass errors can add up to, so rays that seem to
// cross at this angle really do cross.
const least_crossing = 100

// A spot, and the two rays that first fixed it.
pub data Fix { spot: Size, first: Ray, second: Ray }

spec fn is_known(spot: Int, fixes: [Fix]) -> Bool {
  spot < 2 or any fix in fixes { fix.spot == spot }
}

// The ray runs, either way, between the spot and one that's known.
spec fn is_anchored(ray: Ray, spot: Int, fixes: [Fix]) -> Bool {
  (ray.from == spot and is_known(ray.to, fixes)) or (ray.to == spot and is_known(ray.from, fixes))
}

// The rays are at least 10 degrees from parallel, whichever way each of them points.
spec fn is_crossing(a: Ray, b: Ray) -> Bool {
  apart = (a.bearing.units - b.bearing.units).abs()
  100 <= apart <= 1_700 or 1_900 <= apart <= 3_500
}

spec fn follows_from(fix: Fix, earlier: [Fix], rays: [Ray]) -> Bool {
  rays.has(fix.first)
    and rays.has(fix.second)
    and is_anchored(fix.first, fix.spot, earlier)
    and is_anchored(fix.second, fix.spot, earlier)
    and is_crossing(fix.first, fix.second)
}

// Each spot is where two of the rays cross, and they tie it to hilltops or to earlier spots.
pub spec fn is_well_founded(fixes: [Fix], rays: [Ray]) -> Bool {
  every i in 0..fixes.size { follows_from(fixes[i], fixes[..i], rays) }
}

spec fn could_fix(spot: Int, fixes: [Fix], rays: [Ray]) -> Bool {
  any a in rays {
    any b in rays {
      is_anchored(a, spot, fixes) and is_anchored(b, spot, fixes) and is_crossing(a, b)
    }
  }
}

// No spot that the rays fix is left out. So more rays never unfix one.
pub spec fn is_complete(fixes: [Fix], rays: [Ray], spot_count: Int) -> Bool {
  every spot in 0..spot_count {
    if could_fix(spot, fixes, rays) { is_known(spot, fixes) }
  }
}

spec fn marks_known(is_fixed: [Bool], fixes: [Fix]) -> Bool {
  every spot in 0..is_fixed.size { is_fixed[spot] == is_known(spot, fixes) }
}

// Returns the spots that the rays fix, in an order in which they can be worked out.
pub fn find_fixes(rays: [Ray], spot_count: Size) -> List<Fix> {
  claim is_well_founded(result, rays)
  claim is_complete(result, rays, spot_count)

  var touching = List.filled(spot_count, List<Size>())
  for i, ray in rays {
    invariant every j in 0..i {
      touching[rays[j].from].has(j) and touching[rays[j].to].has(j)
    }

    touching[ray.from].push(i)
    touching[ray.to].push(i)
  }

  var fixes = List<Fix>(), is_fixed = List.filled_by(spot_count, spot => spot < known_spots)
  loop {
    invariant is_well_founded(fixes, rays) and marks_known(is_fixed, fixes)

    found = fixes.size
    for spot in 0..spot_count {
      invariant fixes.size > found or is_complete(fixes, rays, spot)

      if is_fixed[spot] { continue }
      anchored = touching[spot].map(i => rays[i]).filter(ray => {
        (ray.from == spot and is_fixed[ray.to]) or (ray.to == spot and is_fixed[ray.from])
      })

      (first, second) = crossing_pair(anchored) else continue
      fix = Fix { spot, first, second }
      prove follows_from(fix, fixes, rays)
      fixes.push(fix)
      is_fixed[spot] = true
    }

    if fixes.size == found { return fixes }
  }
}

// There may be thousands of rays, so this doesn't try every pair. If none crosses the first, then
// they're all in a narrow fan, and only its two edges can cross.
fn crossing_pair(rays: [Ray]) -> (Ray, Ray)? {
  claim if result is some((a, b)) { rays.has(a) and rays.has(b) and is_crossing(a, b) }
  claim if result is none {
    every a in rays {
      every b in rays { not is_crossing(a, b) }
    }
  }

  first = try rays.first()
  left = try rays.min_by(ray => turn(first, ray))
  right = try rays.max_by(ray => turn(first, ray))
  if turn(first, left).abs() >= least_crossing { return (first, left) }
  if turn(first, right).abs() >= least_crossing { return (first, right) }
  if turn(left, right).abs() >= least_crossing { (left, right) } else { none }
}

// The least turn that makes one ray parallel to another, from -900 to 899 tenths of a degree.
fn turn(from: Ray, to: Ray) -> Int {
  (to.bearing.units - from.bearing.units + 900).floor_mod(1_800) - 900
}
