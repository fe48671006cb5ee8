import random
import vectors { vec2 }
import ./compass { Bearing }

const two_hills = [vec2(0.0, 0.0), vec2(2_000.0, 0.0)]

fn fit_all(rays: [Ray], hills: [Vec2<F64>; 2] = two_hills) -> Map<Size, Estimate> {
  Fit { fixes, estimates } = estimate(hills, rays, 30)
  Map.of_pairs(List.filled_by(fixes.size, i => (fixes[i].spot, estimates[i])))
}

fn Estimate.variance(self) -> F64 { @covariance.xx + @covariance.yy }

const right_angle = [Ray { from: 0, to: 2, bearing: 45.0 }, Ray { from: 1, to: 2, bearing: 315.0 }]

test "two rays at right angles give their crossing, to within a degree's width" {
  found = fit_all(right_angle).get(2) else panic("it's fixed")
  expect (found.position - vec2(1_000.0, 1_000.0)).length() < 0.01

  // One degree at 1414 m is 24.68 m.
  expect (found.covariance.xx.sqrt() - 24.68).abs() < 0.01
  expect (found.covariance.yy.sqrt() - 24.68).abs() < 0.01
  expect found.covariance.xy.abs() < 0.01
}

test "fresh bearings along the same rays halve the variance, and are averaged" {
  again = [Ray { from: 0, to: 2, bearing: 44.0 }, Ray { from: 0, to: 2, bearing: 46.0 }]
  found = fit_all(again + [right_angle[1], right_angle[1]]).get(2) else panic("it's fixed")
  expect (found.position - vec2(1_000.0, 1_000.0)).length() < 0.1
  expect (found.variance() - 24.68 * 24.68).abs() < 1.0
}

// Landmarks 2 and 3 are only seen from the stops 24 to 26, and stop 27 only sees those two.
const places: List<(Size, Vec2<F64>)> = [
  (0, two_hills[0]),
  (1, two_hills[1]),
  (2, vec2(300.0, 1_900.0)),
  (3, vec2(1_800.0, 1_700.0)),
  (24, vec2(200.0, 900.0)),
  (25, vec2(1_100.0, 700.0)),
  (26, vec2(1_900.0, 800.0)),
  (27, vec2(1_000.0, 2_600.0)),
]

fn noisy_rays(edit rng: random.Rng) -> List<Ray> {
  var rays = List<Ray>()
  for (from, here) in places[3..] {
    for (to, there) in places[if from == 3 or from == 27 { 2 } else { 0 }..4] {
      if from == to { continue }
      rays.push(Ray { from, to, bearing: compass.bearing_along(there - here, rng.normal()) })
    }
  }

  rays
}

test "the stated covariance is how far repeated surveys really scatter" {
  var rng = random.new(7)
  fits = List.filled_by(1_000, _ => fit_all(noisy_rays(edit rng)))
  for (spot, truth) in places[2..] {
    var (scatter, stated) = (Block {}, Block {})
    for fitted in fits {
      found = fitted.get(spot) else panic("it's fixed")
      scatter = scatter.plus(Block.outer(found.position - truth, found.position - truth))
      stated = stated.plus(found.covariance)
    }

    ratio = stated.inverse().times(scatter)
    expect 0.85 < ratio.xx < 1.15 and 0.85 < ratio.yy < 1.15
  }
}

test "bearings that disagree by more than compasses explain make a fit less certain" {
  // These miss by 3° each, so the four rays miss by 4.5 variances on average.
  again = [Ray { from: 0, to: 2, bearing: 42.0 }, Ray { from: 0, to: 2, bearing: 48.0 }]
  found = fit_all(again + [right_angle[1], right_angle[1]]).get(2) else panic("it's fixed")
  expect (found.variance() / (24.68 * 24.68) - 4.5).abs() < 0.02
}

test "a short bearing still fixes its stop, though the fit leans towards 30 m or more" {
  (metres, tolerance) = each((20.0, 10.0), (43.0, 4.0), (47.0, 4.0))
  here = vec2(0.0, metres)
  rays = right_angle[..] + [
    Ray { from: 24, to: 0, bearing: 180.0 },
    Ray { from: 24, to: 2, bearing: compass.bearing_along(vec2(1_000.0, 1_000.0) - here) },
  ]

  third = Ray { from: 24, to: 1, bearing: compass.bearing_along(two_hills[1] - here) }
  for fitted in [fit_all(rays), fit_all(rays + [third])] {
    off = (fitted[24].position - here).length()
    expect off < tolerance and off * off < fitted[24].variance()
  }
}

fn rays_from(from: Size, seen: [(Size, Bearing)]) -> List<Ray> {
  seen.map(((to, bearing)) => Ray { from, to, bearing })
}

test "a doubtful stop doesn't disturb the landmarks that were fixed without it" {
  hills = [vec2(1_637.0, 1_337.0), vec2(2_362.0, 2_687.0)]
  sure = rays_from(24, [(0, 189.0), (1, 110.0), (2, 228.9), (12, 265.0)])
    + rays_from(25, [(0, 117.7), (1, 51.2), (2, 339.6), (3, 32.0), (11, 24.0), (12, 324.5)])

  // Its two anchors are nearly in line, so the fit can draw it right up to landmark 3.
  doubtful = rays_from(26, [(2, 305.2), (3, 345.7), (11, 12.4), (12, 316.5)])
  (before, after) = (fit_all(sure, hills), fit_all(sure + doubtful, hills))
  for spot in [2, 12, 24, 25] {
    (was, now) = (before[spot], after[spot])
    expect (now.position - was.position).length() < was.variance().sqrt()
    expect now.variance() < 1.1 * was.variance()
  }
}
