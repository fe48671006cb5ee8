import ./compass { Degrees }

fn ray(from: Size, to: Size, bearing: Bearing) -> Ray { Ray { from, to, bearing } }

fn fixed_spots(rays: [Ray]) -> List<Size> { find_fixes(rays, 6).map(fix => fix.spot) }

test "a spot is fixed by rays from both hilltops, or to both" {
  expect fixed_spots([]) == []
  expect fixed_spots([ray(0, 2, 45.0)]) == []
  expect fixed_spots([ray(0, 2, 45.0), ray(1, 2, 315.0)]) == [2]
  expect fixed_spots([ray(2, 0, 225.0), ray(2, 1, 135.0)]) == [2]
}

test "rays have to cross at ten degrees or more" {
  expect fixed_spots([ray(0, 2, 355.0), ray(1, 2, each(5.0, 345.0, 165.0, 185.0))]) == [2]
  expect fixed_spots([ray(0, 2, 355.0), ray(1, 2, each(4.9, 345.1, 165.1, 175.0, 184.9))]) == []
}

test "sighting along one line again and again fixes nothing" {
  expect fixed_spots([ray(0, 2, 42.0), ray(0, 2, 48.0), ray(2, 0, 225.0)]) == []
}

test "a triangle that hangs from one hilltop could be any size, so it isn't fixed" {
  triangle = [ray(0, 2, 0.0), ray(0, 3, 90.0), ray(3, 2, 315.0), ray(2, 3, 136.0)]
  expect fixed_spots(triangle) == []
  expect fixed_spots(triangle + [ray(1, 3, 180.0)]) == [3, 2]
}

// Keeps trying every pair of rays on every spot.
fn slowly_fixed(rays: [Ray]) -> Set<Size> {
  var known = Set.of<Size>([0, 1])
  for _ in 0..6 {
    for spot in 0..6 {
      tied = rays.filter(it => {
        (it.from == spot and known.has(it.to)) or (it.to == spot and known.has(it.from))
      })

      angles = tied.map(it => compass.degrees_of(it.bearing).to_radians())
      if angles.any(a => angles.any(b => (a - b).sin().abs() > 0.1736)) { known.add(spot) }
    }
  }

  known
}

type Spot = Size where it < 6
type Tenths = Int where 0 <= it < 3_600

test "it fixes just what a slow search does" (drawn: [(Spot, Spot, Tenths)], is_narrow: Bool) {
  // A narrow fan around north is where pairs are hardest to find.
  rays = drawn.map(((from, to, tenths)) => {
    ray(from, to, Degrees.units(if is_narrow { (tenths % 120 + 3_540) % 3_600 } else { tenths }))
  })

  expect Set.of(fixed_spots(rays) + [0, 1]) == slowly_fixed(rays)
}
