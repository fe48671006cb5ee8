import ./compass

// Checks a trail from (1000, 2000) to (2000, 2000).
fn check_eastward(via: [(Int, Int)], hazards: [(Int, Int, Barrier)]) -> Check {
  (start, end) = (Position { x: 1_000, y: 2_000 }, Position { x: 2_000, y: 2_000 })
  Course { start, via: via.map(((x, y)) => Point { x, y }), end }.check(
    hazards.map(((x, y, by)) => Hazard { x, y, by, reports: 3 })
  )
}

test "a straight trail is warned of water that's 75 m away, and not 125 m" {
  expect check_eastward([], [(1_525, 2_075, :water)]) == Check {
    via: [],
    legs: [Leg { bearing: 90.0, metres: 1_000 }],
    metres: 1_000,
    warnings: [Warning { leg: 1, x: 1_525, y: 2_075, by: :water }],
  }

  expect check_eastward([], [(1_525, 2_125, :water)]).warnings == []
}

test "points become legs, and one that's repeated adds none" {
  via: List<Point> = [Point { x: 0, y: 0 }, Point { x: 300, y: 400 }]
  laid = Course { start: Position { x: 0, y: 0 }, via, end: Position { x: 0, y: 400 } }
  expect laid.legs() == [Leg { bearing: 36.9, metres: 500 }, Leg { bearing: 270.0, metres: 300 }]
}

test "a repeated point makes no leg, and a hazard is a warning on each leg that it's near" {
  checked = check_eastward([(1_000, 2_000), (1_500, 2_000)], [(1_525, 2_025, :water)])
  expect checked.via == [Point { x: 1_000, y: 2_000 }, Point { x: 1_500, y: 2_000 }]
  expect checked.legs == List.filled(2, Leg { bearing: 90.0, metres: 500 })
  expect checked.metres == 1_000 and checked.warnings.map(it => it.leg) == [1, 2]
}

test "warnings are ordered by leg, and then as the map is" {
  checked = check_eastward(
    [(3_000, 2_000)],
    [
      (1_225, 2_025, :water),
      (2_525, 1_975, :cliff),
      (2_525, 1_975, :water),
      (2_825, 2_025, :cliff),
    ],
  )

  expect checked.warnings.map(it => "{it.leg} {it.x} {it.by.name}").join(", ")
    == "1 1225 water, 1 2525 cliff, 1 2525 water, 1 2825 cliff, "
      + "2 2525 cliff, 2 2525 water, 2 2825 cliff"
}

test "each stretch has its own leg, however close the points are" (steps: [(Bool, Bool)]) {
  via = steps.map(((east, north)) => Point {
    x: if east { 1 } else { 0 },
    y: if north { 1 } else { 0 },
  })

  origin = Position { x: 0, y: 0 }
  laid = Course { start: origin, via, end: origin }
  stretches = stretches_through(laid.points())
  expect laid.legs().size == stretches.size
  expect laid.legs() == stretches.map(it => {
    Leg { bearing: compass.bearing_along(it.to.vector() - it.from.vector()), metres: 1 }
  })
}
