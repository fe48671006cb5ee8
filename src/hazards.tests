import ./compass { Bearing }

fn end_of(x: Int, y: Int, bearing: Bearing, paced: Int) -> (Int, Int)? {
  found = try locate(ScoutReport { bearing, paced, by: :water }, Position { x, y })
  (found.at.x, found.at.y)
}

test end_of {
  1_000, 2_000, 15.0, 100 => some((1_026, 2_097))
  100, 100, 270.0, 100    => some((0, 100))
  100, 100, 270.0, 101    => none
  100, 100, 180.0, 101    => none
  3_900, 3_900, 0.0, 99   => some((3_900, 3_999))
  3_900, 3_900, 0.0, 100  => none
  3_900, 3_900, 90.0, 100 => none
  0, 0, 345.0, 1          => some((0, 1))
  0, 0, 330.0, 1          => none
  3_999, 0, 30.0, 1       => none
  -5, 10, 90.0, 20        => some((15, 10))
}

test "an exact half metre is rounded up, on every bearing that can give one" {
  for paced in 1..800 by 2 {
    (half, start) = (paced / 2, paced / 2 + 50)
    expect end_of(start, 2_000, 210.0, paced)?.0 == 50
      and end_of(start, 2_000, 330.0, paced)?.0 == 50
    expect end_of(2_000, start, 120.0, paced)?.1 == 50
      and end_of(2_000, start, 240.0, paced)?.1 == 50
    expect end_of(0, 2_000, 30.0, paced)?.0 == half + 1
      and end_of(0, 2_000, 150.0, paced)?.0 == half + 1
    expect end_of(2_000, 0, 60.0, paced)?.1 == half + 1
      and end_of(2_000, 0, 300.0, paced)?.1 == half + 1
  }
}

test "hazards are ordered by x, then y, then cliff before water" {
  points: List<(Coordinate, Coordinate, Barrier)> = [
    (3_999, 3_999, :water),
    (50, 0, :cliff),
    (49, 50, :cliff),
    (0, 0, :water),
    (49, 49, :cliff),
    (0, 49, :water),
  ]

  tallied = tally(points.map(((x, y, by)) => Finding { at: Point { x, y }, by }))
  expect tallied == [
    Hazard { x: 25, y: 25, by: :cliff, reports: 1 },
    Hazard { x: 25, y: 25, by: :water, reports: 2 },
    Hazard { x: 25, y: 75, by: :cliff, reports: 1 },
    Hazard { x: 75, y: 25, by: :cliff, reports: 1 },
    Hazard { x: 3_975, y: 3_975, by: :water, reports: 1 },
  ]
}
