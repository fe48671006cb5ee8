import ./chart { Ellipse, PlacedStop, Unplaced }
import ./hazards { Hazard }

test "no two landmarks share a letter" {
  expect Set.of(Landmark.all.map(initial)).size == Landmark.all.size
}

test "the sheet has north up, and a key to its landmarks" {
  error = Ellipse { major: 80, minor: 20, bearing: 0.0 }
  lines = draw(Chart {
    landmarks: [Placed { landmark: :needle, x: 120, y: 3_950, error, bearings: 2 }],
    unplaced: [Unplaced { landmark: :gibbet, bearings: 1 }],
    stops: [
      PlacedStop { note: 1, x: -5, y: 10, error, halted_by: :water },
      PlacedStop { note: 2, x: 10, y: 10, error, halted_by: none },
    ],
    hazards: [],
  })
    .lines()
    .map(line => copy line)

  expect lines[1].starts_with("|  N ")
    and lines[40].starts_with("|~ ")
    and lines[40].ends_with("| 0")
  expect lines[46].ends_with("120 E 3950 N  within 80 m")
  expect lines[47] == " Sighted, but not yet fixed: gibbet"
}

test "water covers cliffs, and stops and landmarks cover both" {
  // A character is two squares tall, so all of these are in the bottom row.
  squares: List<(Int, Int, Barrier)> = [
    (25, 25, :cliff),
    (75, 25, :cliff),
    (75, 25, :water),
    (125, 25, :water),
    (125, 75, :cliff),
    (175, 25, :water),
    (225, 25, :cliff),
    (225, 75, :water),
  ]

  error = Ellipse { major: 0, minor: 0, bearing: 0.0 }
  text = draw(Chart {
    landmarks: [Placed { landmark: :beacon_hill, x: 200, y: 0, error, bearings: 0 }],
    unplaced: [],
    stops: [PlacedStop { note: 1, x: 160, y: 10, error, halted_by: none }],
    hazards: squares.map(((x, y, by)) => Hazard { x, y, by, reports: 1 }),
  })

  expect text.lines()[40].starts_with("|^~~.B ")
  expect text.lines()[44] == " ~ water and ^ a cliff are also hazards that scouts reported"
}
