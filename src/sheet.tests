import ./chart { Ellipse, PlacedStop, Unplaced }

test "no two landmarks share a letter" {
  expect Set.of(Landmark.all.map(initial)).size == Landmark.all.size
}

test "the sheet has north up, and a key to its landmarks" {
  error = Ellipse { major: 80, minor: 20, bearing: 0.0 }
  lines = draw(Chart {
    landmarks: [Placed { landmark: :needle, x: 120, y: 3_950, error, bearings: 2 }],
    unplaced: [Unplaced { landmark: :gibbet, bearings: 1 }],
    stops: [
      PlacedStop { note: 1, x: -5, y: 10, error, halted_by: :water },
      PlacedStop { note: 2, x: 10, y: 10, error, halted_by: none },
    ],
    hazards: [],
  })
    .lines()
    .map(line => copy line)

  expect lines[1].starts_with("|  N ")
    and lines[40].starts_with("|~ ")
    and lines[40].ends_with("| 0")
  expect lines[45].ends_with("120 E 3950 N  within 80 m")
  expect lines[46] == " Sighted, but not yet fixed: gibbet"
}
