fn entries_of(results: [(Str, Int)]) -> List<Entry> {
  results.map(((maker, arrived)) => Entry { maker, arrived })
}

test "the most hikers win, and a tie goes to the earlier trail" {
  expect winner([]) is none and winner(entries_of([("ann", 0)])) is none
  expect winner(entries_of([("ann", 3), ("bo", 9), ("ann", 9), ("cy", 1)])) == some("bo")
}

test "only a mapmaker's best trail to each destination scores, and a prize only once it's awarded" {
  contests = [
    Contest { prize: 50, winner: "bo", entries: entries_of([("ann", 7), ("bo", 9), ("ann", 4)]) },
    Contest { prize: 30, winner: none, entries: entries_of([("ann", 20), ("ann", 20)]) },
  ]

  expect score(contests, "ann") == Score { hikers: 27, prizes: 0, total: 27 }
  expect score(contests, "bo") == Score { hikers: 9, prizes: 50, total: 59 }
  expect score(contests, "cy") == Score { hikers: 0, prizes: 0, total: 0 }
}
