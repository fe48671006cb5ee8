import random { Rng }
import ./notes { Barrier }

// It may be a little outside the valley.
fn any_position(edit rng: Rng, step: Int) -> Position {
  Position { x: rng.below(4_400 / step) * step - 200, y: rng.below(4_400 / step) * step - 200 }
}

test "the grid counts just the hazards that a look at each of them does" (seed: u64) {
  var rng = random.new(seed), all = List<Hazard>()
  for x in 25..4_000 by 50 {
    for y in 25..4_000 by 50 {
      for by in Barrier.all {
        if rng.below(3) > 0 { all.push(Hazard { x, y, by, reports: 5 }) }
      }
    }
  }

  // A coarse step gives distances of exactly 75 m.
  grid = HazardGrid(all)
  for step in [1, 25, 200] {
    (from, far) = (any_position(edit rng, step), any_position(edit rng, step))
    for (x, y) in [
      (far.x, far.y),
      (from.x, far.y),
      (from.x + 1, far.y),
      (far.x, from.y),
      (from.x, from.y),
      (from.x - 30, from.y + 40),
    ] {
      line = Stretch { from, to: Position { x, y } }
      expect grid.count_near(line) == all.count(it => line.passes_near(it.position()))
    }
  }
}
