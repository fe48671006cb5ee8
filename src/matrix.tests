import random

test "an inverse undoes its matrix" (seed: u64) {
  var rng = random.new(seed), matrix = Matrix.diagonal(5, 0.1)
  for _ in 0..8 {
    // A sum of outer products like these is positive definite.
    row = List.filled_by(5, _ => vec2(rng.normal(), rng.normal()))
    for i, a in row {
      for j, b in row { matrix.add(i, j, Block.outer(a, b)) }
    }
  }

  given = List.filled_by(5, _ => vec2(rng.normal(), rng.normal()))
  product = matrix.apply(given)
  matrix.invert()
  for i, v in matrix.apply(product) { expect (v - given[i]).length() < 1e-9 }
}
