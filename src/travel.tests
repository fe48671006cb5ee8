import vectors { vec2 }

const start = Point { x: 1_000, y: 1_000 }

test "on a plain, a walk ends just where it was aimed" (from: Point, to: Point) {
  expect cross(Terrain(_ => 10), from, to.vector() - from.vector()) == Progress { at: to }
}

test "drift turns a leg and stretches it" {
  (plain, leg) = (Terrain(_ => 10), Leg { bearing: 90.0, metres: 1_000 })
  expect follow(plain, start, leg, Drift {}).at == Point { x: 2_000, y: 1_000 }
  expect follow(plain, start, leg, Drift { degrees: 1.0, stride: 0.02 }).at
    == Point { x: 2_020, y: 982 }
}

// Walks east from ground at 20 m, toward a strip at `height` that begins at x = 1500.
fn toward_strip(height: u16) -> Progress {
  cross(Terrain(cell => if cell.column == 60 { height } else { 20 }), start, vec2(1_000.0, 0.0))
}

test "water and steps of over 12 m halt a walk at their edge" {
  edge = Point { x: 1_499, y: 1_000 }
  expect toward_strip(0) == Progress { at: edge, halted_by: :water }
  expect toward_strip(each(7, 33)) == Progress { at: edge, halted_by: :cliff }
  expect toward_strip(each(8, 32)) == Progress { at: Point { x: 2_000, y: 1_000 } }
}

test "nobody leaves the valley" {
  halt = cross(Terrain(_ => 10), start, vec2(0.0, -5_000.0))
  expect halt == Progress { at: Point { x: 1_000, y: 0 }, halted_by: :valley_edge }
}

test "nobody slips through a diagonal stream at a corner" {
  stream = Terrain(cell => if cell.column + cell.row == 99 { 0 } else { 10 })
  expect cross(stream, start, vec2(900.0, 900.0)).halted_by == some(:water)
}
