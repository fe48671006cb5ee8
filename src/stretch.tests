// This stretch is 500 m long, so (45, 60) is 75 m along it, and (60, -45) is 75 m to one side.
fn is_near_slope(x: Int, y: Int) -> Bool {
  (low, high) = (Position { x: 0, y: 0 }, Position { x: 300, y: 400 })
  is_near = Stretch { from: low, to: high }.passes_near(Position { x, y })
  expect Stretch { from: high, to: low }.passes_near(Position { x, y }) == is_near
  is_near
}

test is_near_slope {
  150, 200 => true
  210, 155 => true
  210, 154 => false
  90, 245  => true
  90, 246  => false
  -45, -60 => true
  -46, -60 => false
  345, 460 => true
  346, 460 => false
  375, 400 => true
  375, 401 => false
}
