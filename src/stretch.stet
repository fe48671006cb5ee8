// Straight lines on a map, and what they pass near. The arithmetic is exact, so a hazard that's
// just 75 m away is never missed.
import vectors { Vec2, vec2 }
import ./ground { Point }

// A trail is warned of a hazard whose centre is within this many metres.
pub const clearance = 75

// Whole metres on a map, which may put a landmark just outside the valley.
pub data Position { x: Int, y: Int }

pub fn Position.new(point: Point) -> Position { Position { x: point.x, y: point.y } }

pub fn Position.vector(self) -> Vec2<F64> { vec2(F64(@x), F64(@y)) }

pub data Stretch { from: Position, to: Position }

// Whether some point of the stretch, including its ends, is within the clearance of (x, y).
pub fn Stretch.passes_near(self, x: Int, y: Int) -> Bool {
  // From here on, the stretch starts at 0, 0.
  (dx, dy) = (@to.x - @from.x, @to.y - @from.y)
  (east, north) = (x - @from.x, y - @from.y)

  // These are the metres along the stretch and to one side of it, multiplied by its length.
  (ahead, aside) = (east * dx + north * dy, east * dy - north * dx)
  if ahead <= 0 {
    squared(east, north) <= clearance * clearance
  } else if ahead >= squared(dx, dy) {
    squared(east - dx, north - dy) <= clearance * clearance
  } else {
    aside * aside <= clearance * clearance * squared(dx, dy)
  }
}

// Returns a lowest and a highest y. At this x, the stretch passes near nothing outside them.
pub fn Stretch.span_at(self, x: Int) -> (Int, Int) {
  (south, north) = (min(@from.y, @to.y) - clearance, max(@from.y, @to.y) + clearance)
  (dx, dy) = (@to.x - @from.x, @to.y - @from.y)
  if dx == 0 { return (south, north) }

  // Both are multiplied by the stretch's width. Its width and height add up to at least its length.
  rise = (x - @from.x) * if dx > 0 { dy } else { -dy }
  margin = clearance * (dx.abs() + dy.abs())
  (
    max(south, @from.y + (rise - margin).floor_div(dx.abs())),
    min(north, @from.y + (rise + margin).floor_div(dx.abs())),
  )
}

// The square of an offset's length.
fn squared(east: Int, north: Int) -> Int { east * east + north * north }
