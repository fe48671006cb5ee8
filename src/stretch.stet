// Straight lines on a map, and what they pass near. The arithmetic is exact, so a hazard that's
// just 75 m away is never missed.
import vectors { Vec2 }
import ./compass
import ./position { Position }
import ./travel { Leg, Metres }

// A trail is warned of a hazard whose centre is within this many metres.
pub const clearance = 75

pub data Stretch { from: Position, to: Position }

// Returns none if the two are the same, since a trail has no leg there.
pub fn Stretch.between(from: Position, to: Position) -> Stretch? {
  if from == to { none } else { Stretch { from, to } }
}

fn Stretch.offset(self) -> Vec2<F64> { @to.vector() - @from.vector() }

pub fn Stretch.metres(self) -> Metres {
  @offset().length().round().to_int(1, 10_000)
    else panic("a leg joins two places in or near the valley")
}

// The instruction to walk along it.
pub fn Stretch.leg(self) -> Leg {
  Leg { bearing: compass.bearing_along(@offset()), metres: @metres() }
}

// Whether some point of the way from one position to another is within 75 m of (x, y). This calls
// none of the code's helpers, so a slip in one of those can't change it too.
pub spec fn comes_close(from: Position, to: Position, x: Int, y: Int) -> Bool {
  any part: Int, whole: Int {
    is_close_at(x - from.x, y - from.y, to.x - from.x, to.y - from.y, part, whole)
  }
}

// Whether (east, north) is within 75 m of the point that's `part / whole` of the way to (dx, dy).
spec fn is_close_at(east: Int, north: Int, dx: Int, dy: Int, part: Int, whole: Int) -> Bool {
  opaque
  (gap_east, gap_north) = (east * whole - dx * part, north * whole - dy * part)
  0 <= part <= whole
    and whole > 0
    and gap_east * gap_east + gap_north * gap_north <= 75 * 75 * whole * whole
}

// Whether some point of the stretch, including its ends, is within the clearance of the place.
pub fn Stretch.passes_near(self, place: Position) -> Bool {
  claim result == comes_close(@from, @to, place.x, place.y)

  // From here on, the stretch starts at 0, 0.
  (dx, dy) = (@to.x - @from.x, @to.y - @from.y)
  (east, north) = (place.x - @from.x, place.y - @from.y)

  // These are the metres along the stretch and to one side of it, multiplied by its length.
  (ahead, aside) = (east * dx + north * dy, east * dy - north * dx)
  is_near = if ahead <= 0 {
    squared(east, north) <= clearance * clearance
  } else if ahead >= squared(dx, dy) {
    squared(east - dx, north - dy) <= clearance * clearance
  } else {
    aside * aside <= clearance * clearance * squared(dx, dy)
  }

  proof foot_is_close(east, north, dx, dy)
  prove if is_near {
    is_close_at(east, north, dx, dy, 0, 1)
      or is_close_at(east, north, dx, dy, 1, 1)
      or is_close_at(east, north, dx, dy, ahead, dx * dx + dy * dy)
  }

  prove every part: Int, whole: Int {
    if is_close_at(east, north, dx, dy, part, whole) { is_near }
  } by {
    start_is_nearest(east, north, dx, dy, part, whole)
    start_is_nearest(east - dx, north - dy, -dx, -dy, whole - part, whole)
    foot_is_nearest(east, north, dx, dy, part, whole)
  }

  is_near
}

// Returns a lowest and a highest y. At this x, the stretch passes near nothing outside them.
pub fn Stretch.span_at(self, x: Int) -> (Int, Int) {
  (south, north) = (min(@from.y, @to.y) - clearance, max(@from.y, @to.y) + clearance)
  (dx, dy) = (@to.x - @from.x, @to.y - @from.y)
  if dx == 0 { return (south, north) }

  // Both are multiplied by the stretch's width. Its width and height add up to at least its length.
  rise = (x - @from.x) * if dx > 0 { dy } else { -dy }
  margin = clearance * (dx.abs() + dy.abs())
  (
    max(south, @from.y + (rise - margin).floor_div(dx.abs())),
    min(north, @from.y + (rise + margin).floor_div(dx.abs())),
  )
}

// The square of an offset's length.
fn squared(east: Int, north: Int) -> Int { east * east + north * north }

// The rest of this file is the geometry that `passes_near` rests on. The stretch runs from 0, 0 to
// dx, dy, and the hazard is at east, north.

// A hazard that's behind the start is nearer to that than to any later point.
proof fn start_is_nearest(east: Int, north: Int, dx: Int, dy: Int, part: Int, whole: Int) {
  claim if east * dx + north * dy <= 0 and is_close_at(east, north, dx, dy, part, whole) {
    east * east + north * north <= 75 * 75
  }
}

// No point of a line is nearer to a hazard than the foot of the perpendicular is.
proof fn foot_is_nearest(east: Int, north: Int, dx: Int, dy: Int, part: Int, whole: Int) {
  spec aside = east * dy - north * dx
  spec length_squared = dx * dx + dy * dy
  claim if is_close_at(east, north, dx, dy, part, whole) {
    aside * aside <= 75 * 75 * length_squared
  }

  if is_close_at(east, north, dx, dy, part, whole) {
    (gap_east, gap_north) = (east * whole - dx * part, north * whole - dy * part)
    gap_squared = gap_east * gap_east + gap_north * gap_north
    along = gap_east * dx + gap_north * dy
    side_is_within_hypotenuse(gap_squared, along, aside, length_squared, whole)
  }
}

proof fn side_is_within_hypotenuse(
  gap_squared: Int,
  along: Int,
  aside: Int,
  length_squared: Int,
  whole: Int,
) {
  require whole > 0 and length_squared >= 0 and gap_squared <= 75 * 75 * whole * whole
  require gap_squared * length_squared == along * along + aside * aside * whole * whole
  claim aside * aside <= 75 * 75 * length_squared
}

// The foot is `ahead / length_squared` of the way along.
proof fn foot_is_close(east: Int, north: Int, dx: Int, dy: Int) {
  spec ahead = east * dx + north * dy
  spec aside = east * dy - north * dx
  spec length_squared = dx * dx + dy * dy
  claim if 0 < ahead < length_squared and aside * aside <= 75 * 75 * length_squared {
    is_close_at(east, north, dx, dy, ahead, length_squared)
  }
}
