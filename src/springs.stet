// A bearing as a spring between two spots, which pulls them towards where it says they are.
import vectors { Vec2, vec2 }
import ./compass { compass_error, Degrees }
import ./fixing { Ray }
import ./matrix { Block }

// What a ray asks for, in compass errors: that `slope · (to's move - from's move)` be `miss`.
pub data Pull { slope: Vec2<F64>, miss: F64 }

// A ray's pulls taken together. `force` acts on `to`, and its opposite on `from`. It falls by
// `stiffness` times however far `to` moves from `from`.
pub data Spring { from: Size, to: Size, stiffness: Block, force: Vec2<F64> }

pub fn Spring.new(ray: Ray, pulls: [Pull]) -> Spring {
  var stiffness = Block {}, force = vec2(0.0, 0.0)
  for pull in pulls {
    stiffness = stiffness.plus(Block.outer(pull.slope, pull.slope))
    force += pull.slope.scale(pull.miss)
  }

  Spring { from: ray.from, to: ray.to, stiffness, force }
}

// A surveyor who's this many metres from a landmark nearly always goes and stands at it.
const least_length = 30.0

// A fitted line is close to its bearing if it's within this many degrees of it.
const close_degrees = 45.0

// The compass errors that a ray misses by, for each metre that its end isn't far enough ahead.
const push_per_metre = 0.1

// How hard a ray's length is always braked, and the miss past which it's braked harder. Both are in
// compass errors, and no compass is out by more than the second.
const least_brake = 0.5
const widest_fair_miss = 3.0

// Every round needs each ray's heading, and working that out would take much of the time.
const headings: List<Vec2<F64>> =
  List.filled_by(3_600, tenths => compass.direction(compass.degrees_of(Degrees.units(tenths))))

pub fn heading_of(ray: Ray) -> Vec2<F64> { headings[ray.bearing.units] }

// How far the ray's end is ahead of its start. It's negative if that's behind.
fn distance_ahead(ray: Ray, positions: [Vec2<F64>]) -> F64 {
  heading_of(ray).dot(positions[ray.to] - positions[ray.from])
}

// A ray pulls less the longer it is, or may be.
pub fn Pull.across(ray: Ray, positions: [Vec2<F64>], may_reach: F64 = 0.0) -> Pull {
  (offset, heading) = (positions[ray.to] - positions[ray.from], heading_of(ray))
  length = max(offset.length(), least_length)
  weight = 1.0 / (max(length, may_reach) * compass_error.to_radians())

  // The true slope is across the fitted line. But while that's far from the bearing, it may lead
  // anywhere, so until then the ray just pulls its ends onto the bearing's line.
  is_close = heading.dot(offset) > length * close_degrees.to_radians().cos()
  along = if is_close { offset.scale(1.0 / length) } else { heading }
  Pull { slope: along.perpendicular().scale(weight), miss: offset.cross(heading) * weight }
}

// A pull across a ray is just as content if the landmark is behind the surveyor, or under their
// feet. Left at that, a survey with a short baseline can shrink to a point, and look very sure of
// it. So this pushes the ends apart if they're too close, or the wrong way round. It's gentle,
// since a hard push would throw the rest of the map about.
fn Pull.forward(ray: Ray, positions: [Vec2<F64>]) -> Pull {
  shortfall = least_length - distance_ahead(ray, positions)
  weight = if shortfall > 0.0 { push_per_metre } else { 0.0 }
  Pull { slope: heading_of(ray).scale(weight), miss: shortfall * weight }
}

// A slope only holds while its ray stays about as long. So this brakes a round's change in that
// length, and harder while the ray misses by more than a compass can. Without it, one doubtful spot
// can be flung past its neighbours in every round. It asks for no move, so it can't bias a fit.
fn Pull.brake(across: Pull) -> Pull {
  strength = least_brake + max(across.miss.abs() - widest_fair_miss, 0.0)
  Pull {
    slope: across.slope.perpendicular().scale(strength * compass_error.to_radians()),
    miss: 0.0,
  }
}

pub fn pulls_of(ray: Ray, positions: [Vec2<F64>]) -> [Pull; 3] {
  across = Pull.across(ray, positions)
  [across, Pull.forward(ray, positions), Pull.brake(across)]
}
