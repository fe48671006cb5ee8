// Fits positions to bearings by least squares, and works out how uncertain they are.
//
// All the spots are fitted together, so a landmark's uncertainty includes that of the stops that it
// was sighted from. There may be thousands of stops, but each is tied only to landmarks. So each
// round eliminates the stops, solves a small system for the landmarks, and then moves the stops.
import vectors { vec2 }
import ./compass { compass_error, Degrees }
import ./fixing { Fix, is_complete, is_well_founded, known_spots, Ray }
import ./landmarks { Landmark }
import ./matrix { Block, Matrix, Vector }

// The landmarks are the spots below this number, and the stops are the rest.
pub const first_stop = Landmark.all.size

// A fit nearly always settles in a few rounds.
const most_rounds = 50

// As if everything were already known to within 10 km. That's too weak to move a fit, but it keeps
// the arithmetic sound, and holds still the landmarks that aren't being fitted.
const damping = 1e-8

// A surveyor who's this close to a landmark nearly always goes and stands at it.
const least_range = 30.0

// The covariance is in square metres.
pub data Estimate { position: Vector, covariance: Block }

// It has an estimate for each fix, in the same order.
pub data Fit { fixes: List<Fix>, estimates: List<Estimate> }

// No bearing between fixed spots is set aside, since a whole map may rest on it. One that can't be
// trusted widens the covariances instead.
pub fn estimate(hilltops: [Vector; 2], rays: [Ray], spot_count: Size) -> Fit {
  claim is_well_founded(result.fixes, rays)

  // Whatever the fit makes of the bearings, every spot that they fix gets an estimate.
  claim is_complete(result.fixes, rays, spot_count) and result.estimates.size == result.fixes.size

  // No bearing is made up, or counted more often than it was taken.
  claim before settle(_, fitted, _, _) { is_drawn_from(fitted, rays) }
  claim before covariances_of(counted, _) { is_drawn_from(counted, rays) }

  fixes = fixing.find_fixes(rays, spot_count)
  usable = between_fixed_spots(rays, fixes, spot_count)
  positions = settle(hilltops, usable, fixes, spot_count)
  covariances = covariances_of(usable, positions)
  estimates = fixes.map(fix => {
    Estimate { position: positions[fix.spot], covariance: covariances[fix.spot] }
  })

  Fit { fixes, estimates }
}

spec fn is_drawn_from(part: [Ray], whole: [Ray]) -> Bool {
  every ray: Ray { part.count(it => it == ray) <= whole.count(it => it == ray) }
}

fn between_fixed_spots(rays: [Ray], fixes: [Fix], spot_count: Size) -> List<Ray> {
  var is_fixed = List.filled_by(spot_count, spot => spot < known_spots)
  for fix in fixes { is_fixed[fix.spot] = true }
  rays.filter(ray => is_fixed[ray.from] and is_fixed[ray.to])
}

// Returns each spot's position.
fn settle(hilltops: [Vector; 2], rays: [Ray], fixes: [Fix], spot_count: Size) -> List<Vector> {
  var positions = List.filled(spot_count, vec2(0.0, 0.0))
  for spot, hilltop in hilltops { positions[spot] = hilltop }
  for fix in fixes { positions[fix.spot] = first_guess(fix, positions) }

  for _ in 0..most_rounds {
    solution = solve(rays.map(ray => Spring(ray, pulls_of(ray, positions))))
    if solution.move(edit positions) < 0.05 { break }
  }

  positions
}

// Returns each spot's covariance.
fn covariances_of(rays: [Ray], positions: [Vector]) -> List<Block> {
  // A short ray holds its ends tightly, but only if it really is short. So none is taken to be
  // under a third as long as it might be. That only matters if its length is in real doubt.
  solution = solve_as_if(rays, positions, longest_ranges(rays, positions).map(range => range / 3.0))

  // If the fit misses the bearings by more than compasses explain, it's that much less certain.
  misfit = rays.sum(ray => pulls_of(ray, positions).sum(pull => pull.miss * pull.miss))
  doubt = Block.diagonal(if misfit > F64(rays.size) { misfit / F64(rays.size) } else { 1.0 })
  solution.covariances(positions.size).map(covariance => covariance.times(doubt))
}

// How long each ray might really be, which is up to six deviations longer than it was fitted. A
// longer ray holds its ends more loosely, so that it and its neighbours might be longer still. That
// soon dies away if the bearings fix them well. If they don't, it goes on until they hold nothing.
fn longest_ranges(rays: [Ray], positions: [Vector]) -> List<F64> {
  fitted = rays.map(ray => (positions[ray.to] - positions[ray.from]).length())
  var longest = copy fitted
  for _ in 0..most_rounds {
    solution = solve_as_if(rays, positions, longest)
    covariances = solution.covariances(positions.size)
    var has_grown = false
    for i, ray in rays {
      range = fitted[i] + 6.0 * solution.deviation_along(ray, covariances)
      if range > 1.05 * longest[i] { has_grown = true }
      longest[i] = range
    }

    if not has_grown { break }
  }

  longest
}

// Solves as if each ray were at least as long as its range here.
fn solve_as_if(rays: [Ray], positions: [Vector], ranges: [F64]) -> Solution {
  solve(List.filled_by(rays.size, i => {
    Spring(rays[i], [Pull.across(rays[i], positions, may_reach: ranges[i])])
  }))
}

// Every round needs each ray's heading, and working that out would take much of the time.
const headings: List<Vector> =
  List.filled_by(3_600, tenths => compass.direction(compass.degrees_of(Degrees.units(tenths))))

fn heading_of(ray: Ray) -> Vector { headings[ray.bearing.units] }

// How far the ray's end is ahead of its start. It's negative if that's behind.
fn range_of(ray: Ray, positions: [Vector]) -> F64 {
  heading_of(ray).dot(positions[ray.to] - positions[ray.from])
}

fn other_end(ray: Ray, spot: Size) -> Size {
  if ray.to == spot { ray.from } else { ray.to }
}

// Where the fix's two rays cross.
fn first_guess(fix: Fix, positions: [Vector]) -> Vector {
  (a, b) = (positions[other_end(fix.first, fix.spot)], positions[other_end(fix.second, fix.spot)])
  (along_a, along_b) = (heading_of(fix.first), heading_of(fix.second))
  a + along_a.scale((b - a).cross(along_b) / along_a.cross(along_b))
}

// What a ray asks for, in compass errors: that `slope · (to's move - from's move)` be `miss`.
data Pull { slope: Vector, miss: F64 }

// A ray pulls less the longer it is, or may be.
fn Pull.across(ray: Ray, positions: [Vector], may_reach: F64 = 0.0) -> Pull {
  (offset, heading) = (positions[ray.to] - positions[ray.from], heading_of(ray))
  range = max(offset.length(), least_range)
  weight = 1.0 / (max(range, may_reach) * compass_error.to_radians())

  // The true slope is across the fitted line. But while that's far from the bearing, it may lead
  // anywhere, so until then the ray just pulls its ends onto the bearing's line.
  is_close = heading.dot(offset) > range * (45.0).to_radians().cos()
  along = if is_close { offset.scale(1.0 / range) } else { heading }
  Pull { slope: along.perpendicular().scale(weight), miss: offset.cross(heading) * weight }
}

// A pull across a ray is just as content if the landmark is behind the surveyor, or under their
// feet. Left at that, a survey with a short baseline can shrink to a point, and look very sure of
// it. So this pushes the ends apart if they're too close, or the wrong way round. It's gentle, with
// 10 m counting as one compass error, since a hard push would throw the rest of the map about.
fn Pull.forward(ray: Ray, positions: [Vector]) -> Pull {
  shortfall = least_range - range_of(ray, positions)
  weight = if shortfall > 0.0 { 0.1 } else { 0.0 }
  Pull { slope: heading_of(ray).scale(weight), miss: shortfall * weight }
}

// A slope only holds while its ray stays about as long. So this brakes a round's change in that
// length, and harder while the ray misses by more than a compass can. Without it, one doubtful spot
// can be flung past its neighbours in every round. It asks for no move, so it can't bias a fit.
fn Pull.brake(across: Pull) -> Pull {
  strength = 0.5 + max(across.miss.abs() - 3.0, 0.0)
  Pull {
    slope: across.slope.perpendicular().scale(strength * compass_error.to_radians()),
    miss: 0.0,
  }
}

fn pulls_of(ray: Ray, positions: [Vector]) -> [Pull; 3] {
  across = Pull.across(ray, positions)
  [across, Pull.forward(ray, positions), Pull.brake(across)]
}

// A ray's pulls taken together. `force` acts on `to`, and its opposite on `from`. It falls by
// `stiffness` times however far `to` moves from `from`.
data Spring { from: Size, to: Size, stiffness: Block, force: Vector }

fn Spring.new(ray: Ray, pulls: [Pull]) -> Spring {
  var stiffness = Block {}, force = vec2(0.0, 0.0)
  for pull in pulls {
    stiffness = stiffness.plus(Block.outer(pull.slope, pull.slope))
    force += pull.slope.scale(pull.miss)
  }

  Spring { from: ray.from, to: ray.to, stiffness, force }
}

// A stop's springs, and the covariance that it would have if the landmarks were known exactly.
data Station { springs: List<Spring>, covariance: Block }

// The normal equations for the landmarks' moves.
data Equations { matrix: Matrix, totals: List<Vector> }

fn Equations.add_from_landmark(edit self, spring: Spring) {
  for (a, b) in [(spring.from, spring.to), (spring.to, spring.from)] {
    @matrix.add(a, a, spring.stiffness)
    @matrix.add(a, b, Block {}.minus(spring.stiffness))
  }

  @totals[spring.to] += spring.force
  @totals[spring.from] -= spring.force
}

// Adds a stop's springs, less the part of them that moving the stop would take up.
fn Equations.add_from_stop(edit self, take springs: List<Spring>) -> Station {
  var stiffness = Block.diagonal(damping), force = vec2(0.0, 0.0)
  for spring in springs {
    stiffness = stiffness.plus(spring.stiffness)
    force += spring.force
  }

  covariance = stiffness.inverse()

  for spring in springs {
    taken_up = Block {}.minus(spring.stiffness.times(covariance))
    @totals[spring.to] += spring.force + taken_up.apply(force)
    @matrix.add(spring.to, spring.to, spring.stiffness)
    for other in springs {
      @matrix.add(spring.to, other.to, taken_up.times(other.stiffness))
    }
  }

  Station { springs, covariance }
}

// One round's answer: the landmarks' moves and their joint covariance, and each stop's station.
data Solution { moves: List<Vector>, covariance: Matrix, stations: Map<Size, Station> }

// All of a stop's springs have to be next to each other.
fn solve(springs: [Spring]) -> Solution {
  var equations = Equations {
    matrix: Matrix.diagonal(first_stop, damping),
    totals: List.filled(first_stop, vec2(0.0, 0.0)),
  }

  var stations = Map<Size, Station>()
  for run in springs.chunks_by(spring => spring.from) {
    if run[0].from >= first_stop {
      stations[run[0].from] = equations.add_from_stop(copy run)
    } else {
      for spring in run { equations.add_from_landmark(spring) }
    }
  }

  covariance = covariance_given_hilltops(equations.matrix)
  Solution { moves: covariance.apply(equations.totals), covariance, stations }
}

// Inverts the matrix without the hilltops' rows and columns, which are left as zeros.
fn covariance_given_hilltops(take matrix: Matrix) -> Matrix {
  for hilltop in 0..known_spots {
    for other in 0..first_stop {
      matrix.set(hilltop, other, Block {})
      matrix.set(other, hilltop, Block {})
    }

    matrix.set(hilltop, hilltop, Block.diagonal(1.0))
  }

  matrix.invert()
  for hilltop in 0..known_spots { matrix.set(hilltop, hilltop, Block {}) }
  matrix
}

// Moves every spot, and returns the longest move.
fn Solution.move(self, edit positions: [Vector]) -> F64 {
  var longest = 0.0
  for spot, step in @moves {
    positions[spot] += step
    longest = max(longest, step.length())
  }

  for spot, station in @stations {
    var force = vec2(0.0, 0.0)
    for spring in station.springs {
      force += spring.stiffness.apply(@moves[spring.to]) - spring.force
    }

    step = station.covariance.apply(force)
    positions[spot] += step
    longest = max(longest, step.length())
  }

  longest
}

// The covariance of the stop's position with a landmark's. `joint` is that of all the landmarks.
fn Station.shared_with(self, landmark: Size, joint: Matrix) -> Block {
  var total = Block {}
  for spring in @springs {
    total = total.plus(spring.stiffness.times(joint.at(spring.to, landmark)))
  }

  @covariance.times(total)
}

fn Solution.covariances(self, spot_count: Size) -> List<Block> {
  var all = List.filled(spot_count, Block {})
  for spot in 0..first_stop { all[spot] = @covariance.at(spot, spot) }

  // A stop also inherits the uncertainty of the landmarks that it was fixed by.
  for spot, station in @stations {
    var inherited = Block {}
    for spring in station.springs {
      shared = station.shared_with(spring.to, @covariance)
      inherited = inherited.plus(shared.times(spring.stiffness))
    }

    all[spot] = station.covariance.plus(inherited.times(station.covariance))
  }

  all
}

// The standard deviation of a ray's length. Whatever moves both of its ends together doesn't count.
fn Solution.deviation_along(self, ray: Ray, covariances: [Block]) -> F64 {
  shared = if @stations.get(ray.from) is some(station) {
    station.shared_with(ray.to, @covariance)
  } else {
    @covariance.at(ray.from, ray.to)
  }

  apart = covariances[ray.from].plus(covariances[ray.to]).minus(shared).minus(shared)
  heading = heading_of(ray)
  max(heading.dot(apart.apply(heading)), 0.0).sqrt()  // Rounding can take it just below 0.
}
