// Fits positions to bearings by least squares, and works out how uncertain they are.
//
// All the spots are fitted together, so a landmark's uncertainty includes that of the stops that it
// was sighted from. There may be thousands of stops, but each is tied only to landmarks. So each
// round eliminates the stops, solves a small system for the landmarks, and then moves the stops.
import vectors { vec2 }
import ./compass { compass_error }
import ./fixing { Fix, is_well_founded, known_spots, Ray }
import ./landmarks { Landmark }
import ./matrix { Block, Matrix, Vector }

// The landmarks are the spots below this number, and the stops are the rest.
pub const first_stop = Landmark.all.size

// A fit nearly always settles in a few rounds.
const most_rounds = 50

// As if everything were already known to within 10 km. That's too weak to move a fit, but it keeps
// the arithmetic sound, and holds still the landmarks that aren't being fitted.
const damping = 1e-8

// A surveyor who's this close to a landmark nearly always goes and stands at it.
const least_range = 30.0

// A ray that's fitted shorter than this has been squeezed up against that limit.
const least_credible_range = 1.5 * least_range

// The covariance is in square metres.
pub data Estimate { position: Vector, covariance: Block }

// It has an estimate for each fix, in the same order.
pub data Fit { fixes: List<Fix>, estimates: List<Estimate> }

// Any bearing can be met by drawing its two ends together, so a fit that's done that can't be
// trusted. It's made again without such bearings, and without the spots that depended on them.
pub fn estimate(hilltops: [Vector; 2], rays: [Ray], spot_count: Size) -> Fit {
  claim is_well_founded(result.fixes, rays)

  // No bearing is made up, or counted more often than it was taken.
  claim before settle(_, fitted, _, _) { is_drawn_from(fitted, rays) }
  claim before covariances_of(counted, _) { is_drawn_from(counted, rays) }

  var credible = copy rays
  loop {
    invariant is_drawn_from(credible, rays)
    decreases credible.size

    fixes = fixing.find_fixes(credible, spot_count)
    usable = between_fixed_spots(credible, fixes, spot_count)
    positions = settle(hilltops, usable, fixes, spot_count)
    credible = usable.filter(ray => range_of(ray, positions) >= least_credible_range)
    if credible.size < usable.size { continue }

    covariances = covariances_of(usable, positions)
    estimates = fixes.map(fix => {
      Estimate { position: positions[fix.spot], covariance: covariances[fix.spot] }
    })

    return Fit { fixes, estimates }
  }
}

spec fn is_drawn_from(part: [Ray], whole: [Ray]) -> Bool {
  every ray: Ray { part.count(it => it == ray) <= whole.count(it => it == ray) }
}

fn between_fixed_spots(rays: [Ray], fixes: [Fix], spot_count: Size) -> List<Ray> {
  var is_fixed = List.filled_by(spot_count, spot => spot < known_spots)
  for fix in fixes { is_fixed[fix.spot] = true }
  rays.filter(ray => is_fixed[ray.from] and is_fixed[ray.to])
}

// Returns each spot's position.
fn settle(hilltops: [Vector; 2], rays: [Ray], fixes: [Fix], spot_count: Size) -> List<Vector> {
  var positions = List.filled(spot_count, vec2(0.0, 0.0))
  for spot, hilltop in hilltops { positions[spot] = hilltop }
  for fix in fixes { positions[fix.spot] = first_guess(fix, positions) }

  for _ in 0..most_rounds {
    solution = solve(rays, ray => pulls_of(ray, positions))
    if solution.move(edit positions) < 0.05 { break }
  }

  positions
}

// Returns each spot's covariance.
fn covariances_of(rays: [Ray], positions: [Vector]) -> List<Block> {
  // A short ray holds its ends tightly, but only if it really is short. So none is taken to be
  // shorter than three deviations of its own length.
  rough = solve(rays, ray => [Pull.across(ray, positions)]).covariances(positions.size)
  solution = solve(rays, ray => {
    heading = heading_of(ray)
    variance = heading.dot(rough[ray.from].plus(rough[ray.to]).apply(heading))
    [Pull.across(ray, positions, may_reach: 3.0 * variance.sqrt())]
  })

  // If the fit misses the bearings by more than compasses explain, it's that much less certain.
  misfit = rays.sum(ray => pulls_of(ray, positions).sum(pull => pull.miss * pull.miss))
  doubt = Block.diagonal(if misfit > F64(rays.size) { misfit / F64(rays.size) } else { 1.0 })
  solution.covariances(positions.size).map(covariance => covariance.times(doubt))
}

fn heading_of(ray: Ray) -> Vector { compass.direction(compass.degrees_of(ray.bearing)) }

// How far the ray's end is ahead of its start. It's negative if that's behind.
fn range_of(ray: Ray, positions: [Vector]) -> F64 {
  heading_of(ray).dot(positions[ray.to] - positions[ray.from])
}

fn other_end(ray: Ray, spot: Size) -> Size {
  if ray.to == spot { ray.from } else { ray.to }
}

// Where the fix's two rays cross.
fn first_guess(fix: Fix, positions: [Vector]) -> Vector {
  (a, b) = (positions[other_end(fix.first, fix.spot)], positions[other_end(fix.second, fix.spot)])
  (along_a, along_b) = (heading_of(fix.first), heading_of(fix.second))
  a + along_a.scale((b - a).cross(along_b) / along_a.cross(along_b))
}

// What a ray asks for, in compass errors: that `slope · (to's move - from's move)` be `miss`.
data Pull { to: Size, slope: Vector, miss: F64 }

// A ray pulls less the longer it is, or may be.
fn Pull.across(ray: Ray, positions: [Vector], may_reach: F64 = 0.0) -> Pull {
  (offset, heading) = (positions[ray.to] - positions[ray.from], heading_of(ray))
  range = max(offset.length(), least_range)
  weight = 1.0 / (max(range, may_reach) * compass_error.to_radians())

  // The true slope is across the fitted line. But while that's far from the bearing, it may lead
  // anywhere, so until then the ray just pulls its ends onto the bearing's line.
  is_close = heading.dot(offset) > range * (45.0).to_radians().cos()
  along = if is_close { offset.scale(1.0 / range) } else { heading }
  Pull {
    to: ray.to,
    slope: along.perpendicular().scale(weight),
    miss: offset.cross(heading) * weight,
  }
}

// A pull across a ray is just as content if the landmark is behind the surveyor, or under their
// feet. Left at that, a survey with a short baseline can shrink to a point, and look very sure of
// it. So this pushes the ends apart if they're too close, or the wrong way round.
fn Pull.forward(ray: Ray, positions: [Vector]) -> List<Pull> {
  shortfall = least_range - range_of(ray, positions)
  if shortfall > 0.0 {
    [Pull { to: ray.to, slope: heading_of(ray), miss: shortfall }]
  } else {
    []
  }
}

fn pulls_of(ray: Ray, positions: [Vector]) -> List<Pull> {
  [Pull.across(ray, positions)] + Pull.forward(ray, positions)
}

// A stop's pulls, and the covariance that it would have if the landmarks were known exactly.
data Station { spot: Size, pulls: List<Pull>, covariance: Block }

// The normal equations for the landmarks' moves.
data Equations { matrix: Matrix, totals: List<Vector> }

fn Equations.add_from_landmark(edit self, from: Size, pull: Pull) {
  (stiffness, force) = (Block.outer(pull.slope, pull.slope), pull.slope.scale(pull.miss))
  for (a, b) in [(from, pull.to), (pull.to, from)] {
    @matrix.add(a, a, stiffness)
    @matrix.add(a, b, Block {}.minus(stiffness))
  }

  @totals[pull.to] += force
  @totals[from] -= force
}

// Adds a stop's pulls, less the part of them that moving the stop would take up.
fn Equations.add_from_stop(edit self, spot: Size, take pulls: List<Pull>) -> Station {
  var stiffness = Block.diagonal(damping)
  for pull in pulls {
    stiffness = stiffness.plus(Block.outer(pull.slope, pull.slope))
  }

  covariance = stiffness.inverse()

  for pull in pulls {
    @matrix.add(pull.to, pull.to, Block.outer(pull.slope, pull.slope))
    @totals[pull.to] += pull.slope.scale(pull.miss)

    give = covariance.apply(pull.slope)
    for other in pulls {
      taken_up = pull.slope.scale(-give.dot(other.slope))
      @matrix.add(pull.to, other.to, Block.outer(taken_up, other.slope))
      @totals[pull.to] += taken_up.scale(other.miss)
    }
  }

  Station { spot, pulls, covariance }
}

// One round's answer: the landmarks' moves and their joint covariance.
data Solution { moves: List<Vector>, covariance: Matrix, stations: List<Station> }

// All of a stop's rays have to be next to each other.
fn solve(rays: [Ray], pulls_for: fn(Ray) -> List<Pull>) -> Solution {
  var equations = Equations {
    matrix: Matrix.diagonal(first_stop, damping),
    totals: List.filled(first_stop, vec2(0.0, 0.0)),
  }

  var stations = List<Station>()
  for run in rays.chunks_by(ray => ray.from) {
    (from, pulls) = (run[0].from, run.flat_map(pulls_for))
    if from >= first_stop {
      stations.push(equations.add_from_stop(from, pulls))
    } else {
      for pull in pulls { equations.add_from_landmark(from, pull) }
    }
  }

  covariance = covariance_given_hilltops(equations.matrix)
  Solution { moves: covariance.apply(equations.totals), covariance, stations }
}

// Inverts the matrix without the hilltops' rows and columns, which are left as zeros.
fn covariance_given_hilltops(take matrix: Matrix) -> Matrix {
  for hilltop in 0..known_spots {
    for other in 0..first_stop {
      matrix.set(hilltop, other, Block {})
      matrix.set(other, hilltop, Block {})
    }

    matrix.set(hilltop, hilltop, Block.diagonal(1.0))
  }

  matrix.invert()
  for hilltop in 0..known_spots { matrix.set(hilltop, hilltop, Block {}) }
  matrix
}

// Moves every spot, and returns the longest move.
fn Solution.move(self, edit positions: [Vector]) -> F64 {
  var longest = 0.0
  for spot, step in @moves {
    positions[spot] += step
    longest = max(longest, step.length())
  }

  for station in @stations {
    var force = vec2(0.0, 0.0)
    for pull in station.pulls {
      force += pull.slope.scale(pull.slope.dot(@moves[pull.to]) - pull.miss)
    }

    step = station.covariance.apply(force)
    positions[station.spot] += step
    longest = max(longest, step.length())
  }

  longest
}

fn Solution.covariances(self, spot_count: Size) -> List<Block> {
  var all = List.filled(spot_count, Block {})
  for spot in 0..first_stop { all[spot] = @covariance.at(spot, spot) }

  // A stop also inherits the uncertainty of the landmarks that it was fixed by.
  for station in @stations {
    var total = station.covariance
    for a in station.pulls {
      for b in station.pulls {
        shared = a.slope.dot(@covariance.at(a.to, b.to).apply(b.slope))
        (give_a, give_b) = (station.covariance.apply(a.slope), station.covariance.apply(b.slope))
        total = total.plus(Block.outer(give_a.scale(shared), give_b))
      }
    }

    all[station.spot] = total
  }

  all
}
