// Solves for the moves that balance a set of springs, and for the covariances that they give.
//
// All the spots are solved together, so a landmark's uncertainty includes that of the stops that it
// was sighted from. There may be thousands of stops, but each is tied only to landmarks. So this
// eliminates the stops, solves a small system for the landmarks, and then moves the stops.
import vectors { Vec2, vec2 }
import ./fixing { first_stop, known_spots, Ray }
import ./matrix { Block, Matrix }
import ./springs { heading_of, Spring }

// As if everything were already known to within 10 km. That's too weak to move a fit, but it keeps
// the arithmetic sound, and holds still the landmarks that aren't being fitted.
const damping = 1e-8

// A stop's springs, and the covariance that it would have if the landmarks were known exactly.
data Station { springs: List<Spring>, covariance: Block }

// One round's answer: the landmarks' moves and their joint covariance, and each stop's station.
pub type Solution { moves: List<Vec2<F64>>, covariance: Matrix, stations: Map<Size, Station> }

// The normal equations for the landmarks' moves.
data Equations { matrix: Matrix, totals: List<Vec2<F64>> }

fn Equations.add_from_landmark(edit self, spring: Spring) {
  for (a, b) in [(spring.from, spring.to), (spring.to, spring.from)] {
    @matrix.add(a, a, spring.stiffness)
    @matrix.add(a, b, Block {}.minus(spring.stiffness))
  }

  @totals[spring.to] += spring.force
  @totals[spring.from] -= spring.force
}

// Adds a stop's springs, less the part of them that moving the stop would take up.
fn Equations.add_from_stop(edit self, take springs: List<Spring>) -> Station {
  var stiffness = Block.diagonal(damping), force = vec2(0.0, 0.0)
  for spring in springs {
    stiffness = stiffness.plus(spring.stiffness)
    force += spring.force
  }

  covariance = stiffness.inverse()

  for spring in springs {
    taken_up = Block {}.minus(spring.stiffness.times(covariance))
    @totals[spring.to] += spring.force + taken_up.apply(force)
    @matrix.add(spring.to, spring.to, spring.stiffness)
    for other in springs {
      @matrix.add(spring.to, other.to, taken_up.times(other.stiffness))
    }
  }

  Station { springs, covariance }
}

// All of a stop's springs have to be next to each other.
pub fn solve(springs: [Spring]) -> Solution {
  var equations = Equations {
    matrix: Matrix.diagonal(first_stop, damping),
    totals: List.filled(first_stop, vec2(0.0, 0.0)),
  }

  var stations = Map<Size, Station>()
  for run in springs.chunks_by(spring => spring.from) {
    if run[0].from >= first_stop {
      stations[run[0].from] = equations.add_from_stop(copy run)
    } else {
      for spring in run { equations.add_from_landmark(spring) }
    }
  }

  covariance = covariance_given_hilltops(equations.matrix)
  Solution { moves: covariance.apply(equations.totals), covariance, stations }
}

// Inverts the matrix without the hilltops' rows and columns, which are left as zeros.
fn covariance_given_hilltops(take matrix: Matrix) -> Matrix {
  for hilltop in 0..known_spots {
    for other in 0..first_stop {
      matrix.set(hilltop, other, Block {})
      matrix.set(other, hilltop, Block {})
    }

    matrix.set(hilltop, hilltop, Block.diagonal(1.0))
  }

  matrix.invert()
  for hilltop in 0..known_spots { matrix.set(hilltop, hilltop, Block {}) }
  matrix
}

// Moves every spot, and returns the longest move.
pub fn Solution.move(self, edit positions: [Vec2<F64>]) -> F64 {
  var longest = 0.0
  for spot, step in @moves {
    positions[spot] += step
    longest = max(longest, step.length())
  }

  for spot, station in @stations {
    var force = vec2(0.0, 0.0)
    for spring in station.springs {
      force += spring.stiffness.apply(@moves[spring.to]) - spring.force
    }

    step = station.covariance.apply(force)
    positions[spot] += step
    longest = max(longest, step.length())
  }

  longest
}

// The covariance of the stop's position with a landmark's. `joint` is that of all the landmarks.
fn Station.shared_with(self, landmark: Size, joint: Matrix) -> Block {
  var total = Block {}
  for spring in @springs {
    total = total.plus(spring.stiffness.times(joint.at(spring.to, landmark)))
  }

  @covariance.times(total)
}

pub fn Solution.covariances(self, spot_count: Size) -> List<Block> {
  var all = List.filled(spot_count, Block {})
  for spot in 0..first_stop { all[spot] = @covariance.at(spot, spot) }

  // A stop also inherits the uncertainty of the landmarks that it was fixed by.
  for spot, station in @stations {
    var inherited = Block {}
    for spring in station.springs {
      shared = station.shared_with(spring.to, @covariance)
      inherited = inherited.plus(shared.times(spring.stiffness))
    }

    all[spot] = station.covariance.plus(inherited.times(station.covariance))
  }

  all
}

// The standard deviation of a ray's length. Whatever moves both of its ends together doesn't count.
pub fn Solution.deviation_along(self, ray: Ray, covariances: [Block]) -> F64 {
  shared = if @stations.get(ray.from) is some(station) {
    station.shared_with(ray.to, @covariance)
  } else {
    @covariance.at(ray.from, ray.to)
  }

  apart = covariances[ray.from].plus(covariances[ray.to]).minus(shared).minus(shared)
  heading = heading_of(ray)
  max(heading.dot(apart.apply(heading)), 0.0).sqrt()  // Rounding can take it just below 0.
}
