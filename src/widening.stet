// Works out how uncertain the settled positions are. Least squares alone is too sure of a doubtful
// survey, so this widens its ellipses. The constants here decide how honest a map is.
import vectors { Vec2 }
import ./equations { Solution, solve }
import ./fixing { Ray }
import ./matrix { Block }
import ./springs { Pull, pulls_of, Spring }

// A ray might be this many standard deviations longer than it was fitted.
const doubt_deviations = 6.0

// A short ray holds its ends tightly, but only if it really is short. So none is taken to be more
// than this many times shorter than it might be. That only matters if its length is in real doubt.
const most_times_shorter = 3.0

// The lengths have stopped growing once a round multiplies none of them by more than this.
const settled_growth = 1.05

// Lengths that are still growing after this many rounds are taken as they stand.
const most_widening_rounds = 50

// Returns each spot's covariance.
pub fn covariances_of(rays: [Ray], positions: [Vec2<F64>]) -> List<Block> {
  least_lengths = longest_lengths(rays, positions).map(length => length / most_times_shorter)
  solution = solve_as_if(rays, positions, least_lengths)

  // If the fit misses the bearings by more than compasses explain, it's that much less certain.
  misfit = rays.sum(ray => pulls_of(ray, positions).sum(pull => pull.miss * pull.miss))
  doubt = Block.diagonal(if misfit > F64(rays.size) { misfit / F64(rays.size) } else { 1.0 })
  solution.covariances(positions.size).map(covariance => covariance.times(doubt))
}

// How long each ray might really be. A longer ray holds its ends more loosely, so that it and its
// neighbours might be longer still. That soon dies away if the bearings fix them well. If they
// don't, it goes on until they hold nothing.
fn longest_lengths(rays: [Ray], positions: [Vec2<F64>]) -> List<F64> {
  fitted = rays.map(ray => (positions[ray.to] - positions[ray.from]).length())
  var longest = copy fitted
  for _ in 0..most_widening_rounds {
    solution = solve_as_if(rays, positions, longest)
    covariances = solution.covariances(positions.size)
    var has_grown = false
    for i, ray in rays {
      length = fitted[i] + doubt_deviations * solution.deviation_along(ray, covariances)
      if length > settled_growth * longest[i] { has_grown = true }
      longest[i] = length
    }

    if not has_grown { break }
  }

  longest
}

// Solves as if each ray had at least the length that it's given here.
fn solve_as_if(rays: [Ray], positions: [Vec2<F64>], lengths: [F64]) -> Solution {
  solve(List.filled_by(rays.size, i => {
    Spring(rays[i], [Pull.across(rays[i], positions, may_reach: lengths[i])])
  }))
}
