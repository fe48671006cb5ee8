// A day's walk over the real ground, and the bearings that are taken on it.
import random { Rng }
import ./compass { compass_error, slight_error }
import ./ground { Ground, Point }
import ./landmarks { Landmark }
import ./notes { Sighting, Stop }
import ./sight { is_above_ground, line_of_sight }
import ./travel { Drift, Leg }

// The standard deviation of a surveyor's stride, as a share of its length.
const stride_error = 0.03

// A surveyor who stops this close to a landmark goes and stands at it.
const reach = 60

// Returns a stop at the start, and one at the end of each leg. A surveyor who's halted stops there,
// and begins the next leg from there.
pub fn walk(ground: Ground, start: Landmark, legs: [Leg], edit rng: Rng) -> List<Stop> {
  claim result.size == legs.size + 1

  var here = ground.site(start)
  var stops: List<Stop> = [
    Stop { at: start, paced: 0, halted_by: none, sightings: look_around(ground, here, edit rng) },
  ]

  for leg in legs {
    degrees = slight_error(edit rng, compass_error)
    stride = slight_error(edit rng, stride_error)
    progress = travel.follow(ground.terrain, here, leg, Drift { degrees, stride })
    covered = (progress.at.vector() - here.vector()).length() / (1.0 + stride)
    paced = if progress.halted_by is none {
      leg.metres
    } else {
      covered.round().to_int() else panic("the valley is small")
    }

    at = landmark_in_reach(ground, progress.at)
    here = if at is some(landmark) { ground.site(landmark) } else { progress.at }
    sightings = look_around(ground, here, edit rng)
    stops.push(Stop { at, paced, halted_by: progress.halted_by, sightings })
  }

  stops
}

fn landmark_in_reach(ground: Ground, here: Point) -> Landmark? {
  for landmark in Landmark.all {
    site = ground.site(landmark)
    if here.is_within(reach, site)
        and travel.cross(ground.terrain, here, site.vector() - here.vector()).halted_by is none {
      return landmark
    }
  }

  none
}

// Takes a bearing to each landmark that's in sight, apart from one that the surveyor is standing
// at.
fn look_around(ground: Ground, here: Point, edit rng: Rng) -> List<Sighting> {
  claim every sighting in result {
    is_above_ground(ground.terrain, line_of_sight(ground, here, sighting.landmark))
  }

  var sightings = List<Sighting>()
  for landmark in Landmark.all {
    site = ground.site(landmark)
    if site == here or not sight.can_see(ground, here, landmark) { continue }
    error = slight_error(edit rng, compass_error)
    bearing = compass.bearing_along(site.vector() - here.vector(), error)
    sightings.push(Sighting { landmark, bearing })
  }

  sightings
}
