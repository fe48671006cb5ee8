// A day's walk over the real ground, the bearings that are taken on it, and its scouts.
import random { Rng }
import ./compass { Bearing, compass_error, Degrees, slight_error }
import ./ground { Ground, Point, Terrain }
import ./landmarks { Landmark }
import ./notes { Barrier, ScoutReport, Sighting, Stop }
import ./sight { is_in_view }
import ./travel { Drift, Leg }

// The standard deviation of a surveyor's stride, as a share of its length.
const stride_error = 0.03

// A surveyor who stops this close to a landmark goes and stands at it.
const reach = 60

// Scouts leave this many degrees apart, and go this many metres.
const scout_spacing = 15
const scout_range = 800

// A stop, with the truth that its note leaves out: where the surveyor really stood, and how far out
// their compass and stride were on the way there.
pub type Visit { place: Point, drift: Drift, pub readonly stop: Stop }

// Each landmark that was sighted is in view from where the surveyor stood. If the note says that
// they stood at a landmark, they did.
pub spec fn Visit.is_true_to(self, ground: Ground) -> Bool {
  (if @stop.at is some(landmark) { @place == ground.sites[Int(landmark)] })
    and every sighting in @stop.sightings { is_in_view(ground, @place, sighting.landmark) }
}

// The surveyor stood where the leg took them, or at a landmark within 60 m of there.
spec fn Visit.follows(self, earlier: Visit, leg: Leg, ground: Ground) -> Bool {
  end = travel.follow(ground.terrain, earlier.place, leg, @drift)
  (dx, dy) = (@place.x - end.at.x, @place.y - end.at.y)
  @stop.halted_by == end.halted_by
    and if @stop.at is none { @place == end.at } else { dx * dx + dy * dy <= 60 * 60 }
}

// Returns a visit to the start, and one to the end of each leg. A surveyor who's halted stops
// there, and begins the next leg from there.
pub fn walk(ground: Ground, start: Landmark, legs: [Leg], edit rng: Rng) -> List<Visit> {
  claim result.size == legs.size + 1
  claim every visit in result { visit.is_true_to(ground) }
  claim result[0].stop.at == some(start)
  claim every i, leg in legs { result[i + 1].follows(result[i], leg, ground) }

  place = ground.site(start)
  sightings = look_around(ground, place, edit rng)
  stop = Stop { at: start, paced: 0, halted_by: none, sightings }
  var visits: List<Visit> = [Visit { place, drift: Drift {}, stop }]
  for i, leg in legs { visits.push(walk_on(ground, visits[i], leg, edit rng)) }
  visits
}

fn walk_on(ground: Ground, from: Visit, leg: Leg, edit rng: Rng) -> Visit {
  claim result.is_true_to(ground) and result.follows(from, leg, ground)

  drift = fresh_drift(edit rng)
  progress = travel.follow(ground.terrain, from.place, leg, drift)
  paced = if progress.halted_by is none {
    leg.metres
  } else {
    paced_between(from.place, progress.at, drift)
  }

  at = landmark_in_reach(ground, progress.at)
  place = if at is some(landmark) { ground.site(landmark) } else { progress.at }
  sightings = look_around(ground, place, edit rng)
  Visit { place, drift, stop: Stop { at, paced, halted_by: progress.halted_by, sightings } }
}

fn fresh_drift(edit rng: Rng) -> Drift {
  degrees = slight_error(edit rng, compass_error)
  Drift { degrees, stride: slight_error(edit rng, stride_error) }
}

// How many metres someone with this stride counts from one point to another.
fn paced_between(from: Point, to: Point, drift: Drift) -> Int {
  covered = (to.vector() - from.vector()).length() / (1.0 + drift.stride)
  covered.round().to_int() else panic("the valley is small")
}

fn landmark_in_reach(ground: Ground, here: Point) -> Landmark? {
  for landmark in Landmark.all {
    site = ground.site(landmark)
    if here.is_within(reach, site)
        and travel.cross(ground.terrain, here, site.vector() - here.vector()).halted_by is none {
      return landmark
    }
  }

  none
}

// Takes a bearing to each landmark that's in sight, apart from one that the surveyor is standing
// at.
fn look_around(ground: Ground, here: Point, edit rng: Rng) -> List<Sighting> {
  claim every sighting in result { is_in_view(ground, here, sighting.landmark) }

  var sightings = List<Sighting>()
  for landmark in Landmark.all {
    site = ground.site(landmark)
    if site == here or not sight.can_see(ground, here, landmark) { continue }
    error = slight_error(edit rng, compass_error)
    bearing = compass.bearing_along(site.vector() - here.vector(), error)
    sightings.push(Sighting { landmark, bearing })
  }

  sightings
}

// Sends scouts out from where the surveyor stands, and adds their reports to the stop.
pub fn Visit.scouted(self, terrain: Terrain, edit rng: Rng) -> Visit {
  claim result.place == @place and Stop { ..result.stop, scouts: @stop.scouts } == @stop

  var scouts = List<ScoutReport>()
  for degrees in 0..360 by scout_spacing {
    drift = fresh_drift(edit rng)
    if scout(terrain, @place, Degrees.units(degrees * 10), drift) is some(report) {
      scouts.push(report)
    }
  }

  Visit { ..self, stop: Stop { ..@stop, scouts } }
}

fn scout(terrain: Terrain, from: Point, bearing: Bearing, drift: Drift) -> ScoutReport? {
  progress = travel.follow(terrain, from, Leg { bearing, metres: scout_range }, drift)
  by: Barrier = match try progress.halted_by {
    :water => :water
    :cliff => :cliff
    :valley_edge => return none
  }

  ScoutReport { bearing, paced: paced_between(from, progress.at, drift), by }
}
