// A mapmaker's map. It's worked out afresh from their notes and the two hilltops, and from nothing
// else, so it can't give away the real ground.
import json { Json }
import vectors { vec2 }
import ./compass { Bearing }
import ./fit { Estimate, Fit }
import ./fixing { first_stop, is_well_founded, Ray }
import ./ground { Obstacle, Point }
import ./hazards { Finding, Hazard }
import ./landmarks { Landmark }
import ./matrix { Block }
import ./notes { Stop }
import ./position { Position }

// A spot whose bearings leave it more uncertain than this many metres isn't put on the map yet.
const widest_error = 300

// Scouts' reports count only from a spot that's known to within this many metres.
const widest_error_for_scouts = 100

// The true position is in this ellipse 19 times in 20. `major` and `minor` are its half axes in
// metres, and `bearing` is the direction of the longer.
pub data Ellipse is Json { major: Int, minor: Int, bearing: Bearing }

// Where the map puts a spot, and how far out that may be.
data Plot { at: Position, error: Ellipse }

// `bearings` counts those that were taken to the landmark or from it.
pub data Placed is Json { landmark: Landmark, x: Int, y: Int, error: Ellipse, bearings: Int }
pub data Unplaced is Json { landmark: Landmark, bearings: Int }
pub data PlacedStop is Json { note: Int, x: Int, y: Int, error: Ellipse, halted_by: Obstacle? }

pub fn Placed.position(self) -> Position { Position { x: @x, y: @y } }

pub fn PlacedStop.position(self) -> Position { Position { x: @x, y: @y } }

pub data Chart is Json {
  landmarks: List<Placed>,
  unplaced: List<Unplaced>,
  stops: List<PlacedStop>,
  hazards: List<Hazard>,
}

pub fn Chart.find(self, landmark: Landmark) -> Placed? {
  @landmarks.first_where(placed => placed.landmark == landmark)
}

// Where the note at this position was written. A stop at a landmark is that landmark, and any other
// is a spot of its own, numbered after the 24 landmarks.
spec fn spot_of(notes: [(Int, Stop)], i: Int) -> Int {
  if notes.get(i)?.1.at is some(landmark) { Int(landmark) } else { 24 + i }
}

// Each bearing in the notes, once, with the spots that it was taken from and to.
spec fn bearings_in(notes: [(Int, Stop)]) -> [(Int, Int, Bearing)] {
  (_, stop) = notes.last() else return []
  from = spot_of(notes, notes.size - 1)
  bearings_in(notes[..notes.size - 1])
    + stop.sightings.map(sighting => (from, Int(sighting.landmark), sighting.bearing))
}

spec fn are_bearings_in(rays: [Ray], notes: [(Int, Stop)]) -> Bool {
  rays.map(ray => (Int(ray.from), Int(ray.to), ray.bearing)) == bearings_in(notes)
}

// `notes` has each note's number and stop.
pub fn draw(hilltops: [Point; 2], notes: [(Int, Stop)]) -> Chart {
  // A landmark is on the map only if it was given, or the notes' bearings fix it.
  claim every placed in result.landmarks {
    placed.landmark is :beacon_hill | :crown_hill
      or fit_to(hilltops, notes).fixes.any(fix => fix.spot == Int(placed.landmark))
  }

  // So is a stop, and it has the number of the note that was written there.
  claim every placed in result.stops {
    fit_to(hilltops, notes).fixes.any(fix => notes.get(fix.spot - 24)?.0 == placed.note)
  }

  // No ellipse reaches over 300 m from its centre.
  claim every placed in result.landmarks { placed.error.major <= 300 }
  claim every placed in result.stops { placed.error.major <= 300 }

  // The fit is given each of the notes' bearings once, and no others.
  claim before fit.estimate(_, fitted, _) { are_bearings_in(fitted, notes) }

  rays = rays_in(notes)
  plots = plot_spots(hilltops, fit_to(hilltops, notes), first_stop + notes.size)

  var landmarks = List<Placed>(), unplaced = List<Unplaced>()
  for landmark in Landmark.all {
    spot = Int(landmark)
    bearings = rays.count(ray => ray.from == spot or ray.to == spot)
    if plots[spot] is some(Plot { at, error }) {
      landmarks.push(Placed { landmark, x: at.x, y: at.y, error, bearings })
    } else if bearings > 0 {
      unplaced.push(Unplaced { landmark, bearings })
    }
  }

  var stops = List<PlacedStop>()
  for i, (note, stop) in notes {
    if plots[first_stop + i] is some(Plot { at, error }) {
      stops.push(PlacedStop { note, x: at.x, y: at.y, error, halted_by: stop.halted_by })
    }
  }

  stops.sort_by(stop => stop.note)
  Chart { landmarks, unplaced, stops, hazards: hazards.tally(findings_in(notes, plots)) }
}

// The spot where the note at index `i` was written.
fn spot_at(i: Size, stop: Stop) -> Size {
  if stop.at is some(landmark) { Int(landmark) } else { first_stop + i }
}

// Where each report falls, if it's from a spot that's on the map and known well enough.
fn findings_in(notes: [(Int, Stop)], plots: [Plot?]) -> List<Finding> {
  claim result.size <= notes.sum(note => note.1.scouts.size)

  var findings = List<Finding>()
  for i, (_, stop) in notes {
    if plots[spot_at(i, stop)] is some(start) and start.error.major <= widest_error_for_scouts {
      findings += stop.scouts.filter_map(report => hazards.locate(report, start.at))
    }
  }

  findings
}

fn rays_in(notes: [(Int, Stop)]) -> List<Ray> {
  claim are_bearings_in(result, notes)

  var rays = List<Ray>()
  for i, (_, stop) in notes {
    invariant are_bearings_in(rays, notes[..i])

    from = spot_at(i, stop)
    for sighting in stop.sightings {
      rays.push(Ray { from, to: Int(sighting.landmark), bearing: sighting.bearing })
    }
  }

  rays
}

fn fit_to(hilltops: [Point; 2], notes: [(Int, Stop)]) -> Fit {
  claim is_well_founded(result.fixes, rays_in(notes))

  given = [hilltops[0].vector(), hilltops[1].vector()]
  fit.estimate(given, rays_in(notes), first_stop + notes.size)
}

// Returns each spot's plot, or none for one that isn't on the map.
fn plot_spots(hilltops: [Point; 2], fitted: Fit, spot_count: Size) -> List<Plot?> {
  claim every spot, shown in result {
    if shown is some(it) {
      it.error.major <= 300 and (spot < 2 or fitted.fixes.any(fix => fix.spot == spot))
    }
  }

  var plots = List.filled<Plot?>(spot_count, none)
  for spot, hilltop in hilltops {
    plots[spot] = plot(Estimate { position: hilltop.vector(), covariance: Block {} })
  }

  for i, fix in fitted.fixes { plots[fix.spot] = plot(fitted.estimates[i]) }
  plots
}

// Returns none if the error is too wide for the map.
fn plot(estimate: Estimate) -> Plot? {
  claim if result is some(it) { it.error.major <= 300 }

  Block { xx, xy, yy, .. } = estimate.covariance
  (mean, spread) = ((xx + yy) / 2.0, vec2((xx - yy) / 2.0, xy).length())

  // 95% of a normal distribution in a plane is within the root of this many variances.
  variances = 5.991
  major = try (variances * (mean + spread)).sqrt().ceil().to_int(0, widest_error)
  minor = whole((variances * (mean - spread)).sqrt().ceil())
  angle = (2.0 * xy).atan2(xx - yy) / 2.0
  error = Ellipse { major, minor, bearing: compass.bearing_along(vec2(angle.cos(), angle.sin())) }
  at = Position { x: whole(estimate.position.x.round()), y: whole(estimate.position.y.round()) }
  Plot { at, error }
}

fn whole(metres: F64) -> Int { metres.to_int() else panic("a fit is finite") }
