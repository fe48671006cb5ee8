// For the tests of how honest a map is.
import vectors { Vec2, vec2 }
import ./chart { Chart, Ellipse }
import ./compass
import ./position { Position }

// How far out each fitted landmark really is, where 1 is the edge of its ellipse. The stops are
// judged too if there are `places`, which say where each note was written, from note 1 on.
pub fn misses(drawn: Chart, sites: [Vec2<F64>], places: [Vec2<F64>]? = none) -> List<F64> {
  of_landmarks =
    drawn.landmarks[2..].map(it => miss_of(sites[Int(it.landmark)], it.position(), it.error))
  written_at = places else return of_landmarks
  of_landmarks + drawn.stops.map(it => miss_of(written_at[it.note - 1], it.position(), it.error))
}

fn miss_of(truth: Vec2<F64>, shown: Position, error: Ellipse) -> F64 {
  off = truth - shown.vector()
  axis = compass.direction(compass.degrees_of(error.bearing))
  vec2(off.dot(axis) / F64(error.major), off.cross(axis) / F64(error.minor)).length()
}
