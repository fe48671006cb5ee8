// For the tests of how honest a map is.
import vectors { vec2 }
import ./chart { Ellipse }
import ./compass
import ./matrix { Vector }

// How far out a spot really is, where 1 is the edge of its ellipse.
pub fn miss_of(truth: Vector, x: Int, y: Int, error: Ellipse) -> F64 {
  off = truth - vec2(F64(x), F64(y))
  axis = compass.direction(compass.degrees_of(error.bearing))
  vec2(off.dot(axis) / F64(error.major), off.cross(axis) / F64(error.minor)).length()
}
