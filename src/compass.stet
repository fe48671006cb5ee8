// Bearings, which are degrees clockwise from north, and the errors of the people who take them.
import random { Rng }
import vectors { Vec2, vec2 }

pub type Degrees = Decimal(1)
pub type Bearing = Degrees where 0.0 <= it < 360.0

// The standard deviation of a surveyor's compass, in degrees. It's never out by more than three
// times that.
pub const compass_error = 1.0

// A step of length 1 in a direction.
pub fn direction(degrees: F64) -> Vec2<F64> {
  vec2(degrees.to_radians().sin(), degrees.to_radians().cos())
}

pub fn degrees_of(bearing: Bearing) -> F64 { F64(bearing.units) / 10.0 }

// The bearing along `offset`, to the nearest tenth of a degree, as read by a compass that's out by
// `error` degrees.
pub fn bearing_along(offset: Vec2<F64>, error: F64 = 0.0) -> Bearing {
  degrees = offset.x.atan2(offset.y).to_degrees() + error
  tenths = (degrees * 10.0).round().to_int() else panic("an offset is finite")
  Degrees.units(tenths.floor_mod(3_600))
}

// A normally distributed error, but never one of more than three deviations.
pub fn slight_error(edit rng: Rng, deviation: F64) -> F64 {
  loop {
    error = rng.normal()
    if error.abs() <= 3.0 { return error * deviation }
  }
}
