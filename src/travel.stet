// Crossing the real ground on foot, as surveyors and hikers both do.
import json { Json }
import vectors { Vec2 }
import ./compass { Bearing }
import ./ground { Coordinate, Obstacle, Point, Terrain }

pub type Metres = Int where 1 <= it <= 10_000

// An instruction to walk in a straight line.
pub data Leg is Json { bearing: Bearing, metres: Metres }

// How far out someone's compass is, in degrees, and their stride, as a share of its length.
pub data Drift { degrees: F64 = 0.0, stride: F64 = 0.0 }

// Where someone got to, and what stopped them if they didn't finish.
pub data Progress { at: Point, halted_by: Obstacle? = none }

pub fn follow(terrain: Terrain, from: Point, leg: Leg, drift: Drift) -> Progress {
  heading = compass.direction(compass.degrees_of(leg.bearing) + drift.degrees)
  cross(terrain, from, heading.scale(F64(leg.metres) * (1.0 + drift.stride)))
}

// Walks straight along `offset`, as far as the ground allows.
pub fn cross(terrain: Terrain, from: Point, offset: Vec2<F64>) -> Progress {
  // Nobody walks into a lake.
  claim if terrain.height(from.cell()) > 0 { terrain.height(result.at.cell()) > 0 }

  east = offset.x.round().to_int(-20_000, 20_000) else panic("a leg is at most 10 km")
  north = offset.y.round().to_int(-20_000, 20_000) else panic("a leg is at most 10 km")

  // Each step is a metre along one axis, so nobody slips between cells that touch at a corner.
  var here = from
  for _ in 0..east.abs() + north.abs() {
    (gone_east, gone_north) = ((here.x - from.x).abs(), (here.y - from.y).abs())
    (x, y) = if (2 * gone_east + 1) * north.abs() < (2 * gone_north + 1) * east.abs() {
      (here.x + east.sign(), here.y)
    } else {
      (here.x, here.y + north.sign())
    }

    next = point_at(x, y) else return Progress { at: here, halted_by: :valley_edge }
    if terrain.obstacle(here.cell(), next.cell()) is some(obstacle) {
      return Progress { at: here, halted_by: obstacle }
    }

    here = next
  }

  Progress { at: here }
}

fn point_at(x: Int, y: Int) -> Point? { Point { x: try Coordinate.of(x), y: try Coordinate.of(y) } }
