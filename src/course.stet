// A trail as it lies on its maker's map, and the hazards that it passes there. Publishing, checking
// and planning all lay a trail out here, so they agree on its legs.
import error
import json { Json }
import ./chart { Chart }
import ./ground { Point }
import ./hazards { Hazard }
import ./hikers
import ./landmarks { Landmark }
import ./notes { Barrier }
import ./stretch { Position, Stretch }
import ./travel { Leg }

pub type Waypoints = List<Point> where it.size <= 12, "a trail has at most 12 waypoints"

pub data Course { start: Position, via: List<Point>, end: Position }

pub fn start_named(name: Str) -> Landmark {
  from = landmarks.named(name)
  error.check(from.is_hilltop(), "a trail starts at a known hilltop", code: "not_a_hilltop")
  from
}

// A trail ends wherever its maker's map puts the destination.
pub fn lay_out(drawn: Chart, from: Landmark, via: [Point], destination: Landmark) -> Course {
  (some(start), some(end)) = (drawn.find(from), drawn.find(destination))
    else fail error.conflict("the destination isn't on your map", code: "not_on_map")
  Course { start: Position { x: start.x, y: start.y }, via, end: Position { x: end.x, y: end.y } }
}

// The ends of the legs. A point that repeats the one before it makes no leg.
fn Course.corners(self) -> List<Position> {
  var corners = [@start] + @via.map(point => Position(point)) + [@end]
  corners.dedup()
  corners
}

pub fn Course.legs(self) -> List<Leg> { hikers.legs_through(@corners().map(it => it.vector())) }

// `leg` counts from 1.
pub data Warning is Json { leg: Int, x: Int, y: Int, by: Barrier }

pub data Check is Json { via: List<Point>, legs: List<Leg>, metres: Int, warnings: List<Warning> }

pub fn Course.check(self, hazards: [Hazard]) -> Check {
  legs = @legs()
  Check {
    via: @via,
    legs,
    metres: legs.sum(leg => Int(leg.metres)),
    warnings: warnings_along(@corners(), hazards),
  }
}

fn warnings_along(corners: [Position], hazards: [Hazard]) -> List<Warning> {
  var warnings = List<Warning>()
  for leg in 1..corners.size {
    line = Stretch { from: corners[leg - 1], to: corners[leg] }
    near = hazards.filter(it => line.passes_near(it.x, it.y))
    warnings += near.map(it => Warning { leg, x: it.x, y: it.y, by: it.by })
  }

  warnings
}
