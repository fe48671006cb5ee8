// A trail as it lies on its maker's map, and the hazards that it passes there. Publishing, checking
// and planning all lay a trail out here, so they agree on its legs.
import error
import json { Json }
import ./chart { Chart }
import ./ground { Point }
import ./hazards { Hazard }
import ./landmarks { Landmark }
import ./notes { Barrier }
import ./position { Position }
import ./stretch { comes_close, Stretch }
import ./travel { Leg }

pub type Waypoints = List<Point> where it.size <= 12, "a trail has at most 12 waypoints"

pub data Course { start: Position, via: List<Point>, end: Position }

pub fn start_named(name: Str) -> Landmark {
  from = landmarks.named(name)
  error.check(from.is_hilltop(), "a trail starts at a known hilltop", code: "not_a_hilltop")
  from
}

// A trail ends wherever its maker's map puts the destination.
pub fn lay_out(drawn: Chart, from: Landmark, via: [Point], destination: Landmark) -> Course {
  (some(start), some(end)) = (drawn.find(from), drawn.find(destination))
    else fail error.conflict("the destination isn't on your map", code: "not_on_map")
  Course { start: start.position(), via, end: end.position() }
}

fn Course.points(self) -> List<Position> { [@start] + @via.map(point => Position(point)) + [@end] }

// There's a leg for each stretch, which is how a warning can give its leg's number.
pub fn Course.legs(self) -> List<Leg> { stretches_through(@points()).map(line => line.leg()) }

// Where each leg runs. A point that repeats the one before it makes no leg.
fn stretches_through(points: [Position]) -> List<Stretch> {
  claim every i in 1..points.size {
    points[i - 1] == points[i] or result.has(Stretch { from: points[i - 1], to: points[i] })
  }

  var stretches = List<Stretch>()
  for i in 1..points.size {
    if Stretch.between(points[i - 1], points[i]) is some(line) { stretches.push(line) }
  }

  stretches
}

// `leg` counts from 1.
pub data Warning is Json { leg: Int, x: Int, y: Int, by: Barrier }

spec fn Warning.names(self, hazard: Hazard) -> Bool {
  @x == hazard.x and @y == hazard.y and @by == hazard.by
}

pub data Check is Json { via: List<Point>, legs: List<Leg>, metres: Int, warnings: List<Warning> }

// Wherever the trail goes within 75 m of a hazard, on its way from `start` through `via` to `end`,
// a warning names that hazard.
pub spec fn Check.warns_of_all(self, start: Position, end: Position, hazards: [Hazard]) -> Bool {
  points = [start] + @via.map(it => Position { x: it.x, y: it.y }) + [end]
  every i in 1..points.size {
    every hazard in hazards {
      if points[i - 1] != points[i] and comes_close(points[i - 1], points[i], hazard.x, hazard.y) {
        @warnings.any(it => it.names(hazard))
      }
    }
  }
}

pub fn Course.check(self, hazards: [Hazard]) -> Check {
  claim result.via == @via and result.warns_of_all(@start, @end, hazards)

  legs = @legs()
  Check {
    via: @via,
    legs,
    metres: legs.sum(leg => Int(leg.metres)),
    warnings: warnings_along(stretches_through(@points()), hazards),
  }
}

fn warnings_along(stretches: [Stretch], hazards: [Hazard]) -> List<Warning> {
  // A leg is warned of each hazard that it comes close to, and of no other.
  claim every i, line in stretches {
    every hazard in hazards {
      if comes_close(line.from, line.to, hazard.x, hazard.y) {
        result.any(it => it.leg == i + 1 and it.names(hazard))
      }
    }
  }

  claim every it in result {
    stretches.get(it.leg - 1) is some(line)
      and comes_close(line.from, line.to, it.x, it.y)
      and hazards.any(hazard => it.names(hazard))
  }

  var warnings = List<Warning>()
  for i, line in stretches {
    for hazard in hazards {
      if line.passes_near(hazard.position()) {
        warnings.push(Warning { leg: i + 1, x: hazard.x, y: hazard.y, by: hazard.by })
      }
    }
  }

  warnings
}
