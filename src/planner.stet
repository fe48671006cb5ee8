// Chooses a trail's waypoints, so as to pass as few of a map's hazards as it can.
import ./ground { Point, width }
import ./hazard_grid { HazardGrid }
import ./hazards { Hazard }
import ./position { Position }
import ./stretch { Stretch }

const spacing = 200
const points_across = width / spacing - 1

// The points that a plan may use, by x and then y, which is the order that settles a tie.
const lattice: List<Point> = List.filled_by(points_across * points_across, i => {
  Point { x: (i / points_across + 1) * spacing, y: (i % points_across + 1) * spacing }
})

// What a trail, or a part of one, counts against it.
data Cost { warnings: Int, metres: Int }

fn Cost.plus(self, other: Cost) -> Cost {
  Cost { warnings: @warnings + other.warnings, metres: @metres + other.metres }
}

// The lower is the better.
fn Cost.rank(self, waypoints: Int) -> (Int, Int, Int) { (@warnings, waypoints, @metres) }

fn cost_between(grid: HazardGrid, from: Position, to: Position) -> Cost {
  line = Stretch.between(from, to) else return Cost { warnings: 0, metres: 0 }
  Cost { warnings: grid.count_near(line), metres: line.metres() }
}

pub fn choose_via(hazards: [Hazard], start: Position, end: Position) -> List<Point> {
  grid = HazardGrid(hazards)
  first_legs = lattice.map(point => cost_between(grid, start, Position(point)))
  last_legs = lattice.map(point => cost_between(grid, Position(point), end))

  var via = List<Point>(), best = cost_between(grid, start, end).rank(0)
  for i, first in lattice {
    with_one = first_legs[i].plus(last_legs[i]).rank(1)
    if with_one < best { (via, best) = ([first], with_one) }
  }

  for i, first in lattice {
    for j, second in lattice {
      // The middle leg can only add to this, so most of them needn't be looked at.
      outer_legs = first_legs[i].plus(last_legs[j])
      if outer_legs.rank(2) >= best { continue }

      with_two = outer_legs.plus(cost_between(grid, Position(first), Position(second))).rank(2)
      if with_two < best { (via, best) = ([first, second], with_two) }
    }
  }

  via
}
