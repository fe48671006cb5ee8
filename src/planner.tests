import random
import ./course { Check, Course, Warning }
import ./hazards { Finding }
import ./travel { Leg }

const hill = Position { x: 1_000, y: 2_000 }
const mill = Position { x: 2_000, y: 2_000 }

fn water_at(x: Int, y: Int) -> Hazard { Hazard { x, y, by: :water, reports: 1 } }

fn check_to_mill(via: [Point], known: [Hazard]) -> Check {
  Course { start: hill, via, end: mill }.check(known)
}

fn plan_to_mill(known: [Hazard]) -> Check { check_to_mill(choose_via(known, hill, mill), known) }

test "a plan goes straight if nothing is in the way" {
  expect plan_to_mill([]).via == [] and plan_to_mill([water_at(1_525, 2_125)]).via == []
}

test "a plan goes round water, by the lowest of the waypoints that tie" {
  expect plan_to_mill([water_at(1_525, 2_025)]) == Check {
    via: [Point { x: 1_400, y: 1_800 }],
    legs: [Leg { bearing: 116.6, metres: 447 }, Leg { bearing: 71.6, metres: 632 }],
    metres: 1_079,
    warnings: [],
  }
}

test "a plan goes straight to a hazard that no trail avoids, and warns of it" {
  planned = plan_to_mill([Hazard { x: 2_025, y: 2_025, by: :cliff, reports: 1 }])
  expect planned.via == []
  expect planned.warnings == [Warning { leg: 1, x: 2_025, y: 2_025, by: :cliff }]
}

test "a plan takes two waypoints round the end of a river" {
  river = List.filled_by(74, i => water_at(1_525, 25 + 50 * i))
  expect check_to_mill([], river).warnings.size == 4
  planned = plan_to_mill(river)
  expect planned.via == [Point { x: 1_400, y: 3_800 }, Point { x: 1_600, y: 3_800 }]
  expect planned.metres == 3_888 and planned.warnings == []
}

test "a plan from a hilltop to itself stays there, even beside a hazard" {
  expect choose_via([water_at(1_025, 2_025)], hill, hill) == []
}

// The slow model, which checks every trail that a plan has to consider.
fn best_of_all(known: [Hazard], start: Position, end: Position) -> List<Point> {
  var points = List<Point>()
  for x in 200..=3_800 by 200 {
    for y in 200..=3_800 by 200 { points.push(Point { x, y }) }
  }

  var trails: List<List<Point>> = [[]]
  for first in points {
    trails.push([first])
    for second in points { trails.push([first, second]) }
  }

  best = trails.min_by(via => {
    checked = Course { start, via, end }.check(known)
    (checked.warnings.size, via.size, checked.metres, via.map(it => (it.x, it.y)))
  })

  best else panic("there's always the straight trail")
}

test "a plan is the best of all 130,683 trails" {
  set_time_limit(120s)
  var sizes = Set<Int>(), warned = 0
  for seed in 0..16 {
    // In every other map the ends are on the lattice, which makes ties and repeated points.
    var rng = random.new(seed)
    step = if seed % 2 == 0 { 200 } else { 1 }
    start = Position { x: rng.below(4_000 / step) * step, y: rng.below(800 / step) * step }
    end = Position { x: rng.below(4_000 / step) * step, y: 4_000 - rng.below(800 / step) * step }

    // Two broken belts of hazards cross the valley between them.
    known = hazards.tally(List.filled_by(Size(10 + seed * 12), i => {
      at = Point { x: rng.below(4_000), y: 1_200 + i % 2 * 1_400 + rng.below(100) }
      Finding { at, by: if rng.below(2) == 0 { :cliff } else { :water } }
    }))

    via = choose_via(known, start, end)
    expect via == best_of_all(known, start, end)
    sizes.add(via.size)
    if not Course { start, via, end }.check(known).warnings.is_empty() { warned += 1 }
  }

  expect sizes.size == 3 and warned > 0
}
