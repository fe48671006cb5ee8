// Makes a new valley's ground from a seed. The ground is then stored, so a change here can't move
// the hills of a game that's under way.
import math { tau }
import random { Rng }
import vectors { Vec2, vec2 }
import ./ground { Cell, cells_across, Ground, Point, Terrain, width }
import ./landmarks { Landmark }

// Landmarks are far enough apart that nobody could mistake one for another.
const landmark_spacing = 300

pub fn generate(seed: u64) -> Ground {
  var rng = random.new(seed)
  loop {
    // Most attempts succeed.
    if attempt(edit rng) is some(made) { return made }
  }
}

// Returns none if the hilltops are too close, or lakes and cliffs cut off much of the valley.
fn attempt(edit rng: Rng) -> Ground? {
  angle = tau * rng.float()
  offset = vec2(angle.cos(), angle.sin()).scale(700.0 + 200.0 * rng.float())
  middle = vec2(F64(width), F64(width)).scale(0.5)
  hills = [middle + offset, middle - offset]
  terrain = shape(edit rng, hills)

  beacon = climb(terrain, cell_at(hills[0]))
  crown = climb(terrain, cell_at(hills[1]))
  land = reachable_from(terrain, beacon)
  if land.size < terrain.heights.size * 2 / 3 or not land.has(crown) { return none }
  if beacon.centre().is_within(1_200, crown.centre()) { return none }

  sites = try scatter(edit rng, terrain, land, [beacon.centre(), crown.centre()])
  Ground { terrain, sites }
}

fn cell_at(place: Vec2<F64>) -> Cell {
  x = place.x.to_int(0, width - 1) else panic("the hills are near the middle")
  y = place.y.to_int(0, width - 1) else panic("the hills are near the middle")
  Point { x, y }.cell()
}

// Smooth random bumps from -1 to 1, which are about `spacing` metres apart.
type Bumps { spacing: F64, across: Int, values: List<F64> }

fn Bumps.new(edit rng: Rng, spacing: Int) -> Bumps {
  across = width / spacing + 2
  values = List.filled_by(across * across, _ => 2.0 * rng.float() - 1.0)
  Bumps { spacing: F64(spacing), across, values }
}

fn Bumps.at(self, place: Vec2<F64>) -> F64 {
  (x, y) = (place.x / @spacing, place.y / @spacing)
  corner = (y.floor() * F64(@across) + x.floor()).to_int() else panic("the place is in the valley")
  south = blend(@values[corner], @values[corner + 1], x - x.floor())
  north = blend(@values[corner + @across], @values[corner + @across + 1], x - x.floor())
  blend(south, north, y - y.floor())
}

fn blend(from: F64, to: F64, share: F64) -> F64 {
  from + (to - from) * share * share * (3.0 - 2.0 * share)
}

// A bowl with two hills in it, roughened by bumps and crossed by broken lines of cliffs.
fn shape(edit rng: Rng, hills: [Vec2<F64>]) -> Terrain {
  (downs, knolls, hummocks) = (Bumps(edit rng, 900), Bumps(edit rng, 400), Bumps(edit rng, 170))
  (shelves, breaks) = (Bumps(edit rng, 1_100), Bumps(edit rng, 450))
  half = F64(width) / 2.0

  Terrain(cell => {
    place = cell.centre().vector()
    rim = 45.0 * (place - vec2(half, half)).length_squared() / (half * half)
    peaks = hills.sum(hill => 110.0 / (1.0 + (place - hill).length_squared() / 90_000.0))
    rough = 45.0 * downs.at(place) + 22.0 * knolls.at(place) + 6.0 * hummocks.at(place)

    // A shelf's edge is a cliff, except where the shelf is low enough to step onto.
    shelf = if shelves.at(place) > 0.3 { 12.0 + 12.0 * breaks.at(place) } else { 0.0 }

    // Whatever would be below 0 is a lake.
    u16((rim + peaks + rough + shelf - 12.0).to_int_clamped(0, 1_000))
  })
}

// Returns the top of the hill that `start` is on.
fn climb(terrain: Terrain, start: Cell) -> Cell {
  var here = start
  loop {
    highest = here.neighbours().max_by(cell => terrain.height(cell)) else return here
    if terrain.height(highest) <= terrain.height(here) { return here }
    here = highest
  }
}

fn reachable_from(terrain: Terrain, start: Cell) -> List<Cell> {
  var found: List<Cell> = [start], is_found = List.filled(cells_across * cells_across, false)
  is_found[start.index()] = true
  var next = 0
  while found.get(next) is some(here) {
    for cell in here.neighbours() {
      if is_found[cell.index()] or terrain.obstacle(here, cell) is not none { continue }
      is_found[cell.index()] = true
      found.push(cell)
    }

    next += 1
  }

  found
}

// Adds a site for each of the other landmarks, on land that's easy to stand around on.
fn scatter(edit rng: Rng, terrain: Terrain, land: [Cell], hilltops: [Point]) -> List<Point>? {
  var sites = copy hilltops
  for _ in 0..1_000 {
    cell = try rng.choice(land)
    site = cell.centre()
    is_inland = 200 <= min(site.x, site.y) and max(site.x, site.y) < width - 200
    is_open = cell.neighbours().all(next => terrain.obstacle(cell, next) is none)
    is_alone = not sites.any(other => other.is_within(landmark_spacing, site))
    if is_inland and is_open and is_alone { sites.push(site) }
    if sites.size == Landmark.all.size { return sites }
  }

  none
}
