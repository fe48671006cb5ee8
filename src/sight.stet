// What can be seen from where. Each cell is a solid column, and the arithmetic is exact, so a line
// of sight can't slip through even the corner of one.
import ./ground { Cell, cell_size, Ground, Point, Terrain }
import ./landmarks { Landmark }

const eye_height = 2

type Altitude = Int where 0 <= it <= 100_000
type Offset = Int where -100_000 <= it <= 100_000

// A straight line through the air, from above one point to above another.
data Line { from: Point, from_altitude: Altitude, to: Point, to_altitude: Altitude }

// The line from a surveyor's eye to the top of a landmark.
fn line_of_sight(ground: Ground, standing_at: Point, landmark: Landmark) -> Line {
  site = ground.site(landmark)
  Line {
    from: standing_at,
    from_altitude: Int(ground.terrain.height(standing_at.cell())) + eye_height,
    to: site,
    to_altitude: Int(ground.terrain.height(site.cell())) + landmark.height,
  }
}

// The value that's `part / whole` of the way from `start` to `end`, multiplied by `whole`.
spec fn along(start: Int, end: Int, part: Int, whole: Int) -> Int {
  start * whole + part * (end - start)
}

// Whether the point that's `part / whole` of the way along the line is inside a cell's column.
spec fn is_buried(line: Line, part: Int, whole: Int, cell: Cell, height: Int) -> Bool {
  (west, south) = (cell.column * cell_size, cell.row * cell_size)
  0 <= part <= whole
    and west * whole <= along(line.from.x, line.to.x, part, whole) < (west + cell_size) * whole
    and south * whole <= along(line.from.y, line.to.y, part, whole) < (south + cell_size) * whole
    and along(line.from_altitude, line.to_altitude, part, whole) < height * whole
}

spec fn passes_above(line: Line, cell: Cell, height: Int) -> Bool {
  every part: Int, whole: Int { not is_buried(line, part, whole, cell, height) }
}

// No point of the line is under the ground.
spec fn is_above_ground(terrain: Terrain, line: Line) -> Bool {
  every cell: Cell {
    passes_above(line, cell, terrain.heights[cell.row * 160 + cell.column])
  }
}

spec fn height_under(terrain: Terrain, place: Point) -> Int {
  terrain.heights[place.y / 25 * 160 + place.x / 25]
}

// No ground is between an eye that's 2 m above `place` and the landmark's top. This calls none of
// the code's helpers, so a slip in one of those can't move the line too.
pub spec fn is_in_view(ground: Ground, place: Point, landmark: Landmark) -> Bool {
  site = ground.sites[Int(landmark)]
  is_above_ground(ground.terrain, Line {
    from: place,
    from_altitude: height_under(ground.terrain, place) + 2,
    to: site,
    to_altitude: height_under(ground.terrain, site) + landmark.height,
  })
}

pub fn can_see(ground: Ground, standing_at: Point, landmark: Landmark) -> Bool {
  claim if result { is_in_view(ground, standing_at, landmark) }

  is_clear(ground.terrain, line_of_sight(ground, standing_at, landmark))
}

fn is_clear(terrain: Terrain, line: Line) -> Bool {
  claim if result { is_above_ground(terrain, line) }

  (first, last) = (line.from.cell(), line.to.cell())
  for row in min(first.row, last.row)..max(first.row, last.row) + 1 {
    invariant every cell: Cell {
      if is_between(line, cell) and cell.row < row {
        passes_above(line, cell, terrain.height(cell))
      }
    }

    for column in min(first.column, last.column)..max(first.column, last.column) + 1 {
      invariant every cell: Cell {
        if is_between(line, cell) and cell.row == row and cell.column < column {
          passes_above(line, cell, terrain.height(cell))
        }
      }

      here = Cell { column, row }
      if not misses(line, here, terrain.height(here)) { return false }
    }
  }

  prove every cell: Cell {
    if not is_between(line, cell) { passes_above(line, cell, terrain.height(cell)) }
  } by {
    misses_cells_elsewhere(line, cell, terrain.height(cell))
  }

  true
}

// A line misses a column if it does so when they're seen from above, from the south or from the
// east.
fn misses(line: Line, cell: Cell, height: u16) -> Bool {
  claim if result { passes_above(line, cell, height) }

  // From here on, the line starts at 0, 0, 0.
  (dx, dy) = (line.to.x - line.from.x, line.to.y - line.from.y)
  rise = line.to_altitude - line.from_altitude
  (west, south) = (cell.column * cell_size - line.from.x, cell.row * cell_size - line.from.y)
  top = Int(height) - line.from_altitude

  is_missed = top <= min(rise, 0)
    or passes_beside(dx, dy, west, south)
    or passes_over(dx, rise, west, top)
    or passes_over(dy, rise, south, top)

  // There's a step for each view: from above, from the south and from the east.
  prove every part: Int, whole: Int {
    if is_missed { not is_buried(line, part, whole, cell, height) }
  } by {
    beside_is_outside(dx, dy, west, south, part, whole)
    over_is_outside(dx, rise, west, top, part, whole)

    // The prover finds this last view by itself, but a reader would miss it.
    over_is_outside(dy, rise, south, top, part, whole)
  }

  is_missed
}

// Whether all four corners of a cell are on one side of the line.
fn passes_beside(dx: Offset, dy: Offset, west: Offset, south: Offset) -> Bool {
  (east, north) = (west + cell_size, south + cell_size)
  max(dy * west, dy * east) < min(dx * south, dx * north)
    or min(dy * west, dy * east) > max(dx * south, dx * north)
}

// Whether a line that climbs `rise` in `run` is at `top` or higher at both edges of a cell.
fn passes_over(run: Offset, rise: Offset, edge: Offset, top: Offset) -> Bool {
  (near, far) = (rise * edge, rise * (edge + cell_size))
  if run > 0 { min(near, far) >= top * run } else { run < 0 and max(near, far) <= top * run }
}

// The rest of this file is the geometry that the claims above rest on.

// Whether a cell is in the rectangle of cells that has the line's ends in its corners.
spec fn is_between(line: Line, cell: Cell) -> Bool {
  (first, last) = (line.from.cell(), line.to.cell())
  min(first.row, last.row) <= cell.row <= max(first.row, last.row)
    and min(first.column, last.column) <= cell.column <= max(first.column, last.column)
}

proof fn misses_cells_elsewhere(line: Line, cell: Cell, height: Int) {
  claim if not is_between(line, cell) { passes_above(line, cell, height) }

  prove every part: Int, whole: Int {
    if not is_between(line, cell) { not is_buried(line, part, whole, cell, height) }
  }
}

// Whether `part / whole` of `run` is within the cell that begins at `edge`.
spec fn is_across(run: Int, edge: Int, part: Int, whole: Int) -> Bool {
  edge * whole <= part * run < (edge + cell_size) * whole
}

proof fn beside_is_outside(
  dx: Offset,
  dy: Offset,
  west: Offset,
  south: Offset,
  part: Int,
  whole: Int,
) {
  claim if is_across(dx, west, part, whole) and is_across(dy, south, part, whole) {
    not passes_beside(dx, dy, west, south)
  }
}

proof fn over_is_outside(
  run: Offset,
  rise: Offset,
  edge: Offset,
  top: Offset,
  part: Int,
  whole: Int,
) {
  claim if is_across(run, edge, part, whole) and passes_over(run, rise, edge, top) {
    top * whole <= part * rise
  }
}
