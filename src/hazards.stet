// Where scouts' reports put water and cliffs on a map.
import json { Json }
import ./compass
import ./ground { Coordinate, Point, width }
import ./notes { Barrier, ScoutReport }

pub const square_size = 50
pub const squares_across = width / square_size

// The reports of one kind that fall in one square. `x` and `y` are its centre.
pub data Hazard is Json { x: Coordinate, y: Coordinate, by: Barrier, reports: Int }

// Where a map puts one report.
pub data Finding { at: Point, by: Barrier }

// `x` and `y` are where the map puts the scout's start. Returns none outside the valley.
pub fn locate(report: ScoutReport, x: Int, y: Int) -> Finding? {
  offset = compass.direction(compass.degrees_of(report.bearing)).scale(F64(report.paced))
  at = Point { x: try nearest_metre(F64(x) + offset.x), y: try nearest_metre(F64(y) + offset.y) }
  Finding { at, by: report.by }
}

// A bearing such as 330° gives exact halves, which a float misses by a hair. Rounding to a
// nanometre first keeps those from falling in the wrong square.
fn nearest_metre(metres: F64) -> Coordinate? {
  ((metres * 1e9).round() / 1e9).round().to_int(0, width - 1)
}

// Returns a hazard for each square and kind that has findings, by x, then y, then cliff first.
pub fn tally(findings: [Finding]) -> List<Hazard> {
  var counts = List.filled(squares_across * squares_across * 2, 0)
  for finding in findings { counts[slot_of(finding)] += 1 }

  var hazards = List<Hazard>()
  for slot, reports in counts {
    if reports > 0 { hazards.push(hazard_in(slot, reports)) }
  }

  hazards
}

// Each square has a slot for cliffs and one for water, and they're numbered in the map's order.
fn slot_of(finding: Finding) -> Int {
  square = finding.at.x / square_size * squares_across + finding.at.y / square_size
  square * 2 + if finding.by is :cliff { 0 } else { 1 }
}

fn hazard_in(slot: Int, reports: Int) -> Hazard {
  (column, row) = (slot / 2 / squares_across, slot / 2 % squares_across)
  by: Barrier = if slot % 2 == 0 { :cliff } else { :water }
  Hazard { x: centre_of(column), y: centre_of(row), by, reports }
}

// The middle of a column or a row of squares.
pub fn centre_of(line: Int) -> Coordinate { line * square_size + square_size / 2 }
