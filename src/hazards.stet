// Where scouts' reports put water and cliffs on a map.
import json { Json }
import ./compass
import ./ground { Coordinate, Point, width }
import ./notes { Barrier, ScoutReport }
import ./position { Position }

pub const square_size = 50
pub const squares_across = width / square_size

// The reports of one kind that fall in one square. `x` and `y` are its centre.
pub data Hazard is Json { x: Coordinate, y: Coordinate, by: Barrier, reports: Int }

pub fn Hazard.position(self) -> Position { Position { x: @x, y: @y } }

// Where a map puts one report.
pub data Finding { at: Point, by: Barrier }

// `start` is where the map puts the spot that the scout left. Returns none outside the valley.
pub fn locate(report: ScoutReport, start: Position) -> Finding? {
  offset = compass.direction(compass.degrees_of(report.bearing)).scale(F64(report.paced))
  end = start.vector() + offset
  at = Point { x: try nearest_metre(end.x), y: try nearest_metre(end.y) }
  Finding { at, by: report.by }
}

// A bearing such as 330° gives exact halves, which a float misses by a hair. Rounding to a
// nanometre first keeps those from falling in the wrong square.
fn nearest_metre(metres: F64) -> Coordinate? {
  ((metres * 1e9).round() / 1e9).round().to_int(0, width - 1)
}

spec fn Hazard.covers(self, finding: Finding) -> Bool {
  finding.by == @by and @x - 25 <= finding.at.x < @x + 25 and @y - 25 <= finding.at.y < @y + 25
}

spec fn Hazard.counts(self, findings: [Finding]) -> Bool {
  @x % 50 == 25 and @y % 50 == 25 and @reports > 0 and @reports == findings.count(it => @covers(it))
}

spec fn Hazard.is_before(self, other: Hazard) -> Bool {
  (@x, @y, @by is :water) < (other.x, other.y, other.by is :water)
}

// Returns a hazard for each square and kind that has findings, by x, then y, then cliff first.
pub fn tally(findings: [Finding]) -> List<Hazard> {
  // Each finding is counted once, in the hazard of its own square and kind.
  claim every finding in findings { result.any(hazard => hazard.covers(finding)) }
  claim every hazard in result { hazard.counts(findings) }
  claim every j in 0..result.size {
    every i in 0..j { result[i].is_before(result[j]) }
  }

  var counts = List.filled(squares_across * squares_across * 2, 0)
  for done, finding in findings {
    invariant every slot in 0..counts.size {
      counts[slot] == findings[..done].count(it => slot_of(it) == slot)
    }

    counts[slot_of(finding)] += 1
  }

  var hazards = List<Hazard>()
  for slot, reports in counts {
    invariant every it in findings {
      if slot_of(it) < slot { hazards.any(hazard => hazard.covers(it)) }
    }

    if reports > 0 { hazards.push(hazard_in(slot, reports)) }
  }

  hazards
}

// Each square has a slot for cliffs and one for water, and they're numbered in the map's order.
fn slot_of(finding: Finding) -> Int {
  square = finding.at.x / square_size * squares_across + finding.at.y / square_size
  square * 2 + if finding.by is :cliff { 0 } else { 1 }
}

fn hazard_in(slot: Size, reports: Int) -> Hazard {
  claim every finding: Finding { result.covers(finding) == (slot_of(finding) == slot) }

  (column, row) = (slot / 2 / squares_across, slot / 2 % squares_across)
  by: Barrier = if slot % 2 == 0 { :cliff } else { :water }
  Hazard { x: centre_of(column), y: centre_of(row), by, reports }
}

// The middle of a column or a row of squares.
pub fn centre_of(line: Int) -> Coordinate { line * square_size + square_size / 2 }
