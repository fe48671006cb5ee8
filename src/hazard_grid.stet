// Counts the hazards near a stretch without looking at them all. A plan may try 130,000 stretches,
// on a map with 12,800 hazards.
import ./hazards { centre_of, Hazard, square_size, squares_across }
import ./position { Position }
import ./stretch { clearance, Stretch }

// How many hazards each square has, column by column.
pub type HazardGrid { counts: List<Int> }

pub fn HazardGrid.new(hazards: [Hazard]) -> HazardGrid {
  var counts = List.filled(squares_across * squares_across, 0)
  for hazard in hazards {
    counts[hazard.x / square_size * squares_across + hazard.y / square_size] += 1
  }

  HazardGrid { counts }
}

pub fn HazardGrid.count_near(self, line: Stretch) -> Int {
  var count = 0
  (first_column, end_column) = squares_between(
    min(line.from.x, line.to.x) - clearance,
    max(line.from.x, line.to.x) + clearance,
  )

  for column in first_column..end_column {
    (south, north) = line.span_at(centre_of(column))
    (first_row, end_row) = squares_between(south, north)
    for row in first_row..end_row {
      if line.passes_near(Position { x: centre_of(column), y: centre_of(row) }) {
        count += @counts[column * squares_across + row]
      }
    }
  }

  count
}

// The range of columns or rows whose centres are from `low` to `high`.
fn squares_between(low: Int, high: Int) -> (Int, Int) {
  first = (low - square_size / 2).ceil_div(square_size)
  last = (high - square_size / 2).floor_div(square_size)
  (max(first, 0), min(last + 1, squares_across))
}
