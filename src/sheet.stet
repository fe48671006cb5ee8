// A map as plain text, for a terminal. North is up.
import ./chart { Chart, Placed }
import ./ground { Obstacle, width }
import ./landmarks { Landmark }
import ./notes { Barrier }
import ./position { Position }

// A character is about twice as tall as it's wide.
const columns = 80
const rows = 40

table mark_of(halted_by: Obstacle?) -> u8 {
  none               => '.'
  some(:water)       => '~'
  some(:cliff)       => '^'
  some(:valley_edge) => '#'
}

table hazard_mark(by: Barrier) -> u8 {
  :water => '~'
  :cliff => '^'
}

// No two landmarks begin with the same letter.
fn initial(landmark: Landmark) -> u8 { landmark.name[0].upper_ascii() }

pub fn draw(drawn: Chart) -> Text {
  var grid = List.filled(rows, List.filled(columns, u8(' ')))

  // Later marks cover earlier ones, so cliffs go before water, and plain stops before halted ones.
  for hazard in drawn.hazards.sorted_by(it => it.by is :water) {
    put(edit grid, hazard.position(), hazard_mark(hazard.by))
  }

  for stop in drawn.stops.sorted_by(it => it.halted_by is not none) {
    put(edit grid, stop.position(), mark_of(stop.halted_by))
  }

  for placed in drawn.landmarks { put(edit grid, placed.position(), initial(placed.landmark)) }

  border = "+{"-".repeat(columns)}+"
  var lines: List<Text> = [border]
  for row in reverse 0..rows {
    label = if row % 5 == 0 { " {row * width / rows}" } else { "" }
    lines.push("|{grid[row].utf8_lossy()}|{label}")
  }

  lines.push(border)
  lines.push(" " + [0, 1, 2, 3].map(km => "{km * 1_000}".pad_end(columns / 4)).join("").trim_end())
  lines.push(" . a stop   ~ halted by water   ^ halted by a cliff   # halted by the valley's edge")
  lines.push(" ~ water and ^ a cliff are also hazards that scouts reported")
  lines.push("")
  lines += drawn.landmarks.map(key_line)
  if not drawn.unplaced.is_empty() {
    lines.push(
      " Sighted, but not yet fixed: {drawn.unplaced.map(it => it.landmark.name).join(", ")}"
    )
  }

  lines.join("\n") + "\n"
}

// A spot near the edge may be fitted just outside the valley, and is then drawn at the edge.
fn put(edit grid: List<List<u8>>, at: Position, mark: u8) {
  grid[at.y.clamp(0, width - 1) * rows / width][at.x.clamp(0, width - 1) * columns / width] = mark
}

fn key_line(placed: Placed) -> Text {
  place = "{"{placed.x}".pad_start(4)} E {"{placed.y}".pad_start(4)} N"
  error = if placed.landmark.is_hilltop() { "known" } else { "within {placed.error.major} m" }
  " {Char(initial(placed.landmark))} {placed.landmark.name.pad_end(15)} {place}  {error}"
}
