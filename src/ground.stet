// The real ground of a valley: a grid of square, flat-topped cells, and where its landmarks stand.
// Lengths are whole metres. x runs east and y runs north, from the south-west corner.
import json { Json }
import vectors { Vec2, vec2 }
import ./landmarks { Landmark }

pub const cell_size = 25
pub const cells_across = 160
pub const width = cell_size * cells_across

// Nobody can climb or descend more than this from one cell to the next.
pub const highest_step = 12

pub type Coordinate = Int where 0 <= it < width
pub type CellIndex = Int where 0 <= it < cells_across

pub data Point is Json { x: Coordinate, y: Coordinate }
pub data Cell { column: CellIndex, row: CellIndex }

pub fn Point.cell(self) -> Cell { Cell { column: @x / cell_size, row: @y / cell_size } }

pub fn Point.vector(self) -> Vec2<F64> { vec2(F64(@x), F64(@y)) }

pub fn Point.is_within(self, metres: u16, other: Point) -> Bool {
  (dx, dy) = (other.x - @x, other.y - @y)
  dx * dx + dy * dy <= Int(metres) * metres
}

pub fn Cell.centre(self) -> Point {
  Point { x: @column * cell_size + cell_size / 2, y: @row * cell_size + cell_size / 2 }
}

// The cell's position in a list that has an item for each cell, row by row.
pub fn Cell.index(self) -> Int { @row * cells_across + @column }

// The cells that share a side with this one.
pub fn Cell.neighbours(self) -> List<Cell> {
  [(1, 0), (0, 1), (-1, 0), (0, -1)].filter_map(((east, north)) => {
    Cell { column: try CellIndex.of(@column + east), row: try CellIndex.of(@row + north) }
  })
}

// Each cell's height above the lakes. A cell at 0 is water.
pub data Terrain { heights: List<u16> } where heights.size == cells_across * cells_across

pub fn Terrain.new(height_of: fn(Cell) -> u16) -> Terrain {
  var heights = List<u16>()
  for row in 0..cells_across {
    for column in 0..cells_across { heights.push(height_of(Cell { column, row })) }
  }

  Terrain { heights }
}

pub fn Terrain.height(self, cell: Cell) -> u16 { @heights[cell.index()] }

pub type Obstacle = water | cliff | valley_edge
pub Obstacle is Json

// Returns what stops someone from stepping between two neighbouring cells, if anything does.
pub fn Terrain.obstacle(self, from: Cell, to: Cell) -> Obstacle? {
  if @height(to) == 0 { return :water }
  if (Int(@height(to)) - @height(from)).abs() > highest_step { :cliff } else { none }
}

// `sites` has each landmark's place, in the order of `Landmark.all`.
pub data Ground { terrain: Terrain, sites: List<Point> } where sites.size == Landmark.all.size

pub fn Ground.site(self, landmark: Landmark) -> Point { @sites[Int(landmark)] }

// Where a landmark really is, as a reply gives it.
pub data Site is Json { landmark: Landmark, x: Int, y: Int }

pub fn Site.new(landmark: Landmark, point: Point) -> Site {
  Site { landmark, x: point.x, y: point.y }
}
