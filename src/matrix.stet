// The little linear algebra that the fit needs. Its unknowns are points, so its matrices are made
// of 2 by 2 blocks.
import vectors { Vec2, vec2 }

// `xy` is in row x and column y.
pub data Block { xx: F64 = 0.0, xy: F64 = 0.0, yx: F64 = 0.0, yy: F64 = 0.0 }

pub fn Block.diagonal(value: F64) -> Block { Block { xx: value, yy: value } }

// The column `a` times the row `b`.
pub fn Block.outer(a: Vec2<F64>, b: Vec2<F64>) -> Block {
  Block { xx: a.x * b.x, xy: a.x * b.y, yx: a.y * b.x, yy: a.y * b.y }
}

pub fn Block.plus(self, other: Block) -> Block {
  Block { xx: @xx + other.xx, xy: @xy + other.xy, yx: @yx + other.yx, yy: @yy + other.yy }
}

pub fn Block.minus(self, other: Block) -> Block {
  Block { xx: @xx - other.xx, xy: @xy - other.xy, yx: @yx - other.yx, yy: @yy - other.yy }
}

pub fn Block.apply(self, v: Vec2<F64>) -> Vec2<F64> {
  vec2(@xx * v.x + @xy * v.y, @yx * v.x + @yy * v.y)
}

pub fn Block.times(self, other: Block) -> Block {
  (left, right) = (@apply(vec2(other.xx, other.yx)), @apply(vec2(other.xy, other.yy)))
  Block { xx: left.x, xy: right.x, yx: left.y, yy: right.y }
}

// The block has to be positive definite.
pub fn Block.inverse(self) -> Block {
  determinant = @xx * @yy - @xy * @yx
  if not (determinant > 0.0) { panic("the block is positive definite") }
  scale = 1.0 / determinant
  Block { xx: @yy * scale, xy: -@xy * scale, yx: -@yx * scale, yy: @xx * scale }
}

// A square matrix of blocks.
pub type Matrix { size: Size, blocks: List<Block> }

pub fn Matrix.diagonal(size: Size, value: F64) -> Matrix {
  var matrix = Matrix { size, blocks: List.filled(size * size, Block {}) }
  for i in 0..size { matrix.set(i, i, Block.diagonal(value)) }
  matrix
}

pub fn Matrix.at(self, row: Int, column: Int) -> Block { @blocks[row * @size + column] }

pub fn Matrix.set(edit self, row: Int, column: Int, block: Block) {
  @blocks[row * @size + column] = block
}

pub fn Matrix.add(edit self, row: Int, column: Int, block: Block) {
  @set(row, column, @at(row, column).plus(block))
}

pub fn Matrix.apply(self, vectors: [Vec2<F64>]) -> List<Vec2<F64>> {
  List.filled_by(@size, row => {
    var total = vec2(0.0, 0.0)
    for column, v in vectors { total += @at(row, column).apply(v) }
    total
  })
}

// Gauss-Jordan elimination. The matrix has to be positive definite, so no rows need swapping.
pub fn Matrix.invert(edit self) {
  for pivot in 0..@size {
    scale = @at(pivot, pivot).inverse()
    @set(pivot, pivot, Block.diagonal(1.0))
    for column in 0..@size { @set(pivot, column, scale.times(@at(pivot, column))) }

    for row in 0..@size {
      factor = @at(row, pivot)
      if row == pivot or factor == Block {} { continue }
      @set(row, pivot, Block {})
      for column in 0..@size {
        @set(row, column, @at(row, column).minus(factor.times(@at(pivot, column))))
      }
    }
  }
}
