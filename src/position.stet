// A place on a map. A reply has a place's `x` and `y` among its own fields, and all other code
// passes a Position.
import vectors { Vec2, vec2 }
import ./ground { Point }

// In whole metres. Unlike a Point it may be outside the valley, as a map may put a landmark there.
pub data Position { x: Int, y: Int }

pub fn Position.new(point: Point) -> Position { Position { x: point.x, y: point.y } }

pub fn Position.vector(self) -> Vec2<F64> { vec2(F64(@x), F64(@y)) }
