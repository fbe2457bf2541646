// Where things are on the stage. Its unit is one column, x goes right and y goes down.
import ./outline { Length }
import ./passage { left_end }
import ./shape { Point, span }
import ./wheels { view_width }

pub const width = F64(view_width)
pub const height = 600.0
pub const middle = width / 2.0

// A load stands on the deck. The wall ends above the wheels, so that they always show.
pub const deck = 410.0
pub const crack_top = 60.0
pub const wall_foot = 478.0
pub const rail = 552.0

pub data Spot { x: F64, y: F64 }

// The stretch of the stage that a shape is laid over.
pub data Extent { left: F64, length: F64 }

// Something of this length whose middle is `offset` columns right of the stage's.
pub fn Extent.centered(length: Length, offset: Int = 0) -> Extent {
  Extent { left: middle + F64(left_end(offset, length)), length: F64(length) }
}

pub fn Extent.right(self) -> F64 { @left + @length }

pub fn Extent.x_of(self, along: Int) -> F64 { @left + @length * F64(along) / F64(span) }

pub fn Extent.spot_of(self, point: Point) -> Spot {
  Spot { x: @x_of(point.along), y: deck - F64(point.height) }
}
