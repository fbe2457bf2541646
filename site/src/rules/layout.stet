// Where things are on the stage. Its unit is one column, x goes right and y goes down.
import ./outline { Length }
import ./passage { left_end }
import ./shape { Point, span }
import ./wheels { view_width }

// The stage's height in rows, which are as tall as a column is wide, and how many the wall covers.
pub const view_height = 600
pub const wall_height = 478

pub const width = F64(view_width)
pub const height = F64(view_height)
pub const middle = width / 2.0

// A load stands on the deck. The wall ends above the wheels, so that they always show.
pub const deck = 410.0
pub const ruler = 438.0
pub const crack_top = 60.0
pub const wall_foot = F64(wall_height)
pub const rail = 552.0

pub data Spot { x: F64, y: F64 }
pub Spot is vector

pub fn Spot.distance_to(self, other: Spot) -> F64 { (@x - other.x).hypot(@y - other.y) }

pub table Side | sign: F64 {
  left         | -1.0
  right        | 1.0
}

// The stretch of the stage that a shape is laid over.
pub data Extent { left: F64, length: F64 }

// Something of this length whose middle is `offset` columns right of the stage's.
pub fn Extent.centered(length: Length, offset: Int = 0) -> Extent {
  Extent { left: middle + F64(left_end(offset, length)), length: F64(length) }
}

pub fn Extent.right(self) -> F64 { @left + @length }

pub fn Extent.x_of(self, along: Int) -> F64 { @left + @length * F64(along) / F64(span) }

pub fn Extent.spot_of(self, point: Point) -> Spot {
  Spot { x: @x_of(point.along), y: deck - F64(point.height) }
}

// The step that's nearest to this x. It may be beyond the shape's ends.
pub fn Extent.along_at(self, x: F64) -> Int { nearest((x - @left) * F64(span) / @length) }

pub fn height_at(y: F64) -> Int { nearest(deck - y) }

// The length once the left or right end has been pulled to this x. The other end moves as far.
pub fn Extent.length_reaching(self, x: F64, side: Side) -> Int {
  nearest(@length + 2.0 * side.sign * (x - @grip(side).x))
}

// The ruler under an outline has a grip at each end.
pub fn Extent.grip(self, side: Side) -> Spot {
  Spot { x: if side == :left { @left } else { @right() }, y: ruler }
}

fn nearest(number: F64) -> Int { number.round().to_int_clamped(-100_000, 100_000) }
