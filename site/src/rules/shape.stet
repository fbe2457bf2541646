// A shape is a skyline with no length of its own. Its points are placed in steps from its left end
// to its right, so it's the same shape however far it's stretched.
import json { Json }

// Every shape is this many steps across.
pub const span = 480

// Heights are in centimeters above the wagon's deck.
pub const tallest = 320
pub const most_points = 40

pub type Along = Int where 0 <= it <= span
pub type Height = Int where 0 <= it <= tallest

pub data Point { along: Along, height: Height }
pub Point is Json

// The points reach from end to end, and never cross.
pub type Shape { pub readonly points: List<Point> }
  claim 2 <= @points.size <= most_points
  claim @points[0].along == 0 and @points[@points.size - 1].along == span
  claim every i in 1..@points.size { @points[i - 1].along < @points[i].along }

pub Shape is Json

// Returns none if the points cross, or don't reach from end to end.
pub fn Shape.of(take points: List<Point>) -> Shape? {
  if not (2 <= points.size <= most_points) { return none }
  if points[0].along != 0 or points[points.size - 1].along != span { return none }
  for i in 1..points.size {
    if points[i - 1].along >= points[i].along { return none }
  }

  Shape { points }
}

pub fn Shape.is_end(self, index: Int) -> Bool { index == 0 or index == @points.size - 1 }

pub fn Shape.heights(self) -> List<Int> { @points.map(point => Int(point.height)) }

pub fn Shape.lowest(self) -> Int { @heights().min() else panic("a shape has points") }

pub fn Shape.highest(self) -> Int { @heights().max() else panic("a shape has points") }

pub proof fn points_ascend(shape: Shape) {
  claim every later in 0..shape.points.size {
    every earlier in 0..later { shape.points[earlier].along < shape.points[later].along }
  }
}

// Whether the line between two points is at this height, or less than a centimeter above it.
pub spec fn is_on_line(left: Point, right: Point, along: Int, height: Int) -> Bool {
  (run, climb) = (right.along - left.along, right.height - left.height)
  0 <= climb * (along - left.along) - (height - left.height) * run < run
}

// The height of the straight line between the points on either side, rounded down.
pub fn Shape.height_at(self, along: Along) -> Int {
  claim never panics
  claim every i in 1..@points.size {
    if @points[i - 1].along <= along <= @points[i].along {
      is_on_line(@points[i - 1], @points[i], along, result)
    }
  }

  proof points_ascend(self)
  for i in 1..@points.size {
    (left, right) = (@points[i - 1], @points[i])
    if along <= right.along {
      weighted = left.height * (right.along - along) + right.height * (along - left.along)
      prove is_on_line(left, right, along, weighted / (right.along - left.along))
      prove if along == right.along { weighted / (right.along - left.along) == right.height }
      return weighted / (right.along - left.along)
    }
  }

  panic("a shape's last point is at its right end")
}

// The height at every step, from left to right.
pub fn Shape.profile(self) -> List<Int> {
  claim result.size == span + 1
  claim every along in 0..=span { result[along] == @height_at(along) }

  List.filled_by(span + 1, along => @height_at(along))
}

// Moves a point as near to the place as it can go. It stops short of its neighbors, and the two
// ends only go up and down.
pub fn Shape.move_point(edit self, index: Size, along: Int, height: Int) {
  require index < @points.size
  claim @points.size == old @points.size
  claim every i, point in old @points { i == index or @points[i] == point }
  claim if 0 <= height <= tallest { @points[index].height == height }

  reached = if @is_end(index) {
    @points[index].along
  } else {
    along.clamp(@points[index - 1].along + 1, @points[index + 1].along - 1)
  }

  @points[index] = Point { along: reached, height: height.clamp(0, tallest) }
}

// Returns the new point's index, or none if there's no room for it.
pub fn Shape.add_point(edit self, point: Point) -> Size? {
  claim if result is some(index) {
    @points == (old @points)[..index] + [point] + (old @points)[index..]
  } else {
    identical(self, old self)
  }

  if @points.size == most_points { return none }
  index = try @points.find_where(other => other.along >= point.along)
  if @points[index].along == point.along { return none }
  @points.insert(index, point)
  index
}

// The two ends can't be removed.
pub fn Shape.remove_point(edit self, index: Size) {
  require index < @points.size

  if not @is_end(index) { _ = @points.remove(index) }
}
