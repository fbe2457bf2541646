import ./shape { Point, Shape }

// Each pair is a point's place along the shape, and its height.
pub fn shape_through(pairs: [(Int, Int)]) -> Shape {
  Shape.of(pairs.map(((along, height)) => Point { along, height })) else panic("that isn't a shape")
}
