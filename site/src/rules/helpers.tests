import ./load { Load, Part }
import ./shape { Point, Shape }

// Each pair is a point's place along the shape, and its height.
pub fn shape_through(pairs: [(Int, Int)]) -> Shape {
  Shape.of(pairs.map(((along, height)) => Point { along, height })) else panic("that isn't a shape")
}

// Four parts of 120 steps each, whose rises are 100, 200, 50 and 150.
pub fn sample_load() -> Load {
  parts: List<Part> = [
    Part { prop: :wardrobe, share: 5, rise: 100 },
    Part { prop: :volcano, share: 5, rise: 200 },
    Part { prop: :ghost, share: 5, rise: 50 },
    Part { prop: :boot, share: 5, rise: 150 },
  ]

  Load { parts, length: 600 }
}

// A drawing whose points are evenly spaced, at these heights.
pub fn evenly_spaced(heights: [Int]) -> Shape {
  shape_through(List.filled_by(heights.size, i => (480 * i / (heights.size - 1), heights[i])))
}

pub const bottle_first = Load {
  parts: [
    Part { prop: :bottle, share: 5, rise: 125 },
    Part { prop: :fin, share: 5, rise: 215 },
    Part { prop: :volcano, share: 5, rise: 170 },
    Part { prop: :boot, share: 5, rise: 80 },
  ],
  length: 600,
}
