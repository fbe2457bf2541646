import random
import ./helpers { sample_load, shape_through }

test "the right shape at the wrong length loses only for length" {
  marks = Marks.of(sample_load(), Outline { ..sample_load().outline(), length: 420 })
  expect marks == Marks { percent_of_length: 70, length: 40, shape: 100, order: [0, 1, 2, 3] }
  expect marks.is_in_order()
}

test "swapped parts at the right length lose nothing for length" {
  var parts = sample_load().parts
  parts.swap(1, 2)
  marks = Marks.of(sample_load(), Outline { shape: shape_of(parts), length: 600 })
  expect marks.length == 100 and marks.shape < 50
  expect marks.order == [0, 2, 1, 3] and marks.pairs_in_order() == 5
  expect not marks.is_in_order()
}

// The claim's mirror image is made of the load's parts, turned round. This one is made of its
// points, and can differ from that by a step, because the edges between parts are rounded down.
test "a load's points, reflected from left to right, are marked as back to front" (seed: u32) {
  var rng = random.new(seed)
  load = Load.drawn_from(edit rng, 600)
  points = load.outline().shape.points.reversed()
  reflected = shape_through(points.map(point => (480 - Int(point.along), Int(point.height))))
  marks = Marks.of(load, Outline { shape: reflected, length: 600 })
  expect marks.order == [3, 2, 1, 0] and marks.pairs_in_order() == 0

  turned = shape_of(load.parts.reversed().map(part => part.flipped()))
  expect turned.points.size == reflected.points.size
  for i, point in turned.points {
    expect point.height == reflected.points[i].height
    expect (point.along - reflected.points[i].along).abs() <= 1
  }
}

test "a drawing that leaves a part out isn't told that every part is in its place" {
  points = sample_load().outline().shape.points.filter(point => not (240 < point.along < 360))
  shape = Shape.of(points) else panic("the ends are still there")
  marks = Marks.of(sample_load(), Outline { shape, length: 600 })
  expect not marks.is_in_order()
  expect marks.order == [0, 1, 3] and marks.pairs_in_order() == 3
}
