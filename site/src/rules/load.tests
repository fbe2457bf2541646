import random
import ./helpers { sample_load }

test "a load's shape has each part in its place, on the plinth" {
  shape = sample_load().outline().shape
  expect [0, 120, 240, 360, 480].all(along => shape.height_at(along) == 44)
  expect [60, 160, 180, 300, 390].map(along => shape.height_at(along)) == [144, 244, 212, 94, 194]
}

test "a flipped part is its own mirror image" {
  var parts = sample_load().parts
  parts[3] = parts[3].flipped()
  expect shape_of(parts).height_at(450) == 194
  expect shape_of(parts).height_at(368) == 83
}

test "wider shares get more of the span" {
  var parts = sample_load().parts
  parts[0].share = 4
  parts[1].share = 6
  expect [0, 1, 2, 3].map(i => bounds_of(parts, i)) == [(0, 96), (96, 240), (240, 360), (360, 480)]
}

test "every prop makes a shape, even at its narrowest" (part: Part) {
  for prop in Prop.all {
    wide = Part { ..part, prop, share: 6 }
    shape = shape_of([wide, Part { ..wide, share: 4 }, wide, wide])
    expect shape.points.size == 4 * prop.corners().size + 5
  }
}

test "no two parts of a load are the same prop or the same height" (seed: u32) {
  var rng = random.new(seed)
  parts = Load.drawn_from(edit rng, 400).parts
  expect Set.of(parts.map(part => part.prop)).size == 4
  expect parts.map(part => Int(part.rise)).sorted() == [80, 125, 170, 215]
}
