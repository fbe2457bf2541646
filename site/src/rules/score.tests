import ./helpers { sample_load, shape_through }

test "each percent of length costs two points, whether it's over or under" {
  expect [500, 450, 550, 499, 250, 880].map(drawn => length_score(500, drawn))
    == [100, 80, 80, 99, 0, 0]
  expect [400, 402, 403, 750].map(drawn => percent_of_length(500, drawn)) == [80, 80, 81, 150]
}

// This is 100 high for 241 steps, and `right` high for 240.
fn step_to(right: Int) -> Shape {
  shape_through([(0, 100), (240, 100), (241, right), (480, right)])
}

test "shape is scored against chance" {
  // At 150 or 250 a drawing misses by 240 × 50. Shuffled, the first would miss by about twice that
  // and the second by three times, so they lose a quarter and a ninth.
  expect [200, 150, 250, 190, 199, 100, 0].map(right => shape_score(step_to(200), step_to(right)))
    == [100, 75, 88, 99, 99, 0, 0]
}

test "extra points along a straight edge cost nothing" {
  slope = shape_through([(0, 0), (480, 240)])
  expect shape_score(slope, shape_through([(0, 0), (100, 50), (480, 240)])) == 100
}

test "four plain peaks in about the right places earn something" {
  drawn = shape_through([
    (0, 44), (60, 190), (120, 44), (180, 220), (240, 44), (300, 130), (360, 44), (420, 160),
    (480, 44),
  ])
  expect 40 <= shape_score(sample_load().outline().shape, drawn) <= 70
}
