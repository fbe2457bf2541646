test Estimate.of {
  [0, 0, 0, 6, 6, 6]       => Estimate { mean: 3, margin: 3 }
  [1, 1, 1, 7, 7, 7]       => Estimate { mean: 4, margin: 3 }
  [-5, -5, -5, -5, -5, -5] => Estimate { mean: -5, margin: 0 }
  [0, 0, 0, 0, 0, -1]      => Estimate { mean: 0, margin: 1 }
  // Each mean is a half, and two standard errors are exactly 1.
  [2, 3]                   => Estimate { mean: 3, margin: 1 }
  [-2, -3]                 => Estimate { mean: -3, margin: 1 }
}

// A drawing is from 18% to 550% of its load's length.
type Difference = Int where -532 <= it <= 532

test "an estimate agrees with the textbook's sums" (
  first: Difference,
  second: Difference,
  rest: List<Difference>,
) {
  differences = ([first, second] + rest).map(each => Int(each))
  count = F64(differences.size)
  mean = F64(differences.sum()) / count
  var squares = 0.0
  for each in differences { squares += (F64(each) - mean) * (F64(each) - mean) }
  margin = 2.0 * (squares / (count - 1.0)).sqrt() / count.sqrt()

  // The allowance is for the error of floating point.
  estimate = Estimate.of(differences)
  expect F64(estimate.mean) == mean.round() and F64(estimate.margin) == (margin - 1e-9).ceil()
}

test "five thousand shifts of the wildest drawings overflow nothing" {
  differences = List.filled_by(15_000, i => if i % 2 == 0 { 532 } else { -532 })
  expect Estimate.of(differences) == Estimate { mean: 0, margin: 9 }
}
