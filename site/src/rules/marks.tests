import ./helpers { sample_load }
import ./load { shape_of }

test "the right shape at the wrong length loses only for length" {
  marks = Marks.of(sample_load(), Outline { ..sample_load().outline(), length: 420 })
  expect marks == Marks { percent_of_length: 70, length: 40, shape: 100, order: [0, 1, 2, 3] }
  expect marks.is_in_order()
}

test "swapped parts at the right length lose nothing for length" {
  var parts = sample_load().parts
  parts.swap(1, 2)
  marks = Marks.of(sample_load(), Outline { shape: shape_of(parts), length: 600 })
  expect marks.length == 100 and marks.shape < 50
  expect marks.order == [0, 2, 1, 3] and marks.pairs_in_order() == 5
  expect not marks.is_in_order()
}
