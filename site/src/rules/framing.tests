test "the usual stage is 600 rows high, and enlarges nothing" {
  usual = Framing.usual()
  expect usual.height() == 600 and usual.enlargement() == 1.0 and not usual.is_close_up()
}

test "a close-up is three times as large where that fits" {
  for framing in [Framing.close_up(370, 800), Framing.close_up(300, 568)] {
    expect framing.height() == 1556 and framing.enlargement() == 3.0 and framing.is_close_up()
  }
}

// At 370 pixels across, 1556 rows are 599.7 pixels high.
test "in a lower window, it's as large as fits" {
  expect Framing.close_up(370, 600).height() == 1556
  expect Framing.close_up(370, 599).height() == 1554
  expect Framing.close_up(540, 600).height() == 1066
}

test "it's never smaller than usual, and a stage may have no width" {
  expect Framing.close_up(540, 100) == Framing.usual()
  expect Framing.close_up(540, 0) == Framing.usual()
  expect Framing.close_up(0, 0).enlargement() == 3.0
}
