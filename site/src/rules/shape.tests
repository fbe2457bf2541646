import ./helpers { shape_through }

fn tent() -> Shape { shape_through([(0, 0), (100, 200), (480, 10)]) }

test "heights follow the straight lines between the points" {
  expect [0, 25, 100, 290, 480].map(along => tent().height_at(along)) == [0, 50, 200, 105, 10]
}

test "points that cross, or stop short of an end, aren't a shape" {
  for places in [[0, 200, 100, 480], [0, 100, 100, 480], [1, 2, 3, 480], [0, 1, 2, 479]] {
    expect Shape.of(places.map(along => Point { along, height: 5 })) is none
  }

  expect Shape.of([]) is none
}

test "a point goes where it's put, but stops short of its neighbors and the ceiling" {
  var shape = tent()
  shape.move_point(1, 300, 40)
  expect shape.points[1] == Point { along: 300, height: 40 }
  shape.move_point(1, 9000, 9000)
  expect shape.points[1] == Point { along: 479, height: 320 }
  shape.move_point(1, -9000, -9000)
  expect shape.points[1] == Point { along: 1, height: 0 }
}

test "an end only goes up and down, and can't be removed" {
  var shape = tent()
  shape.move_point(0, 50, 70)
  shape.remove_point(0)
  shape.remove_point(2)
  expect shape == shape_through([(0, 70), (100, 200), (480, 10)])
}

test "a point is added between its neighbors, and can be removed again" {
  var shape = tent()
  expect shape.add_point(Point { along: 300, height: 7 }) == 2
  expect shape.add_point(Point { along: 300, height: 90 }) is none
  expect shape == shape_through([(0, 0), (100, 200), (300, 7), (480, 10)])
  shape.remove_point(2)
  expect shape == tent()
}

test "a shape takes no more than forty points" {
  var shape = tent()
  for along in 1..60 { _ = shape.add_point(Point { along, height: 9 }) }
  expect shape.points.size == 40
}
