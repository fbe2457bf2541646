// The keys have to be able to draw whatever the pointer can.
import ./easel
import ./rules/outline { Length }
import ./rules/shape { Point }
import ./rules/sketch { Sketch }

// Keeps pressing any key that lessens the distance, and returns what's left when none does.
fn nearest_by_keys(edit sketch: Sketch, distance: fn(Sketch) -> Int) -> Int {
  loop {
    before = distance(sketch)
    for command in easel.commands() {
      var tried = copy sketch
      tried.apply(command.id)
      if command.id is :raise(_) | :slide(_) | :stretch(_) and distance(tried) < distance(sketch) {
        sketch = tried
      }
    }

    if distance(sketch) == before { return before }
  }
}

test "the keys can give an outline the length of a load of 5.84 m" {
  var sketch = Sketch()
  expect nearest_by_keys(edit sketch, tried => (tried.outline.length - 584).abs()) == 0
}

test "the keys can make any length, and take a point to any place between the ends" (
  length: Length,
  goal: Point,
) {
  if goal.along is 0 | 480 { return }
  var sketch = Sketch()
  sketch.apply(:select_by(1))
  for _ in 0..6 { sketch.apply(:remove) }
  expect nearest_by_keys(edit sketch, tried => (tried.outline.length - length).abs()) == 0
  _ = nearest_by_keys(edit sketch, tried => {
    point = tried.selected_point()
    (point.along - goal.along).abs() + (point.height - goal.height).abs()
  })

  expect sketch.selected_point() == goal
}
