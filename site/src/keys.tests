// The keys have to be able to draw whatever the pointer can.
import ./easel
import ./rules/sketch { Sketch }

// Keeps pressing any key that lessens the distance, and returns what's left when none does.
fn nearest_by_keys(edit sketch: Sketch, distance: fn(Sketch) -> Int) -> Int {
  loop {
    before = distance(sketch)
    for command in easel.commands() {
      var tried = copy sketch
      tried.apply(command.id)
      if tried.selected == sketch.selected and distance(tried) < distance(sketch) { sketch = tried }
    }

    if distance(sketch) == before { return before }
  }
}

test "the keys can give an outline the length of a load of 5.84 m" {
  var sketch = Sketch()
  expect nearest_by_keys(edit sketch, tried => (tried.outline.length - 584).abs()) == 0
}
