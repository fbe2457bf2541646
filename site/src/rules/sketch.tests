// A blank outline runs from x = 200 to 760 at y = 366, with a point every 70 columns.
import ./outline { Length }

const reach = 14.0

fn at(x: Int, y: Int) -> Spot { Spot { x: F64(x), y: F64(y) } }

fn Sketch.pull(edit self, from: Spot, to: Spot) {
  @press(1, from, reach)
  @drag_to(1, (from + to) / 2.0)
  @drag_to(1, to)
  @release()
}

test "a point follows the pointer from where it was picked up, and that's one step to undo" {
  var sketch = Sketch()
  sketch.pull(at(345, 361), at(380, 205))
  expect sketch.outline.shape.points[2] == Point { along: 150, height: 200 }
  expect sketch.outline.length == 560
  sketch.apply(:undo)
  expect sketch.outline == Outline.blank() and not sketch.can_undo()
  sketch.apply(:redo)
  expect sketch.outline.shape.points[2].height == 200
}

test "a grip changes the length and leaves the shape alone" {
  var sketch = Sketch()
  sketch.pull(at(760, 438), at(780, 100))
  expect sketch.outline == Outline { ..Outline.blank(), length: 600 }
  sketch.pull(at(180, 438), at(900, 438))
  expect sketch.outline == Outline { ..Outline.blank(), length: 160 }
}

test "an end point changes its own height and the length" {
  var sketch = Sketch()
  sketch.pull(at(200, 366), at(150, 360))
  expect sketch.outline.length == 660 and sketch.selected_point() == Point { along: 0, height: 50 }
}

test "raising an end point leaves an odd length alone" {
  var sketch = Sketch()
  sketch.apply(:stretch(1))
  sketch.pull(at(761, 366), at(761, 300))
  expect sketch.selected_point().height == 110 and sketch.outline.length == 561
}

test "an end that's pulled out by some columns adds twice that, whatever the length was" (
  length: Length,
  side: Side,
  is_grip: Bool,
) {
  var sketch = Sketch(outline: Outline { ..Outline.blank(), length })
  end = Extent.centered(length).grip(side)
  from = Spot { x: end.x, y: if is_grip { end.y } else { 366.0 } }
  sketch.press(1, from, reach)
  for columns in [0, 7, -3, 0] {
    sketch.drag_to(1, from + Spot { x: side.sign * F64(columns), y: -20.0 })
    expect sketch.outline.length == (length + 2 * columns).clamp(160, 880)
  }
}

test "a press on the bare wall adds a point, but not beside or below the outline" {
  var sketch = Sketch()
  for spot in [at(100, 200), at(500, 450), at(500, 20), at(270, 366)] { sketch.pull(spot, spot) }
  expect sketch.outline == Outline.blank() and not sketch.can_undo()
  sketch.pull(at(305, 200), at(312, 190))
  expect sketch.selected == 2 and sketch.selected_point() == Point { along: 96, height: 220 }
}

test "a second finger doesn't take over a drag" {
  var sketch = Sketch()
  sketch.press(1, at(270, 366), reach)
  sketch.press(2, at(500, 200), reach)
  sketch.drag_to(2, at(500, 100))
  expect sketch.outline == Outline.blank() and sketch.is_held_by(1) and not sketch.is_held_by(2)
}

test "a canceled drag takes away the point that it made" {
  var sketch = Sketch()
  sketch.press(1, at(700, 150), reach)
  sketch.cancel_drag()
  sketch.drag_to(1, at(650, 100))
  expect sketch.outline == Outline.blank() and not sketch.can_undo()
}

test "removing the point that's being dragged doesn't drag its neighbor" {
  var sketch = Sketch()
  sketch.press(1, at(270, 366), reach)
  sketch.apply(:remove)
  sketch.drag_to(1, at(300, 100))
  expect sketch.outline.shape.points.size == 8 and sketch.outline.shape.highest() == 44
}

type Step = press(u8, u8) | move(u8, u8) | release | cancel | key(u8)

const edits: List<Edit> = [
  :select_by(1), :select_by(-1), :raise(40), :slide(-70), :stretch(90), :add, :remove, :clear,
  :undo, :redo,
]

test "after any steps, a point is selected and undo leads back to the blank outline" (
  steps: [Step],
) {
  var sketch = Sketch()
  for step in steps {
    match step {
      :press(x, y) => sketch.press(1, at(190 + 2 * Int(x), 200 + Int(y)), reach)
      :move(x, y) => sketch.drag_to(1, at(4 * Int(x), 3 * Int(y)))
      :release => sketch.release()
      :cancel => sketch.cancel_drag()
      :key(number) => sketch.apply(edits[Int(number) % edits.size])
    }

    expect sketch.selected < sketch.outline.shape.points.size
  }

  sketch.release()
  while sketch.can_undo() { sketch.apply(:undo) }
  expect sketch.outline == Outline.blank()
}
