import random { Rng }
import ./helpers { sample_load, shape_through }
import ./outline { Outline }
import ./shape { span }

test "there are twenty-four orders, and the true one is first" {
  expect Set.of(orders_of(4)).size == 24
  expect orders_of(4)[0] == [0, 1, 2, 3]
}

test "pairs are counted if they're the right way round" {
  orders: List<Order> = [[0, 1, 2, 3], [1, 0, 2, 3], [3, 0, 1, 2], [3, 2, 1, 0]]
  expect orders.map(order => pairs_in_order(order)) == [6, 5, 3, 0]
}

// One plain peak for each part, as a hurried player would draw.
fn peaks(a: Int, b: Int, c: Int, d: Int) -> Shape {
  shape_through([
    (0, 60),
    (60, a),
    (120, 60),
    (180, b),
    (240, 60),
    (300, c),
    (360, 60),
    (420, d),
    (480, 60),
  ])
}

test "rough peaks are enough to show the order" {
  expect remembered_order(sample_load(), peaks(170, 260, 100, 200)) == [0, 1, 2, 3]
  expect remembered_order(sample_load(), peaks(260, 170, 100, 200)) == [1, 0, 2, 3]
}

test "a flat drawing shows no order" (seed: u32) {
  var rng = random.new(seed)
  expect remembered_order(Load.drawn_from(edit rng, 400), Outline.blank().shape) is none
}

test "any arrangement is recognized, and so is its mirror image" (seed: u32, is_mirrored: Bool) {
  var rng = random.new(seed)
  load = Load.drawn_from(edit rng, 400)
  order = rng.choice(orders_of(4)) else panic("there are orders")
  expect remembered_order(load, Arrangement { order, is_mirrored }.shape(load)) == order
}

// Every point is up to 15 steps and 25 centimeters out.
fn shaky_copy(shape: Shape, edit rng: Rng) -> Shape {
  var shaken = shape
  for i, point in shape.points {
    shaken.move_point(i, point.along + rng.below(31) - 15, point.height + rng.below(51) - 25)
  }

  shaken
}

test "a shaky hand isn't mistaken for a muddled memory" {
  var rng = random.new(1)
  for _ in 0..200 {
    load = Load.drawn_from(edit rng, 400)
    expect remembered_order(load, shaky_copy(load.outline().shape, edit rng)) == [0, 1, 2, 3]
  }
}

test "four rough peaks aren't mistaken for a forgotten part" {
  var rng = random.new(1)
  for _ in 0..200 {
    load = Load.drawn_from(edit rng, 400)
    tops = load.parts.map(part => 44 + part.rise + rng.below(41) - 20)
    expect remembered_order(load, peaks(tops[0], tops[1], tops[2], tops[3]))?.size == 4
  }
}

test "a drawing that's too low all over still shows its order" {
  expect remembered_order(sample_load(), peaks(110, 150, 80, 130)) == [0, 1, 2, 3]
}

test "one spike isn't enough to show an order" {
  spike = shape_through([(0, 100), (180, 100), (240, 280), (300, 100), (480, 100)])
  expect remembered_order(sample_load(), spike) is none
}

test "evenly spaced peaks are matched by height to parts of uneven widths" {
  parts: List<Part> = [
    Part { prop: :cat, share: 4, rise: 125 },
    Part { prop: :boot, share: 5, rise: 170 },
    Part { prop: :bottle, share: 4, rise: 215 },
    Part { prop: :rocket, share: 6, rise: 80 },
  ]

  drawn = shape_through([
    (0, 44), (60, 210), (120, 44), (180, 160), (240, 44), (300, 250), (360, 44), (420, 130),
    (480, 44),
  ])
  expect remembered_order(Load { parts, length: 642 }, drawn) == [1, 0, 2, 3]
}

test "no drawing is credited with more parts than its dips allow" (seed: u32) {
  var rng = random.new(seed)
  load = Load.drawn_from(edit rng, 400)

  // The load's own outline with some points left out is as near as a wrong drawing gets.
  var drawn = copy load.outline().shape
  for _ in 0..rng.below(30) { drawn.remove_point(rng.below(drawn.points.size)) }
  expect (remembered_order(load, drawn)?.size else 0) <= dips_in(drawn) + 1
}

// Places these heights anywhere along an outline.
fn scattered(heights: [Int], edit rng: Rng) -> Shape {
  inner = rng.sample(List.filled_by(span - 1, i => i + 1), heights.size - 2).sorted()
  places = [0] + inner + [span]
  shape_through(List.filled_by(heights.size, i => (places[i], heights[i])))
}

// The heights of four bumpy humps with these tops. Either end may have low ground or none.
fn bumpy_humps(tops: [Int], edit rng: Rng) -> List<Int> {
  var heights = List.filled_by(rng.below(3), _ => rng.below(75))
  for i, top in tops {
    if i > 0 {
      heights.extend(List.filled_by(1 + rng.below(3), _ => rng.below(75)))
    }

    var hump = List.filled_by(rng.below(5), _ => 75 + rng.below(top - 74))
    hump.insert(rng.below(hump.size + 1), top)
    heights.append(hump)
  }

  heights + List.filled_by(rng.below(3), _ => rng.below(75))
}

test "four humps of clearly different heights give the order, wherever they lie" (seed: u32) {
  var rng = random.new(seed)
  load = Load.drawn_from(edit rng, 400)
  order = rng.choice(orders_of(4)) else panic("there are orders")

  // A load's parts rise 80, 125, 170 and 215 cm, and these are their humps' tops.
  var tops = List<Int>()
  for _ in 0..4 {
    tops.push((tops.last() else 65) + 10 + rng.below(2) * rng.below(50))
  }

  heights = bumpy_humps(order.map(i => tops[(load.parts[i].rise - 80) / 45]), edit rng)
  for _ in 0..3 {
    drawn = scattered(heights, edit rng)
    found = remembered_order(load, drawn)
    if dips_in(drawn) >= 3 { expect found == order } else { expect (found?.size else 0) < 4 }
  }
}
