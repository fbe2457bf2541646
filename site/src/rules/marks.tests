import random
import ./helpers { bottle_first, evenly_spaced, peaks_at, sample_load, shape_through }
import ./load { Part, bounds_of }

test "the right shape at the wrong length loses only for length" {
  marks = Marks.of(sample_load(), Outline { ..sample_load().outline(), length: 420 })
  expect marks == Marks { percent_of_length: 70, length: 40, shape: 100, order: [0, 1, 2, 3] }
  expect marks.is_in_order()
}

test "swapped parts at the right length lose nothing for length" {
  var parts = sample_load().parts
  parts.swap(1, 2)
  marks = Marks.of(sample_load(), Outline { shape: shape_of(parts), length: 600 })
  expect marks.length == 100 and marks.shape < 50
  expect marks.order == [0, 2, 1, 3] and marks.pairs_in_order() == 5
  expect not marks.is_in_order()
}

// The claim's mirror image is made of the load's parts, turned round. This one is made of its
// points, and can differ from that by a step, because the edges between parts are rounded down.
test "a load's points, reflected from left to right, are marked as back to front" (seed: u32) {
  var rng = random.new(seed)
  load = Load.drawn_from(edit rng, 600)
  points = load.outline().shape.points.reversed()
  reflected = shape_through(points.map(point => (480 - Int(point.along), Int(point.height))))
  marks = Marks.of(load, Outline { shape: reflected, length: 600 })
  expect marks.order == [3, 2, 1, 0] and marks.pairs_in_order() == 0

  turned = shape_of(load.parts.reversed().map(part => part.flipped()))
  expect turned.points.size == reflected.points.size
  for i, point in turned.points {
    expect point.height == reflected.points[i].height
    expect (point.along - reflected.points[i].along).abs() <= 1
  }
}

test "a drawing that leaves a part out isn't told that every part is in its place" {
  points = sample_load().outline().shape.points.filter(point => not (240 < point.along < 360))
  shape = Shape.of(points) else panic("the ends are still there")
  marks = Marks.of(sample_load(), Outline { shape, length: 600 })
  expect not marks.is_in_order()
  expect marks.order == [0, 1, 3] and marks.pairs_in_order() == 3
}

// Draws the parts in this order, but only the ones that are kept. The others leave bare plinth, or
// no room at all.
fn drawing_of(load: Load, order: [Size], kept: [Size], is_closed_up: Bool) -> Shape {
  if is_closed_up { return shape_of(kept.map(i => load.parts[i])) }
  parts = order.map(i => load.parts[i])
  var points = copy shape_of(parts).points
  for place, index in order {
    (from, to) = bounds_of(parts, place)
    if not kept.has(index) { points.retain(point => not (from < point.along < to)) }
  }

  Shape.of(points) else panic("the ends are still there")
}

test "a drawing of some of the parts earns just the pairs that it has the right way round" (
  seed: u32,
  is_closed_up: Bool,
) {
  var rng = random.new(seed)
  load = Load.drawn_from(edit rng, 600)
  var order: List<Size> = [0, 1, 2, 3]
  if rng.chance(0.5) { rng.shuffle(edit order) }
  forgotten = rng.sample(order, 1 + rng.below(3))
  kept = order.filter(index => not forgotten.has(index))
  shape = drawing_of(load, order, kept, is_closed_up)
  marks = Marks.of(load, Outline { shape, length: 600 })
  expect not marks.is_in_order()
  expect marks.order == if kept.size > 1 { some(copy kept) } else { none }
  rising_pairs = List.filled_by(kept.size, i => kept[..i].count(earlier => earlier < kept[i]))
  expect marks.pairs_in_order() == rising_pairs.sum()
}

fn marks_for(shape: Shape) -> Marks { Marks.of(bottle_first, Outline { shape, length: 600 }) }

test "a hump or a slope has no parts, and keeps its mark for shape" {
  (hump, slope) = (marks_for(evenly_spaced([44, 259, 44])), marks_for(evenly_spaced([259, 44])))
  expect (hump.shape, slope.shape) == (70, 14)
  expect (hump.pairs_in_order(), slope.pairs_in_order()) == (0, 0)
  expect hump.order is none and slope.order is none
}

test "three peaks are three parts, and four are four" {
  three = marks_for(evenly_spaced([44, 169, 44, 259, 44, 124, 44]))
  expect three.order == [0, 1, 3] and three.pairs_in_order() == 3
  expect marks_for(evenly_spaced([44, 169, 44, 259, 44, 214, 44, 124, 44])).pairs_in_order() == 6
}

test "a dip of 20 cm sets a part off, and one of 19 doesn't" {
  expect marks_for(evenly_spaced([44, 169, 149, 259, 194, 214, 104, 124, 44])).pairs_in_order() == 6
  expect marks_for(evenly_spaced([44, 169, 149, 259, 194, 214, 105, 124, 44])).pairs_in_order() <= 3
}

test "heights count for shape, and their proportions for order" {
  points = bottle_first.outline().shape.points
  halved = marks_for(shape_through(points.map(point => (Int(point.along), point.height / 2))))
  expect (halved.pairs_in_order(), halved.shape) == (6, 18)
  level = marks_for(shape_of(bottle_first.parts.map(part => Part { ..part, rise: 150 })))
  expect (level.pairs_in_order(), level.shape) == (0, 78)
}

const narrowing = [40, 25, 20, 15]

test "four peaks of uneven widths lose only for shape" {
  marks = marks_for(peaks_at([169, 259, 214, 124], each([15, 20, 25, 40], narrowing)))
  expect (marks.pairs_in_order(), marks.shape) == (6, 0)
}

fn order_of_peaks(heights: [Int]) -> Order? { marks_for(peaks_at(heights, narrowing)).order }

test "four humps are matched to the parts by which is taller" {
  expect order_of_peaks([130, 200, 165, 100]) == [0, 1, 2, 3]
  expect order_of_peaks([169, 214, 259, 124]) == [0, 2, 1, 3]
  expect order_of_peaks([124, 214, 259, 169]) == [3, 2, 1, 0]
}

test "tops that are 10 cm apart give the order, and ones that are 9 apart don't" {
  expect order_of_peaks([180, 200, 190, 170]) == [0, 1, 2, 3]
  expect order_of_peaks([180, 200, 190, 171]) is none
}

test "a point that's 74 cm high parts two humps, and one of 75 doesn't" {
  var shape = peaks_at([169, 259, 214, 124], narrowing)
  shape.move_point(2, 192, 74)
  expect marks_for(shape).pairs_in_order() == 6
  shape.move_point(2, 192, 75)
  expect marks_for(shape).pairs_in_order() == 0
}

// Draws each part exactly, but stretched to end at one of these steps.
fn stretched(load: Load, ends: [Int]) -> Shape {
  var pairs: List<(Int, Int)> = [(0, 44)], from = 0
  for i, part in load.parts {
    points = shape_of([part]).points[1..]
    pairs.extend(
      points.map(point => (from + (ends[i] - from) * point.along / 480, Int(point.height)))
    )
    from = ends[i]
  }

  shape_through(pairs)
}

test "a load that's drawn as a Speeding up train shows it isn't back to front" {
  parts: List<Part> = [
    Part { prop: :crown, share: 6, rise: 125 },
    Part { prop: :ghost, share: 5, rise: 215, is_flipped: true },
    Part { prop: :volcano, share: 5, rise: 170 },
    Part { prop: :stairs, share: 4, rise: 80 },
  ]

  load = Load { parts, length: 600 }
  shape = stretched(load, [207, 326, 418, 480])
  expect Marks.of(load, Outline { shape, length: 600 }).pairs_in_order() == 6
}
