// The best guess at the order of a drawing that four humps don't settle. Every way of arranging all
// or some of the parts is tried, and the one that's most like the drawing is taken.
import ./dips { dips_in, parts_have_dips_between, stand_out }
import ./load {
  Load, Part, alike_parts_are_as_tall, greatest_rise, is_varied, part_count, shape_of,
  skyline_is_above_lowest, varied_parts_span_the_same_heights,
}
import ./order { Order, has_distinct_parts, is_order, orders_of, rearranged }
import ./score { area_between }
import ./shape { Along, Shape, span }

part proofs/guess

// Bumps that are lower than this many centimeters aren't magnified to the full range.
const least_relief = 60

// A crest is the highest ground within this many steps.
const crest_reach = 40

// A drawing is unlike an arrangement if their signatures are over 20% apart, on average.
const signature_size = 2 * (span + 1)
const largest_miss = 20 * signature_size

// A drawing has at most one more part than it has dips. Returns none if it isn't enough like any
// arrangement to tell, or has only one part.
pub fn guessed_order(load: Load, drawn: Shape) -> Order? {
  claim if result is some(order) { has_distinct_parts(order) and 2 <= order.size <= part_count }
  claim if result is some(order) { order.size <= dips_in(drawn) + 1 }
  claim if load.outline() returns outline {
    if drawn == outline.shape and stand_out(load.parts) { result == [0, 1, 2, 3] }
  }

  claim every arrangement in arrangements {
    if arrangement.shape(load) returns shape {
      if is_varied(load.parts) and drawn == shape { result == arrangement.order }
    }
  }

  proof exact_drawings_have_dips(load, drawn)
  most_parts = dips_in(drawn) + 1
  whole = if most_parts >= part_count { some(nearest_arrangement(load, drawn)) } else { none }

  // A rough drawing of all the parts is also a little like a fragment, so one of those has to be
  // twice as near.
  limit = if whole is some(rival) { min(rival.miss / 2, largest_miss) } else { largest_miss }
  if nearest_fragment(load, drawn, most_parts, limit) is some(order) {
    return if order.size > 1 { order } else { none }
  }

  nearest = try whole
  if nearest.miss <= largest_miss { nearest.order } else { none }
}

// `miss` is the area between the arrangement's signature and the drawing's.
data Match { order: Order, miss: Int }

// The arrangement of all the parts that's most like the drawing. A tie goes to the true order.
fn nearest_arrangement(load: Load, drawn: Shape) -> Match {
  claim is_order(result.order)
  claim if drawn == load.outline().shape { result.order == [0, 1, 2, 3] and result.miss == 0 }
  claim every arrangement in arrangements {
    if is_varied(load.parts) and drawn == arrangement.shape(load) {
      result.order == arrangement.order and result.miss == 0
    }
  }

  signature = signature_of(drawn)
  misses = arrangements.map(each => area_between(signature_of(each.shape(load)), signature))
  least = misses.min() else panic("there are arrangements")
  index = misses.find(least) else panic("that's one of the misses")
  proof arrangements_are_orders()
  proof exact_drawings_are_nearest(load, drawn, misses, index)
  Match { order: arrangements[index].order, miss: least }
}

// The order of the fragment that's most like the drawing, among those that have `most_parts` or
// fewer and miss it by less than `limit`.
fn nearest_fragment(load: Load, drawn: Shape, most_parts: Size, limit: Int) -> Order? {
  claim if result is some(order) {
    limit > 0 and order.size < part_count and order.size <= most_parts
  }

  claim if result is some(order) { has_distinct_parts(order) }

  proof fragments_have_distinct_parts()
  (relief, signature) = (relief_of(drawn), signature_of(drawn))
  var least = limit, nearest: Order? = none
  for fragment in fragments {
    if fragment.order.size > most_parts { continue }
    shape = fragment.shape(load)

    // The relief is the quicker half of a signature, and rules out most fragments by itself.
    if area_between(relief_of(shape), relief) >= least { continue }
    miss = area_between(signature_of(shape), signature)
    if miss < least {
      least = miss
      nearest = fragment.order
    }
  }

  nearest
}

// Someone who draws a load back to front turns each of its parts round too. Someone who hasn't
// noticed how wide the parts were spaces them evenly.
pub data Arrangement { order: Order, is_mirrored: Bool = false, is_even: Bool = false }

pub const arrangements = orders_of(part_count).flat_map(order => [
  Arrangement { order },
  Arrangement { order, is_mirrored: true },
  Arrangement { order, is_even: true },
  Arrangement { order, is_mirrored: true, is_even: true },
])

pub fn Arrangement.shape(self, load: Load) -> Shape { shape_of(@parts(load)) }

pub fn Arrangement.parts(self, load: Load) -> List<Part> {
  claim result.size == @order.size
  claim every i, part in result { part.rise == load.parts[@order[i]].rise }
  claim if is_order(@order) and not @is_even { result == rearranged(load, @order, @is_mirrored) }

  parts = @order.map(i => if @is_mirrored { load.parts[i].flipped() } else { load.parts[i] })
  if @is_even { parts.map(part => Part { ..part, share: 5 }) } else { parts }
}

// Someone who forgets a part either leaves its place bare or spreads the others out. `places` are
// the parts that have room on the plinth, and `order` the ones that are drawn.
data Fragment { order: Order, places: Order }

const fragments = all_fragments()

fn all_fragments() -> List<Fragment> {
  var found = Set<Fragment>()
  for places in orders_of(part_count) {
    for kept in 1..(1 << part_count) - 1 {
      order = places.filter(index => (kept >> index) & 1 == 1)
      found.add(Fragment { order, places })
      found.add(Fragment { order, places: order })
    }
  }

  found.keys()
}

// A bare place is a part of the least height.
fn Fragment.shape(self, load: Load) -> Shape {
  shape_of(@places.map(i => if @order.has(i) {
    load.parts[i]
  } else {
    Part { ..load.parts[i], rise: 1 }
  }))
}

// The skyline as a percentage of its own range of heights, so that a drawing that's too low or too
// tall all over still shows its order.
fn relief_of(shape: Shape) -> List<Int> {
  claim result.size == span + 1
  claim if shape.highest() - shape.lowest() == greatest_rise {
    every along: Along {
      result[along] == 100 * (shape.height_at(along) - shape.lowest()) / greatest_rise
    }
  }

  low = shape.lowest()
  range = max(shape.highest() - low, least_relief)
  shape.profile().map(height => 100 * (height - low) / range)
}

// What orders are told apart by: the relief, and then the highest ground near each place. The
// second lets a plain peak stand for a bulky part of the same height.
fn signature_of(shape: Shape) -> List<Int> {
  claim result.size == signature_size and result[..span + 1] == relief_of(shape)

  relief = relief_of(shape)
  crests = List.filled_by(relief.size, at => {
    nearby = relief[max(at - crest_reach, 0)..min(at + crest_reach + 1, relief.size)]
    nearby.max() else panic("a place is near itself")
  })

  relief + crests
}
