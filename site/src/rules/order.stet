// Whether a load's parts were remembered in order. Four humps of clearly different heights are
// matched to the parts by height alone. For any other drawing, every way of arranging all or some
// of the parts is tried, so long as the drawing has the dips to set them apart. The one that's most
// like the drawing is taken as what the player remembered.
import ./dips { dips_in, parts_have_dips_between, spacing_leaves_dips_alone, stand_out }
import ./humps { humps_are_the_parts, telling_tops }
import ./load {
  Load, Part, alike_parts_are_as_tall, greatest_rise, is_varied, part_count, plinth, shape_of,
  skyline_is_above_lowest, varied_parts_span_the_same_heights,
}
import ./score { area_between }
import ./shape { Along, Shape, span }

part proofs/order

pub const pair_count = part_count * (part_count - 1) / 2

// Bumps that are lower than this many centimeters aren't magnified to the full range.
const least_relief = 60

// A crest is the highest ground within this many steps.
const crest_reach = 40

// A drawing shows no order if it misses every arrangement by this percentage of its range.
const largest_miss = 20

// The indexes of the load's parts that are in a drawing, from its left to its right.
pub type Order = List<Size>

// Every order of `count` parts, beginning with the true one.
fn orders_of(count: Size) -> List<Order> {
  if count == 0 { return [[]] }
  var orders = List<Order>()
  for shorter in orders_of(count - 1) {
    for place in reverse 0..count {
      var order = shorter
      order.insert(place, count - 1)
      orders.push(order)
    }
  }

  orders
}

// Someone who draws a load back to front turns each of its parts round too. Someone who hasn't
// noticed how wide the parts were spaces them evenly.
data Arrangement { order: Order, is_mirrored: Bool = false, is_even: Bool = false }

const arrangements = orders_of(part_count).flat_map(order => [
  Arrangement { order },
  Arrangement { order, is_mirrored: true },
  Arrangement { order, is_even: true },
  Arrangement { order, is_mirrored: true, is_even: true },
])

// Whether it holds only the load's parts, and none of them twice.
spec fn has_distinct_parts(order: [Size]) -> Bool {
  every i, index in order { index < part_count and not order[..i].has(index) }
}

// Whether each part is there just once.
pub spec fn is_order(order: [Size]) -> Bool {
  order.size == part_count and has_distinct_parts(order)
}

// Someone who forgets a part either leaves its place bare or spreads the others out. `places` are
// the parts that have room on the plinth, and `order` the ones that are drawn.
data Fragment { order: Order, places: Order }

const fragments = all_fragments()

fn all_fragments() -> List<Fragment> {
  var found = Set<Fragment>()
  for places in orders_of(part_count) {
    for kept in 1..(1 << part_count) - 1 {
      order = places.filter(index => (kept >> index) & 1 == 1)
      found.add(Fragment { order, places })
      found.add(Fragment { order, places: order })
    }
  }

  found.keys()
}

// A bare place is a part of the least height.
fn Fragment.shape(self, load: Load) -> Shape {
  shape_of(@places.map(i => if @order.has(i) {
    load.parts[i]
  } else {
    Part { ..load.parts[i], rise: 1 }
  }))
}

fn Arrangement.shape(self, load: Load) -> Shape { shape_of(@parts(load)) }

fn Arrangement.parts(self, load: Load) -> List<Part> {
  claim result.size == @order.size
  claim every i, part in result { part.rise == load.parts[@order[i]].rise }
  claim if is_order(@order) and not @is_even { result == rearranged(load, @order, @is_mirrored) }

  parts = @order.map(i => if @is_mirrored { load.parts[i].flipped() } else { load.parts[i] })
  if @is_even { parts.map(part => Part { ..part, share: 5 }) } else { parts }
}

// The skyline as a percentage of its own range of heights, so that a drawing that's too low or too
// tall all over still shows its order.
fn relief_of(shape: Shape) -> List<Int> {
  claim result.size == span + 1
  claim if shape.highest() - shape.lowest() == greatest_rise {
    every along: Along {
      result[along] == 100 * (shape.height_at(along) - shape.lowest()) / greatest_rise
    }
  }

  low = shape.lowest()
  range = max(shape.highest() - low, least_relief)
  shape.profile().map(height => 100 * (height - low) / range)
}

// What orders are told apart by: the relief, and then the highest ground near each place. The
// second lets a plain peak stand for a bulky part of the same height.
fn signature_of(shape: Shape) -> List<Int> {
  claim result[..span + 1] == relief_of(shape)

  relief = relief_of(shape)
  crests = List.filled_by(relief.size, at => {
    nearby = relief[max(at - crest_reach, 0)..min(at + crest_reach + 1, relief.size)]
    nearby.max() else panic("a place is near itself")
  })

  relief + crests
}

// The order of the fragment that's most like the drawing, among those that have `most_parts` or
// fewer and miss it by less than `limit`.
fn nearest_fragment(load: Load, drawn: Shape, most_parts: Size, limit: Int) -> Order? {
  claim if result is some(order) {
    limit > 0 and order.size < part_count and order.size <= most_parts
  }

  claim if result is some(order) { has_distinct_parts(order) }

  proof fragments_have_distinct_parts()
  (relief, signature) = (relief_of(drawn), signature_of(drawn))
  var least = limit, nearest: Order? = none
  for fragment in fragments {
    if fragment.order.size > most_parts { continue }
    shape = fragment.shape(load)

    // The relief is the quicker half of a signature, and rules out most fragments by itself.
    if area_between(relief_of(shape), relief) >= least { continue }
    miss = area_between(signature_of(shape), signature)
    if miss < least {
      least = miss
      nearest = fragment.order
    }
  }

  nearest
}

spec fn goes_by_height(load: Load, tops: [Int], order: [Size]) -> Bool {
  require tops.size == part_count and is_order(order)

  every i in 0..part_count {
    every j in 0..part_count {
      if tops[i] < tops[j] { load.parts[order[i]].rise <= load.parts[order[j]].rise }
    }
  }
}

// Takes the tallest hump for the tallest part, the next for the next, and so on.
fn order_by_height(load: Load, tops: [Int]) -> Order {
  require tops.size == part_count
  require every later in 0..part_count {
    every earlier in 0..later { tops[earlier] != tops[later] }
  }

  claim is_order(result) and goes_by_height(load, tops, result)

  indexes: Order = [0, 1, 2, 3]
  lowest_first = indexes.sorted_by(index => load.parts[index].rise)
  tops.map(top => lowest_first[tops.count(other => other < top)])
}

// Returns none if the drawing isn't enough like any arrangement to tell, or has only one part. A
// tie goes to the true order.
pub fn remembered_order(load: Load, drawn: Shape) -> Order? {
  claim if result is some(order) { has_distinct_parts(order) and 2 <= order.size <= part_count }
  claim if result is some(order) { order.size <= dips_in(drawn) + 1 }
  claim if load.outline() returns outline {
    if drawn == outline.shape and stand_out(load.parts) { result == [0, 1, 2, 3] }
  }

  // Of two humps that tell the order, the lower is never taken for the taller part.
  claim if telling_tops(drawn) is some(tops) {
    result is some(order) and is_order(order) and goes_by_height(load, tops, order)
  }

  // An exact drawing of one arrangement never ties with one that's in another order.
  claim if is_varied(load.parts) {
    every arrangement in arrangements {
      if arrangement.shape(load) returns shape {
        if drawn == shape { result == arrangement.order }
      }
    }
  }

  if telling_tops(drawn) is some(tops) {
    proof exact_drawings_go_by_height(load, drawn, tops, order_by_height(load, tops))
    return order_by_height(load, tops)
  }

  signature = signature_of(drawn)
  most_parts = dips_in(drawn) + 1
  proof exact_drawings_have_dips(load, drawn)
  if most_parts < part_count {
    order = try nearest_fragment(load, drawn, most_parts, largest_miss * signature.size)
    return if order.size > 1 { order } else { none }
  }

  misses = arrangements.map(each => area_between(signature_of(each.shape(load)), signature))
  least = misses.min() else panic("there are arrangements")
  proof arrangements_are_orders()
  prove arrangements[0].parts(load) == load.parts
  prove if drawn == load.outline().shape { misses[0] == 0 and least == 0 }

  // A rough drawing of all the parts is also a little like a fragment, so one of those has to be
  // twice as near.
  limit = min(least / 2, largest_miss * signature.size)
  if nearest_fragment(load, drawn, most_parts, limit) is some(order) {
    return if order.size > 1 { order } else { none }
  }

  if least > largest_miss * signature.size { return none }
  nearest = arrangements[misses.find(least) else panic("that's one of the misses")]
  prove every i, arrangement in arrangements {
    if is_varied(load.parts) and drawn == arrangement.shape(load) {
      nearest.order == arrangement.order
    }
  } by {
    prove misses[i] == 0
    look_alikes_have_one_order(load, nearest, arrangement)
  }

  nearest.order
}

// The load's own parts in another order, and perhaps with each of them turned round.
pub spec fn rearranged(load: Load, order: [Size], is_turned: Bool) -> [Part] {
  require is_order(order)

  order.map(i => Part { ..load.parts[i], is_flipped: load.parts[i].is_flipped != is_turned })
}

// An exact drawing of the parts in any order is found to be in that order.
pub proof fn every_order_is_recognized(load: Load, order: Order, is_turned: Bool, drawn: Shape) {
  require is_varied(load.parts) and is_order(order)
  require drawn == shape_of(rearranged(load, order, is_turned))
  claim if remembered_order(load, drawn) returns found { found == order }

  spec arrangement = Arrangement { order, is_mirrored: is_turned }
  every_order_is_tried(order, is_turned)
  parts_have_dips_between(drawn, rearranged(load, order, is_turned))
  prove dips_in(drawn) >= part_count - 1
  prove if arrangement.shape(load) returns shape { shape == drawn }
  if telling_tops(drawn) is some(tops) and remembered_order(load, drawn) returns some(found) {
    humps_are_the_parts(drawn, rearranged(load, order, is_turned), tops)
    one_order_goes_by_height(load, tops, found, order)
  }
}

// Four humps that tell the order tell the same one, however their points are spaced.
pub proof fn spacing_leaves_order_alone(load: Load, drawn: Shape, respaced: Shape) {
  require telling_tops(drawn) is not none and respaced.heights() == drawn.heights()
  claim if remembered_order(load, drawn) returns first {
    if remembered_order(load, respaced) returns second { first == second }
  }

  spacing_leaves_dips_alone(drawn, respaced)
}

// How many pairs of parts are the right way round.
pub fn pairs_in_order(order: [Size]) -> Int {
  claim if order is [a, b, c, d] {
    result == [a < b, a < c, a < d, b < c, b < d, c < d].count(is_right => is_right)
  }

  claim if order is [a, b, c] { result == [a < b, a < c, b < c].count(is_right => is_right) }
  claim if order is [a, b] {
    result == if a < b { 1 } else { 0 }
  }

  claim if order.size < 2 { result == 0 }

  var pairs = 0
  for i, earlier in order {
    invariant if order is [a, b] {
      pairs == if i > 0 and a < b { 1 } else { 0 }
    }

    invariant if order is [a, b, c] {
      pairs == [a < b, a < c, b < c][..[0, 2, 3, 3][i]].count(is_right => is_right)
    }

    invariant if order is [a, b, c, d] {
      pairs == [a < b, a < c, a < d, b < c, b < d, c < d][..[0, 3, 5, 6, 6][i]].count(
        is_right => is_right
      )
    }

    pairs += order[i + 1..].count(later => earlier < later)
  }

  pairs
}
