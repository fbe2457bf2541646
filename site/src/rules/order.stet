// Whether a load's parts were remembered in order.
import ./dips { dips_in, parts_have_dips_between, spacing_leaves_dips_alone, stand_out }
import ./guess {
  Arrangement, arrangements, arrangements_are_orders, every_order_is_tried, guessed_order,
}
import ./humps { humps_are_the_parts, telling_tops }
import ./load { Load, Part, is_varied, part_count, plinth, shape_of }
import ./shape { Shape }

part proofs/order

pub const pair_count = part_count * (part_count - 1) / 2

// The indexes of the load's parts that are in a drawing, from its left to its right.
pub type Order = List<Size>

// Four humps of clearly different heights give the order by their heights. Any other drawing gets
// the order of the arrangement that's most like it, or none if its parts can't be made out.
pub fn remembered_order(load: Load, drawn: Shape) -> Order? {
  claim if result is some(order) { has_distinct_parts(order) and 2 <= order.size <= part_count }
  claim if result is some(order) { order.size <= dips_in(drawn) + 1 }
  claim if load.outline() returns outline {
    if drawn == outline.shape and stand_out(load.parts) { result == [0, 1, 2, 3] }
  }

  // Of two humps that tell the order, the lower is never taken for the taller part.
  claim if telling_tops(drawn) is some(tops) {
    result is some(order) and is_order(order) and goes_by_height(load, tops, order)
  }

  // An exact drawing of one arrangement never ties with one that's in another order.
  claim if is_varied(load.parts) {
    every arrangement in arrangements {
      if arrangement.shape(load) returns shape {
        if drawn == shape { result == arrangement.order }
      }
    }
  }

  if telling_tops(drawn) is some(tops) {
    proof exact_drawings_go_by_height(load, drawn, tops, order_by_height(load, tops))
    return order_by_height(load, tops)
  }

  guessed_order(load, drawn)
}

// Takes the tallest hump for the tallest part, the next for the next, and so on.
fn order_by_height(load: Load, tops: [Int]) -> Order {
  require tops.size == part_count
  require every later in 0..part_count {
    every earlier in 0..later { tops[earlier] != tops[later] }
  }

  claim is_order(result) and goes_by_height(load, tops, result)

  indexes: Order = [0, 1, 2, 3]
  lowest_first = indexes.sorted_by(index => load.parts[index].rise)
  tops.map(top => lowest_first[tops.count(other => other < top)])
}

spec fn goes_by_height(load: Load, tops: [Int], order: [Size]) -> Bool {
  require tops.size == part_count and is_order(order)

  every i in 0..part_count {
    every j in 0..part_count {
      if tops[i] < tops[j] { load.parts[order[i]].rise <= load.parts[order[j]].rise }
    }
  }
}

// Every order of `count` parts, beginning with the true one.
pub fn orders_of(count: Size) -> List<Order> {
  if count == 0 { return [[]] }
  var orders = List<Order>()
  for shorter in orders_of(count - 1) {
    for place in reverse 0..count {
      var order = shorter
      order.insert(place, count - 1)
      orders.push(order)
    }
  }

  orders
}

// Whether it holds only the load's parts, and none of them twice.
pub spec fn has_distinct_parts(order: [Size]) -> Bool {
  every i, index in order { index < part_count and not order[..i].has(index) }
}

// Whether each part is there just once.
pub spec fn is_order(order: [Size]) -> Bool {
  order.size == part_count and has_distinct_parts(order)
}

// The load's own parts in another order, and perhaps with each of them turned round.
pub spec fn rearranged(load: Load, order: [Size], is_turned: Bool) -> [Part] {
  require is_order(order)

  order.map(i => Part { ..load.parts[i], is_flipped: load.parts[i].is_flipped != is_turned })
}

// An exact drawing of the parts in any order is found to be in that order.
pub proof fn every_order_is_recognized(load: Load, order: Order, is_turned: Bool, drawn: Shape) {
  require is_varied(load.parts) and is_order(order)
  require drawn == shape_of(rearranged(load, order, is_turned))
  claim if remembered_order(load, drawn) returns found { found == order }

  spec arrangement = Arrangement { order, is_mirrored: is_turned }
  every_order_is_tried(order, is_turned)
  parts_have_dips_between(drawn, rearranged(load, order, is_turned))
  prove dips_in(drawn) >= part_count - 1
  prove if arrangement.shape(load) returns shape { shape == drawn }
  if telling_tops(drawn) is some(tops) and remembered_order(load, drawn) returns some(found) {
    humps_are_the_parts(drawn, rearranged(load, order, is_turned), tops)
    one_order_goes_by_height(load, tops, found, order)
  }
}

// Four humps that tell the order tell the same one, however their points are spaced.
pub proof fn spacing_leaves_order_alone(load: Load, drawn: Shape, respaced: Shape) {
  require telling_tops(drawn) is not none and respaced.heights() == drawn.heights()
  claim if remembered_order(load, drawn) returns first {
    if remembered_order(load, respaced) returns second { first == second }
  }

  spacing_leaves_dips_alone(drawn, respaced)
}

// How many pairs of parts are the right way round.
pub fn pairs_in_order(order: [Size]) -> Int {
  claim if order is [a, b, c, d] {
    result == [a < b, a < c, a < d, b < c, b < d, c < d].count(is_right => is_right)
  }

  claim if order is [a, b, c] { result == [a < b, a < c, b < c].count(is_right => is_right) }
  claim if order is [a, b] {
    result == if a < b { 1 } else { 0 }
  }

  claim if order.size < 2 { result == 0 }

  var pairs = 0
  for i, earlier in order {
    invariant if order is [a, b] {
      pairs == if i > 0 and a < b { 1 } else { 0 }
    }

    invariant if order is [a, b, c] {
      pairs == [a < b, a < c, b < c][..[0, 2, 3, 3][i]].count(is_right => is_right)
    }

    invariant if order is [a, b, c, d] {
      pairs == [a < b, a < c, a < d, b < c, b < d, c < d][..[0, 3, 5, 6, 6][i]].count(
        is_right => is_right
      )
    }

    pairs += order[i + 1..].count(later => earlier < later)
  }

  pairs
}
