// Whether a load's parts were remembered in order. Every way of arranging the parts is tried, and
// the one that's most like the drawing is taken as what the player remembered.
import ./load { Load, Part, part_count, shape_of }
import ./score { area_between }
import ./shape { Shape }

pub const pair_count = part_count * (part_count - 1) / 2

// Bumps that are lower than this many centimeters aren't magnified to the full range.
const least_relief = 60

// A crest is the highest ground within this many steps.
const crest_reach = 40

// A drawing shows no order if it misses every arrangement by this percentage of its range.
const largest_miss = 20

// The indexes of a load's parts, from the drawing's left to its right.
pub type Order = List<Size>

// Every order of `count` parts, beginning with the true one.
fn orders_of(count: Size) -> List<Order> {
  if count == 0 { return [[]] }
  var orders = List<Order>()
  for shorter in orders_of(count - 1) {
    for place in reverse 0..count {
      var order = shorter
      order.insert(place, count - 1)
      orders.push(order)
    }
  }

  orders
}

// Someone who draws a load back to front turns each of its parts round too. Someone who hasn't
// noticed how wide the parts were spaces them evenly.
data Arrangement { order: Order, is_mirrored: Bool = false, is_even: Bool = false }

const arrangements = orders_of(part_count).flat_map(order => [
  Arrangement { order },
  Arrangement { order, is_mirrored: true },
  Arrangement { order, is_even: true },
  Arrangement { order, is_mirrored: true, is_even: true },
])

fn Arrangement.shape(self, load: Load) -> Shape {
  parts = @order.map(i => if @is_mirrored { load.parts[i].flipped() } else { load.parts[i] })
  shape_of(if @is_even { parts.map(part => Part { ..part, share: 5 }) } else { parts })
}

// The skyline as a percentage of its own range of heights, so that a drawing that's too low or too
// tall all over still shows its order.
fn relief_of(shape: Shape) -> List<Int> {
  low = shape.lowest()
  shape.profile().map(height => 100 * (height - low) / max(shape.highest() - low, least_relief))
}

// What orders are told apart by: the relief, and then the highest ground near each place. The
// second lets a plain peak stand for a bulky part of the same height.
fn signature_of(shape: Shape) -> List<Int> {
  relief = relief_of(shape)
  crests = List.filled_by(relief.size, at => {
    relief[max(at - crest_reach, 0)..min(at + crest_reach + 1, relief.size)].max() else 0
  })

  relief + crests
}

// Returns none if the drawing isn't enough like any arrangement to tell. A tie goes to the true
// order.
pub fn remembered_order(load: Load, drawn: Shape) -> Order? {
  signature = signature_of(drawn)
  misses = arrangements.map(each => area_between(signature_of(each.shape(load)), signature))
  least = try misses.min()
  if least > largest_miss * signature.size { return none }
  arrangements[try misses.find(least)].order
}

// How many pairs of parts are the right way round.
pub fn pairs_in_order(order: [Size]) -> Int {
  var pairs = 0
  for i, earlier in order { pairs += order[i + 1..].count(later => earlier < later) }
  pairs
}
