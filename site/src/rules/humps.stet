// The humps in an outline. Four of clearly different heights give a drawing's order by themselves.
import ./dips { dips_in, peak_of }
import ./load { Part, edge, edges_are_spread, has_part, has_parts, part_count, plinth }
import ./shape { Point, Shape, points_ascend }

part proofs/humps

// In centimeters.
pub const hump_floor = plinth + 30
pub const least_difference = 10

// A hump has the points at `from..to`.
pub data Hump { from: Size, to: Size, top: Int }

// Whether these points are all higher than the floor, and their neighbors aren't. The outline is
// straight between points, so that makes them a whole unbroken stretch of it.
pub spec fn is_hump(heights: [Int], hump: Hump) -> Bool {
  hump.from < hump.to <= heights.size
    and (every i in hump.from..hump.to { hump_floor < heights[i] <= hump.top })
    and (any i in hump.from..hump.to { heights[i] == hump.top })
    and (hump.from == 0 or heights[hump.from - 1] <= hump_floor)
    and (hump.to == heights.size or heights[hump.to] <= hump_floor)
}

// Every hump, from left to right.
pub fn humps_in(heights: [Int]) -> List<Hump> {
  claim every hump in result { is_hump(heights, hump) }
  claim every i in 1..result.size { result[i - 1].to < result[i].from }
  claim every i, height in heights {
    height <= hump_floor or any hump in result { hump.from <= i < hump.to }
  }

  var humps = List<Hump>()
  for i, height in heights {
    if height <= hump_floor { continue }
    if edit humps.last() is some(hump) and hump.to == i {
      hump = Hump { from: hump.from, to: i + 1, top: max(hump.top, height) }
    } else {
      humps.push(Hump { from: i, to: i + 1, top: height })
    }
  }

  humps
}

// The tops of a drawing's humps from left to right, if they're enough to tell its order.
pub fn telling_tops(drawn: Shape) -> List<Int>? {
  spec humps = humps_in(drawn.heights())
  claim (result is not none)
    == (humps.size == 4 and dips_in(drawn) >= 3 and every later in 0..4 {
      every earlier in 0..later { (humps[earlier].top - humps[later].top).abs() >= 10 }
    })

  claim if result is some(found) { found == humps.map(hump => hump.top) }

  tops = humps_in(drawn.heights()).map(hump => hump.top)
  if tops.size != part_count or dips_in(drawn) < part_count - 1 { return none }
  for i, top in tops {
    if tops[..i].any(other => (other - top).abs() < least_difference) { return none }
  }

  tops
}
