import random
import ./helpers { evenly_spaced }

fn dips_at(heights: [Int]) -> Int { dips_in(evenly_spaced(heights)) }

test "a dip falls 20 cm or more, and then rises 20 cm or more" {
  expect dips_at([100, 80, 100]) == 1
  expect dips_at([99, 80, 100]) == 0 and dips_at([100, 80, 99]) == 0
  expect dips_at([44, 259, 44]) == 0 and dips_at([259, 44]) == 0 and dips_at([44, 44]) == 0
  expect dips_at([44, 169, 149, 259, 194, 214, 104, 124, 44]) == 3
  expect dips_at([44, 169, 149, 259, 194, 214, 105, 124, 44]) == 2
}

test "a dip may take many points, and counts once however deep or bumpy it is" {
  expect dips_at([100, 93, 86, 80, 80, 87, 94, 100]) == 1
  expect dips_at([200, 150, 160, 100, 119, 90, 140, 130, 200]) == 1
}

// The rule as a pen would follow it, keeping its highest point until it has fallen, and then its
// lowest until it has risen.
fn dips_by_pen(heights: [Int]) -> Int {
  var dips = 0, has_fallen = false, turn = heights[0]
  for height in heights {
    if has_fallen and height >= turn + 20 { dips += 1 }
    if (if has_fallen { height - turn } else { turn - height }) >= 20 {
      has_fallen = not has_fallen
    }

    turn = if has_fallen { min(turn, height) } else { max(turn, height) }
  }

  dips
}

test "dips are counted as a pen would count them" (seed: u32) {
  var rng = random.new(seed)
  heights = List.filled_by(2 + rng.below(39), _ => 100 + rng.below(36))
  expect dips_at(heights) == dips_by_pen(heights)
}
