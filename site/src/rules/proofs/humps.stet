// Why an exact drawing whose humps tell the order has one hump for each part. A very low prop has
// none, and a low one may have several, but those are too nearly the same height.
part of humps

// Whether a point that's one or two places away is higher, and in the same hump.
pub spec fn leads_higher(points: [Point], at: Int) -> Bool {
  (any next in [at - 1, at + 1] {
    0 <= next < points.size and points[next].height > points[at].height
  })
    or (at + 2 < points.size
      and points[at + 1].height > hump_floor
      and points[at + 2].height > points[at].height)
    or (at >= 2
      and points[at - 1].height > hump_floor
      and points[at - 2].height > points[at].height)
}

// Whether a point can't be the top of a hump that's clearly lower than a part of this rise.
pub spec fn is_no_false_top(points: [Point], at: Int, rise: Int) -> Bool {
  points[at].height <= hump_floor
    or points[at].height > plinth + rise - least_difference
    or leads_higher(points, at)
}

pub spec fn has_no_false_tops(points: [Point], rise: Int, from: Int, to: Int) -> Bool {
  every at, point in points {
    if from < point.along < to { is_no_false_top(points, at, rise) }
  }
}

pub spec fn parts_have_no_false_tops(shape: Shape, parts: [Part]) -> Bool {
  every i, part in parts {
    has_no_false_tops(shape.points, part.rise, edge(parts, i), edge(parts, i + 1))
  }
}

// What `shape_of` promises of the shape that it makes from a load's parts.
pub spec fn is_exact_drawing(shape: Shape, parts: [Part]) -> Bool {
  parts.size == part_count and has_parts(shape, parts) and parts_have_no_false_tops(shape, parts)
}

// The index of the part that a hump is in.
spec fn part_under(shape: Shape, parts: [Part], hump: Hump) -> Int {
  require parts.size == part_count and is_hump(shape.heights(), hump)

  along = shape.points[hump.from].along
  if along < edge(parts, 1) {
    0
  } else if along < edge(parts, 2) {
    1
  } else if along < edge(parts, 3) {
    2
  } else {
    3
  }
}

proof fn hump_is_nearly_as_tall_as_its_part(shape: Shape, parts: [Part], hump: Hump) {
  require is_exact_drawing(shape, parts)
  require is_hump(shape.heights(), hump)

  spec index = part_under(shape, parts, hump)
  claim every at in hump.from..hump.to {
    edge(parts, index) < shape.points[at].along < edge(parts, index + 1)
  }

  claim 0 <= plinth + parts[index].rise - hump.top < least_difference

  points_ascend(shape)
  edges_are_spread(parts)
  prove has_part(shape.points, parts[index].rise, edge(parts, index), edge(parts, index + 1))
  prove every at in hump.from..hump.to {
    if shape.points[at].height == hump.top { not leads_higher(shape.points, at) }
  }
}

// The part's peak is in some hump, and another hump of that part would be too nearly as tall.
proof fn hump_is_as_tall_as_its_part(shape: Shape, parts: [Part], place: Size) {
  require is_exact_drawing(shape, parts)
  require telling_tops(shape) is not none and place < part_count

  spec humps = humps_in(shape.heights())
  claim humps[place].top == plinth + parts[part_under(shape, parts, humps[place])].rise

  edges_are_spread(parts)
  hump_is_nearly_as_tall_as_its_part(shape, parts, humps[place])
  spec peak = peak_of(shape, parts, part_under(shape, parts, humps[place]))
  prove shape.heights()[peak] > hump_floor
  if humps.find_where(hump => hump.from <= peak < hump.to) is some(other) {
    hump_is_nearly_as_tall_as_its_part(shape, parts, humps[other])
    prove other == place
  }
}

pub proof fn humps_are_the_parts(shape: Shape, parts: [Part], tops: [Int]) {
  require is_exact_drawing(shape, parts)
  require telling_tops(shape) == tops
  claim every i in 0..part_count { tops[i] == plinth + parts[i].rise }

  spec humps = humps_in(shape.heights())
  points_ascend(shape)
  hump_is_as_tall_as_its_part(shape, parts, 0)
  hump_is_as_tall_as_its_part(shape, parts, 1)
  hump_is_as_tall_as_its_part(shape, parts, 2)

  // With all four as tall as their parts, and their tops different, no two are in one part.
  hump_is_as_tall_as_its_part(shape, parts, 3)
  prove every i in 1..part_count {
    part_under(shape, parts, humps[i - 1]) < part_under(shape, parts, humps[i])
  }
}
