// Why two rows of parts can't have nearly the same skyline unless their heights are in the same
// order.
part of load

// However the shares fall, each edge between parts keeps to a stretch of its own.
pub proof fn edges_are_spread(parts: [Part]) {
  claim if parts.size == part_count {
    edge(parts, 0) == 0
      and 87 <= edge(parts, 1) <= 160
      and 192 <= edge(parts, 2) <= 288
      and 320 <= edge(parts, 3) <= 393
      and edge(parts, 4) == span
  }
}

// The line that a step is on, as the index of its right end.
spec fn line_at(shape: Shape, along: Along) -> Int {
  claim 1 <= result < shape.points.size
  claim shape.points[result - 1].along <= along <= shape.points[result].along
  claim along == 0 or shape.points[result - 1].along < along

  max(shape.points.find_where(point => along <= point.along) else 1, 1)
}

proof fn skyline_meets_points(shape: Shape) {
  claim every point in shape.points { shape.height_at(point.along) == point.height }
}

pub proof fn skyline_is_above_lowest(shape: Shape, along: Along) {
  claim shape.height_at(along) >= shape.lowest()

  spec (left, right) =
    (shape.points[line_at(shape, along) - 1], shape.points[line_at(shape, along)])
  prove left.height >= shape.lowest() and right.height >= shape.lowest()
}

proof fn part_is_no_higher_than_its_rise(
  shape: Shape,
  rise: Rise,
  from: Along,
  to: Along,
  along: Along,
) {
  require has_part(shape.points, rise, from, to) and from < along <= to
  claim shape.height_at(along) <= plinth + rise

  points_ascend(shape)
  spec (left, right) =
    (shape.points[line_at(shape, along) - 1], shape.points[line_at(shape, along)])
  prove from <= left.along and right.along <= to
}

// From a part's peak until 32 steps before either end, the skyline is at least 3 cm over the
// plinth. The stretches of the edges are 32 apart, and no corner is less than 19 cm up.
proof fn part_stays_up(
  shape: Shape,
  rise: Rise,
  from: Along,
  to: Along,
  peak: Point,
  along: Along,
) {
  require has_part(shape.points, rise, from, to) and rise >= 80 and to - from <= 201
  require shape.points.has(peak) and from < peak.along < to
  require from + 32 <= along <= peak.along or peak.along < along <= to - 32
  claim shape.height_at(along) >= plinth + 3

  points_ascend(shape)
  spec (left, right) =
    (shape.points[line_at(shape, along) - 1], shape.points[line_at(shape, along)])
  prove left.height >= plinth + 19
    or (left.height == plinth and along - left.along >= 32 and right.height >= plinth + 19)
  prove right.height >= plinth + 19
    or (right.height == plinth and right.along - along >= 32 and left.height >= plinth + 19)
}

// Skylines with the same relief are within 2 cm of each other, since it's in whole percents.
pub spec fn are_alike(one: Shape, other: Shape) -> Bool {
  every along: Along { (one.height_at(along) - other.height_at(along)).abs() <= 2 }
}

// The other skyline is on the plinth at its own edges, so those can't cut off this part's peak. The
// peak is therefore within the other's part, which has to be about as tall.
pub proof fn alike_parts_are_as_tall(
  one: Shape,
  parts: [Part],
  other: Shape,
  other_parts: [Part],
  index: Size,
) {
  require is_varied(parts) and is_varied(other_parts) and index < part_count
  require has_parts(one, parts) and has_parts(other, other_parts) and are_alike(one, other)
  claim parts[index].rise <= other_parts[index].rise

  edges_are_spread(parts)
  edges_are_spread(other_parts)
  spec (rise, from, to) = (parts[index].rise, edge(parts, index), edge(parts, index + 1))
  spec (other_rise, other_from, other_to) =
    (other_parts[index].rise, edge(other_parts, index), edge(other_parts, index + 1))
  prove has_part(one.points, rise, from, to)
    and has_part(other.points, other_rise, other_from, other_to)
  skyline_meets_points(one)
  skyline_meets_points(other)
  prove other.height_at(other_from) == plinth and other.height_at(other_to) == plinth
  prove one.height_at(other_from) <= plinth + 2 and one.height_at(other_to) <= plinth + 2
  if one.points.first_where(point => from <= point.along <= to and point.height == plinth + rise)
      is some(peak) {
    prove other.height_at(peak.along) >= plinth + rise - 2
    if peak.along < other_from { part_stays_up(one, rise, from, to, peak, other_from) }
    if peak.along > other_to { part_stays_up(one, rise, from, to, peak, other_to) }
    part_is_no_higher_than_its_rise(other, other_rise, other_from, other_to, peak.along)
  }
}

pub proof fn varied_parts_span_the_same_heights(shape: Shape, parts: [Part]) {
  require is_varied(parts) and has_parts(shape, parts)
  claim shape.lowest() == plinth and shape.highest() == plinth + greatest_rise

  edges_are_spread(parts)
  points_ascend(shape)
  prove every point in shape.points { plinth <= point.height <= plinth + greatest_rise }
  prove any part in parts { part.rise == greatest_rise }
}
