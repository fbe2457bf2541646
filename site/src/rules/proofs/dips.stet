// Why a load's own outline has a dip between each part and the next: it comes down to the plinth.
part of dips

pub proof fn parts_have_dips_between(shape: Shape, parts: [Part]) {
  claim if parts.size == part_count and has_parts(shape, parts) and stand_out(parts) {
    dips_in(shape) >= part_count - 1
  }

  if parts.size != part_count or not has_parts(shape, parts) or not stand_out(parts) { return }
  points_ascend(shape)
  spec (a, b, c, d) = (
    peak_of(shape, parts, 0),
    peak_of(shape, parts, 1),
    peak_of(shape, parts, 2),
    peak_of(shape, parts, 3),
  )
  prove is_dip(shape.points, a, foot_of(shape, parts, 0), b)
  prove is_dip(shape.points, b, foot_of(shape, parts, 1), c)
  prove is_dip(shape.points, c, foot_of(shape, parts, 2), d)
  prove has_dips(shape.points, 1, b)
  prove has_dips(shape.points, 2, c)
  prove has_dips(shape.points, 3, shape.points.size - 1)
}

// The index of a part's highest point.
pub spec fn peak_of(shape: Shape, parts: [Part], index: Size) -> Int {
  require index < parts.size and has_parts(shape, parts)
  claim 0 <= result < shape.points.size
  claim edge(parts, index) <= shape.points[result].along <= edge(parts, index + 1)
  claim shape.points[result].height == plinth + parts[index].rise

  shape.points.find_where(
    point => edge(parts, index) <= point.along <= edge(parts, index + 1)
      and point.height == plinth + parts[index].rise
  ) else 0
}

// The index of the point where a part ends.
spec fn foot_of(shape: Shape, parts: [Part], index: Size) -> Int {
  require index < parts.size and has_parts(shape, parts)
  claim 0 <= result < shape.points.size
  claim shape.points[result].along == edge(parts, index + 1)
    and shape.points[result].height == plinth

  shape.points.find_where(point => point.along == edge(parts, index + 1) and point.height == plinth)
    else 0
}

pub proof fn spacing_leaves_dips_alone(one: Shape, other: Shape) {
  require one.heights() == other.heights()
  claim dips_in(one) == dips_in(other)

  dips_go_by_heights(one, other, dips_in(one), one.points.size - 1)
  dips_go_by_heights(other, one, dips_in(other), one.points.size - 1)
}

proof fn dips_go_by_heights(one: Shape, other: Shape, count: Size, last: Int) {
  require one.heights() == other.heights() and last < one.points.size
  claim if has_dips(one.points, count, last) { has_dips(other.points, count, last) }

  if count > 0 {
    prove every top in 0..last {
      if has_dips(one.points, count - 1, top) { has_dips(other.points, count - 1, top) }
    } by {
      dips_go_by_heights(one, other, count - 1, top)
    }
  }
}
