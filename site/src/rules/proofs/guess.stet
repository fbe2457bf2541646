// Why an exact drawing of one arrangement is never taken for one that's in another order.
part of guess

pub proof fn arrangements_are_orders() {
  claim every arrangement in arrangements { is_order(arrangement.order) }
}

proof fn fragments_have_distinct_parts() {
  claim every fragment in fragments { has_distinct_parts(fragment.order) }
}

spec fn is_tried(a: Size, b: Size, c: Size, d: Size) -> Bool {
  opaque
  arrangements.has(Arrangement { order: [a, b, c, d] })
    and arrangements.has(Arrangement { order: [a, b, c, d], is_mirrored: true })
}

pub proof fn every_order_is_tried(order: Order, is_mirrored: Bool) {
  require is_order(order)
  claim arrangements.has(Arrangement { order, is_mirrored })

  prove every a in 0..4 {
    every b in 0..4 {
      every c in 0..4 {
        every d in 0..4 {
          a == b or a == c or a == d or b == c or b == d or c == d or is_tried(a, b, c, d)
        }
      }
    }
  }

  prove is_tried(order[0], order[1], order[2], order[3])
}

proof fn look_alikes_have_one_order(load: Load, one: Arrangement, other: Arrangement) {
  require is_varied(load.parts) and is_order(one.order) and is_order(other.order)
  require signature_of(one.shape(load)) == signature_of(other.shape(load))
  claim one.order == other.order

  spec (parts, other_parts) = (one.parts(load), other.parts(load))
  spec (shape, other_shape) = (shape_of(parts), shape_of(other_parts))
  varied_parts_span_the_same_heights(shape, parts)
  varied_parts_span_the_same_heights(other_shape, other_parts)

  // A signature begins with the relief, and both of these are over the same range of heights.
  prove relief_of(shape) == relief_of(other_shape)
  prove every along: Along {
    (shape.height_at(along) - other_shape.height_at(along)).abs() <= 2
  } by {
    skyline_is_above_lowest(shape, along)
  }

  prove every i in 0..part_count { one.order[i] == other.order[i] } by {
    alike_parts_are_as_tall(shape, parts, other_shape, other_parts, i)
    alike_parts_are_as_tall(other_shape, other_parts, shape, parts, i)
  }
}

proof fn exact_drawings_have_dips(load: Load, drawn: Shape) {
  claim if load.outline() returns outline {
    if drawn == outline.shape and stand_out(load.parts) { dips_in(drawn) >= part_count - 1 }
  }

  claim every arrangement in arrangements {
    if arrangement.shape(load) returns shape {
      if is_varied(load.parts) and drawn == shape { dips_in(drawn) >= part_count - 1 }
    }
  }

  parts_have_dips_between(drawn, load.parts)
  prove every arrangement in arrangements {
    if arrangement.shape(load) returns shape {
      if is_varied(load.parts) and drawn == shape { dips_in(drawn) >= part_count - 1 }
    }
  } by {
    arrangements_are_orders()
    if arrangement.parts(load) returns parts { parts_have_dips_between(drawn, parts) }
  }
}

// The first of the least misses is nothing for an exact drawing, and has that drawing's order.
proof fn exact_drawings_are_nearest(load: Load, drawn: Shape, misses: [Int], index: Size) {
  require misses.size == arrangements.size and index < misses.size
  require every i, arrangement in arrangements {
    arrangement.shape(load) returns _
      and signature_of(arrangement.shape(load)) returns _
      and signature_of(drawn) returns _
      and area_between(signature_of(arrangement.shape(load)), signature_of(drawn)) returns _
      and misses[i] == area_between(signature_of(arrangement.shape(load)), signature_of(drawn))
  }

  require every i, miss in misses {
    miss > misses[index] or (miss == misses[index] and i >= index)
  }

  spec nearest = arrangements[index]
  claim if drawn == load.outline().shape { nearest.order == [0, 1, 2, 3] and misses[index] == 0 }
  claim every arrangement in arrangements {
    if is_varied(load.parts) and drawn == arrangement.shape(load) {
      nearest.order == arrangement.order and misses[index] == 0
    }
  }

  arrangements_are_orders()
  prove arrangements[0].parts(load) == load.parts
  prove if drawn == load.outline().shape { misses[0] == 0 and index == 0 }
  prove every i, arrangement in arrangements {
    if is_varied(load.parts) and drawn == arrangement.shape(load) {
      nearest.order == arrangement.order and misses[index] == 0
    }
  } by {
    prove misses[i] == 0
    look_alikes_have_one_order(load, nearest, arrangement)
  }
}
