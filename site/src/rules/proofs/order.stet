// Why the rule for four humps gives an exact drawing its own order.
part of order

proof fn exact_drawings_go_by_height(load: Load, drawn: Shape, tops: [Int], order: Order) {
  require telling_tops(drawn) == tops and is_order(order) and goes_by_height(load, tops, order)
  claim if load.outline() returns outline {
    if drawn == outline.shape { order == [0, 1, 2, 3] }
  }

  claim every arrangement in arrangements {
    if arrangement.shape(load) returns shape {
      if drawn == shape { order == arrangement.order }
    }
  }

  if load.outline() returns outline {
    if drawn == outline.shape {
      humps_are_the_parts(drawn, load.parts, tops)
      one_order_goes_by_height(load, tops, order, [0, 1, 2, 3])
    }
  }

  prove every arrangement in arrangements {
    if arrangement.shape(load) returns shape {
      if drawn == shape { order == arrangement.order }
    }
  } by {
    arrangements_are_orders()
    if arrangement.shape(load) returns shape {
      if drawn == shape {
        humps_are_the_parts(drawn, arrangement.parts(load), tops)
        one_order_goes_by_height(load, tops, order, arrangement.order)
      }
    }
  }
}

proof fn one_order_goes_by_height(load: Load, tops: [Int], found: Order, drawn: Order) {
  require tops.size == part_count and is_order(found) and is_order(drawn)
  require every later in 0..part_count {
    every earlier in 0..later { tops[earlier] != tops[later] }
  }

  require every i in 0..part_count { tops[i] == plinth + load.parts[drawn[i]].rise }
  require goes_by_height(load, tops, found)
  claim found == drawn
}
