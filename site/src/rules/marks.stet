// The marks that a drawing earns.
import json { Json }
import ./dips { dips_in, stand_out }
import ./load { Load, is_varied, part_count, shape_of }
import ./order {
  Order, every_order_is_recognized, is_order, pair_count, pairs_in_order, rearranged,
  remembered_order,
}
import ./outline { Length, Outline }
import ./score { length_score, percent_of_length, shape_score }
import ./shape { Shape }

pub data Marks { percent_of_length: Int, length: Int, shape: Int, order: Order? }
pub Marks is Json

pub fn Marks.of(load: Load, drawing: Outline) -> Marks {
  claim result.length == length_score(load.length, drawing.length)
  claim result.percent_of_length == percent_of_length(load.length, drawing.length)
  claim result.shape == shape_score(load.outline().shape, drawing.shape)
  claim result.order == remembered_order(load, drawing.shape)

  Marks {
    percent_of_length: percent_of_length(load.length, drawing.length),
    length: length_score(load.length, drawing.length),
    shape: shape_score(load.outline().shape, drawing.shape),
    order: remembered_order(load, drawing.shape),
  }
}

// A drawing whose parts can't be made out has no pairs in order.
pub fn Marks.pairs_in_order(self) -> Int {
  claim if @order is some(order) { result == pairs_in_order(order) } else { result == 0 }

  @order.map(order => pairs_in_order(order)) else 0
}

pub fn Marks.is_in_order(self) -> Bool {
  // Nobody is told that every part is in its place when one isn't.
  claim if @order is some(order) and is_order(order) { result == (order == [0, 1, 2, 3]) }
  claim if @order is none { not result }
  claim if @order is some(order) and order.size < part_count { not result }

  @pairs_in_order() == pair_count
}

// An exact copy has all six pairs in order, at whatever length it's drawn.
pub proof fn a_copy_is_in_order(load: Load, drawing: Outline) {
  require drawing.shape == load.outline().shape and stand_out(load.parts)
  claim if Marks.of(load, drawing) returns marks {
    marks.pairs_in_order() == 6 and marks.is_in_order()
  }
}

// The mark that's shown never counts a pair of parts that the drawing has too few dips to hold.
pub proof fn few_dips_earn_few_pairs(load: Load, drawing: Outline) {
  spec dips = dips_in(drawing.shape)
  claim if Marks.of(load, drawing) returns marks {
    (if dips == 0 { marks.order is none })
      and (if dips < 3 {
        marks.pairs_in_order() <= [0, 1, 3][dips] and not marks.is_in_order()
      })
  }
}

// The mirror image is recognized as being back to front, and has no pairs in order.
pub proof fn a_mirror_image_is_back_to_front(load: Load, drawing: Outline) {
  require is_varied(load.parts)
  require drawing.shape == shape_of(rearranged(load, [3, 2, 1, 0], true))
  claim if Marks.of(load, drawing) returns marks {
    marks.order == [3, 2, 1, 0] and marks.pairs_in_order() == 0 and not marks.is_in_order()
  }

  every_order_is_recognized(load, [3, 2, 1, 0], true, drawing.shape)
}

// An error of length costs nothing for shape or for order.
pub proof fn length_leaves_shape_alone(load: Load, shape: Shape, one: Length, other: Length) {
  claim if Marks.of(load, Outline { shape, length: one }) returns first {
    if Marks.of(load, Outline { shape, length: other }) returns second {
      first.shape == second.shape and first.order == second.order
    }
  }
}

// An error of shape costs nothing for length.
pub proof fn shape_leaves_length_alone(load: Load, length: Length, one: Shape, other: Shape) {
  claim if Marks.of(load, Outline { shape: one, length }) returns first {
    if Marks.of(load, Outline { shape: other, length }) returns second {
      first.length == second.length and first.percent_of_length == second.percent_of_length
    }
  }
}
