// The dips in an outline, which are what sets one part of a drawing off from the next.
import ./load { Part, edge, has_parts, part_count, plinth }
import ./shape { Point, Shape, points_ascend }

part proofs/dips

// In centimeters.
pub const least_dip = 20

// Whether the outline falls far enough from one point to a later one, and then rises as far.
pub spec fn is_dip(points: [Point], top: Int, bottom: Int, end: Int) -> Bool {
  0 <= top < bottom < end < points.size
    and points[top].height - points[bottom].height >= least_dip
    and points[end].height - points[bottom].height >= least_dip
}

// Whether this many dips, one after another, are over by the point at `last`.
pub spec fn has_dips(points: [Point], count: Int, last: Int) -> Bool {
  count <= 0 or any end in 0..=last {
    any bottom in 0..end {
      any top in 0..bottom {
        is_dip(points, top, bottom, end) and has_dips(points, count - 1, top)
      }
    }
  }
}

// Reads from left to right, and counts each dip as soon as it's over.
pub fn dips_in(shape: Shape) -> Size {
  claim every count: Size {
    has_dips(shape.points, count, shape.points.size - 1) == (count <= result)
  }

  var dips = 0, start = 0
  for end in 0..shape.points.size {
    invariant every count: Size {
      if count <= dips { has_dips(shape.points, count, start) }
    }

    // No other way of counting has found more dips so far, or as many sooner.
    invariant every count: Size {
      every last in 0..end {
        if has_dips(shape.points, count, last) { count < dips or (count == dips and start <= last) }
      }
    }

    if ends_dip(shape.points, start, end) {
      dips += 1
      start = end
    }
  }

  dips
}

// Whether a dip that begins at `start` or later rises to the point at `end`.
fn ends_dip(points: [Point], start: Size, end: Size) -> Bool {
  require start <= end < points.size
  claim result == any bottom in start..end {
    any top in start..bottom { is_dip(points, top, bottom, end) }
  }

  for bottom in start..end {
    rim = points[bottom].height + least_dip
    if points[end].height >= rim and points[start..bottom].any(top => top.height >= rim) {
      return true
    }
  }

  false
}

// Whether each part is tall enough to make a dip, as in every load that a shift sends.
pub spec fn stand_out(parts: [Part]) -> Bool {
  every part in parts { part.rise >= least_dip }
}
