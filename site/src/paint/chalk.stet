// What the player draws on the wall.
import browser
import ../rules/layout { Extent, Side, Spot, middle, ruler }
import ../rules/outline { Outline, meters }
import ../rules/passage { Heading }
import ../rules/shape { Shape }
import ./pen { Pen, disc, label, line, ring, stroke, trace_shape }

pub const chalk = "#f6f4ec"
const faint_chalk = "rgb(246 244 236 / 0.55)"
const slate = "#141824"
const lamp = "#ffc86e"

// The line has a dark edge, so that it also shows against the lit tunnel.
pub fn paint_chalk_line(pen: Pen, shape: Shape, extent: Extent, weight: F64 = 1.0) {
  pen.begin_path()
  trace_shape(pen, shape, extent)
  stroke(pen, slate, 7.0 * weight)
  stroke(pen, chalk, 3.5 * weight)
}

// The outline as it's being drawn. `zoom` enlarges the handles for a small screen.
pub fn paint_sketch(pen: Pen, outline: Outline, selected: Int, zoom: F64) {
  extent = Extent.centered(outline.length)
  pen.begin_path()
  trace_shape(pen, outline.shape, extent)
  pen.fill_style = "rgb(246 244 236 / 0.1)"
  pen.fill()
  paint_chalk_line(pen, outline.shape, extent)
  paint_ruler(pen, chalk, meters(outline.length), extent, ruler)
  for side in Side.all { paint_grip(pen, extent.grip(side), zoom) }
  for index, point in outline.shape.points {
    spot = extent.spot_of(point)
    disc(pen, if index == selected { lamp } else { slate }, spot.x, spot.y, 7.5 * zoom)
    ring(pen, chalk, 2.5, spot.x, spot.y, 7.5 * zoom)
  }
}

// A dimension line, with its words in the middle.
pub fn paint_ruler(pen: Pen, color: Str, words: Str, extent: Extent, y: F64) {
  line(pen, color, 2.5, [Spot { x: extent.left, y }, Spot { x: extent.right(), y }])
  for x in [extent.left, extent.right()] {
    line(pen, color, 2.5, [Spot { x, y: y - 9.0 }, Spot { x, y: y + 9.0 }])
  }

  half_width = 12.0 + 5.5 * F64(words.size)
  pen.begin_path()
  pen.round_rect(middle - half_width, y - 14.0, 2.0 * half_width, 28, 14)
  pen.fill_style = slate
  pen.fill()
  label(pen, color, 19, words, middle, y + 1.0)
}

fn paint_grip(pen: Pen, spot: Spot, zoom: F64) {
  disc(pen, chalk, spot.x, spot.y, 14.0 * zoom)
  for side in Side.all {
    arrow = [(4.0, -5.0), (9.0, 0.0), (4.0, 5.0)].map(
      ((x, y)) => spot + Spot { x: x * side.sign, y } * zoom
    )
    line(pen, slate, 2.5, arrow)
  }
}

// The wheels have stopped by now, so this says which end of the load came first.
pub fn paint_heading(pen: Pen, heading: Heading) {
  label(pen, faint_chalk, 20, "the train went this way", middle, 32.0)
  arrow = [(-130.0, 0.0), (130.0, 0.0), (114.0, -9.0), (130.0, 0.0), (114.0, 9.0)]
  line(pen, chalk, 3.0, arrow.map(((x, y)) => Spot {
    x: middle + x * F64(heading.sign),
    y: 58.0 + y,
  }))
}
