// A load is painted in one color, so that it passes as one object.
import browser
import ../rules/layout { Extent, deck }
import ../rules/load { Load }
import ./pen { Pen, trace_shape }

pub const teal = "#0f5560"

pub fn paint_load(pen: Pen, load: Load, extent: Extent) {
  pen.begin_path()
  trace_shape(pen, load.outline().shape, extent)
  pen.fill_style = teal
  pen.fill()
}
