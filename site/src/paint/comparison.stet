// The drawing laid over the real load, once the wall has gone.
import browser
import ../rules/layout { Extent, Spot, deck, width }
import ../rules/load { Load, bounds_of }
import ../rules/outline { Outline, meters }
import ./chalk { chalk, paint_chalk_line, paint_ruler }
import ./pen { Pen, box, isolated, label, stroke, trace_line, trace_shape }

// `fit` takes the drawing from its own length, at 0, to the load's, at 1. Only then is the
// difference shaded, because that's the difference that the score for shape counts.
pub fn paint_comparison(pen: Pen, load: Load, drawing: Outline, fit: F64) {
  (real, drawn) = (Extent.centered(load.length), Extent.centered(drawing.length))
  fitted = Extent {
    left: drawn.left + (real.left - drawn.left) * fit,
    length: drawn.length + (real.length - drawn.length) * fit,
  }

  isolated(pen, () => {
    pen.global_alpha = fit.powi(4)
    pen.begin_path()
    trace_shape(pen, load.outline().shape, real)
    trace_shape(pen, drawing.shape, fitted)
    pen.clip(:evenodd)
    paint_hatching(pen)
  })

  paint_chalk_line(pen, drawing.shape, fitted)
  paint_names(pen, load, real)
  paint_ruler(pen, "#8ff0ea", "the load  {meters(load.length)}", real, 26.0)
  paint_ruler(pen, chalk, "yours  {meters(drawing.length)}", drawn, 60.0)
}

fn paint_hatching(pen: Pen) {
  box(pen, "rgb(230 50 70 / 0.4)", 0.0, 0.0, width, deck)
  pen.begin_path()
  for x in -410..960 by 10 {
    trace_line(pen, [Spot { x: F64(x), y: deck }, Spot { x: F64(x) + deck, y: 0.0 }])
  }

  stroke(pen, "#e63246", 2.0)
}

fn paint_names(pen: Pen, load: Load, extent: Extent) {
  for index, part in load.parts {
    (from, to) = bounds_of(load.parts, index)
    label(
      pen,
      "#ffe9c4",
      17,
      part.prop.label,
      extent.x_of((from + to) / 2),
      deck + 22.0,
      room: extent.x_of(to) - extent.x_of(from) - 8.0,
    )
  }
}
