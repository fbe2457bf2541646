// A load is painted in one color, so that it passes as one object.
import browser
import ../rules/layout { Extent, Spot, deck }
import ../rules/load { Load, Part, bounds_of, plinth }
import ./engravings { engravings_of }
import ./pen { Pen, box, disc, isolated, line, trace_shape }

pub const teal = "#0f5560"
const inlay = "#6fcac4"

pub fn paint_load(pen: Pen, load: Load, extent: Extent) {
  isolated(pen, () => {
    pen.begin_path()
    trace_shape(pen, load.outline().shape, extent)
    pen.fill_style = teal
    pen.fill()
    pen.clip()
    box(pen, "#0c4955", extent.left, deck - F64(plinth) + 10.0, extent.length, F64(plinth))
    for index, part in load.parts {
      (from, to) = bounds_of(load.parts, index)
      engrave(pen, part, Extent {
        left: extent.x_of(from),
        length: extent.x_of(to) - extent.x_of(from),
      })
    }
  })
}

fn engrave(pen: Pen, part: Part, extent: Extent) {
  for engraving in engravings_of(part.prop) {
    match engraving {
      :dot(across, up, radius) => {
        spot = spot_on(part, extent, across, up)
        disc(pen, inlay, spot.x, spot.y, radius)
      }
      :scratch(places) =>
        line(pen, inlay, 3.0, places.map(((across, up)) => spot_on(part, extent, across, up)))
    }
  }
}

fn spot_on(part: Part, extent: Extent, across: Int, up: Int) -> Spot {
  from_left = if part.is_flipped { 100 - across } else { across }
  Spot {
    x: extent.left + extent.length * F64(from_left) / 100.0,
    y: deck - F64(plinth) - F64(part.rise * up) / 100.0,
  }
}
