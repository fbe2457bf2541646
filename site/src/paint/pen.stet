// The few strokes that every picture is made of.
import browser
import math { tau }
import ../rules/layout { Extent, Spot, deck }
import ../rules/shape { Shape }

pub type Pen = CanvasRenderingContext2D

pub fn box(pen: Pen, color: Str, x: F64, y: F64, width: F64, height: F64) {
  pen.fill_style = color
  pen.fill_rect(x, y, width, height)
}

pub fn disc(pen: Pen, color: Str, x: F64, y: F64, radius: F64) {
  pen.fill_style = color
  pen.begin_path()
  pen.arc(x, y, radius, 0, tau)
  pen.fill()
}

pub fn ring(pen: Pen, color: Str, thickness: F64, x: F64, y: F64, radius: F64) {
  pen.begin_path()
  pen.arc(x, y, radius, 0, tau)
  stroke(pen, color, thickness)
}

// A pool of light that fades out toward its edge. `color` is red, green and blue.
pub fn glow(pen: Pen, color: Str, strength: F64, x: F64, y: F64, radius: F64) {
  light = pen.create_radial_gradient(x, y, 0, x, y, radius)
  light.add_color_stop(0, "rgb({color} / {strength})")
  light.add_color_stop(1, "rgb({color} / 0)")
  pen.fill_style = light
  pen.fill_rect(x - radius, y - radius, 2.0 * radius, 2.0 * radius)
}

pub fn stroke(pen: Pen, color: Str, thickness: F64) {
  pen.stroke_style = color
  pen.line_width = thickness
  pen.line_join = :round
  pen.line_cap = :round
  pen.stroke()
}

// Adds a line through these spots to the pen's path.
pub fn trace_line(pen: Pen, spots: [Spot]) {
  for i, spot in spots {
    if i == 0 { pen.move_to(spot.x, spot.y) } else { pen.line_to(spot.x, spot.y) }
  }
}

pub fn line(pen: Pen, color: Str, thickness: F64, spots: [Spot]) {
  pen.begin_path()
  trace_line(pen, spots)
  stroke(pen, color, thickness)
}

// Adds a shape that stands on the deck to the pen's path.
pub fn trace_shape(pen: Pen, shape: Shape, extent: Extent) {
  trace_line(pen, shape.points.map(point => extent.spot_of(point)))
  pen.line_to(extent.right(), deck)
  pen.line_to(extent.left, deck)
  pen.close_path()
}

// Writes words that are centered on a spot, and squeezed if they're wider than `room`.
pub fn label(pen: Pen, color: Str, size: Int, words: Str, x: F64, y: F64, room: F64 = 900.0) {
  pen.fill_style = color
  pen.font = "600 {size}px system-ui, sans-serif"
  pen.text_align = :center
  pen.text_baseline = :middle
  pen.fill_text(words, x, y, max_width: room)
}

// Puts back the pen's transform, clip and styles when `paint` is done.
pub fn isolated(pen: Pen, paint: fn()) {
  pen.save()
  paint()
  pen.restore()
}

// A number from 0 to 1 that looks random, but is the same in every frame.
pub fn speckle(first: Int, second: Int) -> F64 {
  ((F64(first) * 12.9898 + F64(second) * 78.233).sin() * 43758.5453).floor_mod(1.0)
}
