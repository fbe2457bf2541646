// Keeps the canvas showing the game, and paints it only when there's a need.
import browser
import ./graphics { Condition }
import ./paint/demonstration { Demonstration }
import ./paint/gallery { paint_gallery }
import ./paint/pen { Pen }
import ./paint/scene { Scene }
import ./rules/framing { Framing }
import ./rules/layout
import ./rules/shift { Entry }

// On a stage that's narrower than this, the handles are enlarged so that a finger can find them.
const full_size_width = 640.0
const largest_zoom = 1.7

pub type Picture = demonstration(Demonstration) | round(Scene) | gallery(List<Entry>)

// All that a painting depends on. The width is in the page's pixels.
data Frame { picture: Picture, framing: Framing, stage_width: Int }

pub type Painter { canvas: HTMLCanvasElement, pen: Pen, last_painted: Frame? = none }

pub fn Painter.new(canvas: HTMLCanvasElement, pen: Pen) -> Painter { Painter { canvas, pen } }

// Leaves this picture on the canvas, unless that's lost.
pub fn Painter.show(edit self, take picture: Picture, framing: Framing, condition: Condition) {
  frame = Frame { picture, framing, stage_width: @canvas.client_width }
  is_wiped = fit_to_screen(@canvas, framing)
  if condition == :lost { return }
  if condition == :blank or is_wiped or @last_painted != frame {
    @paint(frame)
    @last_painted = frame
  }
}

// The scale is set each time, since a canvas that has been wiped or lost forgets it.
fn Painter.paint(self, frame: Frame) {
  scale = F64(@canvas.width) / layout.width
  @pen.set_transform(scale, 0, 0, scale, 0, 0)
  zoom = (full_size_width / F64(@canvas.client_width)).clamp(1.0, largest_zoom)
  match frame.picture {
    :demonstration(demonstration) => demonstration.paint(@pen)
    :round(scene) if frame.framing.is_close_up() => scene.paint_close_up(@pen, frame.framing)
    :round(scene) => scene.paint(@pen, zoom)
    :gallery(entries) => paint_gallery(@pen, entries)
  }
}

// Gives each column one or two whole pixels, so that the crack's edges are exact. On a small stage,
// columns share a pixel, since a browser drops some if it shrinks a canvas by more than half.
// Returns true if that has wiped the canvas.
fn fit_to_screen(canvas: HTMLCanvasElement, framing: Framing) -> Bool {
  screen_pixels = F64(canvas.client_width) * window.device_pixel_ratio

  // A close-up's columns are already wide, and more pixels to paint could slow the train.
  finest = if framing.is_close_up() { 1.0 } else { 2.0 }
  scale =
    [0.125, 0.25, 0.5, 1.0].first_where(each => each * layout.width >= screen_pixels) else finest
  (width, height) = (scale * layout.width, (scale * F64(framing.height())).floor())
  if F64(canvas.width) == width and F64(canvas.height) == height { return false }
  canvas.width = width
  canvas.height = height
  true
}
