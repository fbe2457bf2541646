// The canvas, and the loop that moves the game and paints it.
import browser
import ./easel
import ./game
import ./paint/demonstration { Demonstration }
import ./paint/gallery { paint_gallery }
import ./paint/pen { Pen }
import ./paint/scene { Scene }
import ./rules/framing { Framing }
import ./rules/layout
import ./rules/shift { Entry }

// A hidden tab gets no frames, so a long pause counts as a short one.
const longest_frame = 250_000

// On a stage that's narrower than this, the handles are enlarged so that a finger can find them.
const full_size_width = 640.0
const largest_zoom = 1.7

type Picture = demonstration(Demonstration) | round(Scene) | gallery(List<Entry>)

// A browser whose graphics restart takes the canvas away, and gives it back blank with a new pen.
type Graphics = working | lost | restored

var graphics = Graphics.working

live picture: Picture = match game.screen {
  :welcome(demonstration) => :demonstration(demonstration)
  :playing(round) => :round(Scene {
    round,
    drawing: easel.sketch.outline,
    selected: easel.sketch.selected,
    motion: game.motion,
  })
  :report | :left_behind | :record | :past(_) => :gallery(game.shown_entries)
}

pub view Stage() {
  <canvas
    id="stage"
    width="960"
    height="600"
    role="img"
    aria-label={describe(game.screen)}
    tabindex="-1"
    autofocus={game.is_drawing}
    class.drawing={game.is_drawing}
    style.cursor={if game.is_drawing { easel.cursor } else { "default" }}
    on.pointerdown={if game.is_drawing { easel.press(event) }}
    on.pointermove={easel.move(event)}
    on.pointerup={easel.release(event)}
    on.pointercancel={easel.cancel(event)}
    on.dblclick={if game.is_drawing { easel.remove_at(event) }}
    on.keydown.enter={if not event.repeat { game.uncover() }}
    on.mount={await animate(element)}
  ></canvas>
}

fn describe(screen: game.Screen) -> Str {
  match screen {
    :welcome(_) => "A load shows faintly through a tunnel wall as it passes a crack"
    :playing(round) if round.phase == :drawing => "Your outline, in chalk on the wall"
    :playing(round) if round.phase == :comparing => "Your outline, over the real load"
    :playing(_) => "A crack in a tunnel wall, above a train’s wheels"
    :report | :record | :past(_) => "All nine loads, with your outlines over them"
    :left_behind => "The shift’s loads so far, with your outlines over them"
  }
}

// The train moves once for each frame that's painted and never between them, so a column that was
// in the gap was on the screen. After a restart, it's painted where it stood before it moves on.
fn animate(canvas: HTMLCanvasElement) {
  pen = canvas.get_context("2d") else return
  @graphics = :working
  canvas.on_contextlost(_ => @graphics = :lost)
  canvas.on_contextrestored(_ => @graphics = :restored)
  var painted: (Picture, Framing, Int)? = none
  var last_close_up: (Framing, Int)? = none, last_window = Window.size()
  var last_frame = await Window.next_frame()
  loop {
    now = await Window.next_frame()

    // The pen knows before the event comes, except in a browser where it can't be asked.
    is_lost = @graphics == :lost or (pen.is_context_lost() catch _ { false })
    if is_lost or @graphics == :restored { painted = none }
    if @graphics == :restored { @graphics = :working }
    if painted is none {
      game.stall()
    } else {
      game.advance(((now - last_frame) * 1000.0).to_int_clamped(0, longest_frame))
    }

    last_frame = now
    framing = framing_of(canvas)
    frame = (@picture, framing, canvas.client_width)
    is_wiped = fit_to_screen(canvas, framing)
    if not is_lost and (is_wiped or painted != frame) {
      paint(canvas, pen, framing)
      painted = frame
    }

    close_up = if framing.is_close_up() { some((framing, canvas.client_width)) } else { none }
    window_size = Window.size()
    if close_up != last_close_up or (game.is_passing and window_size != last_window) {
      bring_into_view()
    }

    last_close_up = close_up
    last_window = window_size
  }
}

// A stage or a window that grows or shrinks moves the page about. A waiting train's switch and
// button come last, since a low window may not have room for them as well.
fn bring_into_view() {
  Window.scroll_into_view("stage")
  if game.is_waiting { Window.scroll_into_view("departure") }
}

// Unlike the window's own height, the root's doesn't change as a phone's bars come and go.
fn framing_of(canvas: HTMLCanvasElement) -> Framing {
  if not game.is_close_up { return Framing.usual() }
  Framing.close_up(canvas.client_width, document.document_element.client_height)
}

fn paint(canvas: HTMLCanvasElement, pen: Pen, framing: Framing) {
  (scale, screen_width) = (F64(canvas.width) / layout.width, F64(canvas.client_width))
  pen.set_transform(scale, 0, 0, scale, 0, 0)
  match @picture {
    :demonstration(demonstration) => demonstration.paint(pen)
    :round(scene) if framing.is_close_up() => scene.paint_close_up(pen, framing)
    :round(scene) => scene.paint(pen, (full_size_width / screen_width).clamp(1.0, largest_zoom))
    :gallery(entries) => paint_gallery(pen, entries)
  }
}

// Gives each column one or two whole pixels, so that the crack's edges are exact. On a small stage,
// columns share a pixel, since a browser drops some if it shrinks a canvas by more than half.
// Returns true if that has wiped the canvas.
fn fit_to_screen(canvas: HTMLCanvasElement, framing: Framing) -> Bool {
  screen_pixels = F64(canvas.client_width) * window.device_pixel_ratio

  // A close-up's columns are already wide, and more pixels to paint could slow the train.
  finest = if framing.is_close_up() { 1.0 } else { 2.0 }
  scale =
    [0.125, 0.25, 0.5, 1.0].first_where(each => each * layout.width >= screen_pixels) else finest
  (width, height) = (scale * layout.width, (scale * F64(framing.height())).floor())
  if F64(canvas.width) == width and F64(canvas.height) == height { return false }
  canvas.width = width
  canvas.height = height
  true
}
