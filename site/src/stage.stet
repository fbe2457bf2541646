// The canvas, and the loop that moves the game and paints it.
import browser
import ./easel
import ./game
import ./graphics
import ./paint/scene { Scene }
import ./painter { Painter, Picture }
import ./rules/framing { Framing }
import ./rules/passage { Microseconds }
import ./scroller { Scroller }

// A hidden tab gets no frames, so a long pause counts as a short one.
const longest_frame = 250_000

live picture: Picture = match game.screen {
  :welcome(demonstration) => :demonstration(demonstration)
  :playing(round) => :round(Scene {
    round,
    drawing: easel.sketch.outline,
    selected: easel.sketch.selected,
    motion: game.motion,
  })
  :report | :left_behind | :record | :past(_) => :gallery(game.shown_entries)
}

pub view Stage() {
  <canvas
    id="stage"
    width="960"
    height="600"
    role="img"
    aria-label={describe(game.screen)}
    tabindex="-1"
    autofocus={game.is_drawing}
    class.drawing={game.is_drawing}
    style.cursor={if game.is_drawing { easel.cursor } else { "default" }}
    on.pointerdown={if game.is_drawing { easel.press(event) }}
    on.pointermove={easel.move(event)}
    on.pointerup={easel.release(event)}
    on.pointercancel={easel.cancel(event)}
    on.dblclick={if game.is_drawing { easel.remove_at(event) }}
    on.keydown.enter={if not event.repeat { game.uncover() }}
    on.mount={await animate(element)}
  ></canvas>
}

fn describe(screen: game.Screen) -> Str {
  match screen {
    :welcome(_) => "A load shows faintly through a tunnel wall as it passes a crack"
    :playing(round) if round.phase == :drawing => "Your outline, in chalk on the wall"
    :playing(round) if round.phase == :comparing => "Your outline, over the real load"
    :playing(_) => "A crack in a tunnel wall, above a train’s wheels"
    :report | :record | :past(_) => "All nine loads, with your outlines over them"
    :left_behind => "The shift’s loads so far, with your outlines over them"
  }
}

// Nothing goes by unpainted. The train moves only while the canvas shows where it stands, and each
// move is painted in the same frame. So a column that was in the gap was on the screen.
fn animate(canvas: HTMLCanvasElement) {
  pen = canvas.get_context("2d") else return
  graphics.watch(canvas)
  var painter = Painter(canvas, pen), scroller = Scroller()
  var last_frame = await Window.next_frame()
  loop {
    now = await Window.next_frame()
    condition = graphics.check(pen)
    if condition == :intact { game.advance(time_between(last_frame, now)) } else { game.stall() }
    last_frame = now

    framing = framing_of(canvas)
    painter.show(@picture, framing, condition)
    scroller.follow(framing, canvas.client_width)
  }
}

// Frames are timed in milliseconds.
fn time_between(last_frame: F64, now: F64) -> Microseconds {
  ((now - last_frame) * 1000.0).to_int_clamped(0, longest_frame)
}

// Unlike the window's own height, the root's doesn't change as a phone's bars come and go.
fn framing_of(canvas: HTMLCanvasElement) -> Framing {
  if not game.is_close_up { return Framing.usual() }
  Framing.close_up(canvas.client_width, document.document_element.client_height)
}
