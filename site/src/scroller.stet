// Brings the stage back into view when it or the window changes size, which moves the page about.
import ./game
import ./rules/framing { Framing }

// The sizes in the last frame. A close-up's is its framing and the stage's width.
pub type Scroller { close_up: (Framing, Int)? = none, window_size: (Int, Int) }

pub fn Scroller.new() -> Scroller { Scroller { window_size: Window.size() } }

pub fn Scroller.follow(edit self, framing: Framing, stage_width: Int) {
  close_up = if framing.is_close_up() { some((framing, stage_width)) } else { none }
  window_size = Window.size()
  if close_up != @close_up or (game.is_passing and window_size != @window_size) {
    bring_into_view()
  }

  self = Scroller { close_up, window_size }
}

// A waiting train's switch and button come last, since a low window may not have room for them as
// well.
fn bring_into_view() {
  Window.scroll_into_view("stage")
  if game.is_waiting { Window.scroll_into_view("departure") }
}
