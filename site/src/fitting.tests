// The browser fits the canvas to the stage by blending the two pixels nearest to each of the
// screen's. So if it shrinks the canvas by more than half, some columns are never seen.
import test_tabs { BrowserTab, wait }
import ./playing { open_game, stage }

with test_tabs

// How many of the canvas's pixels there are across each of the screen's.
fn shrinkage(tab: BrowserTab, pixel_ratio: F64) -> F64 {
  pixels = tab.attribute(stage, "width")?.to_float() else panic("the canvas has a width")
  pixels / (tab.bounding_box(stage).width * pixel_ratio)
}

test "no column is dropped in a small window on a plain screen" {
  tab = open_game()
  tab.resize(640, 540)
  wait(1s)
  expect shrinkage(tab, 1.0) <= 2.0
}

test "the canvas is never shrunk by more than half, whatever the window and the screen" {
  set_time_limit(3m)
  pixel_ratio = each(0.5, 1.0, 1.5, 3.0)
  tab = open_game()
  for width in [320, 480, 600, 760, 900, 1400] {
    for height in [320, 530, 900] {
      tab.resize(width, height, pixel_ratio: pixel_ratio)
      wait(100ms)
      expect (width, height, shrinkage(tab, pixel_ratio) <= 2.0) == (width, height, true)
    }
  }
}
