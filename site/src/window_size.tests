// How the stage fits the window and stays in view as that changes size, and how the canvas fits the
// stage.
//
// The browser fits the canvas to the stage by blending the two pixels nearest to each of the
// screen's. So if it shrinks the canvas by more than half, some columns are never seen.
import random
import test_tabs { BrowserTab, becomes_true, css, wait }
import ./rules/helpers { shift_drawn_at }
import ./testing/playing {
  flip_close_up, open_game, play_train, resize, scroll_away, stage, watch_train,
}
import ./testing/reading { is_in_view }

with test_tabs

// How many of the canvas's pixels there are across each of the screen's.
fn shrinkage(tab: BrowserTab, pixel_ratio: F64) -> F64 {
  pixels = tab.attribute(stage, "width")?.to_float() else panic("the canvas has a width")
  pixels / (tab.bounding_box(stage).width * pixel_ratio)
}

test "no column is dropped in a small window on a plain screen" {
  tab = open_game()
  tab.resize(260, 540)
  wait(1s)
  expect shrinkage(tab, 1.0) <= 2.0
}

test "the canvas is never shrunk by more than half, whatever the window and the screen" {
  set_time_limit(3m)
  pixel_ratio = each(0.5, 1.0, 1.5, 3.0)
  tab = open_game()
  for width in [320, 480, 600, 760, 900, 1400] {
    for height in [320, 530, 900] {
      tab.resize(width, height, pixel_ratio: pixel_ratio)
      wait(100ms)
      expect (width, height, shrinkage(tab, pixel_ratio) <= 2.0) == (width, height, true)
    }
  }
}

// Whether the stage is wide enough to draw on, and all of it is in a window of this size.
fn is_in_full_view(tab: BrowserTab, width: Int, height: Int) -> Bool {
  box = tab.bounding_box(stage)
  box.width >= 480.0
    and 0.0 <= box.x <= F64(width) - box.width
    and 0.0 <= box.y <= F64(height) - box.height
}

test "half of a laptop's screen has a stage to draw on, which is all in view as the train passes" {
  (width, height) = each((560, 540), (640, 540), (683, 650), (800, 600))
  tab = open_game()
  tab.resize(width, height)
  tab.click("Send the train")
  wait(1s)
  expect tab.is_visible("Here it comes…") and is_in_full_view(tab, width, height)
}

test "a phone keeps its stage" {
  tab = open_game()
  tab.resize(390, 800)
  expect tab.bounding_box(stage).width == 370.0
}

// The widths lie on both sides of each place where the layout changes. The logbook makes the page
// long enough to scroll the stage away.
test "so has any window of 560 by 540 or more, wherever the page was scrolled to" {
  set_time_limit(3m)
  height = each(540, 561, 700, 899, 1300)
  tab = open_game(shift_drawn_at([100; 3]))
  for width in [560, 561, 720, 879, 899, 900, 1000, 1001, 1400, 2600] {
    tab.resize(width, height)
    tab.reload()
    tab.set_frame_rate(4)
    tab.click("Carry on with train 4")
    wait(1s)
    scroll_away(tab)
    tab.press("enter")
    wait(1s)
    expect tab.is_visible("Here it comes…") and not tab.overflows_horizontally(css("html"))
    expect (width, is_in_full_view(tab, width, height)) == (width, true)
  }
}

fn is_clear_of_the_tools(tab: BrowserTab) -> Bool {
  hand_in = tab.bounding_box("Slide the wall away")
  not tab.bounding_boxes(css(".tools button, .keys")).any(box => box.overlaps(hand_in))
}

test "in half of a laptop's screen, Undo, Redo and handing in are all in view, and apart" {
  set_time_limit(2m)
  (width, height) = each((683, 650), (560, 540))
  tab = open_game()
  tab.resize(width, height)
  watch_train(tab)
  expect is_clear_of_the_tools(tab)
  for box in ["Undo", "Redo", "Slide the wall away"].map(label => tab.bounding_box(label)) {
    expect box.y >= 0.0 and box.y + box.height <= F64(height)
  }
}

test "the button that hands a drawing in covers no tool, in any window and wherever it's scrolled" {
  set_time_limit(3m)
  tab = open_game()
  watch_train(tab)
  tab.set_frame_rate(4)
  for width in [320, 390, 559, 560, 683, 899, 900, 1360] {
    for height in [300, 390, 480, 540, 600, 650, 800] {
      tab.resize(width, height)
      tab.scroll_by(css(".panel h2"), 0.0, -2000.0)
      for _ in 0..3 {
        expect (width, height, is_clear_of_the_tools(tab)) == (width, height, true)
        tab.scroll_by(css(".panel h2"), 0.0, 30.0)
      }
    }
  }
}

test "the wall, the wheels and the next step all fit on a phone and on a low screen" {
  (width, height) = each((360, 640), (844, 390), (1366, 650))
  tab = open_game()
  tab.resize(width, height)
  play_train(tab)
  expect not tab.overflows_horizontally(css("html"))
  for box in [tab.bounding_box(stage), tab.bounding_box("Next train")] {
    expect box.y >= 0.0 and box.y + box.height <= F64(height)
  }
}

test "whatever the window becomes while a train passes, the whole stage is brought into view" {
  set_time_limit(3m)
  (is_close_up, seed) = (each(true, false), each(0..2))
  var rng = random.new(u32(seed)), width = 390, height = 800
  tab = open_game(shift_drawn_at([100; 3]))
  resize(tab, width, height)
  if is_close_up { flip_close_up(tab) }
  tab.click("Send the train")
  for _ in 0..15 {
    if rng.chance(0.5) { scroll_away(tab) }
    change = rng.below(3)
    if change != 0 { width = 320 + (width - 319 + rng.below(400)) % 600 }
    if change != 1 { height = 320 + (height - 319 + rng.below(400)) % 600 }
    tab.resize(width, height)
    wait(100ms)
    expect tab.is_visible("Here it comes…")
    expect (width, height, is_in_view(tab, stage, height)) == (width, height, true)
  }
}

test "the page can be scrolled while a train passes, and a resize doesn't undo that at other times" {
  set_time_limit(2m)
  tab = open_game(shift_drawn_at([100; 3]))
  resize(tab, 390, 800)
  scroll_away(tab)
  resize(tab, 400, 700)
  expect not is_in_view(tab, stage, 700)
  tab.press("enter")
  wait(200ms)
  scroll_away(tab)
  wait(1s)
  expect tab.is_visible("Here it comes…") and not is_in_view(tab, stage, 700)
  expect becomes_true(30s, () => tab.is_visible("Draw what went by"))
  scroll_away(tab)
  resize(tab, 390, 600)
  expect not is_in_view(tab, stage, 600)
}
