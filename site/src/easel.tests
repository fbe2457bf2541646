// A blank outline runs from x = 200 to 760 at y = 366, with a point every 70 columns.
import test_tabs { BrowserTab, css, open_blank_tab, wait }
import ./rules/helpers { evenly_spaced, first_round }
import ./rules/outline { Outline }
import ./rules/shift { Draft, Shift }
import ./testing/playing { open_game, pull, stage, watch_train }
import ./testing/reading { paint_at, readout }

with test_tabs

const untouched = "Point 1 of 9 is 0.44 m high. The outline is 5.60 m long."

fn ready_to_draw() -> BrowserTab {
  tab = open_game()
  watch_train(tab)
  tab
}

test "the chalk line follows a dragged point and a pulled ruler" {
  tab = ready_to_draw()
  expect paint_at(tab, 305, 366) == :chalk
  pull(tab, (340, 366), (340, 150))
  pull(tab, (760, 438), (840, 438))
  wait(100ms)
  expect readout(tab) == "Point 3 of 9 is 2.60 m high. The outline is 7.20 m long."

  // The raised point is now at x = 300, and its neighbors are 90 columns away.
  expect [(255, 258), (345, 258), (120, 390), (840, 390)].all(
    ((x, y)) => paint_at(tab, x, y) == :chalk
  )
  expect paint_at(tab, 305, 366) == :dark
}

test "a press adds a point, a double click removes one, and the buttons undo and redo" {
  tab = ready_to_draw()
  expect tab.is_disabled("Undo") and tab.is_disabled("Remove point")
  pull(tab, (330, 200), (330, 200))
  expect readout(tab) == "Point 3 of 10 is 2.10 m high. The outline is 5.60 m long."
  tab.point_at(stage, 620.0, 366.0)
  tab.double_click(stage)
  expect readout(tab).starts_with("Point 8 of 9 ")
  tab.click("Remove point")
  expect readout(tab).starts_with("Point 8 of 8 ")
  tab.click("Undo")
  tab.click("Undo")
  expect readout(tab).starts_with("Point 8 of 10 ")
  tab.click("Redo")
  expect readout(tab).starts_with("Point 8 of 9 ")
  tab.click("Start over")
  wait(100ms)
  expect paint_at(tab, 305, 366) == :chalk
}

test "the ruler and the points stop at their limits" {
  tab = ready_to_draw()
  pull(tab, (760, 438), (485, 438))
  expect readout(tab).ends_with("The outline is 1.60 m long.")
  pull(tab, (560, 438), (959, 438))
  expect readout(tab).ends_with("The outline is 8.80 m long.")
  pull(tab, (480, 366), (480, 0))
  expect readout(tab).starts_with("Point 5 of 9 is 3.20 m high.")
  pull(tab, (480, 90), (480, 599))
  expect readout(tab).starts_with("Point 5 of 9 is 0.00 m high.")
}

test "a press on the bare wall adds a fortieth point, but no more" {
  set_time_limit(120s)
  var shift = Shift(7)
  drawing = Outline { shape: evenly_spaced([44; 39]), length: 560 }
  shift.take_step(shift.bookmark(), :keep(Draft.of(first_round(), drawing)))
  tab = open_game(shift)
  pull(tab, (330, 200), (330, 200))
  full = "Point 10 of 40 is 2.10 m high. The outline is 5.60 m long."
  expect readout(tab) == full
  pull(tab, (630, 150), (630, 150))
  expect readout(tab) == full
}

test "the keyboard can do all that the pointer can" {
  tab = ready_to_draw()
  for key in ["right", "up", "up", "up", "down", "l", "l", "s"] { tab.press(key) }
  expect readout(tab) == "Point 2 of 9 is 0.64 m high. The outline is 5.70 m long."
  tab.press("a")
  expect readout(tab).starts_with("Point 3 of 10 is 0.54 m high.")
  tab.press("backspace")
  expect readout(tab).starts_with("Point 3 of 9 ")
  tab.press("ctrl+z")
  expect readout(tab).starts_with("Point 3 of 10 ")
  tab.press("ctrl+shift+z")
  expect readout(tab).starts_with("Point 3 of 9 ")

  // That leaves the third point 10 steps to the left, at x = 195 + 570 × 110 / 480.
  for key in ["shift+left", "shift+left", "shift+left", "shift+right"] { tab.press(key) }
  wait(100ms)
  expect paint_at(tab, 326, 366) == :light and paint_at(tab, 338, 366) != :light
}

test "the finer keys move by a centimeter, or by one step along the outline" {
  tab = ready_to_draw()
  for key in ["right", "shift+up", "shift+up", "shift+up", "shift+down"] { tab.press(key) }
  for key in ["shift+s", "shift+s", "shift+s", "shift+l", "k", "k", "j"] { tab.press(key) }
  expect readout(tab) == "Point 2 of 9 is 0.46 m high. The outline is 5.58 m long."
  expect (tab.stored(:device, "shift") else "").contains(`{"along":61,"height":46}`)
}

test "nothing can be drawn before the load has gone by" {
  tab = open_game()
  pull(tab, (200, 366), (200, 150))
  tab.press("up")
  watch_train(tab)
  expect readout(tab) == untouched
}

test "on a phone, a finger drags a point, and an interrupted drag is put back" {
  tab = open_blank_tab()
  tab.add_touch_screen()
  tab.resize(500, 800)
  tab.visit("/")
  tab.set_frame_rate(20)
  tab.click("Start the shift")
  wait(1s)
  watch_train(tab)
  expect not tab.is_visible("Draw with the keyboard")

  // The stage is at half its size here.
  tab.finger_down(stage, 100.0, 183.0)
  tab.finger_move(stage, 80.0, 105.0)
  expect readout(tab) == "Point 1 of 9 is 2.00 m high. The outline is 6.40 m long."
  tab.cancel_touch()
  expect readout(tab) == untouched
}

test "the keys are listed in a dialog, and don't draw while it's open" {
  tab = ready_to_draw()
  tab.click("Draw with the keyboard")
  expect tab.is_visible("Raise it")
  tab.press("up")
  tab.press("escape")
  expect not tab.is_visible("Raise it") and readout(tab) == untouched
}

test "every key can be looked up, however small or enlarged the window is" {
  set_time_limit(120s)
  tab = ready_to_draw()
  for (width, height) in [(680, 400), (600, 900), (320, 320), (1360, 800)] {
    tab.resize(width, height)
    tab.press_in("Draw with the keyboard", "enter")
    expect tab.is_visible("Raise it") and tab.has_text(css("dialog"), "Enter")
    expect tab.bounding_box(css("dialog h2")).y >= 0.0
    tab.press("escape")
  }
}

test "the arrow on the wall points the way that the train went" {
  tab = ready_to_draw()
  expect first_round().passage.plan.heading == :leftward
  expect paint_at(tab, 363, 50) == :chalk and paint_at(tab, 596, 50) == :dark
}
