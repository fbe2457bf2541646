import test_tabs { BrowserTab, TabStorageArea, css, open_blank_tab, open_tab, role, wait }
import ./rules/helpers { shift_drawn_at }
import ./testing/playing { open_game, play_train, stage, watch_train }
import ./testing/reading { facts, paint_at, readout }

with test_tabs

fn wheels_row(tab: BrowserTab) -> List<Int> {
  List.filled_by(12, i => tab.color_at(stage, 100.0 + 30.0 * F64(i), 530.0).r)
}

test "the first screen shows a moving train, unless less motion is asked for" {
  is_reduced = each(false, true)
  tab = open_blank_tab()
  tab.resize(1360, 800)
  tab.set_reduced_motion(is_reduced)
  tab.visit("/")
  wait(100ms)
  before = wheels_row(tab)
  wait(500ms)
  expect (wheels_row(tab) == before) == is_reduced
}

test "a new shift begins with a slow train at the wide gap, which waits to be sent" {
  tab = open_tab("/")
  tab.resize(1360, 800)
  tab.set_frame_rate(20)
  tab.click("Start the shift")
  expect tab.is_visible("Train 1 of 9") and facts(tab) == ["Wide, 44 cm", "Slow"]
  wait(4s)
  expect paint_at(tab, 480, 404) == :light
  tab.click("Send the train")
  wait(3s)
  expect paint_at(tab, 480, 404) == :load
}

test "a reload keeps the trains that were marked" {
  tab = open_game()
  play_train(tab)
  tab.reload()
  tab.click("Carry on with train 2")
  expect tab.is_visible("Train 2 of 9")
  tab.reload()
  tab.click("Start a new shift")
  tab.click("Erase and start")
  expect tab.is_visible("Train 1 of 9") and tab.is_focused("Send the train")
}

test "a slip onto the button for a new shift doesn't erase the old one" {
  tab = open_game(shift_drawn_at([100; 8]))
  tab.reload()
  tab.click("Start a new shift")
  tab.reload()
  expect tab.is_visible("Carry on with train 9")
}

test "a new shift asks first only if there's a drawing to lose, and Escape keeps that" {
  tab = open_game()
  tab.reload()
  tab.click("Start a new shift")
  wait(1s)
  watch_train(tab)
  tab.reload()
  tab.click("Start a new shift")
  expect tab.is_visible("Start a new shift?")
  tab.press("escape")
  tab.click("Carry on with train 1")
  expect tab.is_visible("Draw what went by")
}

test "a reload keeps the drawing that hasn't been handed in" {
  tab = open_game()
  watch_train(tab)
  for key in ["up", "up", "l"] { tab.press(key) }
  tab.reload()
  tab.click("Carry on with train 1")
  expect readout(tab) == "Point 1 of 9 is 0.64 m high. The outline is 5.70 m long."
}

test "a reload doesn't give a second look at a load that was passing" {
  tab = open_game()
  tab.click("Send the train")
  wait(3s)
  expect paint_at(tab, 480, 404) == :load and tab.is_visible("Here it comes…")
  tab.reload()
  tab.click("Carry on with train 1")
  wait(1s)
  play_train(tab)
  expect tab.count(css(".parts li")) == 4
  expect tab.texts(css(".parts li")) != ["ghost", "wardrobe", "crown", "cat"]
}

test "a saved shift that can't be read is left behind" {
  tab = open_tab("/")
  for area in [TabStorageArea.device, :session] {
    tab.store(area, "shift", `{"seed":1,"attempts":[{"load":3}]}`)
  }

  tab.reload()
  tab.click("Start the shift")
  expect tab.is_visible("Train 1 of 9")
}

test "the game goes on when nothing can be saved" {
  tab = open_tab("/")
  tab.set_frame_rate(20)
  tab.set_storage_full(true)
  tab.click("Start the shift")
  wait(1s)
  play_train(tab)
  tab.click("Next train")
  expect tab.is_visible("Train 2 of 9")
}

test "the notice that nothing can be saved never covers the stage" {
  (width, height) = each((844, 390), (1366, 650), (360, 640))
  tab = open_game()
  tab.resize(width, height)
  tab.set_storage_full(true)
  tab.click("Sound")
  tab.click("Send the train")
  wait(2s)
  expect tab.has_text(role(:alert), "couldn’t be saved")
  expect not tab.bounding_box(role(:alert)).overlaps(tab.bounding_box(stage))
}

test "the wall, the wheels and the next step all fit on a phone and on a low screen" {
  (width, height) = each((360, 640), (844, 390), (1366, 650))
  tab = open_game()
  tab.resize(width, height)
  play_train(tab)
  expect not tab.overflows_horizontally(css("html"))
  for box in [tab.bounding_box(stage), tab.bounding_box("Next train")] {
    expect box.y >= 0.0 and box.y + box.height <= F64(height)
  }
}

test "a whole train can be played from the keyboard, and a held key goes only one step" {
  tab = open_game()
  tab.press("enter")
  wait(9s)
  tab.press("up")
  tab.key_down("enter")
  wait(2s)
  tab.key_repeat("enter")
  tab.key_up("enter")
  expect tab.is_focused("Next train")
  tab.press("enter")
  expect tab.is_visible("Train 2 of 9")
}

test "clicking about at random breaks nothing" {
  set_time_limit(120s)
  tab = open_game()
  watch_train(tab)
  tab.run_random_steps(40)
}
