// The first screen, starting a shift, and playing by the keyboard or at random.
import test_tabs { BrowserTab, open_blank_tab, open_tab, wait }
import ./rules/helpers { shift_drawn_at }
import ./testing/playing { open_game, stage, watch_train }
import ./testing/reading { facts, paint_at }

with test_tabs

fn wheels_row(tab: BrowserTab) -> List<Int> {
  List.filled_by(12, i => tab.color_at(stage, 100.0 + 30.0 * F64(i), 530.0).r)
}

test "the first screen shows a moving train, unless less motion is asked for" {
  is_reduced = each(false, true)
  tab = open_blank_tab()
  tab.resize(1360, 800)
  tab.set_reduced_motion(is_reduced)
  tab.visit("/")
  wait(100ms)
  before = wheels_row(tab)
  wait(500ms)
  expect (wheels_row(tab) == before) == is_reduced
}

test "a new shift begins with a slow train at the wide gap, which waits to be sent" {
  tab = open_tab("/")
  tab.resize(1360, 800)
  tab.set_frame_rate(20)
  tab.click("Start the shift")
  expect tab.is_visible("Train 1 of 9") and facts(tab) == ["Wide, 44 cm", "Slow"]
  wait(4s)
  expect paint_at(tab, 480, 404) == :light
  tab.click("Send the train")
  wait(3s)
  expect paint_at(tab, 480, 404) == :load
}

test "a slip onto the button for a new shift doesn't erase the old one" {
  tab = open_game(shift_drawn_at([100; 8]))
  tab.reload()
  tab.click("Start a new shift")
  tab.reload()
  expect tab.is_visible("Carry on with train 9")
}

test "a new shift asks first only if there's a drawing to lose, and Escape keeps that" {
  tab = open_game()
  tab.reload()
  tab.click("Start a new shift")
  wait(1s)
  watch_train(tab)
  tab.reload()
  tab.click("Start a new shift")
  expect tab.is_visible("Start a new shift?")
  tab.press("escape")
  tab.click("Carry on with train 1")
  expect tab.is_visible("Draw what went by")
}

test "a whole train can be played from the keyboard, and a held key goes only one step" {
  tab = open_game()
  tab.press("enter")
  wait(9s)
  tab.press("up")
  tab.key_down("enter")
  wait(2s)
  tab.key_repeat("enter")
  tab.key_up("enter")
  expect tab.is_focused("Next train")
  tab.press("enter")
  expect tab.is_visible("Train 2 of 9")
}

test "clicking about at random breaks nothing" {
  set_time_limit(120s)
  tab = open_game()
  watch_train(tab)
  tab.run_random_steps(40)
}
