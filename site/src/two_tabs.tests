// All tabs share one shift, and one that's left behind mustn't add to it.
import json
import test_tabs { open_tab, wait }
import ./rules/helpers { shift_drawn_at }
import ./testing/playing { join, open_game, play_train, proceed, stage, uncover, watch_train }
import ./testing/reading { logbook_column, moved_on, scores }
import ./testing/storing { store_shift }

with test_tabs

test "a tab that waits while another plays its train carries on with the next, and a new load" {
  set_time_limit(2m)
  (a, b) = (open_game(shift_drawn_at([100])), join([proceed]))
  expect a.is_visible("Train 2 of 9") and b.is_visible("Train 2 of 9")

  // At the tests' usual rate, these two trains would be slowed.
  for tab in [a, b] { tab.set_frame_rate(30) }
  play_train(a)
  expect b.is_visible(moved_on) and not b.is_visible("Send the train")
  b.click("Carry on with train 3")
  wait(1s)
  play_train(b)
  expect logbook_column(b, "Speed") == ["Slow", "Fast", "Speeding up"]
  expect Set.of(logbook_column(b, "Load")).size == 3
}

test "a train that two tabs are drawing is recorded once, as the first hands it in" {
  set_time_limit(2m)
  a = open_game(shift_drawn_at([100]))
  watch_train(a)
  b = join([proceed])
  a.press("l")
  for _ in 0..5 { b.press("s") }
  uncover(a)
  b.press_in(stage, "enter")
  wait(1200ms)
  expect logbook_column(b, "Train") == ["1", "2"]
  expect b.is_visible(moved_on) and not b.is_visible("Slide the wall away")

  // A drew 5.70 m, and B 5.10.
  length = shift_drawn_at([100]).next_round()?.load.length else panic("there's a second train")
  expect logbook_column(b, "Drawn at")[1] == "{(200 * 570 + length) / (2 * length)}%"
}

test "opening another tab changes nothing, even while a train passes" {
  set_time_limit(2m)
  a = open_game()
  a.click("Send the train")
  wait(1s)
  saved = a.stored(:device, "shift")
  b = join([proceed])
  expect b.is_visible("Send the train") and a.stored(:device, "shift") == saved
  b.close()
  wait(9s)
  uncover(a)
  expect logbook_column(a, "Load") == ["ghost, wardrobe, crown, cat"]
}

test "a train that's sent again has a new load, and the first one's drawing is dropped" {
  set_time_limit(2m)
  a = open_game()
  a.click("Send the train")
  b = join([proceed])
  wait(9s)
  expect a.is_visible("Draw what went by")
  b.click("Send the train")
  expect a.is_visible(moved_on)
  a.click("Carry on with train 1")
  expect a.is_visible("Send the train")
  a.close()
  wait(9s)
  uncover(b)
  expect logbook_column(b, "Train") == ["1"]
    and logbook_column(b, "Load") != ["ghost, wardrobe, crown, cat"]
}

test "a verdict stays its own while another tab plays on, until a new shift begins" {
  set_time_limit(2m)
  a = open_game()
  play_train(a)
  a.hide()
  b = join([proceed])
  watch_train(b)
  for _ in 0..9 { b.press("s") }
  uncover(b)
  a.show()
  expect scores(a)[0] == "93 / 100" and scores(b)[0] != "93 / 100"
  expect logbook_column(a, "Train") == ["1", "2"] and a.is_visible("Next train")
  b.reload()
  b.click("Start a new shift")
  b.click("Erase and start")
  expect a.is_visible(moved_on) and a.is_visible("Carry on with train 1")
}

test "a new shift in another tab leaves the report behind" {
  (a, b) = (open_game(shift_drawn_at([100; 9])), join([proceed]))
  b.click("Work another shift")
  expect a.is_visible(moved_on)
  a.click("Carry on with train 1")
  expect a.is_visible("Train 1 of 9") and b.is_visible("Train 1 of 9")
}

type Deed = send | draw | hand_in

test "a tab that has missed the news finds out before it sends or saves anything" {
  set_time_limit(2m)
  deed = each(Deed.all)
  tab = open_game()
  if deed != :send { watch_train(tab) }
  newer = json.encode(shift_drawn_at([100, 100]))
  tab.store(:device, "shift", newer, is_heard: false)
  match deed {
    :send => tab.click("Send the train")
    :draw => tab.press("up")
    :hand_in => tab.click("Slide the wall away")
  }

  expect tab.is_visible(moved_on) and tab.is_visible("Carry on with train 3")
  expect tab.stored(:device, "shift") == newer
}

test "a new shift doesn't erase trains that the player wasn't asked about" {
  tab = open_tab("/")
  store_shift(tab, shift_drawn_at([100]), is_heard: false)
  tab.click("Start the shift")
  expect tab.is_visible("Start a new shift?")
  store_shift(tab, shift_drawn_at([100, 100]), is_heard: each(true, false))
  tab.click("Erase and start")
  expect tab.is_visible(moved_on) and logbook_column(tab, "Train") == ["1", "2"]
  wait(1s)
  tab.click("Start a new shift")
  tab.click("Erase and start")
  expect tab.is_visible("Train 1 of 9")
}
