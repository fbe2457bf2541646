// All tabs share one shift, and one that's left behind mustn't add to it.
import test_tabs { BrowserTab, css, open_tab, wait }
import ./playing { open_game, shift_drawn_at, uncover, watch_train }

with test_tabs

const moved_on = "The shift has moved on in another tab"

// Opens another tab, and carries on there.
fn join() -> BrowserTab {
  tab = open_tab("/")
  tab.set_frame_rate(20)
  tab.click(css(".proceed"))
  wait(1s)
  tab
}

fn column(tab: BrowserTab, number: Int) -> List<Text> {
  tab.texts(css(".logbook tbody td:nth-child({number})"))
}

test "a tab that waits while another plays its train carries on with the next, and a new load" {
  set_time_limit(2m)
  (a, b) = (open_game(shift_drawn_at([100])), join())
  expect a.is_visible("Train 2 of 9") and b.is_visible("Train 2 of 9")
  watch_train(a)
  uncover(a)
  expect b.is_visible(moved_on) and not b.is_visible("Send the train")
  b.click("Carry on with train 3")
  wait(1s)
  watch_train(b)
  uncover(b)
  expect column(b, 3) == ["Slow", "Fast", "Speeding up"]
  expect Set.of(column(b, 4)).size == 3
}

test "a train that two tabs are drawing is recorded once, as the first hands it in" {
  set_time_limit(2m)
  a = open_game(shift_drawn_at([100]))
  watch_train(a)
  b = join()
  a.press("l")
  for _ in 0..5 { b.press("s") }
  uncover(a)
  b.press_in(css("canvas"), "enter")
  wait(1200ms)
  expect column(b, 1) == ["1", "2"]
  expect b.is_visible(moved_on) and not b.is_visible("Slide the wall away")

  // A drew 5.70 m, and B 5.10.
  length = shift_drawn_at([100]).next_round()?.load.length else panic("there's a second train")
  expect column(b, 5)[1] == "{(200 * 570 + length) / (2 * length)}%"
}
