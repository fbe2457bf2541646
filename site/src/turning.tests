// A shift runs forward or backward, and the page follows suit.
import test_tabs { BrowserTab, css }
import ./playing { open_game, paint_at, shift_drawn_at, uncover, watch_train }

with test_tabs

fn timetable(tab: BrowserTab) -> List<F64> {
  tab.bounding_boxes(css(".timetable li")).map(box => box.width)
}

test "a backward shift begins at the hairline gap, in the timetable and the page's words too" {
  set_time_limit(2m)
  tab = open_game(shift_drawn_at([], direction: :backward))
  expect tab.is_visible("Train 1 of 9")
  expect tab.texts(css(".facts dd")) == ["Hairline, 8 cm", "Speeding up"]
  expect timetable(tab) == [4.0, 4.0, 4.0, 7.0, 7.0, 7.0, 13.0, 13.0, 13.0]
  tab.set_frame_rate(60)
  watch_train(tab)
  tab.reload()
  expect tab.has_text(css(".panel"), "the crack keeps widening")
  tab.click("Carry on with train 1")
  uncover(tab)
  expect tab.texts(css(".logbook tbody td"))[..3] == ["1", "8 cm", "Speeding up"]
  tab.click("Next train")
  expect tab.texts(css(".facts dd")) == ["Hairline, 8 cm", "Fast"]
}

test "a backward shift's logbook is in the order of play, and its gallery and report aren't" {
  percents = [110, 90, 100, 96, 70, 80, 79, 50, 60]
  tab = open_game(shift_drawn_at(percents.reversed(), direction: :backward))
  expect tab.texts(css(".logbook tbody td:nth-child(5)"))
    == percents.reversed().map(each => "{each}%")
  expect tab.texts(css(".logbook tbody tr:last-child td"))[..3] == ["9", "44 cm", "Slow"]
  expect tab.texts(css(".squeeze b")) == ["100%", "82%", "63%", "95%", "70%", "80%"]
  for place, percent in percents {
    // As in report.tests, this looks for the drawing's right end.
    x = 199 + 298 * (place % 3) + 80 * percent / 100
    expect paint_at(tab, x, 174 + 180 * (place / 3)) == :chalk
  }
}
