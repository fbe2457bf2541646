// A shift runs forward or backward, and the page follows suit.
import test_tabs { BrowserTab, css }
import ./rules/helpers { played }
import ./rules/shift { Shift }
import ./testing/playing { open_game, uncover, watch_train }
import ./testing/reading { expect_gallery, facts, logbook_column, logbook_rows }

with test_tabs

fn timetable(tab: BrowserTab) -> List<F64> {
  tab.bounding_boxes(css(".timetable li")).map(box => box.width)
}

test "a backward shift begins at the hairline gap, in the timetable and the page's words too" {
  set_time_limit(2m)
  tab = open_game(Shift(7, direction: :backward))
  expect tab.is_visible("Train 1 of 9")
  expect facts(tab) == ["Hairline, 8 cm", "Speeding up"]
  expect timetable(tab) == [4.0, 4.0, 4.0, 7.0, 7.0, 7.0, 13.0, 13.0, 13.0]
  tab.set_frame_rate(60)
  watch_train(tab)
  tab.reload()
  expect tab.has_text(css(".panel"), "the crack keeps widening")
  tab.click("Carry on with train 1")
  uncover(tab)
  expect logbook_rows(tab)[0] is ["1", "8 cm", "Speeding up", ..]
  tab.click("Next train")
  expect facts(tab) == ["Hairline, 8 cm", "Fast"]
}

test "a backward shift's logbook is in the order of play, and its gallery and report aren't" {
  percents = [110, 90, 100, 96, 70, 80, 79, 50, 60]
  tab = open_game(played(Shift(7, direction: :backward), percents))
  expect logbook_column(tab, "Drawn at") == percents.reversed().map(each => "{each}%")
  expect logbook_rows(tab).last() is some(["9", "44 cm", "Slow", ..])
  expect tab.texts(css(".squeeze b")) == ["100%", "82%", "63%", "95%", "70%", "80%"]
  expect_gallery(tab, percents)
}
