import test_tabs { css }
import ./rules/helpers { shift_drawn_at }
import ./testing/playing { open_game, sort_logbook }
import ./testing/reading { has_logbook, logbook_column, logbook_rows }

with test_tabs

test "the logbook appears with the first train, and has each one's marks" {
  expect not has_logbook(open_game())
  tab = open_game(shift_drawn_at([110, 90, 100, 96, 70]))
  expect logbook_rows(tab)[0]
    == ["1", "44 cm", "Slow", "ghost, wardrobe, crown, cat", "110%", "80", "100", "6 / 6"]
  expect logbook_rows(tab).last() is some(["5", "20 cm", "Fast", _, "70%", "40", "0", "0 / 6"])
  sort_logbook(tab, "Drawn at")
  expect logbook_column(tab, "Train") == ["5", "2", "4", "3", "1"]
}

test "the timetable shows which trains are done" {
  tab = open_game(shift_drawn_at([110, 90]))
  expect tab.count(css(".timetable li")) == 9 and tab.count(css(".timetable .done")) == 2
}
