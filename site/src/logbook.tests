import test_tabs { css }
import ./playing { open_game, shift_drawn_at }

with test_tabs

test "the logbook appears with the first train, and has each one's marks" {
  expect not open_game().is_visible(css(".logbook"))
  tab = open_game(shift_drawn_at([110, 90, 100, 96, 70]))
  expect tab.texts(css(".logbook tbody tr:first-child td"))
    == ["1", "44 cm", "Slow", "ghost, wardrobe, crown, cat", "110%", "80", "100", "6 / 6"]
  expect tab.texts(css(".logbook tbody tr:last-child td:not(:nth-child(4))"))
    == ["5", "20 cm", "Fast", "70%", "40", "0", "0 / 6"]
  tab.click(css(".logbook th button", text: "Drawn at"))
  expect tab.texts(css(".logbook tbody td:first-child")) == ["5", "2", "4", "3", "1"]
}

test "the timetable shows which trains are done" {
  tab = open_game(shift_drawn_at([110, 90]))
  expect tab.count(css(".timetable li")) == 9 and tab.count(css(".timetable .done")) == 2
}
