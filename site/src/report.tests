// The report at the end of a shift.
import test_tabs { BrowserTab, css, wait }
import ./rules/helpers { played, record_of, shift_a, shift_b, shift_drawn_at }
import ./testing/playing { open_game, open_with, play_train }
import ./testing/reading { expect_gallery, facts }

with test_tabs

const too_early: List<Text> = [
  "Too early to compare hairline with wide: 3 of 6 pairs.",
  "Too early to compare fast with slow: 3 of 6 pairs.",
]

const squeezes = [110, 90, 100, 96, 70, 80, 79, 50, 60]

fn sentences(tab: BrowserTab) -> List<Text> { tab.texts(css(".panel h2, .panel p")) }

test "the report averages each gap's trains, and each speed's" {
  tab = open_game(shift_drawn_at(squeezes))
  expect sentences(tab) == ["You squeezed the loads to 82% of their length"] + too_early

  // The scores for length are 80, 80, 100, 92, 40, 60, 58, 0 and 20.
  expect tab.texts(css(".totals dd")) == ["59 / 100", "78 / 100", "7 of 9"]
  expect tab.texts(css(".squeeze b")) == ["100%", "82%", "63%", "95%", "70%", "80%"]
  expect tab.texts(css(".squeeze small")).map(text => text.first_bytes(1))
    == ["3", "2", "2", "3", "2", "2"]
  widths = tab.bounding_boxes(css(".gauge div")).map(box => box.width)
  expect (widths[2] / widths[0]).is_near(0.63, 0.01)
}

test "the report says so if the loads were stretched, or kept at their length" {
  expect sentences(open_game(shift_drawn_at([100, 110, 100, 100, 110, 100, 120, 130, 120])))
    == ["You stretched the loads to 110% of their length"] + too_early

  expect sentences(open_game(shift_drawn_at([100, 98, 100, 100, 98, 100, 97, 98, 99])))
    == ["You kept the loads at 99% of their length"] + too_early
}

test "the gallery has each drawing in its gap's row and its speed's column" {
  tab = open_game(shift_drawn_at(squeezes))
  expect_gallery(tab, squeezes)
}

test "the ninth train leads to the report, and that to a new shift" {
  tab = open_game(shift_drawn_at(squeezes[..8]))
  expect facts(tab) == ["Hairline, 8 cm", "Speeding up"]
  play_train(tab)
  tab.click("See your report")
  expect tab.texts(css(".totals dd"))[2] == "7 of 9"
  wait(1s)
  tab.click("Work another shift")
  expect tab.is_visible("Train 1 of 9")
}

test "the latest shift's report has its own figures, and the whole record's findings" {
  record = record_of([shift_a])
  tab = open_with(record, shift: played(record.next_shift(7), shift_b))
  tab.click("See your report")
  expect sentences(tab) == [
    "You kept the loads at 96% of their length",
    "No clear difference between hairline and wide: −2 points, give or take 4, over 6 pairs.",
    "Fast loads looked 11 points shorter than slow ones, give or take 3, over 6 pairs.",
  ]
}
