// What "Your record" shows.
import test_tabs { BrowserTab, css, open_tab, wait }
import ./rules/helpers { add_shift, played, record_of, shift_a, shift_b, shift_drawn_at }
import ./rules/record { Record }
import ./rules/shift { Shift }
import ./testing/playing { open_record, open_with }
import ./testing/reading { expect_gallery, findings, listed_shifts, logbook_column, logbook_rows }

with test_tabs

fn averages(tab: BrowserTab) -> List<Text> { tab.texts(css(".average")) }

test "the record isn't offered until a shift is finished" {
  expect not open_tab("/").is_visible("Your record")
  expect not open_with(Record(), shift: played(Shift(7), shift_a, trains: 8))
    .is_visible("Your record")
  expect open_with(Record(), shift: played(Shift(7), shift_a)).is_visible("Your record")
}

test "the record has the findings, and the averages for each gap at each speed" {
  tab = open_record(record_of([shift_a, shift_b]))
  expect findings(tab) == [
    "No clear difference between hairline and wide: −2 points, give or take 4, over 6 pairs.",
    "Fast loads looked 11 points shorter than slow ones, give or take 3, over 6 pairs.",
  ]

  expect tab.texts(css(".averages th")) == ["Gap", "Slow", "Fast", "Speeding up"]
  expect tab.texts(css(".averages td:first-child")) == ["Wide", "Narrow", "Hairline"]
  expect averages(tab)
    == [102, 91, 96, 99, 89, 92, 99, 89, 95].map(each => "{each}% 2 trains shape 0 0 in order")
}

test "the record says that a pair's trains can differ in more than their gap or speed" {
  expect open_record(record_of([shift_a])).texts(css(".history .panel .aside")) == [
    "Each pair is two trains from one shift, at the same speed or at the same gap. Their loads differ, and you may have seen one in close-up. "
      + "A point is one percent of a load’s length. Even a clear finding can be chance, so see if it lasts.",
  ]
}

test "the averages have the marks for shape and order" {
  // The fifth and the last of each shift's trains are flat, and the rest are exact.
  record = record_of([shift_a]).including(shift_drawn_at(shift_a))
  expect averages(open_record(record))[3..5]
    == ["98% 2 trains shape 50 1 in order", "86% 2 trains shape 0 0 in order"]
}

test "slowed trains are left out of the averages, and a dash stands for none" {
  var three = record_of([shift_a]), alone = Record()
  add_shift(edit three, shift_b, slowed: [7, 8])
  add_shift(edit three, shift_a)
  add_shift(edit alone, shift_b, slowed: [7, 8])
  expect averages(open_record(three))[6..8]
    == ["98% 3 trains shape 0 0 in order", "82% 2 trains shape 0 0 in order"]
  expect averages(open_record(alone))[6..] == ["101% 1 train shape 0 0 in order", "—", "—"]
}

test "an unfinished shift is no part of the record, and looking changes nothing" {
  record = record_of([shift_a])
  tab = open_with(record, shift: played(record.next_shift(7), shift_b, trains: 3))
  before = (tab.screen(), tab.stored(:device, "shift"), tab.stored(:device, "record"))
  tab.click("Your record")
  expect findings(tab)[0] == "Too early to compare hairline with wide: 3 of 6 pairs."
  expect tab.texts(css(".average b")) == shift_a.map(each => "{each}%")
  tab.click("Back")
  expect (tab.screen(), tab.stored(:device, "shift"), tab.stored(:device, "record")) == before
}

test "the record leads back to the report, unless another tab has begun a new shift" {
  set_time_limit(2m)
  tab = open_with(Record(), shift: played(Shift(7), shift_a))
  tab.click("See your report")
  wait(1s)
  tab.click("Your record")
  tab.click("Back")
  expect tab.is_visible("Work another shift")
  tab.click("Your record")
  open_tab("/").click("Start a new shift")
  expect tab.is_visible("By gap and speed")
  tab.click("Back")
  expect tab.is_visible("Carry on with train 1")
}

test "the shifts are listed newest first, with their reports' figures" {
  record = Record().including(shift_drawn_at(shift_a))
  expect listed_shifts(open_record(record, shift: played(record.next_shift(7), shift_b)))
    == ["Shift 2 Backward 96% 89 0 0 of 9", "Shift 1 Forward 93% 86 78 7 of 9"]
}

test "choosing a shift shows its report, gallery and logbook, with findings only for the latest" {
  set_time_limit(2m)
  squeezes = [110, 90, 100, 96, 70, 80, 79, 50, 60]
  record = Record().including(shift_drawn_at(squeezes))
  tab = open_record(record, shift: played(record.next_shift(7), shift_b))
  tab.click("Shift 1")
  wait(1s)
  expect tab.is_visible("You squeezed the loads to 82% of their length")
    and findings(tab).is_empty()
  expect logbook_column(tab, "Drawn at") == squeezes.map(each => "{each}%")
  expect tab.bounding_boxes(css(".timetable li"))[0].width == 13.0
  expect_gallery(tab, squeezes)

  tab.click("Your record")
  tab.click("Shift 2")
  expect tab.is_visible("You kept the loads at 96% of their length") and findings(tab).size == 2
  expect logbook_rows(tab)[0] is ["1", "8 cm", "Speeding up", ..]
}

test "a long list comes back from a report to the same page, and begins afresh the next time" {
  set_time_limit(2m)
  tab = open_record(record_of(List.filled(12, shift_a)))
  expect listed_shifts(tab).size == 10
  tab.click("Next page")
  tab.click("Shift 1")
  tab.click("Your record")
  expect tab.texts(css(".shifts .row-link")) == ["Shift 2", "Shift 1"]
  tab.click("Back")
  tab.click("Your record")
  expect listed_shifts(tab)[0].starts_with("Shift 12 ")
}

test "the chart has each shift's marks for length and shape, from the oldest to the newest" {
  record = Record().including(shift_drawn_at(shift_a))
  tab = open_record(record, shift: played(record.next_shift(7), shift_b))
  expect tab.attribute(css(".chart .length polyline"), "points") == "25.00,14 75.00,11"
  expect tab.attribute(css(".chart .shape polyline"), "points") == "25.00,22 75.00,100"

  // The second shift got 0 for shape, so its dot is above its number, and level with the 0.
  dot = tab.bounding_boxes(css(".chart .shape circle"))[1]
  (zero, two) =
    (tab.bounding_box(css(".chart .y", text: "0")), tab.bounding_box(css(".chart .x", text: "2")))
  expect zero.y < dot.y + 3.0 < zero.y + zero.height and two.x < dot.x + 3.0 < two.x + two.width
}
