import test_tabs { BrowserTab, css, open_tab, wait }
import ./playing { open_with, shift_drawn_at }
import ./rules/helpers { add_shift, played, record_of, shift_a, shift_b }
import ./rules/record { Record }
import ./rules/shift { Shift }

with test_tabs

pub fn open_record(record: Record, shift: Shift? = none) -> BrowserTab {
  tab = open_with(record, shift: shift)
  tab.click("Your record")
  tab
}

pub fn findings(tab: BrowserTab) -> List<Text> { tab.texts(css(".findings p")) }
fn averages(tab: BrowserTab) -> List<Text> { tab.texts(css(".average")) }

test "the record isn't offered until a shift is finished" {
  expect not open_tab("/").is_visible("Your record")
  expect not open_with(Record(), shift: played(Shift(7), shift_a, trains: 8))
    .is_visible("Your record")
  expect open_with(Record(), shift: played(Shift(7), shift_a)).is_visible("Your record")
}

test "the record has the findings, and the averages for each gap at each speed" {
  tab = open_record(record_of([shift_a, shift_b]))
  expect findings(tab) == [
    "No clear difference between hairline and wide: −2 points, give or take 4, over 6 pairs.",
    "Fast loads looked 11 points shorter than slow ones, give or take 3, over 6 pairs.",
  ]

  expect tab.texts(css(".averages th")) == ["Gap", "Slow", "Fast", "Speeding up"]
  expect tab.texts(css(".averages td:first-child")) == ["Wide", "Narrow", "Hairline"]
  expect averages(tab)
    == [102, 91, 96, 99, 89, 92, 99, 89, 95].map(each => "{each}% 2 trains shape 0 0 in order")
}

test "the averages have the marks for shape and order" {
  // The fifth and the last of each shift's trains are flat, and the rest are exact.
  record = record_of([shift_a]).including(shift_drawn_at(shift_a))
  expect averages(open_record(record))[3..5]
    == ["98% 2 trains shape 50 1 in order", "86% 2 trains shape 0 0 in order"]
}

test "slowed trains are left out of the averages, and a dash stands for none" {
  var three = record_of([shift_a]), alone = Record()
  add_shift(edit three, shift_b, slowed: [7, 8])
  add_shift(edit three, shift_a)
  add_shift(edit alone, shift_b, slowed: [7, 8])
  expect averages(open_record(three))[6..8]
    == ["98% 3 trains shape 0 0 in order", "82% 2 trains shape 0 0 in order"]
  expect averages(open_record(alone))[6..] == ["101% 1 train shape 0 0 in order", "—", "—"]
}

test "an unfinished shift is no part of the record, and looking changes nothing" {
  record = record_of([shift_a])
  tab = open_with(record, shift: played(record.next_shift(7), shift_b, trains: 3))
  before = (tab.screen(), tab.stored(:device, "shift"), tab.stored(:device, "record"))
  tab.click("Your record")
  expect findings(tab)[0] == "Too early to compare hairline with wide: 3 of 6 pairs."
  expect tab.texts(css(".average b")) == shift_a.map(each => "{each}%")
  tab.click("Back")
  expect (tab.screen(), tab.stored(:device, "shift"), tab.stored(:device, "record")) == before
}

test "the record leads back to the report, unless another tab has begun a new shift" {
  set_time_limit(2m)
  tab = open_with(Record(), shift: played(Shift(7), shift_a))
  tab.click("See your report")
  wait(1s)
  tab.click("Your record")
  tab.click("Back")
  expect tab.is_visible("Work another shift")
  tab.click("Your record")
  open_tab("/").click("Start a new shift")
  expect tab.is_visible("By gap and speed")
  tab.click("Back")
  expect tab.is_visible("Carry on with train 1")
}
