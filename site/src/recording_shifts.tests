// Every finished shift goes into the record, once.
import json
import test_tabs { BrowserTab, css, open_blank_tab, open_tab, wait }
import ./rules/helpers { played, record_of, shift_a, shift_b, with_draft }
import ./rules/record { Record }
import ./rules/shift { Shift }
import ./testing/playing { open_with, stage, uncover }
import ./testing/reading { facts, logbook_column, moved_on, unrecorded_warning }
import ./testing/storing { saved_percents, saved_shift, store_shift }

with test_tabs

// Opens the page where the version before the record has saved A, finished.
fn open_after_old_page() -> BrowserTab {
  old_text = json.encode(played(Shift(7), shift_a)).replace(`"direction":"forward",`, "")
  expect not old_text.contains("direction")
  tab = open_blank_tab()
  tab.store(:device, "shift", old_text)
  tab.visit("/")
  tab.set_frame_rate(4)
  tab
}

// Opens the page with A in the record, and carries on to B's last drawing.
fn open_at_last_drawing() -> BrowserTab {
  record = record_of([shift_a])
  tab = open_with(record, shift: with_draft(played(record.next_shift(7), shift_b, trains: 8), 104))
  tab.click("Carry on with train 9")
  wait(1s)
  tab
}

test "a finished shift that the last version saved becomes shift 1, and only that" {
  tab = open_after_old_page()
  expect saved_percents(tab) == [shift_a]
  tab.reload()
  expect saved_percents(open_tab("/")) == [shift_a]
  expect tab.has_text(css(".panel"), "in the next the crack keeps widening")
}

test "another shift begins without a question and runs backward, and the next runs forward" {
  set_time_limit(2m)
  tab = open_after_old_page()
  tab.click("See your report")
  wait(1s)
  tab.click("Work another shift")
  expect tab.is_visible("Train 1 of 9") and facts(tab) == ["Hairline, 8 cm", "Speeding up"]

  store_shift(tab, played(saved_shift(tab), shift_b, trains: 8))
  tab.click("Carry on with train 9")
  expect facts(tab) == ["Wide, 44 cm", "Slow"]
  store_shift(tab, with_draft(saved_shift(tab), 104))
  tab.reload()
  tab.click("Carry on with train 9")
  expect saved_percents(tab) == [shift_a]
  uncover(tab)
  expect saved_percents(tab) == [shift_a, shift_b.reversed()]

  tab.click("See your report")
  expect logbook_column(tab, "Drawn at") == shift_b.reversed().map(each => "{each}%")
  wait(1s)
  tab.click("Work another shift")
  expect tab.is_visible("Train 1 of 9") and facts(tab) == ["Wide, 44 cm", "Slow"]
}

test "an abandoned shift counts for nothing, so the one in its place runs the same way" {
  record = record_of([shift_a])
  tab = open_with(record, shift: played(record.next_shift(7), shift_b, trains: 3))
  tab.click("Start a new shift")
  tab.click("Erase and start")
  expect facts(tab) == ["Hairline, 8 cm", "Speeding up"] and saved_percents(tab) == [shift_a]
}

test "a ninth train that two tabs are drawing adds one shift, with the first one's drawing" {
  set_time_limit(2m)
  (first, second) = (open_at_last_drawing(), open_tab("/"))
  second.set_frame_rate(4)
  second.click("Carry on with train 9")
  second.press_in(stage, "s")
  uncover(first)
  second.press_in(stage, "enter")
  expect second.is_visible(moved_on)
  expect saved_percents(second) == [shift_a, shift_b.reversed()]
}

test "a tab that has missed the news adds to the record as it's saved" {
  tab = open_at_last_drawing()
  tab.store(:device, "record", json.encode(record_of([shift_a, shift_a])), is_heard: false)
  uncover(tab)
  expect saved_percents(tab) == [shift_a, shift_a.reversed(), shift_b.reversed()]
}

test "a new shift asks first while the record can't be saved, and keeps the last once it can" {
  set_time_limit(2m)
  tab = open_at_last_drawing()
  tab.set_storage_full(true)
  uncover(tab)
  tab.click("See your report")
  expect tab.is_visible(unrecorded_warning)
  wait(1s)
  tab.click("Work another shift")
  expect tab.has_text(css("dialog"), "couldn’t be saved in your record")
  tab.press("escape")
  tab.set_storage_full(false)
  wait(1s)
  tab.click("Work another shift")
  expect tab.is_visible("Train 1 of 9") and facts(tab) == ["Wide, 44 cm", "Slow"]
  expect saved_percents(tab) == [shift_a, shift_b.reversed()]
}

test "a record that can't be read isn't written over, and the game goes on" {
  tab = open_with(Record())
  tab.store(:device, "record", `{"shifts":[3]}`)
  store_shift(tab, played(Shift(7), shift_a))
  tab.reload()
  tab.click("See your report")
  expect tab.is_visible(unrecorded_warning)
  wait(1s)
  tab.click("Work another shift")
  tab.click("Erase and start")
  expect tab.is_visible("Train 1 of 9") and tab.stored(:device, "record") == `{"shifts":[3]}`
}
