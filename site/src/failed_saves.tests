// A tab whose save has failed plays on, but only until another tab moves the shift on.
import test_tabs { BrowserTab, css, open_blank_tab, open_tab, role, wait }
import ./rules/helpers { played, record_of, shift_a, shift_b, shift_drawn_at, with_draft }
import ./rules/shift { Shift }
import ./testing/crowd { carry_saves, make_quick }
import ./testing/playing {
  click_all, erase_record, join, open_game, open_with, play_train, proceed, resize, stage, uncover,
  watch_train,
}
import ./testing/reading {
  facts, logbook_column, logbook_rows, moved_on, unrecorded_warning, unsaved_warning,
}
import ./testing/storing { saved_percents, saved_shift, store_shift }

with test_tabs

// Hides the tab, and opens another on what it has saved.
fn open_beside(first: BrowserTab) -> BrowserTab {
  first.hide()
  tab = open_blank_tab(browser: "second")
  carry_saves(first, tab, :record_first, false)
  tab.visit("/")
  make_quick(tab)
  tab
}

// Goes back to the tab that was full, which now has room.
fn go_back(from: BrowserTab, to: BrowserTab, is_heard: Bool) {
  from.hide()
  to.set_storage_full(false)
  carry_saves(from, to, :record_first, is_heard)
  to.show()
  wait(1s)
}

// The record has two shifts, and the ninth train of a third has gone by with storage full.
fn open_drawing_the_ninth() -> BrowserTab {
  record = record_of([shift_a, shift_b])
  tab = open_with(record, shift: played(record.next_shift(7), shift_a, trains: 8))
  make_quick(tab)
  tab.set_storage_full(true)
  click_all(tab, ["Carry on with train 9"])
  watch_train(tab)
  tab
}

test "a tab whose save failed doesn't erase another's trains without asking" {
  set_time_limit(3m)
  is_heard = each(true, false)
  a = open_drawing_the_ninth()
  uncover(a)
  click_all(a, ["See your report"])
  expect a.is_visible(unsaved_warning) and a.is_visible(unrecorded_warning)

  b = open_beside(a)
  erase_record(b)
  wait(1s)
  click_all(b, ["Start a new shift", "Erase and start"])
  for _ in 0..2 {
    play_train(b)
    click_all(b, ["Next train"])
  }

  go_back(b, a, is_heard)
  if not is_heard {
    a.click("Work another shift")
    expect a.is_visible("Start a new shift?")
    a.press("escape")
  }

  expect a.is_visible(moved_on) and not a.is_visible(unsaved_warning)
  a.reload()
  expect a.is_visible("Carry on with train 3") and not a.is_visible("Your record")
  expect saved_shift(a) == saved_shift(b) and saved_percents(a).is_empty()
}

test "a tab whose save failed doesn't bring back a shift that another has finished and erased" {
  set_time_limit(3m)
  is_heard = each(true, false)
  a = open_drawing_the_ninth()
  b = open_beside(a)
  erase_record(b)
  wait(1s)
  click_all(b, ["Carry on with train 9"])
  play_train(b)
  click_all(b, ["See your report"])
  erase_record(b)

  go_back(b, a, is_heard)
  if not is_heard { uncover(a) }
  for _ in 0..2 {
    expect a.is_visible("Start the shift") and not a.is_visible("Your record")
    expect saved_percents(a).is_empty()
    a.reload()
  }
}

test "a tab whose save failed is left behind by one that sends the same train" {
  set_time_limit(3m)
  is_heard = each(true, false)
  a = open_drawing_the_ninth()
  b = open_beside(a)
  click_all(b, ["Carry on with train 9", "Send the train"])

  go_back(b, a, is_heard)
  if not is_heard { uncover(a) }
  expect a.is_visible(moved_on) and saved_shift(a) == saved_shift(b)
}

test "a tab whose save failed plays on while another only erases the record, and then saves" {
  set_time_limit(3m)
  a = open_drawing_the_ninth()
  b = open_beside(a)
  erase_record(b)
  wait(1s)
  click_all(b, ["Carry on with train 9"])

  go_back(b, a, each(true, false))
  expect a.is_visible(unsaved_warning)
  uncover(a)
  expect a.is_visible("See your report") and not a.is_visible(unsaved_warning)
  expect saved_shift(a).is_finished() and saved_percents(a).size == 1
}

test "a shift whose ninth train wasn't saved outlasts another tab's erasing, and is then recorded" {
  set_time_limit(3m)
  a = open_drawing_the_ninth()
  uncover(a)
  click_all(a, ["See your report"])

  b = open_beside(a)
  click_all(b, ["Your record", "Erase my record"])
  expect b.has_text(css("dialog"), "This removes 2 finished shifts")
  b.click("Erase for good")
  expect b.is_visible("Carry on with train 9")

  go_back(b, a, each(true, false))
  resize(a, 1360, 800)
  drawn_at = logbook_column(a, "Drawn at")
  a.click("Work another shift")
  expect a.is_visible("Train 1 of 9") and facts(a) == ["Hairline, 8 cm", "Speeding up"]
  expect saved_percents(a).map(shift => shift.map(each => "{each}%")) == [drawn_at]
}

test "of two tabs whose saves failed, the first to save wins" {
  set_time_limit(3m)
  a = open_game(shift_drawn_at([100, 100]))
  b = join([proceed])
  for (tab, key) in [(a, "l"), (b, "s")] {
    make_quick(tab)
    tab.set_storage_full(true)
    watch_train(tab)
    tab.press(key)
    uncover(tab)
    click_all(tab, ["Next train"])
    expect tab.is_visible("Train 4 of 9") and tab.is_visible(unsaved_warning)
  }

  expect logbook_rows(a) != logbook_rows(b)
  for tab in [a, b] { tab.set_storage_full(false) }
  b.click("Send the train")
  expect not b.is_visible(unsaved_warning)
  expect saved_shift(b).attempts.map(attempt => attempt.drawing.length) == [500, 500, 550]
  expect a.is_visible(moved_on) and a.is_visible("Carry on with train 4")
  expect logbook_rows(a) == logbook_rows(b)
}

test "a new shift that couldn't be saved outlasts the erasing of the finished one before it" {
  set_time_limit(3m)
  a = open_with(record_of([]), shift: played(Shift(7), shift_a))
  make_quick(a)
  a.set_storage_full(true)
  click_all(a, ["Start a new shift"])
  b = open_beside(a)
  erase_record(b)

  go_back(b, a, each(true, false))
  expect a.is_visible(unsaved_warning)
  a.click("Send the train")
  expect a.is_visible("Here it comes…") and saved_shift(a).direction == :backward
}

test "a shift that's erased to start another stays erased, even if that one can't be saved" {
  set_time_limit(3m)
  tab = open_with(record_of([]), shift: played(Shift(7), shift_a, trains: 3))
  make_quick(tab)
  tab.set_storage_full(true)
  click_all(tab, ["Start a new shift", "Erase and start"])
  expect tab.is_visible("Train 1 of 9") and tab.is_visible(unsaved_warning)
  tab.set_storage_full(false)
  is_sent = each(false, true)
  if is_sent { tab.click("Send the train") }
  tab.reload()
  expect tab.is_visible(if is_sent { "Carry on with train 1" } else { "Start the shift" })
}

const questions: List<(List<Text>, Text)> = [
  (["Work another shift"], "Erase and start"),
  (["Your record", "Erase my record"], "Erase for good"),
]

test "a yes to erasing an unsaved shift doesn't cover the ninth train of another tab" {
  set_time_limit(3m)
  (presses, yes) = each(questions)
  a = open_with(record_of([]), shift: with_draft(played(Shift(7), shift_a, trains: 8), 100))
  make_quick(a)
  a.set_storage_full(true)
  click_all(a, ["Carry on with train 9", "Slide the wall away"])
  wait(2s)
  click_all(a, ["See your report"])
  click_all(a, presses)

  // The other tab has got just as far, but had no room for the shift in the record.
  theirs = played(Shift(7), shift_a)
  store_shift(a, theirs, is_heard: each(true, false))
  a.set_storage_full(false)
  a.click(yes)
  expect saved_shift(a) == theirs
}

test "trains that were played with storage full are all saved once there's room" {
  set_time_limit(3m)
  tab = open_game(shift_drawn_at([100, 100]))
  make_quick(tab)
  tab.set_storage_full(true)
  for _ in 0..3 {
    play_train(tab)
    click_all(tab, ["Next train"])
  }

  expect tab.is_visible(unsaved_warning) and saved_shift(tab).attempts.size == 2
  tab.set_storage_full(false)
  play_train(tab)
  expect not tab.is_visible(unsaved_warning)
  tab.reload()
  expect logbook_rows(tab).size == 6
}

test "the game goes on when nothing can be saved" {
  tab = open_tab("/")
  tab.set_frame_rate(20)
  tab.set_storage_full(true)
  tab.click("Start the shift")
  wait(1s)
  play_train(tab)
  tab.click("Next train")
  expect tab.is_visible("Train 2 of 9")
}

test "the notice that nothing can be saved never covers the stage" {
  (width, height) = each((844, 390), (1366, 650), (360, 640))
  tab = open_game()
  tab.resize(width, height)
  tab.set_storage_full(true)
  tab.click("Sound")
  tab.click("Send the train")
  wait(2s)
  expect tab.has_text(role(:alert), "couldn’t be saved")
  expect not tab.bounding_box(role(:alert)).overlaps(tab.bounding_box(stage))
}

test "a save that failed isn't taken for another tab's doing" {
  set_time_limit(2m)
  tab = open_game(shift_drawn_at([100]))
  tab.set_storage_full(true)
  play_train(tab)
  tab.click("Next train")
  wait(1s)
  expect tab.is_visible("Train 3 of 9")
  tab.set_storage_full(false)
  play_train(tab)
  expect logbook_column(open_tab("/"), "Train") == ["1", "2", "3"]
}
