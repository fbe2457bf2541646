// A tab whose save has failed plays on, but only until another tab moves the shift on.
import random
import test_tabs { BrowserTab, open_blank_tab, wait }
import ./rules/helpers { played, record_of, shift_a, shift_b, shift_drawn_at, with_draft }
import ./rules/shift { Bookmark, Shift }
import ./testing/crowd { Crowd, carry_saves, make_quick }
import ./testing/playing {
  click_all, erase_record, open_game, open_with, play_train, uncover, watch_train,
}
import ./testing/reading { buttons_in, logbook_rows, moved_on, unrecorded_warning, unsaved_warning }
import ./testing/storing {
  saved_percents, saved_record, saved_shift, saved_shift_if_any, store_shift,
}

with test_tabs

// Hides the tab, and opens another on what it has saved.
fn open_beside(first: BrowserTab) -> BrowserTab {
  first.hide()
  tab = open_blank_tab(browser: "second")
  carry_saves(first, tab, :record_first, false)
  tab.visit("/")
  make_quick(tab)
  tab
}

// Goes back to the tab that was full, which now has room.
fn go_back(from: BrowserTab, to: BrowserTab, is_heard: Bool) {
  from.hide()
  to.set_storage_full(false)
  carry_saves(from, to, :record_first, is_heard)
  to.show()
  wait(1s)
}

// The record has two shifts, and the ninth train of a third has gone by with storage full.
fn open_drawing_the_ninth() -> BrowserTab {
  record = record_of([shift_a, shift_b])
  tab = open_with(record, shift: played(record.next_shift(7), shift_a, trains: 8))
  make_quick(tab)
  tab.set_storage_full(true)
  click_all(tab, ["Carry on with train 9"])
  watch_train(tab)
  tab
}

test "a tab whose save failed doesn't erase another's trains without asking" {
  set_time_limit(3m)
  is_heard = each(true, false)
  a = open_drawing_the_ninth()
  uncover(a)
  click_all(a, ["See your report"])
  expect a.is_visible(unsaved_warning) and a.is_visible(unrecorded_warning)

  b = open_beside(a)
  erase_record(b)
  wait(1s)
  click_all(b, ["Start a new shift", "Erase and start"])
  for _ in 0..2 {
    play_train(b)
    click_all(b, ["Next train"])
  }

  go_back(b, a, is_heard)
  if not is_heard {
    a.click("Work another shift")
    expect a.is_visible("Start a new shift?")
    a.press("escape")
  }

  expect a.is_visible(moved_on) and not a.is_visible(unsaved_warning)
  a.reload()
  expect a.is_visible("Carry on with train 3") and not a.is_visible("Your record")
  expect saved_shift(a) == saved_shift(b) and saved_percents(a).is_empty()
}

test "a tab whose save failed doesn't bring back a shift that another has finished and erased" {
  set_time_limit(3m)
  is_heard = each(true, false)
  a = open_drawing_the_ninth()
  b = open_beside(a)
  erase_record(b)
  wait(1s)
  click_all(b, ["Carry on with train 9"])
  play_train(b)
  click_all(b, ["See your report"])
  erase_record(b)

  go_back(b, a, is_heard)
  if not is_heard { uncover(a) }
  for _ in 0..2 {
    expect a.is_visible("Start the shift") and not a.is_visible("Your record")
    expect saved_percents(a).is_empty()
    a.reload()
  }
}

test "a tab whose save failed is left behind by one that sends the same train" {
  set_time_limit(3m)
  is_heard = each(true, false)
  a = open_drawing_the_ninth()
  b = open_beside(a)
  click_all(b, ["Carry on with train 9", "Send the train"])

  go_back(b, a, is_heard)
  if not is_heard { uncover(a) }
  expect a.is_visible(moved_on) and saved_shift(a) == saved_shift(b)
}

test "a tab whose save failed plays on while another only erases the record, and then saves" {
  set_time_limit(3m)
  a = open_drawing_the_ninth()
  b = open_beside(a)
  erase_record(b)
  wait(1s)
  click_all(b, ["Carry on with train 9"])

  go_back(b, a, each(true, false))
  expect a.is_visible(unsaved_warning)
  uncover(a)
  expect a.is_visible("See your report") and not a.is_visible(unsaved_warning)
  expect saved_shift(a).is_finished() and saved_percents(a).size == 1
}

test "a new shift that couldn't be saved outlasts the erasing of the finished one before it" {
  set_time_limit(3m)
  a = open_with(record_of([]), shift: played(Shift(7), shift_a))
  make_quick(a)
  a.set_storage_full(true)
  click_all(a, ["Start a new shift"])
  b = open_beside(a)
  erase_record(b)

  go_back(b, a, each(true, false))
  expect a.is_visible(unsaved_warning)
  a.click("Send the train")
  expect a.is_visible("Here it comes…") and saved_shift(a).direction == :backward
}

test "a shift that's erased to start another stays erased, even if that one can't be saved" {
  set_time_limit(3m)
  tab = open_with(record_of([]), shift: played(Shift(7), shift_a, trains: 3))
  make_quick(tab)
  tab.set_storage_full(true)
  click_all(tab, ["Start a new shift", "Erase and start"])
  expect tab.is_visible("Train 1 of 9") and tab.is_visible(unsaved_warning)
  tab.set_storage_full(false)
  is_sent = each(false, true)
  if is_sent { tab.click("Send the train") }
  tab.reload()
  expect tab.is_visible(if is_sent { "Carry on with train 1" } else { "Start the shift" })
}

const questions: List<(List<Text>, Text)> = [
  (["Work another shift"], "Erase and start"),
  (["Your record", "Erase my record"], "Erase for good"),
]

test "a yes to erasing an unsaved shift doesn't cover the ninth train of another tab" {
  set_time_limit(3m)
  (presses, yes) = each(questions)
  a = open_with(record_of([]), shift: with_draft(played(Shift(7), shift_a, trains: 8), 100))
  make_quick(a)
  a.set_storage_full(true)
  click_all(a, ["Carry on with train 9", "Slide the wall away"])
  wait(2s)
  click_all(a, ["See your report"])
  click_all(a, presses)

  // The other tab has got just as far, but had no room for the shift in the record.
  theirs = played(Shift(7), shift_a)
  store_shift(a, theirs, is_heard: each(true, false))
  a.set_storage_full(false)
  a.click(yes)
  expect saved_shift(a) == theirs
}

test "trains that were played with storage full are all saved once there's room" {
  set_time_limit(3m)
  tab = open_game(shift_drawn_at([100, 100]))
  make_quick(tab)
  tab.set_storage_full(true)
  for _ in 0..3 {
    play_train(tab)
    click_all(tab, ["Next train"])
  }

  expect tab.is_visible(unsaved_warning) and saved_shift(tab).attempts.size == 2
  tab.set_storage_full(false)
  play_train(tab)
  expect not tab.is_visible(unsaved_warning)
  tab.reload()
  expect logbook_rows(tab).size == 6
}

// A tab presses the first of these that it offers, or now and then another.
const labels = [
  "Erase for good",
  "Erase and start",
  "Erase my record",
  "Slide the wall away",
  "Send the train",
  "Next train",
  "Carry on with train 8",
  "Carry on with train 9",
  "Work another shift",
  "See your report",
  "Start the shift",
  "Your record",
  "Start a new shift",
  "Cancel",
  "Back",
]

test "however storage fills and empties, no saved train goes unasked, and no erased shift returns" {
  set_time_limit(10m)
  var rng = random.new(u32(each(0..3))), overtaken = 0, saved_late = 0

  // The shifts that have left the device and the record, and what each tab last agreed to erase.
  var replaced = Set<u32>(), erased = Set<u32>(), agreed = List<Bookmark?>.filled(3, none)
  crowd = Crowd(5, :record_first)
  for _ in 0..60 {
    if overtaken >= 2 and saved_late >= 1 and erased.size >= 1 { break }
    turn = crowd.begin_turn(edit rng)
    tab = crowd.tabs[turn]
    at_start = saved_shift_if_any(tab)?.bookmark()
    for _ in 0..=rng.below(4) {
      tab.set_storage_full(rng.chance(0.4))
      (before, record, was_unsaved) =
        (saved_shift_if_any(tab), saved_record(tab), tab.is_visible(unsaved_warning))
      buttons = buttons_in(tab)
      offered = labels.filter(label => buttons.has(label))

      // Watching a whole train would take too long, so the test says that it has gone by.
      if offered.is_empty() {
        if before is some(shift) and not shift.is_finished() {
          store_shift(tab, with_draft(shift, 100))
        }

        crowd.reload(tab)
        continue
      }

      label = if offered.has("Your record") and rng.chance(0.4) {
        "Your record"
      } else {
        offered[if rng.chance(0.2) { rng.below(offered.size) } else { 0 }]
      }

      if label is "Erase for good" | "Erase and start" { agreed[turn] = before?.bookmark() }
      tab.click(label)
      wait(if label == "Slide the wall away" { 3s } else { 1s })

      (after, kept) = (saved_shift_if_any(tab), saved_record(tab))
      if was_unsaved and after != before { saved_late += 1 }
      if before is some(shift) {
        if after is some(same) and same.seed == shift.seed {
          expect same.attempts.starts_with(shift.attempts)
        } else {
          expect shift.attempts.is_empty()
            or kept.has(shift.seed)
            or agreed[turn] == shift.bookmark()
          if not shift.attempts.is_empty() { replaced.add(shift.seed) }
        }
      }

      for shift in record.shifts {
        if kept.has(shift.seed) { continue }
        expect label == "Erase for good"
        erased.add(shift.seed)
      }

      expect kept.shifts.all(shift => not erased.has(shift.seed))
      if after is some(shift) {
        expect not erased.has(shift.seed) and not replaced.has(shift.seed)

        // The test plays most of the trains itself, under a seed that no tab has used.
        if shift.attempts.size < 7 {
          begun = played(Shift(u32(1000 + replaced.size)), shift_a, trains: 7 + rng.below(2))
          store_shift(tab, with_draft(begun, 100))
        }
      }
    }

    has_moved_on = saved_shift_if_any(tab) is some(shift) and shift.bookmark() != at_start
    if has_moved_on {
      overtaken += crowd.tabs.count(other => other != tab and other.is_visible(unsaved_warning))
    }

    hearers = crowd.end_turn(tab, edit rng)
    if has_moved_on {
      for other in hearers {
        expect not other.is_visible(unsaved_warning) and not other.is_visible("Draw what went by")
      }
    }
  }

  // Tabs that refused everything would pass all of the above.
  expect overtaken >= 2 and saved_late >= 1 and erased.size >= 1
}
