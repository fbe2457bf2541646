// Three tabs play, start shifts and erase the record at random, while storage fills and empties.
import random
import test_tabs { wait }
import ./rules/helpers { played, shift_a, with_draft }
import ./rules/shift { Bookmark, Shift }
import ./testing/crowd { Crowd }
import ./testing/reading { buttons_in, unsaved_warning }
import ./testing/storing { saved_record, saved_shift_if_any, store_shift }

with test_tabs

// A tab presses the first of these that it offers, or now and then another.
const labels = [
  "Erase for good",
  "Erase and start",
  "Erase my record",
  "Slide the wall away",
  "Send the train",
  "Next train",
  "Carry on with train 8",
  "Carry on with train 9",
  "Work another shift",
  "See your report",
  "Start the shift",
  "Your record",
  "Start a new shift",
  "Cancel",
  "Back",
]

test "however storage fills and empties, no saved train goes unasked, and no erased shift returns" {
  set_time_limit(10m)
  var rng = random.new(u32(each(0..3))), overtaken = 0, saved_late = 0

  // The shifts that have left the device and the record, and what each tab last agreed to erase.
  var replaced = Set<u32>(), erased = Set<u32>(), agreed = List<Bookmark?>.filled(3, none)
  crowd = Crowd(5, :record_first)
  for _ in 0..60 {
    if overtaken >= 2 and saved_late >= 1 and erased.size >= 1 { break }
    turn = crowd.begin_turn(edit rng)
    tab = crowd.tabs[turn]
    at_start = saved_shift_if_any(tab)?.bookmark()
    for _ in 0..=rng.below(4) {
      tab.set_storage_full(rng.chance(0.4))
      (before, record, was_unsaved) =
        (saved_shift_if_any(tab), saved_record(tab), tab.is_visible(unsaved_warning))
      buttons = buttons_in(tab)
      offered = labels.filter(label => buttons.has(label))

      // Watching a whole train would take too long, so the test says that it has gone by.
      if offered.is_empty() {
        if before is some(shift) and not shift.is_finished() {
          store_shift(tab, with_draft(shift, 100))
        }

        crowd.reload(tab)
        continue
      }

      label = if offered.has("Your record") and rng.chance(0.4) {
        "Your record"
      } else {
        offered[if rng.chance(0.2) { rng.below(offered.size) } else { 0 }]
      }

      if label is "Erase for good" | "Erase and start" { agreed[turn] = before?.bookmark() }
      tab.click(label)
      wait(if label == "Slide the wall away" { 3s } else { 1s })

      (after, kept) = (saved_shift_if_any(tab), saved_record(tab))
      if was_unsaved and after != before { saved_late += 1 }
      if before is some(shift) {
        if after is some(same) and same.seed == shift.seed {
          expect same.attempts.starts_with(shift.attempts)
        } else {
          expect shift.attempts.is_empty()
            or kept.has(shift.seed)
            or agreed[turn] == shift.bookmark()
          if not shift.attempts.is_empty() { replaced.add(shift.seed) }
        }
      }

      for shift in record.shifts {
        if kept.has(shift.seed) { continue }
        expect label == "Erase for good"
        erased.add(shift.seed)
      }

      expect kept.shifts.all(shift => not erased.has(shift.seed))
      if after is some(shift) {
        expect not erased.has(shift.seed) and not replaced.has(shift.seed)

        // The test plays most of the trains itself, under a seed that no tab has used.
        if shift.attempts.size < 7 {
          begun = played(Shift(u32(1000 + replaced.size)), shift_a, trains: 7 + rng.below(2))
          store_shift(tab, with_draft(begun, 100))
        }
      }
    }

    has_moved_on = saved_shift_if_any(tab) is some(shift) and shift.bookmark() != at_start
    if has_moved_on {
      overtaken += crowd.tabs.count(other => other != tab and other.is_visible(unsaved_warning))
    }

    hearers = crowd.end_turn(tab, edit rng)
    if has_moved_on {
      for other in hearers {
        expect not other.is_visible(unsaved_warning) and not other.is_visible("Draw what went by")
      }
    }
  }

  // Tabs that refused everything would pass all of the above.
  expect overtaken >= 2 and saved_late >= 1 and erased.size >= 1
}
