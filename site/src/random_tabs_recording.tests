// Three tabs finish shifts, start others and erase the record at random, and leave their questions
// open meanwhile.
import random
import test_tabs { wait }
import ./rules/helpers { played, shift_a, with_draft }
import ./rules/shift { Shift }
import ./testing/crowd { Crowd }
import ./testing/reading { buttons_in }
import ./testing/storing { saved_record, saved_shift_if_any, store_shift }

with test_tabs

// A tab presses the first of these that it offers, or now and then the second.
const labels = [
  "Erase for good",
  "Erase and start",
  "Cancel",
  "Erase my record",
  "Back",
  "Slide the wall away",
  "Carry on with train 9",
  "Work another shift",
  "Start the shift",
  "Start a new shift",
  "See your report",
]

test "the record has each finished shift once, until the player agrees to erase that shift" {
  set_time_limit(5m)
  var rng = random.new(u32(each(0..3))), finished = 0, erased = 0

  // What the record should hold, and what it held when each tab last asked about erasing it.
  var model = List<Shift>(), asked = List.filled(3, List<Shift>())
  crowd = Crowd(2, :shift_first)
  for _ in 0..60 {
    if finished >= 4 and erased >= 2 { break }
    turn = crowd.begin_turn(edit rng)
    tab = crowd.tabs[turn]
    for _ in 0..=rng.below(3) {
      before = saved_shift_if_any(tab)
      buttons = buttons_in(tab)
      offered = labels.filter(label => buttons.has(label))
      if offered.is_empty() or rng.chance(0.05) {
        crowd.reload(tab)
        continue
      }

      label = if buttons.has("Your record") and rng.chance(0.3) {
        "Your record"
      } else {
        offered[if offered.size > 1 and rng.chance(0.2) { 1 } else { 0 }]
      }

      tab.click(label)
      wait(1s)
      if label == "Erase my record" { asked[turn] = model }
      if label == "Erase for good" and model.all(shift => asked[turn].has(shift)) {
        erased += model.size
        model.clear()
      }

      if saved_shift_if_any(tab) is some(shift) {
        if shift.is_finished() and before != shift {
          model.push(shift)
          finished += 1
        } else if shift.attempts.is_empty() {
          expect (shift.direction == :backward) == (model.last()?.direction == :forward)

          // The test plays the first eight trains itself.
          nearly_done = with_draft(played(shift, shift_a, trains: 8), 100 + finished)
          store_shift(tab, nearly_done)
        }
      }

      expect saved_record(tab).shifts
          .map(shift => (shift.direction, shift.entries.map(entry => entry.drawing)))
        == model.map(shift => (shift.direction, shift.attempts.map(attempt => attempt.drawing)))
    }

    crowd.end_turn(tab, edit rng)
  }

  // Tabs that refused everything would pass all of the above.
  expect finished >= 4 and erased >= 2
}
