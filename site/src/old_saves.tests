// What earlier versions of the page have saved, and a save that can't be read.
import json
import test_tabs { BrowserTab, TabStorageArea, css, open_blank_tab, open_tab, role }
import ./rules/helpers { bottle_first, peaks_at, played, shift_a }
import ./rules/outline { Outline }
import ./rules/record { Record }
import ./rules/shift { Attempt, Shift }
import ./testing/playing { erase_record, open_game, open_with }
import ./testing/reading { listed_shifts, logbook_column, logbook_rows, readout }
import ./testing/storing { store_shift }

with test_tabs

const load = `{"parts":[{"prop":"bottle","share":5,"rise":125,"is_flipped":false},`
  + `{"prop":"fin","share":5,"rise":215,"is_flipped":false},`
  + `{"prop":"volcano","share":5,"rise":170,"is_flipped":false},`
  + `{"prop":"boot","share":5,"rise":80,"is_flipped":false}],"length":600}`

const hump = `{"shape":{"points":[{"along":0,"height":44},{"along":240,"height":259},`
  + `{"along":480,"height":44}]},"length":600}`

// One of them kept its shift in the tab, as this text.
const old_shift = `{"seed":7,"sent":2,"attempts":[{"load":`
  + load
  + `,"drawing":`
  + hump
  + `}],`
  + `"draft":{"load":`
  + load
  + `,"heading":"leftward","late_frames":0,"drawing":`
  + hump
  + `}}`

fn open_old_tab(is_full: Bool = false) -> BrowserTab {
  tab = open_blank_tab()
  tab.store(:session, "shift", old_shift)
  tab.set_storage_full(is_full)
  tab.visit("/")
  tab
}

test "a shift that was left in the tab is taken over, just by opening the page" {
  old_tab = open_old_tab()
  expect old_tab.is_visible("Carry on with train 2")
  old_tab.close()
  tab = open_tab("/")
  expect logbook_rows(tab)
    == [["1", "44 cm", "Slow", "bottle, shark fin, volcano, boot", "100%", "100", "70", "0 / 6"]]
  tab.click("Carry on with train 2")
  expect readout(tab) == "Point 1 of 3 is 0.44 m high. The outline is 6.00 m long."
}

test "a shift is taken over only once" {
  tab = open_old_tab()
  tab.store(:device, "shift", none)
  tab.reload()
  expect tab.is_visible("Start the shift")
}

test "a shift that was left in the tab doesn't replace the device's, and isn't erased" {
  _ = open_game()
  tab = open_old_tab()
  expect tab.is_visible("Carry on with train 1")
  expect tab.stored(:session, "shift") == old_shift
}

test "a shift stays in the tab until the device has room for it" {
  tab = open_old_tab(is_full: true)
  expect tab.is_visible("Carry on with train 2") and tab.has_text(role(:alert), "couldn’t be saved")
  expect tab.stored(:session, "shift") == old_shift
  tab.set_storage_full(false)
  tab.reload()
  expect open_tab("/").is_visible("Carry on with train 2")
}

// The first train's peaks widen from left to right, and the other trains' peaks narrow.
fn uneven_shift(trains: Int) -> Shift {
  var shift = Shift(7)
  for slot in 0..trains {
    percents = if slot == 0 { [15, 20, 25, 40] } else { [40, 25, 20, 15] }
    drawing = Outline { shape: peaks_at([169, 259, 214, 124], percents), length: 600 }
    shift.take_step(shift.bookmark(), :record(Attempt { load: bottle_first, drawing }))
  }

  shift
}

fn marks_for_order(tab: BrowserTab) -> List<Text> { logbook_column(tab, "Order") }

test "a shift that was recorded before humps gave the order keeps its marks, wherever it's shown" {
  set_time_limit(2m)
  in_order = `"order":[0,1,2,3]`
  (first, others) = json.encode(Record().including(uneven_shift(9))).cut_text(in_order)
  old_text = first + `"order":[1,2,0,3]` + (others else "").replace(in_order, `"order":null`)
  old_marks = List<Text>.filled_by(9, slot => if slot == 0 { "4 / 6" } else { "0 / 6" })

  tab = open_with(json.decode<Record>(old_text), shift: uneven_shift(9))
  expect marks_for_order(tab) == old_marks
  tab.click("See your report")
  expect marks_for_order(tab) == old_marks and tab.texts(css(".totals dd"))[2] == "0 of 9"
  tab.click("Your record")
  expect listed_shifts(tab) == ["Shift 1 Forward 100% 100 0 0 of 9"]
  tab.click("Shift 1")
  expect marks_for_order(tab) == old_marks
}

test "an unfinished shift has no saved marks, so it gets today's" {
  expect marks_for_order(open_with(Record(), shift: uneven_shift(2))) == ["6 / 6", "6 / 6"]
}

test "a saved shift that can't be read is left behind" {
  tab = open_tab("/")
  for area in [TabStorageArea.device, :session] {
    tab.store(area, "shift", `{"seed":1,"attempts":[{"load":3}]}`)
  }

  tab.reload()
  tab.click("Start the shift")
  expect tab.is_visible("Train 1 of 9")
}

test "a shift that can't be read is set aside by the next save, but an erased record isn't" {
  (bad_shift, bad_record) = (`{"seed":1,"attempts":[3]}`, `{"shifts":[3]}`)
  tab = open_with(Record())
  tab.store(:device, "shift", bad_shift)
  tab.store(:device, "record", bad_record)
  tab.click("Start the shift")
  store_shift(tab, played(Shift(7), shift_a))
  tab.reload()
  erase_record(tab)
  texts = tab.stored_keys(:device).map(key => tab.stored(:device, key))
  expect texts.has(bad_shift) and not texts.has(bad_record)
}
