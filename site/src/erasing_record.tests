// Erasing the record removes every finished shift for good, and nothing that wasn't asked about.
import json
import test_tabs { BrowserTab, role, wait }
import ./rules/helpers { played, record_of, shift_a, shift_b, with_draft }
import ./rules/record { Record }
import ./rules/shift { Shift }
import ./testing/playing { erase_record, join, open_record, open_with, uncover }
import ./testing/reading { facts, has_logbook, listed_shifts }
import ./testing/storing { saved_percents, saved_shift, store_shift }

with test_tabs

const question = "Erase your record?"

// B runs backward, after A.
fn b_after(trains: Int) -> Shift {
  played(Shift(7, direction: :backward), shift_b, trains: trains)
}

fn is_fresh(tab: BrowserTab) -> Bool {
  tab.is_visible("Can you draw something you never saw whole?")
    and tab.is_visible("Start the shift")
    and not tab.is_visible("Your record")
    and not has_logbook(tab)
}

test "nothing is erased unless the player agrees" {
  tab = open_record(record_of([shift_a]))
  tab.click("Erase my record")
  expect tab.is_visible(question)
  tab.press("escape")
  expect listed_shifts(tab).size == 1 and saved_percents(tab) == [shift_a]
}

test "the question counts the finished shifts" {
  set_time_limit(2m)
  (count, shifts) = each((1, "1 finished shift"), (31, "31 finished shifts"))
  tab = open_record(record_of(List.filled(count, shift_a)))
  tab.click("Erase my record")
  expect tab.is_visible(
    "This removes {shifts} for good, in all your tabs. An unfinished shift stays."
  )
}

// Each of these takes a tab from the first screen to somewhere that shows a finished shift.
const ways: List<List<Text>> = [
  [],
  ["See your report"],
  ["Your record"],
  ["Your record", "Shift 1"],
  ["Your record", "Erase my record"],
]

test "no tab shows an erased shift, wherever it was, even after a reload" {
  set_time_limit(3m)
  eraser = open_record(record_of([shift_a]), shift: b_after(9))
  other = join(each(ways))
  erase_record(eraser)
  for tab in [other, eraser] {
    expect is_fresh(tab) and not tab.is_visible(question)
    tab.reload()
    expect is_fresh(tab)
    tab.close()
  }
}

test "nor does a tab that has the ninth train's verdict, or one that it left behind" {
  set_time_limit(3m)
  first = open_with(record_of([shift_a]), shift: with_draft(b_after(8), 104))
  first.click("Carry on with train 9")
  second = join(["Carry on with train 9"])
  uncover(first)
  erase_record(join([]))
  expect is_fresh(first) and is_fresh(second)
}

test "an unfinished shift stays, still runs backward, and becomes shift 1" {
  set_time_limit(2m)
  tab = open_record(record_of([shift_a]), shift: b_after(3))
  player = join(["Carry on with train 4"])
  erase_record(tab)
  expect player.is_visible("Send the train") and not tab.is_visible("Your record")
  player.close()
  tab.click("Carry on with train 4")
  expect facts(tab) == ["Narrow, 20 cm", "Speeding up"]

  store_shift(tab, with_draft(played(saved_shift(tab), shift_b, trains: 8), 104))
  tab.reload()
  tab.click("Carry on with train 9")
  uncover(tab)
  tab.click("See your report")
  wait(1s)
  tab.click("Your record")
  expect listed_shifts(tab) == ["Shift 1 Backward 96% 89 0 0 of 9"]
  tab.click("Back")
  tab.click("Work another shift")
  expect facts(tab) == ["Wide, 44 cm", "Slow"]
}

test "nothing is erased if another tab finishes a shift while the question is open" {
  set_time_limit(2m)
  tab = open_record(record_of([shift_a]), shift: with_draft(b_after(8), 104))
  tab.click("Erase my record")
  player = join(["Carry on with train 9"])
  uncover(player)
  player.close()
  tab.click("Erase for good")
  expect tab.has_text(role(:alert), "Nothing was erased, because another tab finished a shift")
  expect listed_shifts(tab).size == 2 and saved_percents(tab).size == 2
  wait(1s)
  erase_record(tab)
  expect is_fresh(tab)
}

test "that holds even if this tab missed the news, or the shift isn't in the saved record yet" {
  tab = open_record(record_of([shift_a]))
  tab.click("Erase my record")
  (key, text) =
    each(("record", json.encode(record_of([shift_a, shift_b]))), ("shift", json.encode(b_after(9))))
  tab.store(:device, key, text, is_heard: false)
  tab.click("Erase for good")
  expect tab.has_text(role(:alert), "another tab finished a shift") and listed_shifts(tab).size == 2
}

test "a train that another tab hands in doesn't stop the erasing, unless it's the ninth" {
  tab = open_record(record_of([shift_a]), shift: b_after(7))
  tab.click("Erase my record")
  store_shift(tab, b_after(8), is_heard: false)
  tab.click("Erase for good")
  expect tab.is_visible("Carry on with train 9") and saved_percents(tab).is_empty()
}

test "a tab that couldn't save the record still hears that it has been erased" {
  set_time_limit(2m)
  full = open_with(record_of([shift_a]))
  store_shift(full, b_after(9))
  full.set_storage_full(true)
  full.reload()
  full.click("Your record")
  expect listed_shifts(full).size == 2 and saved_percents(full).size == 1
  full.set_storage_full(false)
  erase_record(join([]))
  expect is_fresh(full)
}

test "the page says so if the browser won't let the record be erased" {
  tab = open_record(record_of([shift_a]), shift: b_after(9))
  tab.set_storage_full(true)
  erase_record(tab)
  expect tab.has_text(role(:alert), "wouldn’t save") and listed_shifts(tab).size == 2
}

test "a shift that an early version left in the tab doesn't come back once the record is erased" {
  tab = open_record(Record(), shift: played(Shift(7), shift_a))
  tab.store(:session, "shift", json.encode(played(Shift(8), shift_b)))
  erase_record(tab)
  tab.reload()
  expect is_fresh(tab)
}
