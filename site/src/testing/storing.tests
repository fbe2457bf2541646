// Reads and writes what the device has saved.
import json
import test_tabs { BrowserTab }
import ../rules/record { Record }
import ../rules/shift { Shift }

// The page takes this for another tab's save. If it isn't heard, the page has missed the news.
pub fn store_shift(tab: BrowserTab, shift: Shift?, is_heard: Bool = true) {
  tab.store(:device, "shift", json.encode(shift), is_heard: is_heard)
}

pub fn saved_shift_if_any(tab: BrowserTab) -> Shift? {
  json.decode<Shift?>(tab.stored(:device, "shift") else return none)
}

pub fn saved_shift(tab: BrowserTab) -> Shift {
  saved_shift_if_any(tab) else panic("the device has a shift")
}

pub fn saved_record(tab: BrowserTab) -> Record {
  json.decode<Record>(tab.stored(:device, "record") else return Record())
}

// The percents of each shift on the device, as they were played.
pub fn saved_percents(tab: BrowserTab) -> List<List<Int>> {
  saved_record(tab).shifts.map(shift => shift.entries.map(entry => entry.marks.percent_of_length))
}
