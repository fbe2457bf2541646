// An earlier version of the page kept its shift in the tab, as this text.
import test_tabs { BrowserTab, css, open_blank_tab, open_tab, role }
import ./playing { open_game }

with test_tabs

const load = `{"parts":[{"prop":"bottle","share":5,"rise":125,"is_flipped":false},`
  + `{"prop":"fin","share":5,"rise":215,"is_flipped":false},`
  + `{"prop":"volcano","share":5,"rise":170,"is_flipped":false},`
  + `{"prop":"boot","share":5,"rise":80,"is_flipped":false}],"length":600}`

const hump = `{"shape":{"points":[{"along":0,"height":44},{"along":240,"height":259},`
  + `{"along":480,"height":44}]},"length":600}`

const old_shift = `{"seed":7,"sent":2,"attempts":[{"load":`
  + load
  + `,"drawing":`
  + hump
  + `}],`
  + `"draft":{"load":`
  + load
  + `,"heading":"leftward","late_frames":0,"drawing":`
  + hump
  + `}}`

fn open_old_tab(is_full: Bool = false) -> BrowserTab {
  tab = open_blank_tab()
  tab.store(:session, "shift", old_shift)
  tab.set_storage_full(is_full)
  tab.visit("/")
  tab
}

test "a shift that was left in the tab is taken over, just by opening the page" {
  old_tab = open_old_tab()
  expect old_tab.is_visible("Carry on with train 2")
  old_tab.close()
  tab = open_tab("/")
  expect tab.texts(css(".logbook tbody td"))
    == ["1", "44 cm", "Slow", "bottle, shark fin, volcano, boot", "100%", "100", "70", "0 / 6"]
  tab.click("Carry on with train 2")
  expect tab.texts(css(".readout")) == ["Point 1 of 3 is 0.44 m high. The outline is 6.00 m long."]
}

test "a shift is taken over only once" {
  tab = open_old_tab()
  tab.store(:device, "shift", none)
  tab.reload()
  expect tab.is_visible("Start the shift")
}

test "a shift that was left in the tab doesn't replace the device's, and isn't erased" {
  _ = open_game()
  tab = open_old_tab()
  expect tab.is_visible("Carry on with train 1")
  expect tab.stored(:session, "shift") == old_shift
}

test "a shift stays in the tab until the device has room for it" {
  tab = open_old_tab(is_full: true)
  expect tab.is_visible("Carry on with train 2") and tab.has_text(role(:alert), "couldn’t be saved")
  expect tab.stored(:session, "shift") == old_shift
  tab.set_storage_full(false)
  tab.reload()
  expect open_tab("/").is_visible("Carry on with train 2")
}
