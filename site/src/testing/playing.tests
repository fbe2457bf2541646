// Opens the page, and does what a player does.
import json
import test_tabs { BrowserTab, becomes_true, css, open_blank_tab, open_tab, wait }
import ../rules/record { Record }
import ../rules/shape { Shape }
import ../rules/shift { Shift }
import ./storing { store_shift }

pub const stage = css("canvas")

// The panel's main button, whatever it says.
pub const proceed = css(".proceed")

// Opens the first screen, on a device that has this record and this shift.
pub fn open_with(record: Record, shift: Shift? = none) -> BrowserTab {
  tab = open_blank_tab()
  tab.store(:device, "record", json.encode(record))
  store_shift(tab, shift)
  tab.visit("/")
  tab.resize(1360, 800)
  tab.set_frame_rate(4)
  tab
}

pub fn open_record(record: Record, shift: Shift? = none) -> BrowserTab {
  tab = open_with(record, shift: shift)
  tab.click("Your record")
  tab
}

// Carries on with this shift. In a window of this size, each of the stage's columns is one pixel.
pub fn open_game(shift: Shift = Shift(7)) -> BrowserTab {
  tab = open_tab("/")
  store_shift(tab, shift)
  tab.reload()
  tab.resize(1360, 800)
  tab.set_frame_rate(20)
  click_all(tab, [proceed])
  tab
}

// Opens another tab on the same device, and presses these buttons there.
pub fn join(buttons: [Text]) -> BrowserTab {
  tab = open_tab("/")
  tab.set_frame_rate(20)
  click_all(tab, buttons)
  tab
}

// Waits after each click, or the page would take the next for half of a double one.
pub fn click_all(tab: BrowserTab, buttons: [Text]) {
  for button in buttons {
    tab.click(button)
    wait(1s)
  }
}

// Changes the window's size, and lets the stage follow.
pub fn resize(tab: BrowserTab, width: Int, height: Int) {
  tab.resize(width, height)
  wait(1s)
}

pub fn scroll_away(tab: BrowserTab) { tab.scroll_by(css(".about section:last-child"), 0.0, 2000.0) }

// Sends the train, and waits until it has stopped.
pub fn watch_train(tab: BrowserTab) {
  tab.click("Send the train")
  expect becomes_true(30s, () => tab.is_visible("Draw what went by"))
  wait(3s)
}

// Drags between two places, which are given in columns and rows whatever the stage's size.
pub fn pull(tab: BrowserTab, from: (Int, Int), to: (Int, Int)) {
  pixels = tab.bounding_box(stage).width / 960.0
  tab.point_at(stage, F64(from.0) * pixels, F64(from.1) * pixels)
  tab.pointer_down()
  tab.point_at(stage, F64(to.0) * pixels, F64(to.1) * pixels)
  tab.pointer_up()
}

// Draws a shape on a blank outline as a player could, and leaves it at an even length.
pub fn draw(tab: BrowserTab, shape: Shape, length: Int) {
  tab.press("right")
  for _ in 0..7 { tab.press("backspace") }

  // At its longest, the outline has room for points that are close together.
  pull(tab, (760, 438), (920, 438))
  for point in shape.points[1..shape.points.size - 1] {
    tab.point_at(stage, 40.0 + 880.0 * F64(point.along) / 480.0, 410.0 - F64(point.height))
    tab.pointer_down()
    tab.pointer_up()
  }

  pull(tab, (920, 438), (480 + length / 2, 438))
}

pub fn uncover(tab: BrowserTab) {
  tab.click("Slide the wall away")
  wait(1200ms)
}

// Watches the train, and hands the outline in untouched.
pub fn play_train(tab: BrowserTab) {
  watch_train(tab)
  uncover(tab)
}

pub fn sort_logbook(tab: BrowserTab, heading: Str) {
  tab.click(css(".logbook th button", text: heading))
}

// Goes to the record if the tab isn't there, and agrees to erase it.
pub fn erase_record(tab: BrowserTab) {
  if not tab.is_visible("Erase my record") { click_all(tab, ["Your record"]) }
  tab.click("Erase my record")
  tab.click("Erase for good")
}

pub fn flip_close_up(tab: BrowserTab) { click_all(tab, ["Close-up"]) }
