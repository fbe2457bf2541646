// Steps that the page's tests share.
import test_tabs { BrowserTab, becomes_true, css, open_tab, wait }

pub const stage = css("canvas")

// In a window of this size, each of the stage's columns is one pixel.
pub fn open_game() -> BrowserTab {
  tab = open_tab("/")
  tab.resize(1360, 800)
  tab.set_frame_rate(20)
  tab
}

// Sends the train, and waits until it has stopped.
pub fn watch_train(tab: BrowserTab) {
  tab.click("Send the train")
  expect becomes_true(30s, () => tab.is_visible("Draw what went by"))
  wait(3s)
}

pub fn pull(tab: BrowserTab, from: (Int, Int), to: (Int, Int)) {
  tab.point_at(stage, F64(from.0), F64(from.1))
  tab.pointer_down()
  tab.point_at(stage, F64(to.0), F64(to.1))
  tab.pointer_up()
}

pub type Paint = chalk | load | light | dark | other

// What's on the stage at one pixel.
pub fn paint_at(tab: BrowserTab, x: Int, y: Int) -> Paint {
  color = tab.color_at(stage, F64(x), F64(y))
  if min(color.r, color.b) > 220 { return :chalk }
  if color.r < 30 and color.g > 70 { return :load }
  if color.r > 200 and color.g > 120 { return :light }
  if max(color.r, color.g) < 90 { :dark } else { :other }
}
