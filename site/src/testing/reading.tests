// Reads back what the page says and paints.
import test_tabs { BrowserTab, css }
import ./playing { stage }

pub const moved_on = "The shift has moved on in another tab"
pub const unsaved_warning = "This shift couldn’t be saved, so a reload may lose it."
pub const unrecorded_warning = "This shift couldn’t be saved in your record."

// The gap and the speed of the train that's waiting or passing.
pub fn facts(tab: BrowserTab) -> List<Text> { tab.texts(css(".facts dd")) }

pub fn readout(tab: BrowserTab) -> Text { tab.texts(css(".readout")).join("") }

// A verdict's marks for length, shape and order.
pub fn scores(tab: BrowserTab) -> List<Text> { tab.texts(css(".score")) }

pub fn findings(tab: BrowserTab) -> List<Text> { tab.texts(css(".findings p")) }
pub fn listed_shifts(tab: BrowserTab) -> List<Text> { tab.texts(css(".shifts tbody tr")) }

pub fn has_logbook(tab: BrowserTab) -> Bool { tab.is_visible(css(".logbook")) }

// The cells of each train's row.
pub fn logbook_rows(tab: BrowserTab) -> List<List<Text>> {
  List.filled_by(
    tab.count(css(".logbook tbody tr")),
    row => tab.texts(css(".logbook tbody tr:nth-child({row + 1}) td")),
  )
}

// This needs a wide window, since a narrow one's logbook has no headings.
pub fn logbook_column(tab: BrowserTab, heading: Str) -> List<Text> {
  column = tab.texts(css(".logbook th")).find(heading) else panic("no column has that heading")
  tab.texts(css(".logbook tbody td:nth-child({column + 1})"))
}

pub type Paint = chalk | load | red | light | dark | other

// What's on the stage at one pixel.
pub fn paint_at(tab: BrowserTab, x: Int, y: Int) -> Paint { paint_on(tab, F64(x), F64(y)) }

// The same between whole columns, where a dense screen has pixels too.
pub fn paint_on(tab: BrowserTab, x: F64, y: F64) -> Paint {
  color = tab.color_at(stage, x, y)
  if min(color.r, color.b) > 220 { return :chalk }
  if color.r < 30 and color.g > 70 { return :load }
  if color.r > 200 and color.g < 60 { return :red }
  if color.r > 200 and color.g > 120 { return :light }
  if max(color.r, color.g) < 90 { :dark } else { :other }
}

// Looks for the right end of each drawing of a 5 m load, which is 160 pixels long in the gallery.
// `percents` go from Wide Slow to Hairline Speeding up.
pub fn expect_gallery(tab: BrowserTab, percents: [Int]) {
  for place, percent in percents {
    x = 199 + 298 * (place % 3) + 80 * percent / 100
    expect (place, paint_at(tab, x, 174 + 180 * (place / 3))) == (place, :chalk)
  }
}

// The buttons of an open question, or else those of the panel.
pub fn buttons_in(tab: BrowserTab) -> List<Text> {
  tab.texts(css("dialog button, body:not(:has(dialog)) .panel button"))
}

// The layout counts in fractions of a pixel, and scrolls by whole ones.
pub fn is_in_view(tab: BrowserTab, target: Str, window_height: Int) -> Bool {
  box = tab.bounding_box(target)
  box.y >= -0.5 and box.y + box.height <= F64(window_height) + 0.5
}
