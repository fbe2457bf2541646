// Tabs that take turns at one device. Each is really in a browser of its own, and the test carries
// the saves between them, so that it can have one miss the news, as a frozen tab does.
import random { Rng }
import test_tabs { BrowserTab, open_blank_tab }
import ../rules/shift { Shift }
import ./storing { store_shift }

// The order in which a tab hears of two saves. Finishing a shift saves the shift first, and erasing
// saves the record first.
pub type NewsOrder = shift_first | record_first

pub fn carry_saves(from: BrowserTab, to: BrowserTab, order: NewsOrder, is_heard: Bool) {
  keys: List<Text> = if order == :shift_first { ["shift", "record"] } else { ["record", "shift"] }
  for key in keys {
    to.store(:device, key, from.stored(:device, key), is_heard: is_heard)
  }
}

// A small stage is quicker to paint.
pub fn make_quick(tab: BrowserTab, frame_rate: Int = 5) {
  tab.resize(480, 300)
  tab.set_frame_rate(frame_rate)
}

// Three tabs, which are hidden except during their turns.
pub type Crowd { pub readonly tabs: List<BrowserTab>, frame_rate: Int, order: NewsOrder }

pub fn Crowd.new(frame_rate: Int, order: NewsOrder, shift: Shift? = none) -> Crowd {
  tabs = List.filled_by(3, i => open_blank_tab(browser: "tab {i}"))
  for tab in tabs {
    if shift is not none { store_shift(tab, shift) }
    tab.visit("/")
    make_quick(tab, frame_rate: frame_rate)
    tab.hide()
  }

  Crowd { tabs, frame_rate, order }
}

// Shows one of the tabs at random, and returns its index.
pub fn Crowd.begin_turn(self, edit rng: Rng) -> Size {
  turn = rng.below(@tabs.size)
  @tabs[turn].show()
  turn
}

// Hides the tab and carries its saves to the others, who each miss half of the news. Returns the
// ones that heard.
pub fn Crowd.end_turn(self, tab: BrowserTab, edit rng: Rng) -> ignorable List<BrowserTab> {
  tab.hide()
  var hearers = List<BrowserTab>()
  for other in @tabs {
    if other == tab { continue }
    is_heard = rng.chance(0.5)
    carry_saves(tab, other, @order, is_heard)
    if is_heard { hearers.push(other) }
  }

  hearers
}

pub fn Crowd.reload(self, tab: BrowserTab) {
  tab.reload()
  make_quick(tab, frame_rate: @frame_rate)
}
