// Three tabs send, draw and hand in trains at random.
import random { Rng }
import test_tabs { BrowserTab, wait }
import ./rules/helpers { shift_drawn_at }
import ./rules/load { Load }
import ./testing/crowd { Crowd }
import ./testing/playing { proceed, stage }
import ./testing/reading { facts }
import ./testing/storing { saved_shift }

with test_tabs

// `waiting` is the load that the tab would send.
data Player { tab: BrowserTab, waiting: Load? = none }

// The gap and the speed that the panel gave for each load as it passed.
type Sendings = Map<Load, List<Text>>

// Returns true if the player has agreed to erase the shift.
fn Player.take_step(edit self, crowd: Crowd, edit rng: Rng, edit sendings: Sendings) -> Bool {
  was_waiting = @tab.is_visible("Send the train")
  choice = rng.below(20)
  if choice == 0 {
    crowd.reload(@tab)
  } else if choice < 8 and @tab.is_visible("Start a new shift") and rng.chance(0.3) {
    @tab.click("Start a new shift")
  } else if choice < 4 and @tab.is_visible("Draw what went by") {
    @tab.press_in(stage, "l")
  } else if @tab.is_visible(proceed) {
    @tab.click(proceed)
  } else {
    wait(if choice < 4 { 2s } else { 15s })
  }

  if was_waiting and @tab.is_visible("Here it comes…") {
    load = @waiting else panic("a load was waiting")
    expect not sendings.has(load)
    sendings[load] = facts(@tab)
  }

  is_agreed = @tab.is_visible("Erase and start") and rng.chance(0.5)
  if @tab.is_visible("Erase and start") {
    if is_agreed { @tab.click("Erase and start") } else { @tab.press("escape") }
  }

  if not was_waiting { @waiting = saved_shift(@tab).next_round()?.load }
  wait(1s)
  is_agreed
}

test "no load passes twice, and each train is kept once, as it was sent, until it's given up" {
  set_time_limit(5m)
  var rng = random.new(u32(each(0..4))), sendings: Sendings = Map(), recorded = 0
  var shift = shift_drawn_at([100])
  crowd = Crowd(4, :shift_first, shift: shift)
  var players = crowd.tabs.map(tab => Player { tab })
  for _ in 0..30 {
    turn = crowd.begin_turn(edit rng)
    tab = crowd.tabs[turn]
    for _ in 0..=rng.below(4) {
      is_agreed = players[turn].take_step(crowd, edit rng, edit sendings)
      (before, after) = (copy shift.attempts, saved_shift(tab))
      expect is_agreed or after.attempts[..min(before.size, after.attempts.size)] == before
      expect Set.of(after.attempts.map(attempt => attempt.load)).size == after.attempts.size
      for slot in before.size..max(before.size, after.attempts.size) {
        (gap, pace) = (after.direction.gap_of(slot), after.direction.pace_of(slot))
        expect sendings.get(after.attempts[slot].load)
          == ["{gap.label}, {gap.columns} cm", pace.label]
        recorded += 1
      }

      shift = after
    }

    crowd.end_turn(tab, edit rng)
  }

  // Tabs that refused everything would pass all of the above.
  expect recorded >= 3
}
