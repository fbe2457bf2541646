// A screen that can't keep up slows a train, and the logbook and the report have to own up to it.
import test_tabs { BrowserTab, becomes_true, css, wait }
import ./rules/helpers { shift_drawn_at }
import ./rules/outline { Outline }
import ./rules/shift { Attempt, Direction, Draft }
import ./testing/playing { draw, open_game, proceed, uncover }
import ./testing/reading { findings, logbook_column }
import ./testing/storing { saved_shift }

with test_tabs

// Plays the three hairline trains, and draws each exactly. No wider gap slows a train at these
// rates, as rules/shift.tests shows.
fn finish_shift(frame_rate: Int) -> BrowserTab {
  var shift = shift_drawn_at([100; 6])
  tab = open_game(shift)
  for _ in 0..3 {
    load = shift.next_round()?.load else panic("the shift isn't over")
    shift.take_step(shift.bookmark(), :send)
    shift.take_step(shift.bookmark(), :record(Attempt { load, drawing: load.outline() }))

    tab.set_frame_rate(frame_rate)
    wait(1s)
    tab.click("Send the train")
    expect becomes_true(30s, () => tab.is_visible("Draw what went by"))
    tab.set_frame_rate(20)
    wait(4s)
    draw(tab, load.outline().shape, load.length)
    uncover(tab)
    tab.click(proceed)
  }

  tab
}

fn rows(tab: BrowserTab) -> List<Text> { tab.texts(css(".squeeze")) }
fn on_speed(tab: BrowserTab) -> Text { findings(tab)[1] }

test "at 30 frames a second, the last two trains are slowed, and their pair is left out" {
  set_time_limit(5m)
  tab = finish_shift(30)
  for _ in 0..2 {
    expect logbook_column(tab, "Speed")[5..]
      == ["Speeding up", "Slow", "Fast (slowed)", "Speeding up (slowed)"]
    expect rows(tab) == [
      "Wide 3 of 3 in order 100%",
      "Narrow 2 of 3 in order 100%",
      "Hairline 3 of 3 in order 2 were slowed 100%",
      "Slow 3 of 3 in order 100%",
      "Fast 2 of 3 in order 1 was slowed 100%",
      "Speeding up 3 of 3 in order 1 was slowed 100%",
    ]

    expect on_speed(tab)
      == "Too early to compare fast with slow: 2 of 6 pairs. 1 slowed pair was left out."
    tab.reload()
    tab.click("See your report")
  }
}

test "at 60 frames a second, nothing is slowed" {
  set_time_limit(5m)
  tab = finish_shift(60)
  expect not tab.has_text(css("main"), "slowed")
  expect on_speed(tab) == "Too early to compare fast with slow: 3 of 6 pairs."
}

// Hands in one train that had this many late frames. Returns whether its verdict said that it was
// slowed, and the report of a shift whose other trains weren't.
fn report_with_late_train(slot: Int, late_frames: Size) -> (Bool, BrowserTab) {
  var shift = shift_drawn_at(List.filled(slot, 100))
  round = shift.next_round() else panic("the shift isn't over")
  shift.take_step(
    shift.bookmark(),
    :keep(Draft { ..Draft.of(round, Outline.blank()), lateness: late_frames }),
  )
  tab = open_game(shift)
  uncover(tab)
  was_said = tab.has_text(css(".panel"), "this train was slowed")
  shift = saved_shift(tab)
  tab.close()
  for attempt in shift_drawn_at([100; 9]).attempts[slot + 1..] {
    shift.take_step(shift.bookmark(), :record(attempt))
  }

  (was_said, open_game(shift))
}

test "whichever train's verdict says that it was slowed, the logbook and the report agree" {
  set_time_limit(2m)
  (slot, late_frames) = (each(0, 4, 5, 6), each(10, 11))
  (was_said, tab) = report_with_late_train(slot, late_frames)
  expect was_said == (late_frames == 11)
  expect logbook_column(tab, "Speed").map(text => text.ends_with(" (slowed)"))
    == List.filled_by(9, row => was_said and row == slot)
  expect rows(tab).map(text => text.contains("1 was slowed"))
    == List.filled_by(6, row => was_said and (row == slot / 3 or row == 3 + slot % 3))
  expect on_speed(tab).contains("1 slowed pair was left out")
    == (was_said and Direction.forward.pace_of(slot) != :rising)
}
