// These read the brief's rules back from the canvas, frame by frame.
import math { tau }
import test_tabs { BrowserTab, TestColor, becomes_true, wait }
import ./rules/helpers { shift_drawn_at }
import ./rules/round { Round }
import ./testing/playing { open_game, play_train, stage, uncover }
import ./testing/reading { logbook_column, paint_at }

with test_tabs

const slowed = "Your screen fell behind, so this train was slowed to show all of it."

// Sends the eighth train, which is fast, past the hairline gap on a screen that shows four frames a
// second. Then the train may only move by the gap's width, which is 8 columns, in each frame.
fn send_on_slow_screen() -> (BrowserTab, Round) {
  shift = shift_drawn_at([100; 7])
  tab = open_game(shift)
  tab.set_frame_rate(4)
  wait(1s)
  tab.click("Send the train")
  (tab, shift.next_round() else panic("there's an eighth train"))
}

fn load_columns_in_crack(tab: BrowserTab) -> Int {
  if paint_at(tab, 476, 404) == paint_at(tab, 483, 404) {
    return if paint_at(tab, 476, 404) == :load { 8 } else { 0 }
  }

  List.filled_by(8, i => paint_at(tab, 476 + i, 404)).count(paint => paint == :load)
}

test "a slow screen shows every column once, and nothing beside the crack" {
  set_time_limit(180s)
  (tab, round) = send_on_slow_screen()
  var shown = 0
  while tab.is_visible("Here it comes…") {
    expect paint_at(tab, 475, 404) == :dark and paint_at(tab, 484, 404) == :dark
    shown += load_columns_in_crack(tab)
    wait(250ms)
  }

  expect shown == round.load.length
  tab.set_frame_rate(20)
  wait(3s)
  uncover(tab)
  expect tab.is_visible(slowed)
}

// Whether a wheel has its red spoke where rolling from x = 480 would have put it. Its rim is 192
// columns round, and its axle is at y = 521.
fn has_rolled_to(tab: BrowserTab, position: Int, axle: Int) -> Bool {
  angle = tau * F64(position) / 192.0
  x = 480 + position + axle + (16.0 * angle.cos()).round().to_int_clamped()
  paint_at(tab, x, 521 + (16.0 * angle.sin()).round().to_int_clamped()) == :red
}

test "the skyline in the crack and the wheels below it move as one" {
  set_time_limit(180s)
  (tab, round) = send_on_slow_screen()
  (load, sign) = (round.load, round.passage.plan.heading.sign)
  wait(5s)
  for frame in 20..95 {
    position = sign * (8 * frame - 520)
    expect has_rolled_to(tab, position, if position < 0 { 210 } else { -210 })

    // The crack's middle column has the load up to its height there, and light above that.
    along = (load.length / 2 - position) * 480 / load.length
    if 2 <= along <= 478 {
      nearby = load.outline().shape.profile()[along - 2..along + 3]
      expect paint_at(tab, 480, 408 - (nearby.max() else 0)) == :light
      expect paint_at(tab, 480, 412 - (nearby.min() else 0)) != :light
    }

    wait(250ms)
  }
}

test "the train waits while its tab is hidden" {
  tab = open_game()
  tab.click("Send the train")
  wait(3s)
  tab.hide()
  wait(1m)
  tab.show()
  wait(200ms)
  expect paint_at(tab, 480, 404) == :load and tab.is_visible("Here it comes…")
}

test "a screen that keeps up isn't blamed" {
  tab = open_game()
  play_train(tab)
  expect tab.is_visible("Next train") and not tab.is_visible(slowed)
}

fn wheels_and_crack(tab: BrowserTab) -> List<TestColor> {
  List.filled_by(16, i => if i < 8 {
    tab.color_at(stage, 100.0 + 100.0 * F64(i), 530.0)
  } else {
    tab.color_at(stage, 480.0, 50.0 * F64(i - 7))
  })
}

// These events only say that the graphics have gone. test/restarting.mjs really takes them away.
test "whenever the graphics go, a train waits for them, and is slowed just if it was passing" {
  set_time_limit(3m)
  frames_before = each(-1, 0, 30, 60, 100, 125)
  tab = open_game()
  if frames_before >= 0 { tab.click("Send the train") }
  wait(Duration.from_ms(50 * max(frames_before, 0)))
  was_passing = tab.is_visible("Here it comes…")
  expect was_passing == (0 <= frames_before <= 100)

  before = wheels_and_crack(tab)
  tab.fire_event(stage, "contextlost")
  wait(10s)
  tab.fire_event(stage, "contextrestored")
  expect wheels_and_crack(tab) == before and tab.is_visible("Here it comes…") == was_passing

  if frames_before < 0 { tab.click("Send the train") }
  expect becomes_true(30s, () => tab.is_visible("Draw what went by"))
  wait(3s)
  uncover(tab)
  expect tab.is_visible(slowed) == was_passing
  expect logbook_column(tab, "Speed")[0] == if was_passing { "Slow (slowed)" } else { "Slow" }
}

test "a train that's sent while the graphics are gone doesn't start until they're back" {
  tab = open_game()
  tab.fire_event(stage, "contextlost")
  tab.click("Send the train")
  wait(10s)
  tab.fire_event(stage, "contextrestored")
  wait(3s)
  expect paint_at(tab, 480, 404) == :load and tab.is_visible("Here it comes…")
}
