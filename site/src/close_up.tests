// When the close-up is offered and shown, and how large it is. Sizes are in the page's pixels.
import test_tabs { BrowserTab, TestColor, becomes_true, css, open_blank_tab, open_tab, role, wait }
import ./rules/helpers { first_round, record_of, shift_a, shift_drawn_at, with_draft }
import ./rules/shift { Shift }
import ./testing/filming { shift_at }
import ./testing/playing {
  erase_record, flip_close_up, open_game, open_with, pull, resize, scroll_away, stage, uncover,
  watch_train,
}
import ./testing/reading { is_in_view, logbook_rows, paint_on, scores }
import ./testing/storing { saved_shift, store_shift }

with test_tabs

// A waiting train at 390 by 800, with the switch on.
fn open_close_up(shift: Shift = Shift(7)) -> BrowserTab {
  tab = open_game(shift)
  resize(tab, 390, 800)
  flip_close_up(tab)
  tab
}

fn stage_size(tab: BrowserTab) -> (Int, Int) {
  box = tab.bounding_box(stage)
  (box.width.round().to_int_clamped(), box.height.round().to_int_clamped())
}

// How wide the light in the crack is, above any load. It has to be in the stage's middle.
fn gap_across(tab: BrowserTab) -> F64 {
  box = tab.bounding_box(stage)
  sides = [-1.0, 1.0].map(sign => {
    var lit = 0.0
    while paint_on(tab, box.width / 2.0 + sign * (lit + 0.125), 0.24 * box.height) == :light {
      lit += 0.25
    }

    lit
  })

  expect (sides[0] - sides[1]).abs() <= 0.5
  sides[0] + sides[1]
}

fn has_gap_of(tab: BrowserTab, across: F64) -> Bool { (gap_across(tab) - across).abs() <= 1.0 }

// The stage's size, and a grid of its pixels.
fn picture(tab: BrowserTab) -> ((Int, Int), List<TestColor>) {
  box = tab.bounding_box(stage)
  colors = List.filled_by(
    15 * 8,
    i => tab.color_at(
      stage,
      box.width * (F64(i % 15) + 0.5) / 15.0,
      box.height * (F64(i / 15) + 0.9) / 8.0,
    ),
  )

  (stage_size(tab), colors)
}

test "the switch starts off, triples the gap, and puts the stage back as it was" {
  set_time_limit(2m)
  tab = open_blank_tab()
  tab.resize(390, 800, pixel_ratio: each(1.0, 3.0))
  tab.visit("/")
  tab.set_frame_rate(4)
  expect not tab.is_visible("Close-up")
  tab.click("Start the shift")
  wait(1s)
  expect not tab.is_checked(role(:switch, "Close-up"))
  expect not tab.has_text(css("main"), "Turn your phone")
  expect stage_size(tab) == (370, 231) and has_gap_of(tab, 17.0)
  before = picture(tab)

  flip_close_up(tab)
  expect stage_size(tab) == (370, 600) and has_gap_of(tab, 51.0)
  expect [stage, "Close-up", "Send the train"].all(target => is_in_view(tab, target, 800))
  expect not tab.bounding_box(css("#departure")).overlaps(tab.bounding_box(stage))
  expect not tab.overflows_horizontally(css("html"))

  // The crack runs from 60 to 464 rows down the usual stage, which is 69 to 536 pixels here.
  expect [67.0, 71.0].map(y => paint_on(tab, 185.0, y) == :dark) == [true, false]
  expect [472.0, 476.0].map(y => paint_on(tab, 185.0, y) == :light) == [true, false]

  flip_close_up(tab)
  expect picture(tab) == before
}

test "each gap is three times as wide, on a small phone too" {
  set_time_limit(2m)
  (trains, width, height, across) =
    each((3, 390, 800, 23.0), (6, 390, 800, 9.0), (0, 320, 568, 41.0))
  tab = open_close_up(shift_drawn_at(List.filled(trains, 100)))
  resize(tab, width, height)
  expect stage_size(tab).0 == width - 20 and has_gap_of(tab, across)
  expect stage_size(tab).1 <= height and not tab.overflows_horizontally(css("html"))
}

test "a window that's too low for three times gets as much as fits" {
  set_time_limit(2m)
  tab = open_close_up()
  resize(tab, 560, 600)
  expect has_gap_of(tab, 49.0) and 598.0 <= tab.bounding_box(stage).height <= 600.0
}

test "the device remembers the switch, after a reload, in a second tab and with the record erased" {
  set_time_limit(2m)
  tab = open_with(record_of([shift_a]), shift: Shift(7))
  resize(tab, 390, 800)
  tab.click("Carry on with train 1")
  flip_close_up(tab)
  tab.reload()
  wait(1s)
  expect stage_size(tab) == (370, 231)
  expect_close_up_ahead(tab)

  second = open_tab("/")
  resize(second, 390, 800)
  expect_close_up_ahead(second)
  second.close()

  tab.reload()
  erase_record(tab)
  expect_close_up_ahead(tab)
  tab.reload()
  expect not tab.is_visible("Your record")
  expect_close_up_ahead(tab)
}

fn expect_close_up_ahead(tab: BrowserTab) {
  tab.set_frame_rate(4)
  tab.click("Carry on with train 1")
  wait(1s)
  expect tab.is_checked("Close-up") and stage_size(tab) == (370, 600) and has_gap_of(tab, 51.0)
}

test "no other window has the switch or the close-up, whatever is remembered" {
  set_time_limit(3m)
  tab = open_game()
  windows = [(1360, 800), (800, 390), (561, 900), (540, 400)]
  usual = windows.map(((width, height)) => {
    resize(tab, width, height)
    picture(tab)
  })

  resize(tab, 390, 800)
  flip_close_up(tab)
  for i, (width, height) in windows {
    resize(tab, width, height)
    expect not tab.is_visible("Close-up") and picture(tab) == usual[i]
  }

  resize(tab, 560, 900)
  expect tab.is_checked("Close-up") and has_gap_of(tab, 74.0)
}

test "a waiting train follows another tab's switch, and one that's been sent doesn't" {
  set_time_limit(2m)
  is_sent_on = each(false, true)
  (saved, other_saved) = ("{is_sent_on}", "{not is_sent_on}")
  (size, other_size) = if is_sent_on { ((370, 600), (370, 231)) } else { ((370, 231), (370, 600)) }
  tab = open_game()
  resize(tab, 390, 800)
  tab.store(:device, "close-up", other_saved)
  wait(1s)
  expect stage_size(tab) == other_size
  tab.store(:device, "close-up", saved)
  tab.click("Send the train")
  tab.store(:device, "close-up", other_saved)
  wait(2s)
  expect tab.is_visible("Here it comes…") and not tab.is_visible("Close-up")
  expect stage_size(tab) == size
}

test "the switch works even if it can't be saved, and no notice covers the stage" {
  tab = open_game()
  resize(tab, 390, 800)
  tab.set_storage_full(true)
  flip_close_up(tab)
  expect stage_size(tab) == (370, 600) and not tab.is_visible(role(:alert))
}

test "the switch and the button stay in view as the stage grows, and sending shows all the stage" {
  set_time_limit(3m)
  (width, height) = each((390, 800), (390, 664), (320, 568), (560, 600))
  tab = open_game(shift_drawn_at([100; 3]))
  tab.set_frame_rate(4)
  resize(tab, width, height)
  flip_close_up(tab)
  for _ in 0..2 {
    expect is_in_view(tab, "Close-up", height) and is_in_view(tab, "Send the train", height)
    expect is_in_view(tab, stage, height) or height < 800
    tab.reload()
    tab.set_frame_rate(4)
    tab.click("Carry on with train 4")
    wait(1s)
  }

  scroll_away(tab)
  expect not is_in_view(tab, stage, height)
  tab.press("enter")
  wait(1s)
  expect tab.is_visible("Here it comes…") and is_in_view(tab, stage, height)
  expect stage_size(tab).1 > width
}

test "the usual stage comes back into view once the load has gone by, wherever the page was" {
  set_time_limit(3m)
  (width, height, usual) = each((390, 800, (370, 231)), (560, 600, (540, 338)))
  tab = open_close_up(shift_drawn_at([100; 3]))
  resize(tab, width, height)
  tab.click("Send the train")
  tab.click(stage)
  tab.scroll_by(stage, 0.0, each(0.0, 150.0, 2000.0))
  expect becomes_true(30s, () => tab.is_visible("Draw what went by"))
  expect stage_size(tab) == usual and is_in_view(tab, stage, height)
  expect not tab.is_visible("Close-up")
}

// No shift sends a load of just 5 m, so that one is put on the device as one that has gone by.
test "a load is drawn as usual after a close-up, and the next train waits in close-up" {
  set_time_limit(3m)
  length = each(500, 600)
  tab = open_game()
  resize(tab, 390, 800)
  flip_close_up(tab)
  if length == 500 {
    carry_on_from(tab, with_draft(Shift(7), 112))
  } else {
    carry_on_from(tab, shift_at(:wide, :slow, round => round.load.length == length))
    expect stage_size(tab) == (370, 600)
    watch_train(tab)
  }

  expect stage_size(tab) == (370, 231) and not tab.is_visible("Close-up")
  pull(tab, (480, 366), (480, 210))
  pull(tab, (760, 438), (480 + 45 * length / 100, 438))
  expect tab.has_text(css(".readout"), "Point 5 of 9 is 2.00 m high.")
  uncover(tab)
  expect tab.is_visible("You squeezed it to 90% of its length.")
  expect scores(tab)[0] == "80 / 100" and stage_size(tab) == (370, 231)
  tab.click("Next train")
  wait(1s)
  expect tab.is_checked("Close-up") and stage_size(tab) == (370, 600)
  expect [stage, "Close-up", "Send the train"].all(target => is_in_view(tab, target, 800))
}

fn carry_on_from(tab: BrowserTab, shift: Shift) {
  store_shift(tab, shift)
  tab.reload()
  tab.set_frame_rate(20)
  tab.click("Carry on with train 1")
  wait(2s)
}

test "turning the phone changes the view, and the same train carries on" {
  set_time_limit(3m)
  upright = (390, 800, (370, 600))
  on_its_side = (800, 390, (526, 329))
  (from, to) = each((upright, on_its_side), (on_its_side, upright))
  tab = open_close_up()
  resize(tab, from.0, from.1)
  tab.click("Send the train")
  wait(200ms)
  expect stage_size(tab) == from.2
  scroll_away(tab)
  tab.resize(to.0, to.1)
  wait(200ms)
  expect stage_size(tab) == to.2 and is_in_view(tab, stage, to.1)
  expect becomes_true(30s, () => tab.is_visible("Draw what went by"))
  wait(3s)
  uncover(tab)
  expect logbook_rows(tab).size == 1
  expect saved_shift(tab).attempts.map(attempt => attempt.load) == [first_round().load]
}

test "resizing the window during a close-up leaves the whole stage in view" {
  set_time_limit(2m)
  (width, height) = each((440, 700), (390, 610))
  tab = open_close_up()
  tab.click("Send the train")
  wait(200ms)
  expect tab.bounding_box(css("main")).y == 0.0
  tab.resize(width, height)
  wait(100ms)
  expect tab.is_visible("Here it comes…") and is_in_view(tab, stage, height)
}

test "a waiting close-up that changes size is brought into view too" {
  set_time_limit(2m)
  tab = open_close_up(shift_drawn_at([100; 3]))
  scroll_away(tab)
  resize(tab, 400, 800)
  expect [stage, "Close-up", "Send the train"].all(target => is_in_view(tab, target, 800))
}
