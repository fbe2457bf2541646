// Opens the page, and does what a player does.
import json
import test_tabs { BrowserTab, becomes_true, css, open_blank_tab, open_tab, wait }
import ../rules/helpers { sample_load }
import ../rules/load { Load }
import ../rules/outline { Outline }
import ../rules/record { Record }
import ../rules/round { Round }
import ../rules/shape { Shape }
import ../rules/shift { Attempt, Direction, Draft, Shift }

pub const stage = css("canvas")

// In a window of this size, each of the stage's columns is one pixel.
pub fn open_game(shift: Shift = Shift(7)) -> BrowserTab {
  tab = open_tab("/")
  tab.store(:device, "shift", json.encode(shift))
  tab.reload()
  tab.resize(1360, 800)
  tab.set_frame_rate(20)
  tab.click(css(".proceed"))
  wait(1s)
  tab
}

// Sends the train, and waits until it has stopped.
pub fn watch_train(tab: BrowserTab) {
  tab.click("Send the train")
  expect becomes_true(30s, () => tab.is_visible("Draw what went by"))
  wait(3s)
}

pub fn pull(tab: BrowserTab, from: (Int, Int), to: (Int, Int)) {
  tab.point_at(stage, F64(from.0), F64(from.1))
  tab.pointer_down()
  tab.point_at(stage, F64(to.0), F64(to.1))
  tab.pointer_up()
}

pub fn first_round() -> Round { Shift(7).next_round() else panic("a new shift has trains") }

pub fn uncover(tab: BrowserTab) {
  tab.click("Slide the wall away")
  wait(1200ms)
}

// Draws a shape on a blank outline as a player could, and leaves it at an even length.
pub fn draw(tab: BrowserTab, shape: Shape, length: Int) {
  tab.press("right")
  for _ in 0..7 { tab.press("backspace") }

  // At its longest, the outline has room for points that are close together.
  pull(tab, (760, 438), (920, 438))
  for point in shape.points[1..shape.points.size - 1] {
    tab.point_at(stage, 40.0 + 880.0 * F64(point.along) / 480.0, 410.0 - F64(point.height))
    tab.pointer_down()
    tab.pointer_up()
  }

  pull(tab, (920, 438), (480 + length / 2, 438))
}

// A shift whose loads are all 5 m long, and were drawn at these percentages of that. The fifth and
// the last were left flat, and the rest have exactly the right shape.
pub fn shift_drawn_at(percents: [Int], direction: Direction = :forward) -> Shift {
  var shift = Shift(7, direction: direction)
  for slot, percent in percents {
    round = shift.next_round() else panic("a shift has nine trains")
    shape = if slot is 4 | 8 { Outline.blank().shape } else { round.load.outline().shape }
    shift.take_step(shift.bookmark(), :send)
    shift.take_step(
      shift.bookmark(),
      :record(Attempt {
        load: Load { ..round.load, length: 500 },
        drawing: Outline { shape, length: 5 * percent },
      }),
    )
  }

  shift
}

// Opens the first screen, on a device that has this record and this shift.
pub fn open_with(record: Record, shift: Shift? = none) -> BrowserTab {
  tab = open_blank_tab()
  tab.store(:device, "record", json.encode(record))
  tab.store(:device, "shift", json.encode(shift))
  tab.visit("/")
  tab.resize(1360, 800)
  tab.set_frame_rate(4)
  tab
}

// The shift, once its next train has gone by and has been drawn flat at this percent of 5 m.
pub fn with_draft(take shift: Shift, percent: Int) -> Shift {
  var result = shift
  draft = Draft {
    load: Load { ..sample_load(), length: 500 },
    heading: :leftward,
    late_frames: 0,
    drawing: Outline { ..Outline.blank(), length: 5 * percent },
  }

  result.take_step(result.bookmark(), :keep(draft))
  result
}

pub fn saved_shift(tab: BrowserTab) -> Shift {
  json.decode<Shift>(tab.stored(:device, "shift") else panic("the device has a shift"))
}

pub fn saved_record(tab: BrowserTab) -> Record {
  json.decode<Record>(tab.stored(:device, "record") else return Record())
}

// The percents of each shift on the device, as they were played.
pub fn saved_percents(tab: BrowserTab) -> List<List<Int>> {
  saved_record(tab).shifts.map(shift => shift.entries.map(entry => entry.marks.percent_of_length))
}

pub fn sort_logbook(tab: BrowserTab, heading: Str) {
  tab.click(css(".logbook th button", text: heading))
}

pub fn open_record(record: Record, shift: Shift? = none) -> BrowserTab {
  tab = open_with(record, shift: shift)
  tab.click("Your record")
  tab
}
