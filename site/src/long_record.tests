// The page with a long record, of drawings that have as many points as they can.
import json
import random
import test_tabs { css, wait }
import ./rules/helpers { evenly_spaced, played, record_of, shift_a }
import ./rules/outline { Outline }
import ./rules/record { Record }
import ./rules/shift { Attempt, Direction, Shift }
import ./testing/playing { open_record, open_with, play_train }
import ./testing/reading { findings, listed_shifts }
import ./testing/storing { saved_record }

with test_tabs

// Each load is drawn with 40 points, and by a steadier hand in each later shift.
fn rough_shift(number: Int, direction: Direction) -> Shift {
  var shift = Shift(u32(number), direction: direction), rng = random.new(u32(number))
  slip = 100 - 8 * number
  while shift.next_round() is some(round) {
    real = round.load.outline()
    heights = List.filled_by(40, i => real.shape.height_at(480 * i / 39) + rng.below(slip) - 44)
    drawing = Outline {
      shape: evenly_spaced(heights),
      length: real.length - 2 * slip + rng.below(3 * slip),
    }

    shift.take_step(shift.bookmark(), :send)
    shift.take_step(shift.bookmark(), :record(Attempt { load: round.load, drawing }))
  }

  shift
}

// Marking is slow, so this has ten shifts, each saved under ten seeds.
fn hundred_shifts() -> Record {
  var ten = Record()
  for number in 0..10 { ten.add(rough_shift(number, ten.next_direction())) }
  texts = List.filled_by(100, i => {
    shift = ten.shifts[2 * (i / 20) + i % 2]
    json.encode(shift).replace("\"seed\":{shift.seed},", "\"seed\":{i},")
  })

  json.decode<Record>(`{"shifts":[` + texts.join(",") + "]}")
}

test "a hundred shifts fit a phone, and their chart can be read there" {
  set_time_limit(3m)
  tab = open_with(hundred_shifts())
  tab.click("Your record")
  expect findings(tab).all(words => words.ends_with("over 300 pairs."))
  expect listed_shifts(tab)[0].starts_with("Shift 100 Backward ")
  for width in [390, 360] {
    tab.resize(width, 800)
    for part in ["html", ".shifts *:has(> table)", ".averages *:has(> table)", ".average"] {
      expect (part, tab.overflows_horizontally(css(part))) == (part, false)
    }

    expect tab.texts(css(".chart .x")) == ["1", "20", "40", "60", "80", "100"]
    expect tab.bounding_box(css(".chart > svg")).width >= 270.0
    labels = tab.bounding_boxes(css(".chart text"))
    for i, box in labels {
      expect box.height >= 12.0 and 0.0 <= box.x <= F64(width) - box.width
      expect not labels[..i].any(other => other.overlaps(box))
    }
  }
}

test "after a hundred shifts, the last train of the next isn't slowed, and makes it 101" {
  set_time_limit(3m)
  record = hundred_shifts()
  tab = open_with(record, shift: played(record.next_shift(7), shift_a, trains: 8))
  tab.click("Carry on with train 9")
  tab.set_frame_rate(60)
  wait(1s)
  play_train(tab)
  shifts = saved_record(tab).shifts
  expect shifts.size == 101 and shifts[..100] == record.shifts
  expect shifts[100].entries[8].gap == :hairline and not shifts[100].entries[8].was_slowed
}

test "the chart has dots for 30 shifts, and only its lines for 31" {
  set_time_limit(3m)
  (count, dots) = each((30, 60), (31, 0))
  tab = open_record(record_of(List.filled(count, shift_a)))
  expect tab.count(css(".chart polyline")) == 2 and tab.count(css(".chart circle")) == dots
  if count == 30 {
    expect tab.texts(css(".chart .x")) == ["1", "5", "10", "15", "20", "25", "30"]
  }
}
