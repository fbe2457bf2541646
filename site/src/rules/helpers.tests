// Sample loads, drawings, shifts and records, for the tests of the rules and of the page.
import ./load { Load, Part }
import ./outline { Outline }
import ./record { Record }
import ./round { Round }
import ./shape { Point, Shape }
import ./shift { Attempt, Draft, Shift }

// Each pair is a point's place along the shape, and its height.
pub fn shape_through(pairs: [(Int, Int)]) -> Shape {
  Shape.of(pairs.map(((along, height)) => Point { along, height })) else panic("that isn't a shape")
}

// Four parts of 120 steps each, whose rises are 100, 200, 50 and 150.
pub fn sample_load() -> Load {
  parts: List<Part> = [
    Part { prop: :wardrobe, share: 5, rise: 100 },
    Part { prop: :volcano, share: 5, rise: 200 },
    Part { prop: :ghost, share: 5, rise: 50 },
    Part { prop: :boot, share: 5, rise: 150 },
  ]

  Load { parts, length: 600 }
}

// A drawing whose points are evenly spaced, at these heights.
pub fn evenly_spaced(heights: [Int]) -> Shape {
  shape_through(List.filled_by(heights.size, i => (480 * i / (heights.size - 1), heights[i])))
}

// Four peaks that take these percents of the length. Each is midway between two points on the
// plinth.
pub fn peaks_at(heights: [Int], percents: [Int]) -> Shape {
  var pairs: List<(Int, Int)> = [(0, 44)]
  for i, height in heights {
    (from, to) = (480 * percents[..i].sum() / 100, 480 * percents[..i + 1].sum() / 100)
    pairs.extend([((from + to) / 2, height), (to, 44)])
  }

  shape_through(pairs)
}

pub const bottle_first = Load {
  parts: [
    Part { prop: :bottle, share: 5, rise: 125 },
    Part { prop: :fin, share: 5, rise: 215 },
    Part { prop: :volcano, share: 5, rise: 170 },
    Part { prop: :boot, share: 5, rise: 80 },
  ],
  length: 600,
}

// The first train of the shift that the page's tests play, unless they give another.
pub fn first_round() -> Round { Shift(7).next_round() else panic("a new shift has trains") }

// The percents of length for two sample shifts, A and B, which together are just enough for the
// findings. Like every list of percents here, they go from Wide Slow to Hairline Speeding up.
pub const shift_a = [100, 90, 95, 98, 86, 93, 96, 82, 99]
pub const shift_b = [104, 92, 97, 100, 91, 90, 101, 95, 91]

// Plays a shift on with the sample load at 5 m, drawn flat. `percents` and `slowed` go by a forward
// shift's order, whichever way this one runs.
pub fn played(take shift: Shift, percents: [Int], slowed: [Int] = [], trains: Int = 9) -> Shift {
  var result = shift
  for slot in result.attempts.size..trains {
    place = if result.direction == :forward { slot } else { 8 - slot }
    attempt = Attempt {
      load: Load { ..sample_load(), length: 500 },
      drawing: Outline { ..Outline.blank(), length: 5 * percents[place] },
      was_slowed: slowed.has(place),
    }

    result.take_step(result.bookmark(), :record(attempt))
  }

  result
}

// A forward shift with a train for each percent. It has its own loads, but at 5 m. The fifth and
// the last were left flat, and the rest have exactly the right shape.
pub fn shift_drawn_at(percents: [Int]) -> Shift {
  var shift = Shift(7)
  for slot, percent in percents {
    round = shift.next_round() else panic("a shift has nine trains")
    shape = if slot is 4 | 8 { Outline.blank().shape } else { round.load.outline().shape }
    shift.take_step(shift.bookmark(), :send)
    shift.take_step(
      shift.bookmark(),
      :record(Attempt {
        load: Load { ..round.load, length: 500 },
        drawing: Outline { shape, length: 5 * percent },
      }),
    )
  }

  shift
}

// The shift, once its next train has gone by and has been drawn flat at this percent of 5 m.
pub fn with_draft(take shift: Shift, percent: Int) -> Shift {
  var result = shift
  draft = Draft {
    load: Load { ..sample_load(), length: 500 },
    heading: :leftward,
    lateness: 0,
    drawing: Outline { ..Outline.blank(), length: 5 * percent },
  }

  result.take_step(result.bookmark(), :keep(draft))
  result
}

pub fn add_shift(edit record: Record, percents: [Int], slowed: [Int] = []) {
  record.add(played(record.next_shift(100), percents, slowed: slowed))
}

pub fn record_of(shifts: [[Int; 9]]) -> Record {
  var record = Record()
  for percents in shifts { add_shift(edit record, percents) }
  record
}
