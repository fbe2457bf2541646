const sixtieth = 16_667

fn plan_for(gap: Gap, pace: Pace) -> Plan { Plan { gap, pace, heading: :rightward } }

// Counts the frames that the train takes between two distances along its journey.
fn frames_between(plan: Plan, from: Int, to: Int, elapsed: Microseconds) -> Int {
  var passage = Passage(plan), frames = 0
  while passage.traveled < to {
    if passage.traveled >= from { frames += 1 }
    passage = passage.after(elapsed)
  }

  frames
}

test "a train keeps its speed at any frame rate that can show it" {
  expect 119 <= frames_between(plan_for(:wide, :slow), 350, 690, sixtieth) <= 121
  expect 499 <= frames_between(plan_for(:wide, :slow), 350, 690, 4000) <= 501
  expect 59 <= frames_between(plan_for(:hairline, :fast), 320, 720, sixtieth) <= 61
}

test "a train that's speeding up takes much longer over its first half" {
  first = frames_between(plan_for(:wide, :rising), 280, 520, sixtieth)
  second = frames_between(plan_for(:wide, :rising), 520, 760, sixtieth)
  expect 79 <= first <= 82 and 40 <= second <= 43
}

test "late frames hold the train to one gap's width each" {
  expect frames_between(plan_for(:hairline, :fast), 0, journey, 1_000_000) == 130
}

test "the frames show each column in one unbroken run" (
  plan: Plan,
  length: Length,
  times: [Microseconds],
) {
  var passage = Passage(plan), frame = 0
  var sightings = List.filled(length, List<Int>())
  while not passage.has_stopped() {
    // This works out what shows from the wagon's position, without asking place_of.
    for x in -plan.gap.columns / 2..plan.gap.columns / 2 {
      column = x - passage.position() + length / 2
      if 0 <= column < length { sightings[column].push(frame) }
    }

    passage = passage.after(times.get(frame) else sixtieth)
    frame += 1
  }

  for seen in sightings {
    expect not seen.is_empty()
    expect seen[seen.size - 1] - seen[0] == seen.size - 1
  }
}
