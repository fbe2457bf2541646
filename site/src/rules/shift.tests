fn play(edit shift: Shift) -> List<Round> {
  var rounds = List<Round>()
  while shift.next_round() is some(round) {
    shift.take_step(shift.bookmark(), :send)
    shift.take_step(
      shift.bookmark(),
      :record(Attempt { load: round.load, drawing: Outline.blank() }),
    )
    rounds.push(round)
  }

  rounds
}

test "a shift narrows the gap after each three paces, and ends after nine trains" {
  var shift = Shift(1)
  plans = play(edit shift).map(round => round.passage.plan)
  expect plans.map(plan => plan.gap.columns) == [44, 44, 44, 20, 20, 20, 8, 8, 8]
  expect plans[3..6].map(plan => plan.pace) == [:slow, :fast, :rising]
  shift.take_step(shift.bookmark(), :record(shift.attempts[0]))
  expect shift.attempts.size == 9
}

test "a backward shift has the same trains, from the last to the first" {
  var forward = Shift(1), backward = Shift(1, direction: :backward)
  trains = play(edit backward).map(round => (round.passage.plan.gap, round.passage.plan.pace))
  expect trains[..2] == [(:hairline, :rising), (:hairline, :fast)]
  expect trains.reversed()
    == play(edit forward).map(round => (round.passage.plan.gap, round.passage.plan.pace))
}

fn size_classes(rounds: [Round]) -> List<Int> {
  rounds.map(round => (round.load.length - 400) / 110).sorted()
}

test "each gap and each pace gets a short, a middling and a long load" (
  seed: u32,
  direction: Direction,
) {
  var shift = Shift(seed, direction: direction)
  rounds = play(edit shift)
  for gap in Gap.all {
    expect size_classes(rounds.filter(round => round.passage.plan.gap == gap)) == [0, 1, 2]
  }

  for pace in Pace.all {
    expect size_classes(rounds.filter(round => round.passage.plan.pace == pace)) == [0, 1, 2]
  }
}

test "a train that's abandoned is replaced by one with another load" (seed: u32) {
  var shift = Shift(seed)
  abandoned = shift.next_round()?.load
  shift.take_step(shift.bookmark(), :send)
  expect shift.next_slot() == 0 and shift.next_round()?.load != abandoned
}

test "30 frames a second slow just the last two trains, and 60 slow none" (seed: u32) {
  var shift = Shift(seed)
  for slot, waiting in play(edit shift) {
    for frame_rate in [30, 60] {
      var round = copy waiting
      round.send()
      while round.phase == :passing { round.advance(1_000_000 / frame_rate) }
      expect round.was_slowed() == (frame_rate == 30 and slot >= 7)
    }
  }
}
