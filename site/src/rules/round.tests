import ./helpers { sample_load }

fn sample_round() -> Round {
  Round(sample_load(), Plan { gap: :narrow, pace: :fast, heading: :leftward })
}

test "the train waits for its signal" {
  var round = sample_round()
  round.advance(500_000)
  expect round.passage.position() == 520
  expect not round.uncover()
}

test "drawing begins in the first frame after the last column has left the gap" {
  var round = sample_round()
  round.send()
  while round.phase == :passing {
    expect not round.uncover()
    round.advance(1000)
  }

  // Half the load is 300 columns, and half the gap is 10.
  expect round.passage.position() == -310
}

test "a load can't be sent again, or uncovered twice" {
  var round = sample_round()
  round.send()
  while not round.passage.has_stopped() { round.advance(20_000) }
  round.send()
  expect round.phase == :drawing
  expect round.uncover()
  expect not round.uncover()
}

test "the screen is blamed only if more than ten frames were late while the load was passing" {
  var round = sample_round()
  round.advance(1_000_000)
  round.send()
  for _ in 0..10 { round.advance(1_000_000) }
  var forgiven = copy round
  round.advance(1_000_000)
  expect round.was_slowed()

  while forgiven.phase == :passing { forgiven.advance(20_000) }
  while not forgiven.passage.has_stopped() { forgiven.advance(1_000_000) }
  expect not forgiven.was_slowed()
}

test "a wait for the graphics slows a passing train, and late frames still add to its lateness" {
  var round = sample_round()
  round.stall()
  round.send()
  expect not round.was_slowed()
  for _ in 0..3 { round.stall() }
  expect round.was_slowed() and round.lateness == 11
  round.advance(1_000_000)
  expect round.lateness == 12
}
