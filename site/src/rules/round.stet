// One train, from waiting at the signal to standing uncovered. A round only goes forward, so its
// load can't be shown twice.
import ./load { Load }
import ./passage { Microseconds, Passage, Plan }

pub type Phase = waiting | passing | drawing | comparing

pub type Round {
  pub readonly load: Load,
  pub readonly passage: Passage,
  pub readonly phase: Phase = :waiting,
}
  claim if @phase == :waiting { @passage.traveled == 0 }
  // Nobody draws, and the wall doesn't move, until every column has gone by.
  claim if @phase is :drawing | :comparing { @passage.has_cleared(@load.length) }

pub fn Round.new(take load: Load, plan: Plan) -> Round { Round { load, passage: Passage(plan) } }

pub fn Round.send(edit self) {
  if @phase == :waiting { @phase = :passing }
}

// This has to be called just once for each frame that's painted.
pub fn Round.advance(edit self, elapsed: Microseconds) {
  claim identical(@load, old @load)
  claim @passage
    == if old @phase == :waiting { old @passage } else { (old @passage).after(elapsed) }
  claim Int(@phase) >= Int(old @phase)

  if @phase == :waiting { return }
  @passage = @passage.after(elapsed)
  if @phase == :passing and @passage.has_cleared(@load.length) { @phase = :drawing }
}

// Returns false unless there's a drawing to compare.
pub fn Round.uncover(edit self) -> Bool {
  claim result == (old @phase == :drawing)

  if @phase != :drawing { return false }
  @phase = :comparing
  true
}
