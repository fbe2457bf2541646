// One train, from waiting at the signal to standing uncovered. A round only goes forward, so its
// load can't be shown twice.
import ./load { Load }
import ./passage { Microseconds, Passage, Plan }

const forgivable_lateness = 10

pub type Phase = waiting | passing | drawing | comparing

pub type Round {
  pub readonly load: Load,
  pub readonly passage: Passage,
  pub readonly phase: Phase = :waiting,
  // How badly the screen has kept up. Each late frame adds one, and a wait for the graphics is more
  // than can be forgiven. They share one number, since that's what a draft is saved with.
  pub readonly lateness: Size = 0,
}
  claim if @phase == :waiting { @passage.traveled == 0 }
  // Nobody draws, and the wall doesn't move, until every column has gone by.
  claim if @phase is :drawing | :comparing { @passage.has_cleared(@load.length) }

pub fn Round.new(take load: Load, plan: Plan) -> Round {
  claim result.phase == :waiting and result.load == load and result.passage == Passage(plan)

  Round { load, passage: Passage(plan) }
}

// A round whose train went by before the page was reloaded.
pub fn Round.resumed(take load: Load, plan: Plan, lateness: Size) -> Round {
  claim result.phase == :drawing and result.load == load

  Round { load, passage: Passage.finished(plan), phase: :drawing, lateness }
}

pub fn Round.send(edit self) {
  claim identical(self, Round { ..old self, phase: @phase })
  claim @phase == if old @phase == :waiting { :passing } else { old @phase }

  if @phase == :waiting { @phase = :passing }
}

// This has to be called just once for each frame that's painted.
pub fn Round.advance(edit self, elapsed: Microseconds) {
  claim identical(@load, old @load)
  claim @passage
    == if old @phase == :waiting { old @passage } else { (old @passage).after(elapsed) }
  claim Int(@phase) >= Int(old @phase)
  claim if (old self).was_slowed() { @was_slowed() }

  // Drawing begins as soon as the load has gone by, and time alone never uncovers it.
  claim @phase
    == if old @phase == :passing and @passage.has_cleared(@load.length) {
      :drawing
    } else {
      old @phase
    }

  if @phase == :waiting { return }
  if @phase == :passing and @passage.is_held_back_by(elapsed) { @lateness += 1 }
  @passage = @passage.after(elapsed)
  if @phase == :passing and @passage.has_cleared(@load.length) { @phase = :drawing }
}

// A train that has to wait for the graphics counts as slowed, however short the wait is.
pub fn Round.stall(edit self) {
  claim identical(self, Round { ..old self, lateness: @lateness })
  claim @was_slowed() == ((old self).was_slowed() or @phase == :passing)

  if @phase == :passing { @lateness = max(@lateness, forgivable_lateness + 1) }
}

// Whether the screen was too slow to show the train at its proper speed.
pub fn Round.was_slowed(self) -> Bool { @lateness > forgivable_lateness }

// Returns false unless there's a drawing to compare.
pub fn Round.uncover(edit self) -> Bool {
  claim result == (old @phase == :drawing)
  claim identical(self, Round { ..old self, phase: if result { :comparing } else { old @phase } })

  if @phase != :drawing { return false }
  @phase = :comparing
  true
}
