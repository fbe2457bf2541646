// The state of the game, and the steps that take it from one train to the next.
import storage
import ./easel
import ./paint/scene { Motion, Scene }
import ./rules/passage { Microseconds }
import ./rules/round { Round }
import ./rules/shift { Attempt, Shift, logbook_of }

const pan_seconds = 0.9
const lift_seconds = 1.0
const fit_seconds = 0.6

// Each tab has a shift of its own, which outlasts a reload.
live shift = storage.slot("shift", new_shift(), area: :session)

pub var round = @shift.value.next_round() else panic("a new shift has trains")
var motion = Motion {}
pub var is_fitted = false

live attempts = @shift.value.attempts
pub live logbook = logbook_of(@attempts)
pub live is_drawing = @round.phase == :drawing
pub live is_uncovered = @motion.lift == 1.0

pub live scene = Scene {
  round: @round,
  drawing: easel.sketch.outline,
  selected: easel.sketch.selected,
  motion: @motion,
}

fn new_shift() -> Shift { Shift(7) }

pub fn next_train() {
  @round = @shift.value.next_round() else return
  @motion = Motion {}
  @is_fitted = false
  easel.start_afresh()
}

pub fn send_train() {
  if @round.phase != :waiting { return }
  @shift.change(it => it.note_sent())
  @round.send()
}

pub fn uncover() {
  if not @round.uncover() { return }
  attempt = Attempt { load: @round.load, drawing: easel.finish() }
  @shift.change(it => it.record(attempt))
}

pub fn set_fitted(is_on: Bool) { @is_fitted = is_on }

// Moves everything on by one frame.
pub fn advance(elapsed: Microseconds) {
  @round.advance(elapsed)
  seconds = F64(elapsed) / 1_000_000.0
  has_arrived = @round.passage.has_stopped() and @motion.pan == 1.0
  @motion = Motion {
    pan: approach(@motion.pan, @round.phase is :drawing | :comparing, seconds / pan_seconds),
    lift: approach(
      @motion.lift,
      @round.phase == :comparing and has_arrived,
      seconds / lift_seconds,
    ),
    fit: approach(@motion.fit, @is_fitted, seconds / fit_seconds),
  }
}

// Takes a movement a step toward 1 if it's wanted, or else back toward 0.
fn approach(progress: F64, is_wanted: Bool, step: F64) -> F64 {
  (progress + (if is_wanted { step } else { -step })).clamp(0.0, 1.0)
}
