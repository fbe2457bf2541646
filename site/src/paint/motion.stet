// The movements of the stage itself, as opposed to the train's.
import ../rules/round { Round }

const pan_seconds = 0.9
const lift_seconds = 1.0
const fit_seconds = 0.6

// How far each has got, from 0 to 1. `pan` takes the view from the crack to where the wagon stops,
// `lift` raises the wall, and `fit` stretches the drawing over the load.
pub data Motion { pan: F64 = 0.0, lift: F64 = 0.0, fit: F64 = 0.0 }

// The view stays on the crack until the load has gone by, and the wall stays down until the drawing
// has been handed in.
pub fn Motion.is_fair_to(self, round: Round) -> Bool {
  (@pan == 0.0 or round.phase is :drawing | :comparing)
    and (@lift == 0.0 or round.phase == :comparing)
}

pub fn Motion.advance(edit self, round: Round, is_fitted: Bool, seconds: F64) {
  claim if seconds >= 0.0 and (old self).is_fair_to(round) { @is_fair_to(round) }

  has_arrived = round.passage.has_stopped() and @pan == 1.0
  @pan = approach(@pan, round.phase is :drawing | :comparing, seconds / pan_seconds)
  @lift = approach(@lift, round.phase == :comparing and has_arrived, seconds / lift_seconds)
  @fit = approach(@fit, is_fitted, seconds / fit_seconds)
}

// Takes a movement a step toward 1 if it's wanted, or else back toward 0.
fn approach(progress: F64, is_wanted: Bool, step: F64) -> F64 {
  (progress + (if is_wanted { step } else { -step })).clamp(0.0, 1.0)
}

// Makes a movement start and stop gently.
pub fn eased(progress: F64) -> F64 { progress * progress * (3.0 - 2.0 * progress) }
