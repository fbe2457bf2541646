// The state of the game.
import random
import ./easel
import ./paint/scene { Motion, Scene }
import ./rules/load { Load }
import ./rules/passage { Microseconds, Plan }
import ./rules/round { Round }

const pan_seconds = 0.9

pub var round = new_round()
var motion = Motion {}

pub live is_drawing = @round.phase == :drawing

pub live scene = Scene {
  round: @round,
  drawing: easel.sketch.outline,
  selected: easel.sketch.selected,
  motion: @motion,
}

fn new_round() -> Round {
  var rng = random.new(Random.below(1_000_000))
  Round(Load.drawn_from(edit rng, 520), Plan { gap: :wide, pace: :slow, heading: :rightward })
}

pub fn send_train() { @round.send() }

// Moves everything on by one frame.
pub fn advance(elapsed: Microseconds) {
  @round.advance(elapsed)
  seconds = F64(elapsed) / 1_000_000.0
  if @round.phase is :drawing | :comparing {
    @motion.pan = min(@motion.pan + seconds / pan_seconds, 1.0)
  }
}
