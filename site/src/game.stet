// The state of the game.
import random
import ./paint/scene { Scene }
import ./rules/load { Load }
import ./rules/passage { Microseconds, Plan }
import ./rules/round { Round }

pub var round = new_round()

pub live scene = Scene { round: @round }

fn new_round() -> Round {
  var rng = random.new(Random.below(1_000_000))
  Round(Load.drawn_from(edit rng, 520), Plan { gap: :wide, pace: :slow, heading: :rightward })
}

pub fn send_train() { @round.send() }

// Moves everything on by one frame.
pub fn advance(elapsed: Microseconds) { @round.advance(elapsed) }
