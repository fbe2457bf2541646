// Steps for the tests that read the canvas a frame at a time.
import test_tabs { BrowserTab, wait }
import ./paint/motion { Motion, eased }
import ./playing { open_game, shift_drawn_at }
import ./rules/passage { Gap, Heading, Pace }
import ./rules/round { Round }
import ./rules/shift { Direction, Shift }

// A shift whose next round is one that `is_wanted`, at this gap and pace.
pub fn shift_at(gap: Gap, pace: Pace, is_wanted: fn(Round) -> Bool) -> Shift {
  var slot = 0
  while Direction.forward.gap_of(slot) != gap or Direction.forward.pace_of(slot) != pace {
    slot += 1
  }

  var shift = shift_drawn_at(List.filled(slot, 100))
  while not is_wanted(round_of(shift)) { shift.take_step(shift.bookmark(), :send) }
  shift
}

fn round_of(shift: Shift) -> Round { shift.next_round() else panic("the shift isn't over") }

// A page, and beside it the round that the rules say it should be showing.
pub type Film {
  pub readonly tab: BrowserTab,
  pub readonly round: Round,
  motion: Motion = Motion {},
  frame_ms: Int = 50,
}

// On a dense screen, a column is two pixels.
pub fn Film.new(shift: Shift, is_dense: Bool = false) -> Film {
  film = Film { tab: open_game(shift), round: round_of(shift) }
  film.set_dense(is_dense)
  film
}

pub fn Film.set_dense(self, is_dense: Bool) {
  @tab.resize(1360, 800, pixel_ratio: if is_dense { 2.0 } else { 1.0 })
}

// Sends the train, on a screen that shows a frame every `frame_ms`. A wait that ends between two
// frames gets an extra one, so that has to divide a second, and other waits have to be whole
// seconds.
pub fn Film.send(edit self, frame_ms: Int) {
  @frame_ms = frame_ms
  @tab.set_frame_rate(1000 / frame_ms)
  wait(1s)
  @tab.click("Send the train")
  @round.send()
}

pub fn Film.next_frame(edit self) {
  wait(Duration.from_ms(@frame_ms))
  @round.advance(1000 * @frame_ms)
  @motion.advance(@round, false, F64(@frame_ms) / 1000.0)
}

// How far the view has followed the wagon to the right of the crack.
pub fn Film.camera(self) -> Int {
  @round.passage.plan.heading.sign * (520.0 * eased(@motion.pan)).to_int_clamped()
}
