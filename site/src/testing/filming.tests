// Steps for the tests that read the canvas a frame at a time.
import test_tabs { BrowserTab, wait }
import ../paint/motion { Motion, eased }
import ../rules/helpers { shift_drawn_at }
import ../rules/passage { Gap, Pace }
import ../rules/round { Round }
import ../rules/shift { Direction, Shift }
import ./playing { open_game }
import ./reading { Paint, paint_on }

// A shift whose next round is one that `is_wanted`, at this gap and pace.
pub fn shift_at(gap: Gap, pace: Pace, is_wanted: fn(Round) -> Bool) -> Shift {
  var slot = 0
  while Direction.forward.gap_of(slot) != gap or Direction.forward.pace_of(slot) != pace {
    slot += 1
  }

  var shift = shift_drawn_at(List.filled(slot, 100))
  while not is_wanted(round_of(shift)) { shift.take_step(shift.bookmark(), :send) }
  shift
}

fn round_of(shift: Shift) -> Round { shift.next_round() else panic("the shift isn't over") }

// Some windows, with the stage's width in each, and how many rows its wall covers in a close-up.
pub table Device    | width: Int | height: Int | stage_width: F64 | close_up_wall: F64 {
  laptop            | 1360       | 800         | 960.0            | 478.0
  phone             | 390        | 800         | 370.0            | 1434.0
  phone_on_its_side | 800        | 390         | 526.0            | 478.0
  low_phone         | 560        | 600         | 540.0            | 944.0
}

// A page, and beside it the round that the rules say it should be showing.
pub type Film {
  pub readonly tab: BrowserTab,
  pub readonly round: Round,
  motion: Motion = Motion {},
  frame_ms: Int = 50,
  device: Device = :laptop,
}

// On a dense screen, a column is two pixels.
pub fn Film.new(shift: Shift, is_dense: Bool = false) -> Film {
  film = Film { tab: open_game(shift), round: round_of(shift) }
  film.set_dense(is_dense)
  film
}

// The switch is turned on, and the screen has this many pixels across each of the page's.
pub fn Film.close_up(shift: Shift, device: Device, pixel_ratio: F64) -> Film {
  var film = Film(shift)
  film.move_to(device, pixel_ratio)
  if not film.tab.is_checked("Close-up") { film.tab.click("Close-up") }
  wait(1s)
  film
}

pub fn Film.move_to(edit self, device: Device, pixel_ratio: F64) {
  @device = device
  @tab.resize(device.width, device.height, pixel_ratio: pixel_ratio)
}

pub fn Film.set_dense(self, is_dense: Bool) {
  @tab.resize(1360, 800, pixel_ratio: if is_dense { 2.0 } else { 1.0 })
}

// Sends the train, on a screen that shows a frame every `frame_ms`. A wait that ends between two
// frames gets an extra one, so that has to divide a second, and other waits have to be whole
// seconds.
pub fn Film.send(edit self, frame_ms: Int) {
  @frame_ms = frame_ms
  @tab.set_frame_rate(1000 / frame_ms)
  wait(1s)
  @tab.click("Send the train")
  @round.send()
}

pub fn Film.next_frame(edit self) {
  wait(Duration.from_ms(@frame_ms))
  @round.advance(1000 * @frame_ms)
  @motion.advance(@round, false, F64(@frame_ms) / 1000.0)
}

fn Film.wall_rows(self) -> F64 {
  if @round.phase is :waiting | :passing { @device.close_up_wall } else { 478.0 }
}

// What's shown for a place on the wall or in the crack, which is given as on the usual stage.
pub fn Film.on_wall(self, x: F64, y: F64) -> Paint {
  enlargement = @wall_rows() / 478.0
  @on_stage(480.0 + (x - 480.0) * enlargement, y * enlargement)
}

// The same for a place under the wall, which a close-up only moves down.
pub fn Film.under_wall(self, x: F64, y: F64) -> Paint { @on_stage(x, y + (@wall_rows() - 478.0)) }

fn Film.on_stage(self, column: F64, row: F64) -> Paint {
  pixels = @device.stage_width / 960.0
  paint_on(@tab, column * pixels, row * pixels)
}

// How far the view has followed the wagon to the right of the crack.
pub fn Film.camera(self) -> Int {
  @round.passage.plan.heading.sign * (520.0 * eased(@motion.pan)).to_int_clamped()
}
