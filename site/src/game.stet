// The state of the game, and the steps that take it from one train to the next.
import storage
import widgets/dialog
import ./easel
import ./paint/demonstration { Demonstration }
import ./paint/motion { Motion }
import ./rules/outline { Outline }
import ./rules/passage { Microseconds }
import ./rules/round { Round }
import ./rules/shift { Attempt, Draft, Shift, logbook_of }
import ./rules/wheels { has_axle_crossed }
import ./sound

pub type Screen = welcome(Demonstration) | playing(Round) | report

pub var screen = Screen.welcome(Demonstration())
pub var motion = Motion {}
pub var is_fitted = false
var likes_stillness = Window.matches_media("(prefers-reduced-motion: reduce)")

tested claim if @screen is :playing(round) { @motion.is_fair_to(round) }

// All tabs share one shift, which is kept on the device. The panel says if a save fails, since the
// usual notice could cover the wheels.
live saved = storage.slot<Shift?>("shift", none, area: :device, shows_notice: false)
live attempts = @saved.value?.attempts else []

pub live has_shift = @saved.value is not none
pub live is_unsaved = @saved.has_failed
pub live logbook = logbook_of(@attempts)
pub live is_drawing = @screen is :playing(round) and round.phase == :drawing
pub live is_uncovered = @motion.lift == 1.0

// Earlier versions of the page kept a shift in each tab.
live left_in_tab = storage.slot<Shift?>("shift", none, area: :session, shows_notice: false)

task take_over {
  if @saved.value is none and @left_in_tab.value is some(shift) {
    @saved.set(shift)
    if not @saved.has_failed { @left_in_tab.set(none) }
  }
}

live draft: Draft? = match @screen {
  :playing(round) if round.phase == :drawing => Draft.of(round, easel.sketch.outline)
  else => none
}

task keep_draft {
  restart on @draft

  latest = @draft else return
  @saved.change(it => if edit it is some(shift) { shift.keep(copy latest) })
}

pub fn has_drawings() -> Bool { not @attempts.is_empty() or @saved.value?.draft is not none }

pub action start_shift() {
  skip if running

  if has_drawings() {
    is_agreed = await dialog.confirm(
      "Start a new shift?",
      detail: "This erases the last shift’s drawings and marks.",
      accept: "Erase and start",
      is_destructive: true,
    )
    if not is_agreed { return }
  }

  @saved.set(Shift(u32(Random.below(1 << 32))))
  carry_on()
}

// Goes back to the train that was being drawn, or else on to the next one or to the report.
pub fn carry_on() {
  shift = @saved.value else return
  next = shift.resumed_round() else shift.next_round()
  @screen = if next is some(round) { :playing(round) } else { :report }
  @motion = Motion {}
  @is_fitted = false
  easel.start_from(shift.draft?.drawing else Outline.blank())
}

pub fn send_train() {
  if edit @screen is :playing(round) and round.phase == :waiting {
    round.send()
    @saved.change(it => if edit it is some(shift) { shift.note_sent() })
    sound.whistle()
    Window.scroll_into_view("stage")
  }
}

pub fn uncover() {
  if edit @screen is :playing(round) and round.uncover() {
    attempt = Attempt { load: round.load, drawing: easel.finish() }
    @saved.change(it => if edit it is some(shift) { shift.record(attempt) })
  }
}

pub fn set_fitted(is_on: Bool) { @is_fitted = is_on }

// Moves everything on by one frame.
pub fn advance(elapsed: Microseconds) {
  match edit @screen {
    :welcome(demonstration) => if not @likes_stillness { demonstration.advance(elapsed) }
    :playing(round) => {
      before = round.passage.position()
      round.advance(elapsed)
      if has_axle_crossed(before, round.passage.position()) { sound.clack() }
      @motion.advance(round, @is_fitted, F64(elapsed) / 1_000_000.0)
    }
    :report => {}
  }
}
