// Which screen is showing, and the steps that take a train from its signal to its verdict.
import ./archive
import ./close_up
import ./easel
import ./paint/demonstration { Demonstration }
import ./paint/motion { Motion }
import ./progress
import ./rules/outline { Outline }
import ./rules/passage { Microseconds }
import ./rules/round { Round }
import ./rules/shift { Attempt, Draft, Entry }
import ./rules/wheels { has_axle_crossed }
import ./shared_shift
import ./sound

// `past` has the number of one of the record's shifts.
pub type Screen =
  | welcome(Demonstration)
  | playing(Round)
  | report
  | left_behind
  | record
  | past(number: Int)

pub var screen = Screen.welcome(Demonstration())
pub var motion = Motion {}
pub var is_fitted = false
var was_sent_in_close_up = false
var likes_stillness = Window.matches_media("(prefers-reduced-motion: reduce)")

tested claim if @screen is :playing(round) { @motion.is_fair_to(round) }

tested claim if @screen is :playing(round) and round.phase != :comparing {
  shared_shift.bookmark is some(place) and place.is_for(round)
}

pub live is_waiting = @screen is :playing(round) and round.phase == :waiting
pub live is_passing = @screen is :playing(round) and round.phase == :passing
pub live is_drawing = @screen is :playing(round) and round.phase == :drawing
pub live is_uncovered = @motion.lift == 1.0

// A train keeps the setting that it was sent with, whatever another tab does to the switch.
pub live is_close_up = close_up.is_offered and match @screen {
  :playing(round) if round.phase == :waiting => close_up.is_on
  :playing(round) if round.phase == :passing => @was_sent_in_close_up
  else => false
}

// The shift that the gallery, the logbook and the timetable show.
live chosen = if @screen is :past(number) { progress.record.shifts.get(number - 1) } else { none }
pub live shown_entries = @chosen?.entries else progress.logbook
pub live shown_direction = @chosen?.direction else progress.direction

// The train that this tab has uncovered. Another tab may have added more since.
pub live uncovered: Entry? = match @screen {
  :playing(round) if round.phase == :comparing => progress.logbook.last_where(
    entry => entry.load == round.load and entry.drawing == easel.sketch.outline
  )
  else => none
}

live draft: Draft? = match @screen {
  :playing(round) if round.phase == :drawing => Draft.of(round, easel.sketch.outline)
  else => none
}

task keep_draft {
  restart on @draft

  latest = @draft else return
  _ = shared_shift.take_step(:keep(latest))
}

// Whether another tab has taken the shift past this screen. A verdict stands for as long as its
// train is in the logbook.
live has_moved_on = match @screen {
  :welcome(_) | :left_behind | :record | :past(_) => false
  :playing(round) if round.phase == :comparing =>
    shared_shift.bookmark is none or @uncovered is none
  :playing(_) | :report => not shared_shift.is_at_bookmark
}

task follow_shift {
  run while @has_moved_on

  leave_behind()
}

// A tab that's behind on the shift may have missed the record's news too.
pub fn leave_behind() {
  @screen = :left_behind
  archive.read_again()
}

// Whether what this screen shows has been erased.
live is_erased = match @screen {
  :record => progress.record.shifts.is_empty()
  :past(_) => @chosen is none
  :left_behind => shared_shift.current is none
  else => false
}

task leave_erased {
  run while @is_erased

  show_welcome()
}

fn show_welcome() {
  shared_shift.drop_bookmark()
  @screen = :welcome(Demonstration())
}

pub fn show_record() {
  progress.read_saves()
  @screen = :record
  Window.scroll_to("top")
}

pub fn show_past(number: Int) {
  @screen = :past(number)
  Window.scroll_to("top")
}

// Goes back to the report that the player came from, if its shift is still the one that's saved.
pub fn leave_record() {
  if shared_shift.is_at_bookmark { @screen = :report } else { show_welcome() }
}

// Goes back to the train that was being drawn, or else on to the next one or to the report.
pub fn carry_on() {
  shared_shift.read_again()

  // A tab that had fallen behind needs the latest record, as it does in `leave_behind`.
  if @has_moved_on { archive.read_again() }
  shift = shared_shift.current else return
  shared_shift.place_bookmark()
  next = shift.resumed_round() else shift.next_round()
  @screen = if next is some(round) { :playing(round) } else { :report }
  @motion = Motion {}
  @is_fitted = false
  easel.start_from(shift.draft?.drawing else Outline.blank())
}

pub fn send_train() {
  if @is_waiting and shared_shift.take_step(:send) and edit @screen is :playing(round) {
    round.send()
    @was_sent_in_close_up = close_up.is_on
    sound.whistle()
    Window.scroll_into_view("stage")
  }
}

pub fn uncover() {
  if @screen is :playing(drawn) and drawn.phase == :drawing {
    attempt = Attempt { load: drawn.load, drawing: easel.finish(), was_slowed: drawn.was_slowed() }

    if shared_shift.take_step(:record(attempt))
        and edit @screen is :playing(round)
        and round.uncover() {
      progress.record_shift()
    }
  }
}

pub fn set_fitted(is_on: Bool) { @is_fitted = is_on }

// Stands in for `advance` in a frame when the canvas is lost or blank, so everything has to wait.
pub fn stall() {
  if edit @screen is :playing(round) { round.stall() }
}

// Moves everything on by one frame.
pub fn advance(elapsed: Microseconds) {
  match edit @screen {
    :welcome(demonstration) => if not @likes_stillness { demonstration.advance(elapsed) }
    :playing(round) => {
      before = round.passage.position()
      round.advance(elapsed)
      if has_axle_crossed(before, round.passage.position()) { sound.clack() }
      @motion.advance(round, @is_fitted, F64(elapsed) / 1_000_000.0)
    }
    :report | :left_behind | :record | :past(_) => {}
  }
}
