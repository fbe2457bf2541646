// The state of the game, and the steps that take it from one train to the next.
import storage
import widgets/dialog
import ./archive
import ./close_up
import ./easel
import ./paint/demonstration { Demonstration }
import ./paint/motion { Motion }
import ./rules/outline { Outline }
import ./rules/passage { Microseconds }
import ./rules/round { Round }
import ./rules/shift { Attempt, Bookmark, Draft, Entry, Shift, Step }
import ./rules/unsaved { Unsaved }
import ./rules/wheels { has_axle_crossed }
import ./sound

// `past` has the number of one of the record's shifts.
pub type Screen =
  | welcome(Demonstration)
  | playing(Round)
  | report
  | left_behind
  | record
  | past(number: Int)

// Why the record wasn't erased, though the player had agreed.
pub type Refusal = has_grown | not_saved

pub var screen = Screen.welcome(Demonstration())
pub var motion = Motion {}
pub var is_fitted = false
pub var refusal: Refusal? = none
var bookmark: Bookmark? = none
var was_sent_in_close_up = false
var likes_stillness = Window.matches_media("(prefers-reduced-motion: reduce)")

tested claim if @screen is :playing(round) { @motion.is_fair_to(round) }

tested claim if @screen is :playing(round) and round.phase != :comparing {
  @bookmark is some(place) and place.is_for(round)
}

// All tabs share one shift, which is kept on the device. A slot whose save has failed stops hearing
// other tabs, so one slot only reads it, and another only writes it. The panel says if a save
// fails, since the usual notice could cover the wheels.
live saved = storage.slot<Shift?>("shift", none, area: :device, on.outside_change: follow_device())
live writer = storage.slot<Shift?>("shift", none, area: :device, shows_notice: false)
var unsaved: Unsaved? = none

// The shift that this tab is playing.
live current = if @unsaved is some(own) { own.shift } else { @saved.value }
live attempts = @current?.attempts else []

// A finished shift that isn't in the device's record yet, as when there's no room for it.
live unkept: Shift? = match @current {
  some(shift) if shift.is_finished() and not archive.kept.has(shift.seed) => shift
  else => none
}

pub live record = if @unkept is some(shift) { archive.kept.including(shift) } else { archive.kept }
pub live is_unkept = @unkept is not none
pub live direction = @current?.direction else archive.kept.next_direction()
pub live has_shift = @current is not none
pub live is_unsaved = @unsaved is not none
pub live logbook = archive.kept.logbook_for(@direction, @attempts)
pub live is_waiting = @screen is :playing(round) and round.phase == :waiting
pub live is_passing = @screen is :playing(round) and round.phase == :passing
pub live is_drawing = @screen is :playing(round) and round.phase == :drawing
pub live is_uncovered = @motion.lift == 1.0

// A train keeps the setting that it was sent with, whatever another tab does to the switch.
pub live is_close_up = close_up.is_offered and match @screen {
  :playing(round) if round.phase == :waiting => close_up.is_on
  :playing(round) if round.phase == :passing => @was_sent_in_close_up
  else => false
}

// The shift that the gallery, the logbook and the timetable show.
live chosen = if @screen is :past(number) { @record.shifts.get(number - 1) } else { none }
pub live shown_entries = @chosen?.entries else @logbook
pub live shown_direction = @chosen?.direction else @direction

// The train that this tab has uncovered. Another tab may have added more since.
pub live uncovered: Entry? = match @screen {
  :playing(round) if round.phase == :comparing =>
    @logbook.last_where(entry => entry.load == round.load and entry.drawing == easel.sketch.outline)
  else => none
}

// A verdict stands for as long as its train is in the logbook.
fn has_moved_on() -> Bool {
  match @screen {
    :welcome(_) | :left_behind | :record | :past(_) => false
    _ if @bookmark is none => true
    :playing(round) if round.phase == :comparing => @uncovered is none
    :playing(_) | :report => @current?.bookmark() != @bookmark
  }
}

fn follow_device() {
  // The bookmark goes with the copy, since another tab may have got just as far with other trains.
  if @unsaved is some(own) and not own.may_replace(@saved.value) {
    @unsaved = none
    @bookmark = none
  }

  if has_moved_on() {
    @screen = :left_behind
    archive.read_again()
  }
}

// A tab doesn't always hear of another's save, so it looks before it acts.
fn read_shift() {
  @saved.read_again()
  follow_device()
}

// This has to follow `read_shift`, with no wait between them.
fn save(take shift: Shift?) {
  @unsaved = none
  @writer.set(shift)
  if @writer.has_failed { @unsaved = Unsaved { shift, base: @saved.value?.bookmark() } }
  @saved.read_again()
}

// Returns false if the shift has moved on, and so this tab has been left behind.
fn take_step(step: Step) -> Bool {
  read_shift()
  from = @bookmark else return false
  var shift = @current else return false
  shift.take_step(from, step) catch _ { return false }
  @bookmark = shift.bookmark()
  save(shift)
  true
}

// Earlier versions of the page kept a shift in each tab.
live left_in_tab = storage.slot<Shift?>("shift", none, area: :session, shows_notice: false)

// A device whose record has been erased may have no shift, and an old one mustn't come back to it.
task take_over {
  if @saved.value is none and not archive.has_been_kept and @left_in_tab.value is some(shift) {
    save(shift)
    if not @is_unsaved { @left_in_tab.set(none) }
  }

  catch_up()
}

fn read_again() {
  read_shift()
  archive.read_again()
}

// Reads what's saved, and adds the shift to the record if it's finished. A tab never does this on
// hearing of another's save, since it may not have heard of the next one yet.
fn catch_up() {
  read_again()
  shift = @unkept else return

  // Other tabs couldn't erase a shift for good if only the record showed that it was finished.
  if @is_unsaved { save(shift) }
  if not @is_unsaved { archive.keep(shift) }
}

live draft: Draft? = match @screen {
  :playing(round) if round.phase == :drawing => Draft.of(round, easel.sketch.outline)
  else => none
}

task keep_draft {
  restart on @draft

  latest = @draft else return
  _ = take_step(:keep(latest))
}

// Whether a new shift would erase a drawing that isn't in the device's record.
pub fn has_unkept_drawings() -> Bool {
  shift = @current else return false
  if shift.is_finished() {
    @is_unkept
  } else {
    not shift.attempts.is_empty() or shift.draft is not none
  }
}

pub action start_shift() {
  skip if running

  catch_up()
  asked_about = @saved.value?.bookmark()
  is_erasing = has_unkept_drawings()
  if is_erasing {
    is_agreed = await dialog.confirm(
      "Start a new shift?",
      detail: if @is_unkept {
        "The last shift couldn’t be saved in your record, so this erases its drawings and marks."
      } else {
        "This erases the last shift’s drawings and marks."
      },
      accept: "Erase and start",
      is_destructive: true,
    )
    if not is_agreed { return }

    // The answer doesn't cover what another tab has done since the question was asked.
    read_again()
    if @saved.value?.bookmark() != asked_about {
      @screen = :left_behind
      return
    }

    catch_up()
  }

  save(archive.kept.next_shift(u32(Random.below(1 << 32))))

  // Removing the old shift takes no room, and it would otherwise be back after a reload.
  if is_erasing and @is_unsaved { _ = Storage.set(:device, "shift", none) }
  carry_on()
}

// Goes back to the train that was being drawn, or else on to the next one or to the report.
pub fn carry_on() {
  read_shift()
  shift = @current else return
  @bookmark = shift.bookmark()
  next = shift.resumed_round() else shift.next_round()
  @screen = if next is some(round) { :playing(round) } else { :report }
  @motion = Motion {}
  @is_fitted = false
  easel.start_from(shift.draft?.drawing else Outline.blank())
}

pub fn show_record() {
  read_again()
  @screen = :record
  @refusal = none
  Window.scroll_to("top")
}

pub fn show_past(number: Int) {
  @screen = :past(number)
  Window.scroll_to("top")
}

// Goes back to the report that the player came from, if its shift is still the one that's saved.
pub fn leave_record() {
  if @bookmark is some(place) and @current?.bookmark() == place {
    @screen = :report
  } else {
    show_welcome()
  }
}

fn show_welcome() {
  @bookmark = none
  @screen = :welcome(Demonstration())
}

live is_erased = match @screen {
  :record => @record.shifts.is_empty()
  :past(_) => @chosen is none
  :left_behind => not @has_shift
  else => false
}

task leave_erased {
  run while @is_erased

  erase_record.stop()
  show_welcome()
}

pub action erase_record() {
  skip if running

  @refusal = none
  read_again()
  asked_about = copy @record.shifts
  is_agreed = await dialog.confirm(
    "Erase your record?",
    detail: "This removes {asked_about.size.with_noun("finished shift")} for good, in all your tabs. An unfinished shift stays.",
    accept: "Erase for good",
    is_destructive: true,
  )
  if not is_agreed { return }

  read_again()
  if @record.shifts.any(shift => not asked_about.has(shift)) {
    @refusal = :has_grown
  } else if archive.erase() {
    // A finished shift would otherwise be added to the record again, even from behind a copy.
    if @current is some(shift) and shift.is_finished() {
      save(none)
    } else if @is_unsaved {
      save(@current)
    }
  } else {
    @refusal = :not_saved
  }
}

pub fn send_train() {
  if @is_waiting and take_step(:send) and edit @screen is :playing(round) {
    round.send()
    @was_sent_in_close_up = close_up.is_on
    sound.whistle()
    Window.scroll_into_view("stage")
  }
}

pub fn uncover() {
  if @screen is :playing(drawn) and drawn.phase == :drawing {
    attempt = Attempt {
      load: drawn.load,
      drawing: easel.finish(),
      was_slowed: drawn.was_held_back(),
    }

    if take_step(:record(attempt)) and edit @screen is :playing(round) and round.uncover() {
      catch_up()
    }
  }
}

pub fn set_fitted(is_on: Bool) { @is_fitted = is_on }

// Stands in for `advance` in a frame that has nothing on the stage to go on from.
pub fn stall() {
  if edit @screen is :playing(round) { round.stall() }
}

// Moves everything on by one frame.
pub fn advance(elapsed: Microseconds) {
  match edit @screen {
    :welcome(demonstration) => if not @likes_stillness { demonstration.advance(elapsed) }
    :playing(round) => {
      before = round.passage.position()
      round.advance(elapsed)
      if has_axle_crossed(before, round.passage.position()) { sound.clack() }
      @motion.advance(round, @is_fitted, F64(elapsed) / 1_000_000.0)
    }
    :report | :left_behind | :record | :past(_) => {}
  }
}
