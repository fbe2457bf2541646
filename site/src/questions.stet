// Starting a shift and erasing the record, which ask first. An answer covers only what the player
// was asked about, and not what another tab has done while the question was open.
import widgets/dialog
import ./game
import ./progress
import ./shared_shift

pub action start_shift() {
  skip if running

  progress.record_shift()
  if progress.has_drawings_to_lose() {
    asked_about = shared_shift.saved_bookmark
    is_agreed = await dialog.confirm(
      "Start a new shift?",
      detail: if progress.is_missing_from_record {
        "The last shift couldn’t be saved in your record, so this erases its drawings and marks."
      } else {
        "This erases the last shift’s drawings and marks."
      },
      accept: "Erase and start",
      is_destructive: true,
    )
    if not is_agreed { return }

    shared_shift.read_again()
    if shared_shift.saved_bookmark != asked_about {
      game.leave_behind()
      return
    }

    progress.erase_and_start_shift()
  } else {
    progress.start_shift()
  }

  game.carry_on()
}

// Why the record wasn't erased, though the player had agreed.
pub type Refusal = has_grown | not_saved

pub var refusal: Refusal? = none

pub action erase_record() {
  skip if running

  @refusal = none
  progress.read_saves()
  asked_about = copy progress.record.shifts
  is_agreed = await dialog.confirm(
    "Erase your record?",
    detail: "This removes {asked_about.size.with_noun("finished shift")} for good, in all your tabs. An unfinished shift stays.",
    accept: "Erase for good",
    is_destructive: true,
  )
  if not is_agreed { return }

  progress.read_saves()
  if progress.record.shifts.any(shift => not asked_about.has(shift)) {
    @refusal = :has_grown
  } else if not progress.erase_record() {
    @refusal = :not_saved
  }
}

// That question and its refusal go with the record's screen, as when another tab erases it first.
task drop_erasing {
  run while game.screen is not :record

  erase_record.stop()
  @refusal = none
}
