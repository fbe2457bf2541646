// The shift and the record together: what they show, and the steps that need both. Nothing here
// changes the screen, which game.stet keeps in step by itself.
import storage
import ./archive
import ./rules/shift { Shift }
import ./shared_shift

// A finished shift that isn't in the device's record yet, as when there's no room for it.
live unrecorded: Shift? = match shared_shift.current {
  some(shift) if shift.is_finished() and not archive.kept.has(shift.seed) => shift
  else => none
}

pub live is_missing_from_record = @unrecorded is not none

// The record as it's shown, which has that shift too.
pub live record = if @unrecorded is some(shift) {
  archive.kept.including(shift)
} else {
  archive.kept
}

live attempts = shared_shift.current?.attempts else []
pub live direction = shared_shift.current?.direction else archive.kept.next_direction()
pub live logbook = archive.kept.logbook_for(@direction, @attempts)

pub fn read_saves() {
  shared_shift.read_again()
  archive.read_again()
}

// Adds the shift to the record if it's finished. A tab never does this on hearing of another's
// save, since it may not have heard of the next one yet.
pub fn record_shift() {
  read_saves()
  shift = @unrecorded else return

  // Other tabs couldn't erase a shift for good if only the record showed that it was finished.
  shared_shift.save_again()
  if not shared_shift.is_only_in_tab { archive.keep(shift) }
}

// Whether a new shift would erase a drawing that isn't in the device's record.
pub fn has_drawings_to_lose() -> Bool {
  shift = shared_shift.current else return false
  if shift.is_finished() {
    @is_missing_from_record
  } else {
    not shift.attempts.is_empty() or shift.draft is not none
  }
}

fn next_shift() -> Shift { archive.kept.next_shift(u32(Random.below(1 << 32))) }

pub fn start_shift() { shared_shift.save(next_shift()) }

// A finished shift gets a last try first, since room may have been made while the player was asked.
pub fn erase_and_start_shift() {
  record_shift()
  shared_shift.erase_and_save(next_shift())
}

// Returns false if the browser refuses.
pub fn erase_record() -> Bool {
  if not archive.erase() { return false }

  // A finished shift would otherwise be added to the record again.
  shared_shift.erase_finished()
  true
}

task open_saves {
  take_over_tab_shift()
  record_shift()
}

// Earlier versions of the page kept a shift in each tab.
live tab_shift = storage.slot<Shift?>("shift", none, area: :session, shows_notice: false)

// A device whose record has been erased may have no shift, and an old one mustn't come back to it.
fn take_over_tab_shift() {
  if shared_shift.current is none
      and not archive.has_been_kept
      and @tab_shift.value is some(shift) {
    shared_shift.save(shift)
    if not shared_shift.is_only_in_tab { @tab_shift.set(none) }
  }
}
