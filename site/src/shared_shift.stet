// The shift that all tabs share, as this tab has it. That's the device's, unless a save has failed
// and left this tab with a copy of its own.
import ./rules/shift { Bookmark, Shift, Step }
import ./rules/unsaved { Unsaved }
import ./shift_slot { shift_slot }

live device = shift_slot(on.outside_change: drop_overtaken_copy())
var own_copy: Unsaved? = none

// How far the shift had got when this tab last had a hand in it.
pub var bookmark: Bookmark? = none

pub live current = if @own_copy is some(own) { own.shift } else { @device.shift }
pub live is_finished = @current is some(shift) and shift.is_finished()
pub live is_only_in_tab = @own_copy is not none
pub live is_at_bookmark = @bookmark is not none and @current?.bookmark() == @bookmark

// How far the device's shift has got, whatever this tab's copy says.
pub live saved_bookmark = @device.shift?.bookmark()

// A tab doesn't always hear of another's save, so it looks before it acts.
pub fn read_again() {
  @device.read_again()
  drop_overtaken_copy()
}

// The bookmark goes with the copy, since another tab may have got just as far with other trains.
fn drop_overtaken_copy() {
  if @own_copy is some(own) and not own.may_replace(@device.shift) {
    @own_copy = none
    @bookmark = none
  }
}

pub fn place_bookmark() { @bookmark = @current?.bookmark() }
pub fn drop_bookmark() { @bookmark = none }

// Returns false, and changes nothing, if the shift has moved on from the bookmark.
pub fn take_step(step: Step) -> Bool {
  read_again()
  from = @bookmark else return false
  var shift = @current else return false
  shift.take_step(from, step) catch _ { return false }
  @bookmark = shift.bookmark()
  save(shift)
  true
}

// This has to follow `read_again`, with no wait between them.
pub fn save(take shift: Shift?) {
  // The last copy goes first, or this very save would seem to overtake it.
  @own_copy = none
  if not @device.write(shift) { @own_copy = Unsaved { shift, base: @saved_bookmark } }
}

// Saves a new shift. The old one goes even if that fails, or it would be back after a reload.
pub fn erase_and_save(take shift: Shift) {
  save(shift)
  if @is_only_in_tab { @device.remove() }
}

// Has another try, if the last save failed.
pub fn save_again() {
  if @own_copy is some(own) { save(own.shift) }
}

// Leaves no finished shift on the device, where one may also lie behind this tab's copy of the
// next.
pub fn erase_finished() {
  if @is_finished { save(none) } else { save_again() }
}
