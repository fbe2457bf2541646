// A tab's own copy of the shift, while the device has no room for it. What's saved on the device
// wins, so the copy lasts only until another tab moves the shift on.
import ./shift { Bookmark, Shift, has_gone_on }

// `base` is how far the device's shift had got when the save failed.
pub data Unsaved { shift: Shift?, base: Bookmark? }

// Whether no other tab has sent a train, handed one in, started a shift or erased this one.
pub fn Unsaved.may_replace(self, saved: Shift?) -> Bool {
  if saved is some(shift) {
    shift.bookmark() == @base
  } else {
    @base is none or @base?.seed != @shift?.seed
  }
}

// A copy that went on from the device's shift can be saved over that one. It has every train that
// it's saved over, and is never saved once that shift has been erased or replaced.
pub proof fn a_late_save_undoes_nothing(start: Shift, own: Shift, saved: Shift?) {
  require has_gone_on(start, own)
  require if saved is some(shift) and shift.seed == start.seed { has_gone_on(start, shift) }

  spec unsaved = Unsaved { shift: own, base: start.bookmark() }
  claim unsaved.may_replace(start)
  claim if unsaved.may_replace(saved) { saved is some(shift) and has_gone_on(shift, own) }
}
