// The place on the device where the shift is saved.
import storage
import ./rules/shift { Shift }

const key = "shift"

// A slot whose save has failed stops hearing other tabs, so one slot only reads and another only
// writes. A slot does the writing since it sets aside a shift that it can't read, or that a later
// version saved. The panel says if a save fails, since the usual notice could cover the wheels.
pub helper shift_slot(on.outside_change) {
  live reader =
    storage.slot<Shift?>(key, none, area: :device, on.outside_change: on.outside_change())

  live writer = storage.slot<Shift?>(key, none, area: :device, shows_notice: false)

  pub live shift = @reader.value

  pub fn read_again() { @reader.read_again() }

  // Returns false if the browser refuses.
  pub fn write(shift: Shift?) -> Bool {
    @writer.set(shift)
    read_again()
    not @writer.has_failed
  }

  // Unlike writing none, this needs no room.
  pub fn remove() { _ = Storage.set(:device, key, none) }
}
