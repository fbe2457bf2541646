// The record as it's kept on the device. It's apart from the shift, which is saved at every stroke.
import json
import storage
import ./rules/record { Record }
import ./rules/shift { Shift }

const key = "record"

// This slot is only read. One whose save had failed would stop hearing other tabs, and so go on
// showing a record that they had erased. Unlike the shift, the record isn't written by a second
// slot, which would set aside a copy of one that it couldn't read. That would outlast the erasing.
live slot = storage.slot(key, Record(), area: :device)

pub live kept = @slot.value

// This stays true once the record has been erased.
pub live has_been_kept = @slot.found is not none

pub fn read_again() { @slot.read_again() }

// Adds a finished shift, if there's room. A record that can't be read is never written over.
pub fn keep(shift: Shift) {
  read_again()
  if not @slot.is_unreadable { _ = save(@kept.including(shift)) }
}

// Returns false if the browser refuses.
pub fn erase() -> Bool { save(Record()) }

fn save(record: Record) -> Bool {
  is_saved = Storage.set(:device, key, json.encode(record))
  read_again()
  is_saved
}
