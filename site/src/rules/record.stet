// The record of every shift that the player has finished.
import json { Json }
import ./passage { Gap, Pace }
import ./shift { Attempt, Direction, Entry, Shift, logbook_of, train_count }

// The marks are kept with the drawings, since marking a hundred shifts again would take too long.
pub type FinishedShift {
  pub readonly seed: u32,
  pub readonly direction: Direction,
  pub readonly entries: List<Entry>,
}
  claim @entries.size == train_count
  claim every i, entry in @entries {
    entry.slot == i
      and entry.gap == @direction.gap_of(entry.slot)
      and entry.pace == @direction.pace_of(entry.slot)
  }

pub FinishedShift is Json

pub fn FinishedShift.train(self, gap: Gap, pace: Pace) -> read Entry {
  claim @entries.has(result) and result.gap == gap and result.pace == pace

  @entries[@direction.slot_of(gap, pace)]
}

fn FinishedShift.is_of(self, direction: Direction, attempts: [Attempt]) -> Bool {
  @direction == direction
    and @entries.map(entry => Attempt {
      load: entry.load,
      drawing: entry.drawing,
      was_slowed: entry.was_slowed,
    }) == attempts
}

// The shifts are oldest first, and each is known by its seed.
pub type Record { pub readonly shifts: List<FinishedShift> = [] }
  // No shift is here twice.
  // allow(slow-guard): a browser's storage has room for only a thousand or so.
  claim every later in 0..@shifts.size {
    every earlier in 0..later { @shifts[earlier].seed != @shifts[later].seed }
  }
  // No shift is lost, changed or given another number.
  claim every method {
    @shifts.size >= old @shifts.size and @shifts[..old @shifts.size] == old @shifts
  }

pub Record is Json

pub fn Record.new() -> Record { Record {} }

pub fn Record.has(self, seed: u32) -> Bool {
  claim result == any shift in @shifts { shift.seed == seed }

  @shifts.any(shift => shift.seed == seed)
}

// Does nothing if the shift is unfinished, or is here already.
pub fn Record.add(edit self, shift: Shift) {
  spec is_new = shift.attempts.size == train_count and not (old self).has(shift.seed)
  claim if not is_new { identical(self, old self) }
  claim if is_new {
    @shifts.size == old @shifts.size + 1
      and @shifts.last() is some(added)
      and added.seed == shift.seed
      and added.direction == shift.direction
      and added.entries == logbook_of(shift.direction, shift.attempts)
  }

  if not shift.is_finished() or @has(shift.seed) { return }
  entries = logbook_of(shift.direction, shift.attempts)
  @shifts.push(FinishedShift { seed: shift.seed, direction: shift.direction, entries })
}

pub fn Record.including(self, shift: Shift) -> Record {
  claim result.shifts.size >= @shifts.size and result.shifts[..@shifts.size] == @shifts
  claim result.has(shift.seed) == (@has(shift.seed) or shift.attempts.size == train_count)

  var record = copy self
  record.add(shift)
  record
}

// The logbook of these trains. If they're a recorded shift's, they keep the marks that they were
// given, though the rules may have changed since. A seed isn't enough to tell: two tabs can finish
// one shift with different drawings, and the recorded marks are for only one of them.
pub fn Record.logbook_for(self, direction: Direction, attempts: [Attempt]) -> List<Entry> {
  spec recorded = @shifts.filter(shift => shift.is_of(direction, attempts))
  claim if recorded.is_empty() {
    result == logbook_of(direction, attempts)
  } else {
    any shift in recorded { result == shift.entries }
  }

  @shifts.last_where(shift => shift.is_of(direction, attempts))?.entries
    else logbook_of(direction, attempts)
}

pub fn Record.next_direction(self) -> Direction {
  claim if @shifts.last() is some(latest) { result != latest.direction } else { result == :forward }

  if @shifts.last()?.direction == :forward { :backward } else { :forward }
}

// A new shift never has a recorded one's seed, or it would be taken for that one and not be added.
pub fn Record.next_shift(self, random_seed: u32) -> Shift {
  claim not @has(result.seed)
    and result.direction == @next_direction()
    and result.attempts.is_empty()

  var seed = random_seed
  while @has(seed) { seed = seed +% 1 }
  Shift(seed, direction: @next_direction())
}
