// A shift is nine trains: one at each pace through each gap, from the widest to the narrowest.
import json { Json }
import random
import ./load { Load, is_varied }
import ./marks { Marks }
import ./outline { Outline }
import ./passage { Gap, Heading, Pace, Plan }
import ./round { Round }

pub const train_count = 9

// A train's place in the timetable.
pub type Slot = Int where 0 <= it < train_count

pub fn gap_of(slot: Slot) -> Gap { Gap.all[slot / 3] }
pub fn pace_of(slot: Slot) -> Pace { Pace.all[slot % 3] }

claim every gap: Gap {
  every pace: Pace {
    any slot: Slot { gap_of(slot) == gap and pace_of(slot) == pace }
  }
}

// Loads are short, middling or long. Each gap and each pace gets one of each, so that their results
// can be compared fairly.
const least_lengths = [400, 510, 620]
const length_spread = 100

pub data Attempt { load: Load, drawing: Outline }
pub Attempt is Json

// A train that has gone by, and the drawing of it that hasn't been handed in.
pub data Draft { load: Load, heading: Heading, late_frames: Size, drawing: Outline }
pub Draft is Json

pub fn Draft.of(round: Round, take drawing: Outline) -> Draft {
  Draft {
    load: round.load,
    heading: round.passage.plan.heading,
    late_frames: round.late_frames,
    drawing,
  }
}

// `sent` counts the trains that have started, including any that were cut short by a reload.
pub type Shift {
  seed: u32,
  sent: Size = 0,
  pub readonly attempts: List<Attempt> = [],
  pub readonly draft: Draft? = none,
}
  claim @attempts.size <= train_count

pub Shift is Json

pub fn Shift.new(seed: u32) -> Shift { Shift { seed } }

// This is none once the shift is over.
pub fn Shift.next_slot(self) -> Slot? { Slot.of(@attempts.size) }

// Every train that's sent has a load of its own, so a reload doesn't give a second look at one.
pub fn Shift.next_round(self) -> Round? {
  claim (result is none) == (@attempts.size == train_count)
  claim if result is some(round) { is_varied(round.load.parts) }

  slot = try @next_slot()
  var rng = random.stream(@seed, @sent)
  length = least_lengths[(slot / 3 + slot + Int(@seed)) % 3] + rng.below(length_spread)
  load = Load.drawn_from(edit rng, length)
  heading = if rng.chance(0.5) { Heading.leftward } else { Heading.rightward }
  Round(load, Plan { gap: gap_of(slot), pace: pace_of(slot), heading })
}

// The round that was being drawn, if there was one. Its load doesn't pass the crack again.
pub fn Shift.resumed_round(self) -> Round? {
  claim (result is none) == (@draft is none or @attempts.size == train_count)
  claim if result is some(round) { round.phase == :drawing and round.load == @draft?.load }

  (slot, draft) = (try @next_slot(), try @draft)
  plan = Plan { gap: gap_of(slot), pace: pace_of(slot), heading: draft.heading }
  Round.resumed(draft.load, plan, draft.late_frames)
}

pub fn Shift.note_sent(edit self) { @sent += 1 }

pub fn Shift.keep(edit self, take draft: Draft) { @draft = draft }

pub fn Shift.record(edit self, take attempt: Attempt) {
  claim if old @attempts.size < train_count { @attempts == old @attempts + [attempt] }

  // A drawing can't be changed, or handed in again, once the player has seen the load.
  claim @draft is none

  if @attempts.size < train_count { @attempts.push(attempt) }
  @draft = none
}

// A train that has been drawn and marked.
pub data Entry { key slot: Slot, load: Load, drawing: Outline, marks: Marks }

pub fn logbook_of(attempts: [Attempt]) -> List<Entry> {
  var entries = List<Entry>()
  for slot, attempt in attempts {
    Attempt { load, drawing } = attempt
    entries.push(Entry { slot, load, drawing, marks: Marks.of(load, drawing) })
  }

  entries
}
