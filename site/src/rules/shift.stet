// A shift is nine trains: one at each pace through each gap.
import json { Json }
import random
import ./load { Load, is_varied }
import ./marks { Marks }
import ./outline { Outline }
import ./passage { Gap, Heading, Pace, Plan }
import ./round { Round }

pub const train_count = 9

// A train's place in the order of play.
pub type Slot = Int where 0 <= it < train_count

// Forward is from Wide Slow to Hairline Speeding up.
pub table Direction | label: Str | trend: Str {
  forward           | "Forward"  | "narrowing"
  backward          | "Backward" | "widening"
}

pub Direction is Json

// Where a train would have come in a forward shift.
fn Direction.place_of(self, slot: Slot) -> Slot {
  if self == :forward { slot } else { train_count - 1 - slot }
}

pub fn Direction.gap_of(self, slot: Slot) -> Gap { Gap.all[@place_of(slot) / 3] }
pub fn Direction.pace_of(self, slot: Slot) -> Pace { Pace.all[@place_of(slot) % 3] }

// Each gap and pace has just one train.
pub fn Direction.slot_of(self, gap: Gap, pace: Pace) -> Slot {
  claim every slot: Slot {
    (slot == result) == (@gap_of(slot) == gap and @pace_of(slot) == pace)
  }

  @place_of(3 * Int(gap) + Int(pace))
}

// Loads are short, middling or long. Each gap and each pace gets one of each, so that their results
// can be compared fairly.
const least_lengths = [400, 510, 620]
const length_spread = 100

pub data Attempt { load: Load, drawing: Outline, was_slowed: Bool = false }
pub Attempt is Json

// A train that has gone by, and the drawing of it that hasn't been handed in.
pub data Draft { load: Load, heading: Heading, lateness: Size, drawing: Outline }
pub Draft is Json { lateness as "late_frames" }

pub fn Draft.of(round: Round, take drawing: Outline) -> Draft {
  Draft { load: round.load, heading: round.passage.plan.heading, lateness: round.lateness, drawing }
}

// `sent` counts the trains that have started, including any that were cut short or sent again.
pub type Shift {
  pub readonly seed: u32,
  pub readonly direction: Direction = :forward,
  sent: Size = 0,
  pub readonly attempts: List<Attempt> = [],
  pub readonly draft: Draft? = none,
}
  claim @attempts.size <= train_count
  // A shift only goes on, so it never turns round, loses a train or comes back to a bookmark.
  claim every method { has_gone_on(old self, self) }

pub spec fn has_gone_on(before: Shift, after: Shift) -> Bool {
  after.seed == before.seed
    and after.direction == before.direction
    and after.sent >= before.sent
    and after.attempts.size >= before.attempts.size
    and after.attempts[..before.attempts.size] == before.attempts
}

pub Shift is Json

pub fn Shift.new(seed: u32, direction: Direction = :forward) -> Shift { Shift { seed, direction } }

pub fn Shift.is_finished(self) -> Bool { @attempts.size == train_count }

// This is none once the shift is over.
pub fn Shift.next_slot(self) -> Slot? { Slot.of(@attempts.size) }

// Every train that's sent has a load of its own, so neither a reload nor another tab gives a second
// look at one.
pub fn Shift.next_round(self) -> Round? {
  claim (result is none) == (@attempts.size == train_count)
  claim if result is some(round) { is_varied(round.load.parts) and @bookmark().is_for(round) }

  slot = try @next_slot()
  var rng = random.stream(@seed, @sent)
  length = least_lengths[(slot / 3 + slot + Int(@seed)) % 3] + rng.below(length_spread)
  load = Load.drawn_from(edit rng, length)
  heading = if rng.chance(0.5) { Heading.leftward } else { Heading.rightward }
  Round(load, Plan { gap: @direction.gap_of(slot), pace: @direction.pace_of(slot), heading })
}

// The round that was being drawn, if there was one. Its load doesn't pass the crack again.
pub fn Shift.resumed_round(self) -> Round? {
  claim (result is none) == (@draft is none or @attempts.size == train_count)
  claim if result is some(round) { round.phase == :drawing and round.load == @draft?.load }
  claim if result is some(round) { @bookmark().is_for(round) }

  (slot, draft) = (try @next_slot(), try @draft)
  plan = Plan {
    gap: @direction.gap_of(slot),
    pace: @direction.pace_of(slot),
    heading: draft.heading,
  }

  Round.resumed(draft.load, plan, draft.lateness)
}

// How far a shift had got when a tab last had a hand in it.
pub data Bookmark { seed: u32, direction: Direction, sent: Size, recorded: Size }

pub fn Shift.bookmark(self) -> Bookmark {
  Bookmark { seed: @seed, direction: @direction, sent: @sent, recorded: @attempts.size }
}

// Whether the round has the gap and the speed that a train would be recorded under from here.
pub fn Bookmark.is_for(self, round: Round) -> Bool {
  plan = round.passage.plan
  Slot.of(@recorded) is some(slot)
    and plan.gap == @direction.gap_of(slot)
    and plan.pace == @direction.pace_of(slot)
}

// What a tab can do with the train that it's at.
pub type Step = send | keep(Draft) | record(Attempt)

pub data MovedOn {}

// This is the only way to change a shift. It fails if another tab has got there first.
pub fn Shift.take_step(edit self, from: Bookmark, take step: Step) {
  claim succeeds == (from == (old self).bookmark())
  claim if fails { identical(self, old self) }
  claim if succeeds and step is :record(attempt) and old @attempts.size < train_count {
    @attempts == old @attempts + [attempt]
  }

  claim if step is not :record(_) { @attempts == old @attempts }
  claim if succeeds and step is :send { @sent == old @sent + 1 }

  // Once a train has been sent or handed in, no tab can do either from the same bookmark, however
  // far the shift has gone since.
  claim if succeeds and step is not :keep(_) and from.recorded < train_count {
    every later: Shift {
      if has_gone_on(self, later) { later.bookmark() != from }
    }
  }

  // A drawing can't be changed, or handed in, once its load has been uncovered or replaced.
  claim if succeeds {
    @draft == if step is :keep(draft) { some(draft) } else { none }
  }

  if from != @bookmark() { fail MovedOn {} }
  @draft = none
  match take step {
    :send => @sent += 1
    :keep(draft) => @draft = draft
    :record(attempt) => if @attempts.size < train_count { @attempts.push(attempt) }
  }
}

// A train that has been drawn and marked.
pub data Entry {
  key slot: Slot,
  gap: Gap,
  pace: Pace,
  load: Load,
  drawing: Outline,
  was_slowed: Bool,
  marks: Marks,
}

pub Entry is Json

pub fn logbook_of(direction: Direction, attempts: [Attempt]) -> List<Entry> {
  claim result.size == attempts.size
  claim every i, entry in result {
    entry.load == attempts[i].load
      and entry.drawing == attempts[i].drawing
      and entry.marks == Marks.of(entry.load, entry.drawing)
  }

  claim every i, entry in result {
    entry.slot == i
      and entry.was_slowed == attempts[i].was_slowed
      and entry.gap == direction.gap_of(entry.slot)
      and entry.pace == direction.pace_of(entry.slot)
  }

  var entries = List<Entry>()
  for slot, attempt in attempts {
    Attempt { load, drawing, was_slowed } = attempt
    (gap, pace) = (direction.gap_of(slot), direction.pace_of(slot))
    entries.push(Entry {
      slot,
      gap,
      pace,
      load,
      drawing,
      was_slowed,
      marks: Marks.of(load, drawing),
    })
  }

  entries
}
