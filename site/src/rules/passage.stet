// One passage of the loaded wagon behind the crack. The wagon is always at a whole column, and
// positions are counted from the middle of the crack, with right as positive.
import json { Json }
import ./outline { Length }
import ./wheels { apparent_roll, longest_step, turn }

pub table Gap | label: Str | columns: Int {
  wide        | "Wide"     | 44
  narrow      | "Narrow"   | 20
  hairline    | "Hairline" | 8
}

pub Gap is Json

// Speeds are in columns a second.
pub table Pace | label: Str    | first_speed: Int | last_speed: Int {
  slow         | "Slow"        | 170              | 170
  fast         | "Fast"        | 400              | 400
  rising       | "Speeding up" | 110              | 440
}

pub Pace is Json

pub table Heading | sign: Int {
  leftward        | -1
  rightward       | 1
}

pub Heading is Json

pub data Plan { gap: Gap, pace: Pace, heading: Heading }

// The wagon's middle starts this far before the crack, and stops as far beyond it. That's the same
// for every load, so where it stops says nothing about the load's length.
pub const reach = 520
pub const journey = 2 * reach

// A rising pace changes over this many columns on each side of the crack.
const rising_reach = 240

// At each end of the journey the train creeps, and each column further from the end adds to that.
const creeping_speed = 40
const speed_per_column = 3

const microseconds_a_second = 1_000_000

pub type Microseconds = Int where 0 <= it <= microseconds_a_second

pub type Passage {
  pub readonly plan: Plan,
  pub readonly traveled: Int = 0,
  // The millionths of a column that the last frame left over.
  spare: Int = 0,
}
  claim 0 <= @traveled <= journey
  claim 0 <= @spare < microseconds_a_second

pub fn Passage.new(plan: Plan) -> Passage { Passage { plan } }
pub fn Passage.finished(plan: Plan) -> Passage { Passage { plan, traveled: journey } }

// Where the middle of the loaded wagon is.
pub fn Passage.position(self) -> Int { @plan.heading.sign * (@traveled - reach) }

pub fn Passage.has_stopped(self) -> Bool { @traveled == journey }

pub fn Passage.speed(self) -> Int {
  claim result >= creeping_speed

  pace = @plan.pace
  risen = (@traveled - reach + rising_reach).clamp(0, 2 * rising_reach)
  cruising = pace.first_speed + (pace.last_speed - pace.first_speed) * risen / (2 * rising_reach)
  min(cruising, creeping_speed + speed_per_column * min(@traveled, journey - @traveled))
}

// The furthest that the train may move between two frames. Any further, and a column could jump the
// crack or the wheels could seem to turn backward.
pub fn Plan.step_limit(self) -> Int { min(@gap.columns, longest_step) }

// How far the train would like to go in this time, in millionths of a column.
fn Passage.owed(self, elapsed: Microseconds) -> Int { @spare + @speed() * elapsed }

pub fn Passage.is_held_back_by(self, elapsed: Microseconds) -> Bool {
  @owed(elapsed) / microseconds_a_second > @plan.step_limit()
}

// The passage one frame later. A late frame holds the train back, rather than letting it jump.
pub fn Passage.after(self, elapsed: Microseconds) -> Passage {
  claim result.plan == @plan
  claim 0 <= result.traveled - @traveled <= min(@plan.gap.columns, longest_step)

  // Any time at all moves the train on, so it never stalls before the end.
  claim if elapsed > 0 and not @has_stopped() {
    (result.traveled, result.spare) > (@traveled, @spare)
  }

  owed = @owed(elapsed)
  step = min(owed / microseconds_a_second, @plan.step_limit())
  Passage {
    plan: @plan,
    traveled: min(@traveled + step, journey),
    spare: owed % microseconds_a_second,
  }
}

// The first column that shows through the crack.
pub fn Gap.left_edge(self) -> Int { -(@columns / 2) }

// Where the left end of a load is, when it's centered on `middle`.
pub fn left_end(middle: Int, length: Length) -> Int { middle - length / 2 }

pub type Place = ahead | in_gap | behind

// Where one column of a load is. Columns are counted from the load's left end.
pub fn Passage.place_of(self, length: Length, column: Size) -> Place {
  into_gap = left_end(@position(), length) + column - @plan.gap.left_edge()
  if 0 <= into_gap < @plan.gap.columns { return :in_gap }
  if (into_gap < 0) == (@plan.heading == :rightward) { :ahead } else { :behind }
}

// Whether the whole load has gone by.
pub fn Passage.has_cleared(self, length: Length) -> Bool {
  claim result == every column in 0..length { @place_of(length, column) == :behind }

  @place_of(length, 0) == :behind and @place_of(length, length - 1) == :behind
}

// The passage after a frame for each of these times.
spec fn played(start: Passage, frames: [Microseconds]) -> Passage {
  claim result.plan == start.plan

  last = frames.last() else return start
  played(start, frames[..frames.size - 1]).after(last)
}

// No part of a load shows before the train starts, and all of it has gone by when the train stops.
pub proof fn the_whole_load_passes(passage: Passage, length: Length, column: Size) {
  require column < length
  claim if passage.traveled == 0 { passage.place_of(length, column) == :ahead }
  claim if passage.has_stopped() { passage.place_of(length, column) == :behind }
}

// However the frames are timed, a column that has gone by was in the gap in one of them.
pub proof fn no_column_is_skipped(
  plan: Plan,
  frames: [Microseconds],
  length: Length,
  column: Size,
) {
  require column < length
  require played(Passage(plan), frames).place_of(length, column) == :behind
  claim any count in 0..frames.size {
    played(Passage(plan), frames[..count]).place_of(length, column) == :in_gap
  }

  if frames.size > 0 {
    earlier = frames[..frames.size - 1]
    if played(Passage(plan), earlier).place_of(length, column) == :behind {
      no_column_is_skipped(plan, earlier, length, column)
    }
  }
}

// A column never comes back, so it passes the gap only once.
pub proof fn no_column_returns(
  start: Passage,
  frames: [Microseconds],
  length: Length,
  column: Size,
) {
  require column < length
  claim Int(played(start, frames).place_of(length, column)) >= Int(start.place_of(length, column))

  if frames.size > 0 {
    no_column_returns(start, frames[..frames.size - 1], length, column)
  }
}

// The wagon never backs up, and each of its steps is one that the spokes show truly.
pub proof fn wheels_follow_the_wagon(passage: Passage, elapsed: Microseconds) {
  spec moved = passage.after(elapsed).position() - passage.position()
  claim -longest_step <= moved <= longest_step
  claim moved * passage.plan.heading.sign >= 0
  claim apparent_roll(turn(passage.position()), turn(passage.after(elapsed).position())) == moved
}
