// The averages that a report and the record show.
import ./passage { Gap, Pace }
import ./record { FinishedShift, Record }
import ./shift { Entry }

// The averages over some trains, how many of them had every part in order, and how many the screen
// slowed.
pub data Summary {
  trains: Size,
  percent_of_length: Int,
  length: Int,
  shape: Int,
  in_order: Size,
  slowed: Size,
}

// Returns none if there are no trains.
pub fn Summary.of(entries: [Entry]) -> Summary? {
  claim if result is some(summary) { summary.slowed == entries.count(entry => entry.was_slowed) }

  if entries.is_empty() { return none }
  Summary {
    trains: entries.size,
    percent_of_length: average(entries.map(entry => entry.marks.percent_of_length)),
    length: average(entries.map(entry => entry.marks.length)),
    shape: average(entries.map(entry => entry.marks.shape)),
    in_order: entries.count(entry => entry.marks.is_in_order()),
    slowed: entries.count(entry => entry.was_slowed),
  }
}

pub fn Summary.of_shift(shift: FinishedShift) -> Summary {
  Summary.of(shift.entries) else panic("a finished shift has nine trains")
}

// A half is rounded up.
fn average(numbers: [Int]) -> Int {
  require not numbers.is_empty()

  (2 * numbers.sum() + numbers.size).floor_div(2 * numbers.size)
}

pub fn through_gap(entries: [Entry], gap: Gap) -> Summary? {
  Summary.of(entries.filter(entry => entry.gap == gap))
}

pub fn at_pace(entries: [Entry], pace: Pace) -> Summary? {
  Summary.of(entries.filter(entry => entry.pace == pace))
}

// The record's trains at one gap and pace, without any that were slowed.
pub fn across_shifts(record: Record, gap: Gap, pace: Pace) -> Summary? {
  spec trains = record.shifts.count(shift => not shift.train(gap, pace).was_slowed)
  claim if result is some(summary) {
    summary.trains == trains and summary.slowed == 0
  } else {
    trains == 0
  }

  Summary.of(
    record.shifts.map(shift => copy shift.train(gap, pace)).filter(entry => not entry.was_slowed)
  )
}

expect average([1, 2]) == 2 and average([1, 1, 2]) == 1
expect Summary.of([]) is none
