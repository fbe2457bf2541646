// What a shift shows about the player.
import ./passage { Gap, Pace }
import ./shift { Entry, gap_of, pace_of }

// The averages over some trains, and how many of them had every part in order.
pub data Summary { trains: Size, percent_of_length: Int, length: Int, shape: Int, in_order: Size }

// Returns none if there are no trains.
pub fn Summary.of(entries: [Entry]) -> Summary? {
  if entries.is_empty() { return none }
  Summary {
    trains: entries.size,
    percent_of_length: average(entries.map(entry => entry.marks.percent_of_length)),
    length: average(entries.map(entry => entry.marks.length)),
    shape: average(entries.map(entry => entry.marks.shape)),
    in_order: entries.count(entry => entry.marks.is_in_order()),
  }
}

// A half is rounded up.
fn average(numbers: [Int]) -> Int {
  require not numbers.is_empty()

  (2 * numbers.sum() + numbers.size).floor_div(2 * numbers.size)
}

pub fn through_gap(entries: [Entry], gap: Gap) -> Summary? {
  Summary.of(entries.filter(entry => gap_of(entry.slot) == gap))
}

pub fn at_pace(entries: [Entry], pace: Pace) -> Summary? {
  Summary.of(entries.filter(entry => pace_of(entry.slot) == pace))
}

// With three trains in each group, a difference of fewer percent than this is only noise.
const least_effect = 5

pub type Effect = shorter | longer | alike

pub fn effect_of(usual_percent: Int, percent: Int) -> Effect {
  if (percent - usual_percent).abs() < least_effect { return :alike }
  if percent < usual_percent { :shorter } else { :longer }
}

expect [95, 96, 104, 105].map(percent => effect_of(100, percent))
  == [:shorter, :alike, :alike, :longer]

expect average([1, 2]) == 2 and average([1, 1, 2]) == 1
expect Summary.of([]) is none
