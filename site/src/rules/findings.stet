// What a shift shows about the player.
import ./passage { Gap, Pace }
import ./shift { Entry }

// The averages over some trains, how many of them had every part in order, and how many the screen
// slowed.
pub data Summary {
  trains: Size,
  percent_of_length: Int,
  length: Int,
  shape: Int,
  in_order: Size,
  slowed: Size,
}

// Returns none if there are no trains.
pub fn Summary.of(entries: [Entry]) -> Summary? {
  claim if result is some(summary) { summary.slowed == entries.count(entry => entry.was_slowed) }

  if entries.is_empty() { return none }
  Summary {
    trains: entries.size,
    percent_of_length: average(entries.map(entry => entry.marks.percent_of_length)),
    length: average(entries.map(entry => entry.marks.length)),
    shape: average(entries.map(entry => entry.marks.shape)),
    in_order: entries.count(entry => entry.marks.is_in_order()),
    slowed: entries.count(entry => entry.was_slowed),
  }
}

// A half is rounded up.
fn average(numbers: [Int]) -> Int {
  require not numbers.is_empty()

  (2 * numbers.sum() + numbers.size).floor_div(2 * numbers.size)
}

pub fn through_gap(entries: [Entry], gap: Gap) -> Summary? {
  Summary.of(entries.filter(entry => entry.gap == gap))
}

pub fn at_pace(entries: [Entry], pace: Pace) -> Summary? {
  Summary.of(entries.filter(entry => entry.pace == pace))
}

// With three trains in each group, a difference of fewer percent than this is only noise.
const least_effect = 5

pub type Effect = shorter | longer | alike

pub fn effect_of(usual_percent: Int, percent: Int) -> Effect {
  if (percent - usual_percent).abs() < least_effect { return :alike }
  if percent < usual_percent { :shorter } else { :longer }
}

fn effect_between(easy: Summary?, hard: Summary?) -> Effect {
  (some(first), some(second)) = (easy, hard) else return :alike
  effect_of(first.percent_of_length, second.percent_of_length)
}

pub fn effect_of_gap(entries: [Entry]) -> Effect {
  effect_between(through_gap(entries, :wide), through_gap(entries, :hairline))
}

// Returns none if fast and slow can't be compared, because one of those trains was slowed.
pub fn effect_of_pace(entries: [Entry]) -> Effect? {
  claim (result is none)
    == any entry in entries { entry.was_slowed and entry.pace is :slow | :fast }

  if entries.any(entry => entry.was_slowed and entry.pace != :rising) { return none }
  effect_between(at_pace(entries, :slow), at_pace(entries, :fast))
}

expect [95, 96, 104, 105].map(percent => effect_of(100, percent))
  == [:shorter, :alike, :alike, :longer]

expect average([1, 2]) == 2 and average([1, 1, 2]) == 1
expect Summary.of([]) is none
