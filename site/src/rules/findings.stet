// What the record shows about the player: whether the gap or the speed changes how long loads look.
import ./estimate { Estimate, is_estimate_of }
import ./passage { Gap, Pace }
import ./record { FinishedShift, Record }
import ./shift { Entry }

const least_pairs = 6

pub table Contrast | subject: Str | hard: Str  | easy: Str {
  gap              | "Hairline"   | "hairline" | "wide"
  pace             | "Fast"       | "fast"     | "slow"
}

// Two trains of one shift, at the same speed or at the same gap.
data Pair { hard: Entry, easy: Entry }

spec fn is_pair(contrast: Contrast, hard: Entry, easy: Entry) -> Bool {
  match contrast {
    :gap => hard.gap == :hairline and easy.gap == :wide and hard.pace == easy.pace
    :pace => hard.pace == :fast and easy.pace == :slow and hard.gap == easy.gap
  }
}

// A shift has three such pairs, and these are all of them, once each.
fn pairs_in(shift: FinishedShift, contrast: Contrast) -> List<Pair> {
  claim result.size == 3
  claim every pair in result {
    shift.entries.has(pair.hard)
      and shift.entries.has(pair.easy)
      and is_pair(contrast, pair.hard, pair.easy)
  }

  claim result[0] != result[1] and result[0] != result[2] and result[1] != result[2]

  match contrast {
    :gap => Pace.all.map(pace => Pair {
      hard: shift.train(:hairline, pace),
      easy: shift.train(:wide, pace),
    })
    :pace =>
      Gap.all.map(gap => Pair { hard: shift.train(gap, :fast), easy: shift.train(gap, :slow) })
  }
}

// The differences that a finding is to be drawn from.
spec fn fair_differences(record: Record, contrast: Contrast) -> [Int] {
  record.shifts
    .flat_map(shift => pairs_in(shift, contrast))
    .filter(pair => not pair.hard.was_slowed and not pair.easy.was_slowed)
    .map(pair => pair.hard.marks.percent_of_length - pair.easy.marks.percent_of_length)
}

// There's no estimate while it's too early to compare.
pub data Finding { contrast: Contrast, pairs: Size, left_out: Size, estimate: Estimate? }

pub fn Finding.of(record: Record, contrast: Contrast) -> Finding {
  spec fair = fair_differences(record, contrast)
  claim result.contrast == contrast and result.pairs == fair.size
  claim result.left_out == 3 * record.shifts.size - fair.size
  claim (result.estimate is none) == (fair.size < 6)
  claim if result.estimate is some(estimate) { is_estimate_of(estimate, fair) }

  all = record.shifts.flat_map(shift => pairs_in(shift, contrast))
  differences = all
    .filter(pair => not pair.hard.was_slowed and not pair.easy.was_slowed)
    .map(pair => pair.hard.marks.percent_of_length - pair.easy.marks.percent_of_length)

  Finding {
    contrast,
    pairs: differences.size,
    left_out: all.size - differences.size,
    estimate: if differences.size < least_pairs { none } else { Estimate.of(differences) },
  }
}

pub fn Finding.words(self) -> Text {
  if @left_out == 0 { return @conclusion() }
  "{@conclusion()} {@left_out.with_noun("slowed pair was", "slowed pairs were")} left out."
}

fn Finding.conclusion(self) -> Text {
  (hard, easy) = (@contrast.hard, @contrast.easy)
  estimate = @estimate
    else return "Too early to compare {hard} with {easy}: {@pairs} of {least_pairs} pairs."
  points = estimate.mean.abs().with_noun("point")
  basis = "give or take {estimate.margin}, over {@pairs} pairs"
  match estimate.effect() {
    :alike =>
      "No clear difference between {hard} and {easy}: {sign_of(estimate.mean)}{points}, {basis}."
    :shorter => "{@contrast.subject} loads looked {points} shorter than {easy} ones, {basis}."
    :longer => "{@contrast.subject} loads looked {points} longer than {easy} ones, {basis}."
  }
}

fn sign_of(number: Int) -> Str {
  if number < 0 { "−" } else if number > 0 { "+" } else { "" }
}
