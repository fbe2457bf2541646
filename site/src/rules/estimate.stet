// The mean of some differences, and how far off it may be. It's all in whole numbers, so that a
// margin of exactly 3 is never rounded up to 4.

pub data Estimate { mean: Int, margin: Int }

// The squares of the differences' distances from their mean, each multiplied by their number
// squared. For n differences, a standard error's square is this over n³(n − 1).
spec fn scatter_of(differences: [Int]) -> Int {
  differences.sum(each => square(differences.size * each - differences.sum()))
}

spec fn square(number: Int) -> Int { number * number }

// Whether a distance is two standard errors or more.
spec fn covers_two_errors(distance: Int, differences: [Int]) -> Bool {
  n = differences.size
  distance >= 0 and distance * distance * (n * n * n * (n - 1)) >= 4 * scatter_of(differences)
}

// Whether `mean` is the nearest whole number to the real one, with a half going away from zero.
spec fn is_rounded_mean(mean: Int, differences: [Int]) -> Bool {
  (n, total) = (differences.size, differences.sum())
  if total >= 0 { -n < 2 * (mean * n - total) <= n } else { -n <= 2 * (mean * n - total) < n }
}

pub spec fn is_estimate_of(estimate: Estimate, differences: [Int]) -> Bool {
  is_rounded_mean(estimate.mean, differences)
    and covers_two_errors(estimate.margin, differences)
    and not covers_two_errors(estimate.margin - 1, differences)
}

pub fn Estimate.of(differences: [Int]) -> Estimate {
  require differences.size >= 2
  claim is_estimate_of(result, differences)

  (n, total) = (Int(differences.size), differences.sum())
  distance = (2 * total.abs() + n) / (2 * n)
  scatter = differences.sum(each => (n * each - total) * (n * each - total))
  prove scatter == scatter_of(differences)
  Estimate {
    mean: if total < 0 { -distance } else { distance },
    margin: root_rounded_up(4 * scatter, n * n * n * (n - 1)),
  }
}

// The square root of a fraction.
fn root_rounded_up(top: Int, bottom: Int) -> Int {
  require top >= 0 and bottom > 0
  claim result >= 0 and result * result * bottom >= top
  claim result == 0 or (result - 1) * (result - 1) * bottom < top

  whole = top.ceil_div(bottom)
  root = whole.isqrt()
  if root * root == whole { root } else { root + 1 }
}

pub type Effect = shorter | longer | alike

pub fn Estimate.effect(self) -> Effect {
  claim (result != :alike) == (@mean > @margin or @mean < -@margin)
  claim if result != :alike { (result == :shorter) == (@mean < 0) }

  if @mean.abs() <= @margin { return :alike }
  if @mean < 0 { :shorter } else { :longer }
}

// However the figures were rounded, nobody is told of a difference unless the real mean is on that
// side of zero, and more than two standard errors from it.
pub proof fn rounding_makes_no_effect(estimate: Estimate, differences: [Int]) {
  require differences.size >= 2 and is_estimate_of(estimate, differences)
  require estimate.effect() != :alike

  spec (n, total) = (differences.size, differences.sum())
  claim (total < 0) == (estimate.effect() == :shorter)
  claim total * total * n * (n - 1) > 4 * scatter_of(differences)

  farther_is_farther_squared(total.abs(), estimate.margin, n)
}

proof fn farther_is_farther_squared(total: Int, margin: Int, n: Int) {
  require n >= 2 and margin >= 0 and total > margin * n
  claim total * total * n * (n - 1) > margin * margin * (n * n * n * (n - 1))
}
