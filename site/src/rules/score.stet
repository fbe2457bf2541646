// The scores for length and for shape. Neither function is given what the other one scores.
import ./outline { Length }
import ./shape { Shape, span }

// The drawn length as a percentage of the real one, to the nearest. Under 100 is a squeeze.
pub fn percent_of_length(real: Length, drawn: Length) -> Int {
  claim 2 * (result * real - 100 * drawn).abs() <= real

  (200 * drawn + real) / (2 * real)
}

// Each percent too long or too short costs two points.
pub fn length_score(real: Length, drawn: Length) -> Int {
  claim 0 <= result <= 100
  claim (result == 100) == (drawn == real)

  // Any part of a point that's lost counts as a whole one.
  claim every points in 1..=100 {
    (result >= points) == (2 * 100 * (drawn - real).abs() <= (100 - points) * real)
  }

  max(100 - (200 * (drawn - real).abs()).ceil_div(real), 0)
}

// A length that's nearer to the truth never scores less, whichever side of it each one is on.
pub proof fn nearer_lengths_score_more(real: Length, near: Length, far: Length) {
  require (near - real).abs() <= (far - real).abs()
  claim length_score(real, near) >= length_score(real, far)
}

// The area between two skylines that have been stretched to the same length.
pub fn area_between(first: [Int], second: [Int]) -> Int {
  require first.size == second.size
  claim result >= 0
  claim (result == 0) == (first == second)

  var area = 0
  for i in 0..first.size { area += (first[i] - second[i]).abs() }
  area
}

// The area that a drawing would miss by if its heights were shuffled, on average.
fn miss_by_chance(real: [Int], drawn: [Int]) -> Int {
  require real.size == drawn.size and real.size > 0

  // Shuffling a flat line changes nothing.
  claim if drawn == List.filled(real.size, drawn[0]) { result == area_between(real, drawn) }

  var total = 0
  for i, height in drawn {
    invariant if drawn == List.filled(real.size, drawn[0]) {
      total == i * area_between(real, drawn)
    }

    total += area_between(real, List.filled(real.size, height))
  }

  total / real.size
}

// This is 100 for an exact match, and 0 for a drawing that's no nearer than chance. Squaring the
// miss forgives the small slips that any hand makes.
pub fn shape_score(real: Shape, drawn: Shape) -> Int {
  claim 0 <= result <= 100
  claim (result == 100) == (real.profile() == drawn.profile())

  miss = area_between(real.profile(), drawn.profile())
  if miss == 0 { return 100 }
  chance = miss_by_chance(real.profile(), drawn.profile())
  if miss >= chance { return 0 }
  100 - (100 * miss * miss).ceil_div(chance * chance)
}

// Nobody earns points for shape by drawing a flat line, at any height.
pub proof fn flat_lines_score_nothing(real: Shape, drawn: Shape, level: Int) {
  require drawn.profile() == List.filled(span + 1, level)
  require real.profile() != drawn.profile()
  claim shape_score(real, drawn) == 0
}
