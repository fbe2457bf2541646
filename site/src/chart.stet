// A chart of the marks for length and shape, shift by shift. Everything is placed in percents, so
// its words are the same size on any screen.
import ./rules/record { FinishedShift }
import ./rules/summary { Summary }

// With more shifts than this, a phone's dots would run together.
const most_dots = 30
const most_labels = 6

pub view Chart(shifts: List<FinishedShift>) {
  wholes = shifts.map(shift => Summary.of_shift(shift))

  <section class="chart">
    <header>
      <h2>"Your marks, shift by shift"</h2>
      <p><span class="length">"Length"</span>" "<span class="shape">"Shape"</span></p>
    </header>
    <svg
      role="img"
      aria-label="Your marks for length and shape, which the list of shifts also gives"
    >
      for mark in [0, 25, 50, 75, 100] {
        <line x1="0" x2="100%" y1="{100 - mark}%" y2="{100 - mark}%"/>
        <text class="y" x="-8" y="{100 - mark}%">"{mark}"</text>
      }
      for number in labeled(shifts.size) {
        <text class="x" x="{across(number, shifts.size)}%" y="100%" dy="20">"{number}"</text>
      }
      <g class="length"><Series marks={wholes.map(whole => whole.length)} radius={5}/></g>
      <g class="shape"><Series marks={wholes.map(whole => whole.shape)} radius={3}/></g>
    </svg>
  </section>
}

// The two series have dots of different sizes, so that equal marks both show.
view Series(marks: List<Int>, radius: Int) {
  points = List.filled_by(marks.size, i => "{across(i + 1, marks.size)},{100 - marks[i]}")

  <svg viewBox="0 0 100 100" preserveAspectRatio="none">
    <polyline points={points.join(" ")}/>
  </svg>
  if marks.size <= most_dots {
    for i, mark in marks key i {
      <circle cx="{across(i + 1, marks.size)}%" cy="{100 - mark}%" r={radius}/>
    }
  }
}

// How far across the chart a shift is, in percent.
fn across(number: Int, count: Int) -> Text {
  (100.0 * (F64(number) - 0.5) / F64(count)).to_fixed(2)
}

// The numbers of the shifts that have a label: the first, and round ones after it.
fn labeled(count: Int) -> List<Int> {
  var scale = 1
  while count > 5 * scale * most_labels { scale *= 10 }
  step = scale * ([1, 2].first_where(each => count <= each * scale * most_labels) else 5)
  numbers = List.filled_by(count / step, i => (i + 1) * step)
  if step > 2 { [1] + numbers } else { numbers }
}

test labeled {
  1   => [1]
  6   => [1, 2, 3, 4, 5, 6]
  7   => [2, 4, 6]
  31  => [1, 10, 20, 30]
  100 => [1, 20, 40, 60, 80, 100]
}
