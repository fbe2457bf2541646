// These check that the painted crack shows just the columns that the proofs say are in the gap.
import test_tabs
import ./rules/passage { Gap, Heading, Pace }
import ./rules/round { Round }
import ./testing/filming { Device, Film, shift_at }
import ./testing/playing { stage }
import ./testing/reading { Paint }

with test_tabs

// The column of the load that's `x` columns right of the crack's middle. It may be beyond an end.
fn column_at(round: Round, x: Int) -> Int { x - round.passage.position() + round.load.length / 2 }

fn expected_at_plinth(round: Round, x: Int) -> Paint {
  half_gap = round.passage.plan.gap.columns / 2
  if not (-half_gap <= x < half_gap) { return :dark }
  column = column_at(round, x)
  is_shown =
    0 <= column < round.load.length and round.passage.place_of(round.load.length, column) == :in_gap
  if is_shown { :load } else { :light }
}

// Reads every pixel across the crack and a little wall on each side, at the height of the plinth.
// Returns the columns of the load that showed.
fn read_crack(film: Film, is_dense: Bool) -> List<Int> {
  round = film.round
  half_gap = round.passage.plan.gap.columns / 2
  insets: List<F64> = if is_dense { [0.25, 0.75] } else { [0.5] }
  var shown = List<Int>()
  for x in -half_gap - 2..half_gap + 2 {
    paints = insets.map(inset => film.on_wall(480.0 + F64(x) + inset, 404.0))
    expect (x, paints) == (x, List.filled(insets.size, expected_at_plinth(round, x)))
    if paints[0] == :load { shown.push(column_at(round, x)) }
  }

  for x in [-half_gap, 0, half_gap - 1] { expect_skyline(film, x) }
  shown
}

// A column has the load up to its height there, and light from that to above the tallest load.
fn expect_skyline(film: Film, x: Int) {
  (round, across) = (film.round, 480.5 + F64(x))
  expect film.on_wall(across, 140.0) == :light
  along = column_at(round, x) * 480 / round.load.length
  if not (2 <= along <= 478) { return }
  nearby = round.load.outline().shape.profile()[along - 2..along + 3]
  expect film.on_wall(across, F64(408 - (nearby.max() else 0))) == :light
  expect film.on_wall(across, F64(412 - (nearby.min() else 0))) is not :light | :dark
}

fn watch_crack(gap: Gap, pace: Pace, heading: Heading, frame_ms: Int, is_dense: Bool) {
  var film =
    Film(shift_at(gap, pace, round => round.passage.plan.heading == heading), is_dense: is_dense)
  expect film.tab.attribute(stage, "width") == if is_dense { "1920" } else { "960" }
  expect_every_column(edit film, frame_ms, is_dense)
}

fn expect_every_column(edit film: Film, frame_ms: Int, is_dense: Bool) {
  film.send(frame_ms)
  var seen = Set<Int>()
  while film.round.phase == :passing {
    for column in read_crack(film, is_dense) { seen.add(column) }
    film.next_frame()
  }

  expect seen.size == film.round.load.length
  expect film.tab.is_visible("Draw what went by")
}

// Between them, the next two tests have all nine trains, and each gap in both directions on both
// kinds of screen. At 250 ms a frame, a train takes its longest steps.
test "each crack shows every column, and nothing beside it" {
  set_time_limit(10m)
  (gap, pace, heading, frame_ms) = each(
    (Gap.wide, Pace.slow, Heading.rightward, 50),
    (Gap.wide, Pace.fast, Heading.leftward, 250),
    (Gap.narrow, Pace.fast, Heading.rightward, 250),
    (Gap.narrow, Pace.rising, Heading.leftward, 40),
    (Gap.hairline, Pace.fast, Heading.leftward, 20),
    (Gap.hairline, Pace.slow, Heading.rightward, 250),
  )
  watch_crack(gap, pace, heading, frame_ms, false)
}

test "each crack does the same on a dense screen, where a column is two pixels" {
  set_time_limit(10m)
  (gap, pace, heading) = each(
    (Gap.wide, Pace.rising, Heading.rightward),
    (Gap.wide, Pace.slow, Heading.leftward),
    (Gap.narrow, Pace.slow, Heading.rightward),
    (Gap.narrow, Pace.fast, Heading.leftward),
    (Gap.hairline, Pace.fast, Heading.rightward),
    (Gap.hairline, Pace.rising, Heading.leftward),
  )
  watch_crack(gap, pace, heading, 250, true)
}

// Changing the number of pixels wipes the canvas.
test "no column is lost if the window moves between a plain screen and a dense one" {
  set_time_limit(3m)
  var film = Film(shift_at(:narrow, :fast, _ => true))
  film.send(250)
  while film.round.passage.traveled < 450 { film.next_frame() }
  for is_dense in [true, true, false, false, true] {
    film.set_dense(is_dense)
    film.next_frame()
    expect read_crack(film, is_dense).size == 20
  }
}

// The film's own round knows nothing of the close-up, so this also shows that the load, the gap and
// the timing are the same.
test "each crack does the same in close-up, however much it's enlarged" {
  set_time_limit(10m)
  (gap, pace, heading, frame_ms, device, pixel_ratio) = each(
    (Gap.wide, Pace.fast, Heading.leftward, 250, Device.phone, 1.0),
    (Gap.narrow, Pace.rising, Heading.rightward, 40, Device.phone, 3.0),
    (Gap.hairline, Pace.fast, Heading.rightward, 20, Device.phone, 2.0),
    (Gap.narrow, Pace.slow, Heading.leftward, 250, Device.low_phone, 2.0),
  )
  shift = shift_at(gap, pace, round => round.passage.plan.heading == heading)
  var film = Film.close_up(shift, device, pixel_ratio)
  expect_every_column(edit film, frame_ms, false)
}

test "no column is lost if the phone is turned while the load is in the crack" {
  set_time_limit(3m)
  var film = Film.close_up(shift_at(:narrow, :fast, _ => true), :phone, 3.0)
  film.send(250)
  while film.round.passage.traveled < 450 { film.next_frame() }
  for device in [Device.phone_on_its_side, :phone_on_its_side, :phone, :phone, :low_phone] {
    film.move_to(device, 3.0)
    film.next_frame()
    expect read_crack(film, false).size == 20
  }
}
