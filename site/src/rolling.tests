// These check that the painted wheels are the ones that the proofs are about. Their sizes are
// written out here, so that a change to the painting or to the rules alone is noticed.
import math { tau }
import test_tabs
import ./rules/passage { Gap, Heading, Pace }
import ./testing/filming { Device, Film, shift_at }
import ./testing/playing { uncover }
import ./testing/reading { Paint }

with test_tabs

// The x of each axle whose wheel should be wholly on the stage.
fn whole_wheels(film: Film) -> List<Int> {
  loaded = 480 + film.round.passage.position() - film.camera()
  [-800, 0, 800]
    .flat_map(wagon => [-290, -210, 210, 290].map(axle => loaded + wagon + axle))
    .filter(x => 31 <= x <= 929)
}

// What's between a wheel's hub and its rim, which is 192 columns round. `along_rim` goes clockwise
// from the right.
fn paint_toward(film: Film, axle: Int, along_rim: Int) -> Paint {
  angle = tau * F64(along_rim) / 192.0
  film.under_wall(F64(axle) + 19.0 * angle.cos(), 521.4 + 19.0 * angle.sin())
}

// Goes round a wheel in steps that are finer than a spoke, and counts the spokes that it crosses.
fn count_spokes(film: Film, axle: Int) -> Int {
  is_bare = List.filled_by(64, i => paint_toward(film, axle, 3 * i) == :light)
  List.filled_by(64, i => is_bare[i] and not is_bare[(i + 1) % 64]).count(begins => begins)
}

// Every wheel is looked for, and each frame goes right round another of them.
fn expect_wheels(film: Film, frame: Int) {
  (wheels, position) = (whole_wheels(film), film.round.passage.position())
  expect wheels.size >= 4
  for axle in wheels {
    paints = [0, 16, 96].map(along_rim => paint_toward(film, axle, position + along_rim))
    expect (axle, paints) == (axle, [:red, :light, :dark])
  }

  axle = wheels[frame % wheels.size]
  expect count_spokes(film, axle) == 6
  expect [32, 64, 128, 160].all(spoke => paint_toward(film, axle, position + spoke) == :dark)
}

fn expect_wheels_throughout(edit film: Film, frame_ms: Int) {
  film.send(frame_ms)
  var frame = 0
  while not film.round.passage.has_stopped() {
    expect_wheels(film, frame)
    film.next_frame()
    frame += 1
  }

  uncover(film.tab)
  expect film.tab.is_visible("Next train")
  expect_wheels(film, frame)
}

test "every wheel shows six spokes that roll with the train, from the signal until the wall is up" {
  set_time_limit(10m)
  (gap, pace, heading, frame_ms, is_dense) = each(
    (Gap.wide, Pace.slow, Heading.leftward, 50, false),
    (Gap.narrow, Pace.rising, Heading.rightward, 100, true),
  )
  var film =
    Film(shift_at(gap, pace, round => round.passage.plan.heading == heading), is_dense: is_dense)
  expect_wheels_throughout(edit film, frame_ms)
}

// At three times the size, no wheel would be on the stage as the middle of the load passed.
test "a close-up shows the same wheels, under its larger wall" {
  set_time_limit(10m)
  (heading, device) = each((Heading.leftward, Device.phone), (Heading.rightward, Device.low_phone))
  shift = shift_at(:wide, :fast, round => round.passage.plan.heading == heading)
  var film = Film.close_up(shift, device, 2.0)
  expect_wheels_throughout(edit film, 100)
}
