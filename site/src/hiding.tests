// Until the wall slides away, only the crack may show anything of a load. So these play a train
// with a short load and one with a long load, and expect the very same page everywhere else.
import test_tabs { TestColor, wait }
import ./rules/passage { Heading }
import ./rules/shift { Shift }
import ./testing/filming { Film }
import ./testing/playing { stage, uncover }

with test_tabs

data Snapshot { moment: Text, words: Text, colors: List<TestColor> }

// Reads a grid over all that a load can cover. `nudge` moves the grid, so that each snapshot tries
// other pixels. The crack is read too, unless the load is passing it.
fn snapshot(film: Film, moment: Str, nudge: Int) -> Snapshot {
  half_gap = film.round.passage.plan.gap.columns / 2
  var colors = List<TestColor>()
  for x in 17 * nudge % 40..960 by 40 {
    if film.round.phase == :passing and -half_gap <= x - 480 < half_gap { continue }
    for y in 160 + 13 * nudge % 50..410 by 50 {
      colors.push(film.tab.color_at(stage, F64(x), F64(y)))
    }
  }

  Snapshot { moment, words: film.tab.screen(), colors }
}

// Returns the snapshots from before the wall went up, and one from after.
fn play(shift: Shift, is_dense: Bool) -> (List<Snapshot>, Snapshot) {
  var film = Film(shift, is_dense: is_dense)
  var snapshots: List<Snapshot> = [snapshot(film, "waiting", 0)]
  film.send(100)

  // Even the shortest load is still passing at 700 columns.
  var frame = 0
  while film.round.phase == :passing {
    if frame % 8 == 0 and film.round.passage.traveled < 700 {
      snapshots.push(snapshot(film, "passing, frame {frame}", frame))
    }

    film.next_frame()
    frame += 1
  }

  // The view takes nine frames to follow the wagon.
  for step in 0..12 {
    snapshots.push(snapshot(film, "following, frame {step}", step))
    film.next_frame()
  }

  wait(4s)
  snapshots.push(snapshot(film, "stopped", 1))
  film.tab.point_at(stage, 330.0, 200.0)
  film.tab.pointer_down()
  film.tab.point_at(stage, 350.0, 150.0)
  film.next_frame()
  snapshots.push(snapshot(film, "dragging", 2))
  film.tab.pointer_up()
  film.tab.press("l")
  wait(10s)
  snapshots.push(snapshot(film, "drawn", 3))

  uncover(film.tab)
  uncovered = snapshot(film, "uncovered", 3)
  film.tab.close()
  (snapshots, uncovered)
}

fn differences(one: Snapshot, other: Snapshot) -> Int {
  List.filled_by(one.colors.size, i => one.colors[i] != other.colors[i]).count(differs => differs)
}

// The first train of a shift, whose load has a length in this range.
fn shift_with(heading: Heading, least: Int, most: Int) -> Shift {
  for seed in 0..1000 {
    shift = Shift(u32(seed))
    round = shift.next_round() else panic("a new shift has trains")
    if round.passage.plan.heading == heading and least <= round.load.length <= most { return shift }
  }

  panic("no shift begins with such a load")
}

test "nothing but the crack depends on the load until the wall slides away" {
  set_time_limit(10m)
  (heading, is_dense) = each((Heading.leftward, false), (Heading.rightward, true))
  (short, short_uncovered) = play(shift_with(heading, 400, 450), is_dense)
  (long, long_uncovered) = play(shift_with(heading, 670, 720), is_dense)
  expect short.map(shot => shot.moment) == long.map(shot => shot.moment)
  for i, one in short {
    expect (one.moment, differences(one, long[i])) == (one.moment, 0)
    expect one.words == long[i].words
  }

  // The grid is fine enough to tell the two loads apart.
  expect differences(short_uncovered, long_uncovered) >= 10
}

// Reads a grid over all of a close-up of 370 by 600 pixels, but for the crack's columns down to the
// deck. Even the shortest load is still passing at 700 columns.
fn play_in_close_up(shift: Shift) -> List<Snapshot> {
  var film = Film.close_up(shift, :phone, 2.0), snapshots = List<Snapshot>(), frame = 0
  film.send(250)
  while film.round.passage.traveled < 700 {
    if frame % 4 == 0 {
      var colors = List<TestColor>()
      for x in 7 * frame % 30..370 by 30 {
        for y in 11 * frame % 40..599 by 40 {
          is_in_crack = 159 <= x <= 210 and y <= 475
          if not is_in_crack { colors.push(film.tab.color_at(stage, F64(x), F64(y))) }
        }
      }

      snapshots.push(Snapshot { moment: "frame {frame}", words: film.tab.screen(), colors })
    }

    film.next_frame()
    frame += 1
  }

  film.tab.close()
  snapshots
}

test "nor does anything but the crack in a close-up" {
  set_time_limit(10m)
  short = play_in_close_up(shift_with(:leftward, 400, 450))
  long = play_in_close_up(shift_with(:leftward, 670, 720))
  expect short.size == long.size and short.size >= 10
  for i, one in short {
    expect (one.moment, differences(one, long[i])) == (one.moment, 0)
    expect one.words == long[i].words
  }
}
