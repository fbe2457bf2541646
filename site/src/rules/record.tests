import ./helpers { played, record_of, shift_a, shift_b }

test "shifts take turns, and each has a seed of its own" {
  record = record_of([shift_a, shift_b, shift_a])
  expect record.shifts.map(shift => shift.direction) == [:forward, :backward, :forward]
  expect record.shifts.map(shift => shift.seed) == [100, 101, 102]
}

test "a shift is added once, and only when it's finished" {
  var record = Record()
  record.add(played(Shift(1), shift_a, trains: 8))
  expect record.shifts.is_empty()
  for seed in [1, 1, 2, 1] { record.add(played(Shift(u32(seed)), shift_a)) }
  expect record.shifts.map(shift => shift.seed) == [1, 2]
}

test "a backward shift's trains keep their own gaps, speeds and marks, once they're saved" {
  record = json.decode<Record>(json.encode(record_of([shift_a, shift_b])))
  trains = record.shifts[1].entries.map(entry => (entry.gap, entry.pace, entry.marks.length))
  expect trains[0] == (:hairline, :rising, 82) and trains[8] == (:wide, :slow, 92)
}

test "a shift that another tab finished with other drawings doesn't lend its marks" {
  record = Record().including(played(Shift(7), shift_a))
  own = played(played(Shift(7), shift_a, trains: 8), shift_b)
  expect record.logbook_for(:forward, own.attempts).map(entry => entry.marks.percent_of_length)
    == shift_a[..8] + [shift_b[8]]
}
