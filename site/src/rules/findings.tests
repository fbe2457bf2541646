import ./helpers { add_shift, record_of, shift_a, shift_b }

fn words(record: Record) -> List<Text> {
  Contrast.all.map(contrast => Finding.of(record, contrast).words())
}

test "one shift is too few, and two are enough" {
  expect words(record_of([shift_a])) == [
    "Too early to compare hairline with wide: 3 of 6 pairs.",
    "Too early to compare fast with slow: 3 of 6 pairs.",
  ]

  expect words(record_of([shift_a, shift_b])) == [
    "No clear difference between hairline and wide: −2 points, give or take 4, over 6 pairs.",
    "Fast loads looked 11 points shorter than slow ones, give or take 3, over 6 pairs.",
  ]
}

test "a pair with a slowed train is left out, and counted" {
  var three = record_of([shift_a]), alone = Record()
  add_shift(edit three, shift_b, slowed: [7, 8])
  add_shift(edit three, shift_a)
  expect words(three) == [
    "No clear difference between hairline and wide: −3 points, give or take 4, over 7 pairs. 2 slowed pairs were left out.",
    "Fast loads looked 12 points shorter than slow ones, give or take 2, over 8 pairs. 1 slowed pair was left out.",
  ]

  add_shift(edit alone, shift_b, slowed: [7, 8])
  expect words(alone) == [
    "Too early to compare hairline with wide: 1 of 6 pairs. 2 slowed pairs were left out.",
    "Too early to compare fast with slow: 2 of 6 pairs. 1 slowed pair was left out.",
  ]
}

// The finding on the gap, for two shifts that are at 100% but for their hairline trains.
fn on_hairlines(first: Int, second: Int) -> Text {
  var record = Record()
  for percent in [first, second] {
    add_shift(edit record, List.filled(6, 100) + List.filled(3, percent))
  }

  words(record)[0]
}

test on_hairlines {
  100, 106 => "No clear difference between hairline and wide: +3 points, give or take 3, over 6 pairs."
  101, 107 => "Hairline loads looked 4 points longer than wide ones, give or take 3, over 6 pairs."
  100, 100 => "No clear difference between hairline and wide: 0 points, give or take 0, over 6 pairs."
  100, 94  => "No clear difference between hairline and wide: −3 points, give or take 3, over 6 pairs."
  99, 99   => "Hairline loads looked 1 point shorter than wide ones, give or take 0, over 6 pairs."
}

test "whatever a slowed train was drawn at, the findings are the same" {
  place = each(0..9)
  var usual = record_of([shift_a, shift_b]), wild = record_of([shift_a, shift_b])
  var percents = shift_a
  add_shift(edit usual, percents, slowed: [place])
  percents[place] = 170
  add_shift(edit wild, percents, slowed: [place])
  expect words(wild) == words(usual)
  expect Finding.of(wild, :gap).left_out == if place is 3..=5 { 0 } else { 1 }
  expect Finding.of(wild, :pace).left_out == if place % 3 == 2 { 0 } else { 1 }
}
