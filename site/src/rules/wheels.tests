test "the wagons in view are coupled to the one that's given" {
  expect wagons_in_view(0) == [-800, 0, 800]
  expect wagons_in_view(520) == [-1080, -280, 520]
  expect wagons_in_view(-520) == [-520, 280, 1080]
}

test "a wheel rolls backward when the train goes left" {
  expect [turn(0), turn(10), turn(-10), turn(202)] == [0, 10, 182, 10]
}

test "each axle crosses the crack once, in either direction" {
  expect List.filled_by(1040, i => i - 520).count(at => has_axle_crossed(at, at + 1)) == 6
  expect has_axle_crossed(205, 215) and has_axle_crossed(215, 205)
  expect not has_axle_crossed(215, 230) and not has_axle_crossed(210, 210)
}
