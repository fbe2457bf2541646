test "the wagons in view are coupled to the one that's given" {
  expect wagons_in_view(0) == [-800, 0, 800]
  expect wagons_in_view(520) == [-1080, -280, 520]
  expect wagons_in_view(-520) == [-520, 280, 1080]
}

test "a wheel rolls backward when the train goes left" {
  expect [turn(0), turn(10), turn(-10), turn(202)] == [0, 10, 182, 10]
}
