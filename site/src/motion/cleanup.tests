test "the resting level is the mean of the counts that were measured in the rest" {
  expect resting_level([none, 10, none, 20, 900], 2) == 10.0
  expect resting_level([none, 10, none, 20, 900], 4) == 15.0
  expect resting_level([10, 20], 500) == 15.0
}

test "if none were, it's that of as long a stretch from the first count" {
  expect resting_level([none, none, none, 10, none, 20, 900], 3) == 15.0
  expect resting_level([none, none, 10], 2) == 10.0
  expect resting_level([none, none], 2) == 0.0
}

test "a gap is filled with a line or the resting level, and an end only with the resting level" {
  counts: List<i32?> = [none, 10, none, none, 40, none]
  expect fill_gaps(counts, 7.0, :line) == [7.0, 10.0, 20.0, 30.0, 40.0, 7.0]
  expect fill_gaps(counts, 7.0, :rest) == [7.0, 10.0, 7.0, 7.0, 40.0, 7.0]
}

expect calibrate(2048.0, 4096.0) == 490.3325
expect calibrate(4096.0, -4096.0) == -980.665
