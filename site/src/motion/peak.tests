test "a peak is the greatest distance from zero, on either side" {
  peak = Peak(:velocity, :east, [20.0, -100.0, 60.0], [], Marks { filled: [], clipped: [] }, false)
  expect peak.judged.value == 100.0 and peak.index == 1
}
