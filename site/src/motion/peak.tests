test "a peak is the greatest distance from zero, on either side" {
  (start, unmarked) = (each(0, 500), Marks { filled: [], clipped: [] })
  peak = Peak(:velocity, :east, [20.0, -100.0, 60.0], start, [], unmarked, false)
  expect peak.judged.value == 100.0 and peak.index == start + 1
}
