test "a flat top is three or more of the highest or lowest count, with a step on either side" {
  expect flat_tops([0, 10, 10, 10, 1]) == [10] and flat_tops([1, 10, 10, 10, 10, 0]) == [10]
  expect flat_tops([-10, -10, -10, 0]) == [-10] and flat_tops([0, 0, 0, 10, 10, 10]) == [0, 10]
  expect flat_tops([1, 10, 10, 10, 1]) == [] and flat_tops([0, 10, 10, 0, 10, 0]) == []
  expect flat_tops([0, 10, 10, 10, 0, 11]) == []
}

test "any run of that count will do, but the step has to be beside the run" {
  expect flat_tops([9, 10, 10, 10, 9, 0, 10, 10, 10]) == [10]
  expect flat_tops([9, 10, 10, 10, 9, 0, 10, 10]) == []
}

test "a gap is neither part of a run nor a step" {
  expect flat_tops([0, 10, 10, none, 10, 0]) == []
  expect flat_tops([0, none, 10, 10, 10, none, 0]) == []
  expect flat_tops([none, none, none]) == [] and flat_tops([7, 7, 7, 7]) == []
}

test "a step can span the whole range of a count" {
  (low, high) = (i32.min_value(), i32.max_value())
  expect flat_tops([low, high, high, high]) == [high]
}

test "a gap isn't a change, but one count is" {
  expect never_changes([none, 7, none, 7]) and never_changes([none, none])
  expect not never_changes([7, 7, none, 8])
}
