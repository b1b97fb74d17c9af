test "a flat top is three or more of the highest or lowest count, with a step on either side" {
  expect flat_tops([0, 10, 10, 10, 1]) == [10] and flat_tops([1, 10, 10, 10, 10, 0]) == [10]
  expect flat_tops([-10, -10, -10, 0]) == [-10] and flat_tops([0, 0, 0, 10, 10, 10]) == [0, 10]
  expect flat_tops([1, 10, 10, 10, 1]) == [] and flat_tops([0, 10, 10, 0, 10, 0]) == []
  expect flat_tops([0, 10, 10, 10, 0, 11]) == []
}

test "any run of that count will do, but the step has to be beside the run" {
  expect flat_tops([9, 10, 10, 10, 9, 0, 10, 10, 10]) == [10]
  expect flat_tops([9, 10, 10, 10, 9, 0, 10, 10]) == []
}

test "a gap is neither part of a run nor a step" {
  expect flat_tops([0, 10, 10, none, 10, 0]) == []
  expect flat_tops([0, none, 10, 10, 10, none, 0]) == []
  expect flat_tops([none, none, none]) == [] and flat_tops([7, 7, 7, 7]) == []
}

test "a step can span the whole range of a count" {
  (low, high) = (i32.min_value(), i32.max_value())
  expect flat_tops([low, high, high, high]) == [high]
}

test "a gap isn't a change, but one count is" {
  expect never_changes([none, 7, none, 7]) and never_changes([none, none])
  expect not never_changes([7, 7, none, 8])
}

fn held(count: i32?, samples: Size) -> List<i32?> { List.filled(samples, count) }

test "a stuck run is 20 or more of any count, with a step of 10 on either side" {
  (step, run) = (each(i32(10), -10), Span { from: 1, to: 21 })
  expect first_stuck_run([step] + held(0, 20) + [9]) == run
  expect first_stuck_run([-9] + held(0, 20) + [step]) == run
  expect first_stuck_run([step] + held(0, 20)) == run
  expect first_stuck_run(held(0, 20) + [step]) == Span { from: 0, to: 20 }
  expect first_stuck_run([step] + held(0, 19) + [step]) is none
  expect first_stuck_run([9] + held(0, 99) + [-9]) is none
  expect first_stuck_run([i32.min_value()] + held(i32.max_value(), 20)) == run
}

test "the first stuck run is given, and all of it" {
  counts = held(0, 30) + held(1, 25) + held(50, 40)
  expect first_stuck_run(counts) == Span { from: 30, to: 55 }
}

test "a gap isn't stuck, and it ends a run without being a step" {
  expect first_stuck_run([50] + held(none, 30) + [50]) is none and first_stuck_run([]) is none
  expect first_stuck_run([50] + held(0, 19) + [none] + held(0, 19) + [50]) is none
  expect first_stuck_run([50, none] + held(0, 30) + [none, 50]) is none
}
