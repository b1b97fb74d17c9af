test "a wrap is a step of over half the distance between the limits, up or down" {
  (limits, sign) = (Limits { low: -100, high: 100 }, each(i32(1), -1))
  expect first_wrap([0, -50 * sign, 51 * sign, -90 * sign], limits) == 2
  expect first_wrap([0, -50 * sign, 50 * sign], limits) is none
}

test "the limits needn't be around zero, and can be as wide as a count" {
  expect first_wrap([1000, 3048], Limits { low: 0, high: 4095 }) == 1
  expect first_wrap([1000, 3047], Limits { low: 0, high: 4095 }) is none
  widest = Limits { low: i32.min_value(), high: i32.max_value() }
  expect first_wrap([0, widest.high, widest.low], widest) == 2
}

test "counts with a gap between them aren't neighbors" {
  limits = Limits { low: -100, high: 100 }
  expect first_wrap([90, none, -90], limits) is none and first_wrap([], limits) is none
}
