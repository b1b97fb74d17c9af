fn turned(x: F64, y: F64, azimuth: Azimuth) -> List<F64> {
  rotate(Traces([x], [y], [5.0]), azimuth).lanes.map(lane => lane[0].round_to(4))
}

test "X lies along its azimuth, and Y a quarter turn clockwise from it" {
  expect turned(2.0, 3.0, 0) == [2.0, 3.0, 5.0]
  expect turned(2.0, 3.0, 90) == [-3.0, 2.0, 5.0]
  expect turned(2.0, 3.0, 180) == [-2.0, -3.0, 5.0]
  expect turned(2.0, 3.0, 270) == [3.0, -2.0, 5.0]
  expect turned(2.0, 0.0, 30) == [1.7321, 1.0, 5.0]
  expect turned(0.0, 2.0, 30) == [-1.0, 1.7321, 5.0]
}

test "rotating keeps the size of the horizontal motion" (x: i16, y: i16, azimuth: Azimuth) {
  ground = turned(F64(x), F64(y), azimuth)
  expect ground[0].hypot(ground[1]).is_near(F64(x).hypot(F64(y)), 0.001)
}
