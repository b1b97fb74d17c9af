import ./rotation { rotate }

fn peak_of(take x: List<F64>, take y: List<F64>, azimuth: Azimuth) -> HorizontalPeak {
  sensor = Traces(x, y, List.filled(x.size, 99.0))
  unmarked = Marks { filled: [], clipped: [] }
  HorizontalPeak(:velocity, rotate(sensor, azimuth), sensor, 0, azimuth, [], unmarked, false)
}

test "the peak needn't come when north's or east's does, and up has no part in it" {
  peak = peak_of([4.5, -3.0, 0.0], [0.0, 4.0, -4.5], 0.0)
  expect peak.judged.value == 5.0 and peak.index == 1 and peak.bearing == 127
}

test "a bearing runs clockwise from north, from 0 to 359" {
  (x, y, azimuth, bearing) = each(
    (1.0, 0.0, 0.0, 0),
    (0.0, 1.0, 0.0, 90),
    (-1.0, 0.0, 0.0, 180),
    (-1.0, -0.0, 0.0, 180),
    (0.0, -1.0, 0.0, 270),
    (1.0, -0.005, 0.0, 0),
    (1.0, -0.01, 0.0, 359),
    (1.0, 0.0, 359.4, 359),
    (1.0, 0.0, 359.7, 0),
    (1.0, 0.0, 360.0, 0),
    (-1.0, 0.0, 360.0, 180),
    (0.0, -1.0, 0.5, 271),
  )
  expect peak_of([x], [y], azimuth).bearing == bearing
}

test "a tie goes to the earliest sample, even if rounding has parted them" {
  expect peak_of([1.0, 0.0, 3.0, -5.0], [1.0, -5.0, 4.0, 0.0], 0.0).index == 1
  expect peak_of([5.0, -5.000_000_001], [0.0, 0.0], 0.0).index == 0
  expect peak_of([5.0, -5.000_001], [0.0, 0.0], 0.0).index == 1
}

test "a peak that's zero, or is written as zero, has no bearing" {
  peak = peak_of([0.0, 0.0], [0.0, -0.0], 27.0)
  expect peak.judged.value == 0.0 and peak.index == 0 and peak.bearing is none
  expect peak_of([4e-7], [0.0], 27.0).bearing is none and peak_of([6e-7], [0.0], 27.0).bearing == 27
}
