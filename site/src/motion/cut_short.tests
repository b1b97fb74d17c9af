import ../record/reader { read_record }
import ./cleanup { Cleanup }
import ./ground { Ground, ground_of }

test "the rest is disturbed if it reaches over a tenth of the strongest shaking" {
  expect ground_of("11 0 0\n-11 0 0\n0 0 100").is_rest_disturbed
  expect not ground_of("9 0 0\n-9 0 0\n0 0 100").is_rest_disturbed
}

// At 20 samples a second, the last 5 s are 100 samples. X rests at 500.
test "the end is disturbed if its last 5 s reach over a tenth of the strongest shaking" {
  (start, still) = ("500 0 0\n500 0 0\n500 0 100\n" + "500 0 0\n".repeat(100), "500 0 0\n")
  expect ground_of(start + "{each(489, 511)} 0 0\n" + still.repeat(each(0, 99))).is_end_disturbed
  expect not ground_of(start + "511 0 0\n" + still.repeat(100)).is_end_disturbed
  expect not ground_of(start + "509 -9 9").is_end_disturbed
  expect not ground_of(start + "500 0 10").is_end_disturbed
}

test "a record of under 5 s is all end, but one with no motion isn't cut short" {
  expect ground_of("0 0 0\n0 0 0\n0 1 0\n0 0 0").is_end_disturbed
  expect not ground_of("1 2 3\n1 2 3").is_end_disturbed
}

test "a line that fills a gap at the end isn't shaking" {
  record = read_record("rate: 10\ngain: 100\nlimit: 999\nazimuth: 0\n0 0 0 0\nX 6 100\n12 0 0 0")
  ground =
    Ground(record.timeline, Cleanup { ..Cleanup(record.station), rest_seconds: 0.1, fill: :line })
  expect ground.counts.lanes[0][90].is_near(50.0, 1e-9) and not ground.is_end_disturbed
}
