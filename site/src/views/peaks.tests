import test_tabs { css }
import ../helpers { bench_record, open_with }

with test_tabs

// With two poles, a corner c leaves 1 / (1 + c⁴) of a 1 Hz burst, which is 94 of 100 at 0.5 Hz.
// Heights are measured against the gray stripe, which is a tenth of the peak each way.
test "a peak's chart falls as the corner passes its frequency" {
  set_time_limit(120s)
  tab = open_with(bench_record())
  tab.type("Filter corner", "14")
  tab.click("2 poles")
  line = tab.attribute(css("#peak-east-acceleration polyline.gentle"), "points") else ""
  points =
    line.words().list().map(point => point.split(',').list().map(part => part.to_int() else 99))
  expect points.map(point => point[0]) == [-60, -40, -20, 0, 20, 40, 60]
  tolerance =
    (tab.attribute(css("#peak-east-acceleration svg > rect"), "height") else "").to_float()
  units_for_a_tenth = (tolerance else 0.0) / 2.0
  for i, left in [99.6, 98.9, 97.4, 94.0, 86.1, 70.7, 49.9] {
    expect F64(points[i][1]).is_near((94.0 - left) / 9.4 * units_for_a_tenth, 0.6)
  }

  expect tab.is_visible("Each chart tries corners from 0.25 to 1 Hz:")
}

// With a corner of 0.5 Hz, Y's 2 Hz is steady, and X's 1 Hz can lose half. Z's 0.5 Hz would be the
// most sensitive by far, but it's clipped.
test "the headline doesn't quote the range of a clipped peak" {
  set_time_limit(120s)
  tab = open_with(bench_record() + "Z 19 20000")
  tab.type("Filter corner", "14")
  expect tab.texts(css("#headline"))[0].starts_with(
    "3 of the 9 peaks are steady. 3 are clipped, which no filter can repair. The most sensitive of the rest is east "
  )
}
