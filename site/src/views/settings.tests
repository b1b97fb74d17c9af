import test_tabs { BrowserTab, css, open_tab, role }
import ../helpers { bench_record, enter, export, open_with, paste_record, path }

with test_tabs

// The peak accelerations: north, east and up.
fn accelerations(tab: BrowserTab) -> List<Text> { tab.texts(css(".peak strong"))[..3] }

test "duplicates and late packets are counted, and change no peak" {
  set_time_limit(120s)
  lines = bench_record().lines().map(line => Text(line))
  tab = open_with((lines[..5] + lines[8..] + lines[5..8] + lines[60..70]).join("\n"))
  tab.click(role(:tab, "Order packets"))
  expect tab.texts(css(".facts dd")) == ["133", "10", "3", "0"]
  expect accelerations(tab) == ["40.0", "100", "20.0"]
}

test "a gain and an azimuth change the peaks, until they're reset" {
  set_time_limit(120s)
  tab = open_with(bench_record())
  enter(tab, "Calibrate", "Counts for one g on Y", "49033.25")
  expect accelerations(tab) == ["80.0", "100", "20.0"]
  tab.click(role(:tab, "Remove offset"))
  expect tab.texts(css(".facts dd")) == ["5.00 cm/s²", "−6.00 cm/s²", "10.0 cm/s²"]
  enter(tab, "Rotate", "X points, in degrees from north", "0")
  expect accelerations(tab) == ["100", "80.0", "20.0"]
  tab.click("Reset all settings")
  expect accelerations(tab) == ["40.0", "100", "20.0"] and not tab.is_visible("Reset all settings")
}

test "a setting that makes no sense is turned down" {
  set_time_limit(120s)
  tab = open_tab("/")
  before = tab.texts(css(".peak strong"))
  enter(tab, "Calibrate", "Counts for one g on X", "0")
  enter(tab, "Remove offset", "Seconds at rest", "-1")
  enter(tab, "Rotate", "X points, in degrees from north", "400")
  expect tab.texts(css(".peak strong")) == before and not tab.is_visible("Reset all settings")
}

test "an azimuth of 400 is refused with the range that's accepted" {
  set_time_limit(120s)
  tab = open_tab("/")
  enter(tab, "Rotate", "X points, in degrees from north", "400")
  expect tab.has_text(css("#notices"), "from 0 to 360")
  expect export(tab, "Export peaks").has("# azimuth: 27")
}

test "each setting takes the ends of its range, and gives that range for whatever is refused" {
  set_time_limit(300s)
  gain = "from 1 to 10 billion"
  (step, field, range, ends, beyond) = each(
    ("Calibrate", "Counts for one g on X", gain, ["1", "10000000000"], ["0", "10000000001"]),
    ("Calibrate", "Counts for one g on Y", gain, ["-1", "-10000000000"], ["-0.9", "-10000000001"]),
    ("Calibrate", "Counts for one g on Z", gain, ["1", "-1"], ["0.9", "0"]),
    ("Remove offset", "Seconds at rest", "from 0.1 to 600 seconds", ["0.1", "600"], ["0", "600.1"]),
    ("Rotate", "X points, in degrees from north", "from 0 to 360", ["0", "360"], ["-0.1", "360.1"]),
  )
  tab = open_tab("/")
  for i, refused in beyond[..] + ["north", ""] {
    enter(tab, step, field, ends[i % 2])
    expect not tab.screen().contains(range)
    enter(tab, step, field, refused)
    expect tab.has_text(css("#notices"), range)
    tab.click(role(:tab, "Velocity"))
    tab.click(role(:tab, step))
    expect tab.value(field) == ends[i % 2]
  }
}

// At its corner the filter leaves a half. An octave above, it leaves 256/257 with four poles and
// 16/17 with two. These are those gains, averaged over each burst's narrow band.
test "the filter's corner and poles change the peaks and their verdicts" {
  set_time_limit(120s)
  tab = open_with(bench_record())
  tab.type("Filter corner", "14")
  expect tab.is_visible("0.5 Hz (2.00 s)")
  expect tab.has_text(css("#peak-east-acceleration"), "99.6 cm/s²")
  expect tab.has_text(css("#peak-east-acceleration"), "Depends on filter")
  tab.click("2 poles")
  expect accelerations(tab) == ["39.8", "94.0", "9.93"]
}

test "the way that gaps are filled matters only to the channel that has one" {
  set_time_limit(120s)
  tab = open_with(bench_record(lost: ["Z 20"]))
  before = tab.texts(css(".peak strong"))
  tab.click(role(:tab, "Order packets"))
  tab.type("Fill gaps with", "A straight line")
  after = tab.texts(css(".peak strong"))
  expect after[6..8] == before[6..8] and after[8] != before[8]
}

test "one station's settings never carry over to another" {
  set_time_limit(120s)
  tab = open_tab("/")
  tab.click(role(:tab, "Calibrate"))
  tab.type("Counts for one g on X", "5")
  tab.click("Mexico City")
  expect tab.value("Counts for one g on X") == "262144" and not tab.is_visible("Reset all settings")
}

test "nor does a filter or an azimuth, and your own record keeps the ones that you gave it" {
  set_time_limit(120s)
  tab = open_with(bench_record())
  for (azimuth, corner, poles, record, expected, expected_poles) in [
    ("0", "4", "2 poles", "Oaxaca coast", ["by 27°", "below 0.1 Hz"], "4 poles"),
    ("45", "14", "4 poles", "Your record", ["by 0°", "below 0.05 Hz"], "2 poles"),
  ] {
    enter(tab, "Rotate", "X points, in degrees from north", azimuth)
    tab.click(role(:tab, "Filter drift"))
    tab.type("Filter corner", corner)
    tab.click(poles)
    tab.click(record)
    expect tab.texts(css(".step small"))[3..5] == expected.map(text => Text(text))
    expect tab.attribute(role(:button, expected_poles), "aria-pressed") == "true"
  }

  expect accelerations(tab) == ["100", "40.0", "20.0"]
}

test "shaking in the resting stretch and a dead channel are pointed out" {
  set_time_limit(120s)
  tab = open_tab("/")
  expect tab.count(css(".alert")) == 0
  enter(tab, "Remove offset", "Seconds at rest", "30")
  expect tab.has_text(css(".alert"), "The ground isn't still in the first 30 s")
  paste_record(tab, "rate: 10\ngain: 100\nlimit: 99\nazimuth: 0\n1 2 3\n2 2 4")
  expect tab.has_text(css(".alert"), "Y never changes")
}

// Where a lane's unfiltered line ends, going by its own axis.
fn end_of_drift(tab: BrowserTab, lane: Int) -> F64 {
  scale = tab.texts(css("#lane-0 .scale span"))[0].to_float() else 0.0
  line = path(tab, lane, "drift")
  height = (line.cut_last(',').1 else "").to_float() else panic("the line has no end")
  -height / 500.0 * scale
}

// From the first second on, X reads 1 cm/s² too high. That lasts 10.05 s, which comes to 50.5 cm.
test "with no filter, a small error grows large" {
  set_time_limit(120s)
  rows = "0 0 0\n".repeat(10) + "1 0 0\n".repeat(101)
  tab = open_with("rate: 10\ngain: 980.665\nlimit: 99\nazimuth: 0\n{rows}")
  enter(tab, "Remove offset", "Seconds at rest", "1")
  tab.click(role(:tab, "Displacement"))
  expect tab.texts(css(".facts dd")) == ["50.5 cm", "0 cm", "0 cm"]
    and tab.count(css("path.drift")) == 3
  for lane, expected in [50.5, 0.0, 0.0] { expect end_of_drift(tab, lane).is_near(expected, 0.1) }
  tab.click(role(:tab, "Velocity"))
  expect end_of_drift(tab, 0).is_near(10.05, 0.1)
  tab.click("Compare with no filter")
  expect tab.count(css(".facts")) == 0 and tab.count(css("path.drift")) == 0
}
