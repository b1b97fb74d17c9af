import test_tabs { BrowserTab, css, open_tab, role }
import ../helpers { bench_record, open_with, path }

with test_tabs

// What each lane's line reads at 20 s, which is the middle of the chart, going by its own axis.
fn middle_values(tab: BrowserTab) -> List<F64> {
  scale = tab.texts(css("#lane-0 .scale span"))[0].to_float() else panic("the axis has no number")
  List.filled_by(3, lane => {
    point = path(tab, lane, "trace").cut_text(" 5000,").1 else panic("the line skips 20 s")
    height = point.cut(' ').0.to_float() else panic("the point has no height")
    -height / 500.0 * scale
  })
}

test "each step draws its own result" {
  set_time_limit(120s)
  tab = open_with(bench_record())
  for (step, expected) in [
    ("Order packets", [10_500.0, 3700.0, 3000.0]),
    ("Calibrate", [105.0, 37.0, 30.0]),
    ("Remove offset", [100.0, 40.0, 20.0]),
    ("Rotate", [-40.0, 100.0, 20.0]),
    ("Filter drift", [-40.0, 100.0, 20.0]),
    ("Displacement", [0.251, -2.54, -2.08]),
  ] {
    tab.click(role(:tab, step))
    for lane, found in middle_values(tab) {
      expect found.is_near(expected[lane], 0.02 * expected[lane].abs())
    }
  }

  tab.click(role(:tab, "Velocity"))
  expect tab.texts(css(".peak-value")) == ["peak 3.16 cm/s", "peak 15.9 cm/s", "peak 6.35 cm/s"]
  expect tab.texts(css(".axis span")) == ["0 s", "10 s", "20 s", "30 s", "40 s"]
}

test "a gap is marked at every step, on its channel and then on its direction" {
  set_time_limit(120s)
  tab = open_with(bench_record(lost: ["X 30"]))
  for stage in Stage.all {
    tab.click(role(:tab, stage.title))
    marked = if Int(stage) < 3 { 0 } else { 1 }
    for lane in 0..3 {
      expect path(tab, lane, "filled")
        == if lane == marked { "M7498,-500H7748V500H7498Z" } else { "" }
    }
  }
}

test "a clipped lane is marked, and its peak is never shown without the warning" {
  set_time_limit(120s)
  tab = open_with(bench_record(limit: 10_500))
  for step in ["Filter drift", "Velocity", "Displacement"] {
    tab.click(role(:tab, step))
    expect tab.texts(css(".caption .verdict")) == ["Steady", "Clipped: unreliable", "Steady"]
    expect path(tab, 1, "at-limit") == "M4998,-500H5003V500H4998Z"
      and path(tab, 0, "at-limit") == ""
  }
}

// The top and the bottom of a lane's band at 20 s.
fn band_at_middle(tab: BrowserTab, lane: Int) -> List<F64> {
  scale = tab.texts(css("#lane-{lane} .scale span"))[0].to_float() else 0.0
  heights = path(tab, lane, "band").words().list().filter_map(point => point.strip_prefix("5000,"))
  heights.map(height => -(height.to_float() else 0.0) / 500.0 * scale)
}

// Corners from 0.25 to 1 Hz leave between a half and all of a 1 Hz burst.
test "the band spans what the nearby filters give" {
  set_time_limit(120s)
  tab = open_with(bench_record())
  tab.type("Filter corner", "14")
  tab.click(role(:tab, "Filter drift"))
  values = band_at_middle(tab, 1)
  expect values.size == 2 and values[0].is_near(100.0, 1.0) and values[1].is_near(49.8, 1.0)
}

// The same corners leave between a half and all of the 2.54 cm that X's burst goes west.
test "displacement has a band of its own" {
  set_time_limit(120s)
  tab = open_with(bench_record())
  tab.type("Filter corner", "14")
  values = band_at_middle(tab, 1)
  expect values.size == 2 and values[0].is_near(-1.25, 0.03) and values[1].is_near(-2.54, 0.03)
}

// X clips at 20 s, and Y at 10 s. X points east.
test "a clip is marked at every step, on the lane that has its name" {
  set_time_limit(120s)
  tab = open_with(bench_record(limit: 10_500) + "Y 10 -10500")
  (of_x, of_y) = ("M4998,-500H5003V500H4998Z", "M2498,-500H2502V500H2498Z")
  for stage in Stage.all {
    tab.click(role(:tab, stage.title))
    (names, marks) =
      (tab.texts(css(".caption strong")), List.filled_by(3, lane => path(tab, lane, "at-limit")))
    if Int(stage) < 3 {
      expect names == ["X", "Y", "Z"] and marks == [of_x, of_y, ""]
    } else {
      expect names == ["North", "East", "Up"] and marks == [of_y, of_x, ""]
    }
  }
}

test "each trace has the verdict of its own peak" {
  set_time_limit(120s)
  tab = open_tab("/")
  for (step, verdicts) in [
    ("Filter drift", ["Steady", "Steady", "Has filled gaps"]),
    ("Velocity", ["Steady", "Shifts with filter", "Has filled gaps"]),
    ("Displacement", ["Shifts with filter", "Depends on filter", "Shifts with filter"]),
  ] {
    tab.click(role(:tab, step))
    expect tab.texts(css(".caption .verdict")) == verdicts.map(verdict => Text(verdict))
  }
}
