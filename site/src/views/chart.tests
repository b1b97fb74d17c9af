import test_tabs { BrowserTab, css, role }
import ../helpers { bench_record, open_with }

with test_tabs

fn path(tab: BrowserTab, lane: Int, kind: Str) -> Text {
  tab.attribute(css("#lane-{lane} path.{kind}"), "d") else ""
}

// What each lane's line reads at 20 s, which is the middle of the chart, going by its own axis.
fn middle_values(tab: BrowserTab) -> List<F64> {
  scale = tab.texts(css("#lane-0 .scale span"))[0].to_float() else panic("the axis has no number")
  List.filled_by(3, lane => {
    point = path(tab, lane, "trace").cut_text(" 5000,").1 else panic("the line skips 20 s")
    height = point.cut(' ').0.to_float() else panic("the point has no height")
    -height / 500.0 * scale
  })
}

test "each step draws its own result" {
  set_time_limit(120s)
  tab = open_with(bench_record())
  for (step, expected) in [
    ("Order packets", [10_500.0, 3700.0, 3000.0]),
    ("Calibrate", [105.0, 37.0, 30.0]),
    ("Remove offset", [100.0, 40.0, 20.0]),
    ("Rotate", [-40.0, 100.0, 20.0]),
    ("Filter drift", [-40.0, 100.0, 20.0]),
    ("Displacement", [0.251, -2.54, -2.08]),
  ] {
    tab.click(role(:tab, step))
    for lane, found in middle_values(tab) {
      expect found.is_near(expected[lane], 0.02 * expected[lane].abs())
    }
  }

  tab.click(role(:tab, "Velocity"))
  expect tab.texts(css(".peak-value")) == ["peak 3.16 cm/s", "peak 15.9 cm/s", "peak 6.35 cm/s"]
  expect tab.texts(css(".axis span")) == ["0 s", "10 s", "20 s", "30 s", "40 s"]
}

test "a gap is marked at every step, on its channel and then on its direction" {
  set_time_limit(120s)
  tab = open_with(bench_record(lost: ["X 30"]))
  for stage in Stage.all {
    tab.click(role(:tab, stage.title))
    marked = if Int(stage) < 3 { 0 } else { 1 }
    for lane in 0..3 {
      expect path(tab, lane, "filled")
        == if lane == marked { "M7498,-500H7748V500H7498Z" } else { "" }
    }
  }
}

test "a clipped lane is marked, and its peak is never shown without the warning" {
  set_time_limit(120s)
  tab = open_with(bench_record(limit: 10_500))
  for step in ["Filter drift", "Velocity", "Displacement"] {
    tab.click(role(:tab, step))
    expect tab.texts(css(".caption .verdict")) == ["Steady", "Clipped: unreliable", "Steady"]
    expect path(tab, 1, "at-limit") == "M4998,-500H5003V500H4998Z"
      and path(tab, 0, "at-limit") == ""
  }
}

// Corners from 0.25 to 1 Hz leave between a half and all of a 1 Hz burst.
test "the band spans what the nearby filters give" {
  set_time_limit(120s)
  tab = open_with(bench_record())
  tab.type("Filter corner", "14")
  tab.click(role(:tab, "Filter drift"))
  scale = tab.texts(css("#lane-1 .scale span"))[0].to_float() else 0.0
  heights = path(tab, 1, "band").words().list().filter_map(point => point.strip_prefix("5000,"))
  values = heights.map(height => -(height.to_float() else 0.0) / 500.0 * scale)
  expect values.size == 2 and values[0].is_near(100.0, 1.0) and values[1].is_near(49.8, 1.0)
}
