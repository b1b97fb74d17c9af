import test_tabs { css, role }
import ../helpers { as_rows, bench_record, enter, open_with, strike, trim }

with test_tabs

// With a corner of 1 Hz and two poles, what's left of 2, 1 and 0.5 Hz is 16/17, 1/2 and 1/17.
test "the table and a peak's card agree on what each nearby filter gives" {
  set_time_limit(120s)
  tab = open_with(bench_record())
  tab.type("Filter corner", "14")
  tab.click(css("#trials button", text: "Acceleration"))
  cells = tab.texts(css("#trials td"))
  expect cells.size == 14 * 5 and cells[..5] == ["0.25 Hz", "2", "40.0", "99.6", "18.7"]
  expect cells[60..65] == ["1 Hz", "2", "37.7", "49.9", "1.22"]
  expect tab.texts(css("#trials tr:has(.chosen) td"))[1..4] == ["4", "40.0", "99.6"]
  expect tab.texts(css("#peak-east-acceleration .range")) == ["49.8 to 100"]
}

test "a clipped column says so" {
  set_time_limit(120s)
  tab = open_with(bench_record(limit: 10_500))
  expect tab.texts(css("#trials th"))[2..] == ["North, cm", "East, cm (clipped)", "Up, cm"]
}

test "all three columns stay in sight when each is suspect" {
  set_time_limit(120s)
  tab = open_with(bench_record())
  tab.resize(1280, 800)
  enter(tab, "Remove offset", "Seconds at rest", "20")
  tab.click(css("#trials button", text: "Acceleration"))
  expect tab.texts(css("#trials th"))[4] == "Up, cm/s² (suspect)"
  (panel, up) = (tab.bounding_box(css("#trials")), tab.bounding_box(css("#trials th:last-child")))
  expect up.x + up.width <= panel.x + panel.width
}

test "it says so for every quantity and direction, and follows the sensor when that's turned" {
  set_time_limit(120s)
  tab = open_with(bench_record(limit: 10_500) + "Z 19 -10500")
  enter(tab, "Rotate", "X points, in degrees from north", "180")
  for (quantity, unit) in [
    ("Acceleration", "cm/s²"), ("Velocity", "cm/s"), ("Displacement", "cm"),
  ] {
    tab.click(css("#trials button", text: quantity))
    expect tab.texts(css("#trials th"))[2..]
      == ["North, {unit} (clipped)", "East, {unit}", "Up, {unit} (clipped)"]
  }

  tab.click("Reset all settings")
  for (quantity, unit) in [("Acceleration", "cm/s²"), ("Velocity", "cm/s")] {
    tab.click(css("#trials button", text: quantity))
    expect tab.texts(css("#trials th"))[2..]
      == ["North, {unit}", "East, {unit} (clipped)", "Up, {unit} (clipped)"]
  }
}

// X is disputed at 0.1 s and missing at 0.2 s, and Y is the other way round. Z starts late, and has
// a disputed copy at the limit.
test "a gap that's partly disputed isn't said never to have arrived" {
  set_time_limit(120s)
  tab = open_with("""
    rate: 10
    gain: 100
    limit: 99
    azimuth: 30
    X 0 1 2
    X 0.1 7
    X 0.3 4 5 6 7
    Y 0 1 2
    Y 0.3 4 5 6 7
    Y 0.3 8
    Z 0.3 4 5 6 7
    Z 0.5 99 99
    """)
  expect tab.texts(css("#flaws td")) == [
    "Filled: never arrived", "Z", "0 s", "3", "Show",
    "Filled: missing or disputed", "X", "0.1 s", "2", "Show",
    "Filled: missing or disputed", "Y", "0.2 s", "2", "Show",
    "Filled: copies disagree", "Z", "0.5 s", "2", "Show",
    "At the sensor's limit", "Z", "0.5 s", "2", "Show",
  ]
}

test "a leap second overlaps the second after it" {
  set_time_limit(120s)
  tab = open_with("""
    rate: 10
    gain: 100
    limit: 99
    azimuth: 0
    2016-12-31T23:59:59.9Z 1 2 3
    2016-12-31T23:59:60.0Z 4 5 6
    2017-01-01T00:00:00.0Z 7 8 9
    """)
  expect tab.is_visible("Starts at 2016-12-31T23:59:59.9Z · 0.2 s at 10 samples a second")
  expect tab.texts(css("#flaws td")) == [
    "Filled: copies disagree", "X", "0.1 s", "1", "Show",
    "Filled: copies disagree", "Y", "0.1 s", "1", "Show",
    "Filled: copies disagree", "Z", "0.1 s", "1", "Show",
  ]
}

test "each gap and clip is listed in order, and can be found on the traces" {
  set_time_limit(120s)
  tab = open_with(bench_record(limit: 10_500, lost: ["Z 30", "Z 31"]) + "Y 3.5 7 7 7")
  expect tab.texts(css("#flaws td")) == [
    "Filled: copies disagree", "Y", "3.5 s", "3", "Show",
    "At the sensor's limit", "X", "20 s", "1", "Show",
    "Filled: never arrived", "Z", "30 s", "100", "Show",
  ]
  tab.click("Show Z at 30 s")
  expect tab.attribute(role(:tab, "Order packets"), "aria-selected") == "true"
  expect tab.texts(css(".axis span")) == ["28 s", "29 s", "30 s", "31 s", "32 s", "33 s", "34 s"]
  tab.click("Mexico City")
  expect tab.has_text(css("#flaws"), "Every sample arrived")
}

const no_times = "Gaps can't be found without times."

test "rows with no times aren't said to have all arrived" {
  set_time_limit(120s)
  lines = as_rows(false).lines().map(line => Text(line))
  tab = open_with((lines[..6 + 2100] + lines[6 + 2150..]).join("\n"))
  expect not tab.screen().contains("sample arrived") and tab.has_text(css("#flaws"), no_times)
  tab.click("Mexico City")
  expect tab.has_text(css("#flaws"), "Every sample arrived")
    and not tab.has_text(css("#flaws"), no_times)
}

test "whatever else is listed, the list says that gaps can't be found just when there are no times" {
  set_time_limit(180s)
  (rows, has_times) = each(("1 2 3\n2 3 4\n3 4 5", false), ("0 1 2 3\n0.1 2 3 4\n0.2 3 4 5", true))
  limit = each(99, 5)
  tab = open_with("rate: 10\ngain: 100\nlimit: {limit}\nazimuth: 0\n{rows}")
  for step in ["as pasted", "trimmed", "struck"] {
    if step == "trimmed" { trim(tab, "0", "0.1") }
    if step == "struck" { strike(tab, "X", "0", "0") }
    expect tab.has_text(css("#flaws"), no_times) != has_times
    expect tab.screen().contains("sample arrived")
      == (has_times and limit == 99 and step != "struck")
  }
}

test "a peak's time leads to it on the traces" {
  set_time_limit(120s)
  tab = open_with(bench_record())
  tab.click("Show the peak up acceleration")
  expect tab.attribute(role(:tab, "Filter drift"), "aria-selected") == "true"
  expect tab.texts(css("#peak-up-acceleration button")) == ["at 20.0 s"]
  expect tab.texts(css(".axis span")) == ["18 s", "19 s", "20 s", "21 s", "22 s"]
}
