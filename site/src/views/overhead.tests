import test_tabs { BrowserTab, css, open_tab, wait }
import ../examples/examples { Example }
import ../helpers {
  bench_record, clipped, drop_record, enter, export, gapped, longest_record, mexico_city, open_with,
  peaks_along, shifting, steady, strike, suspect, trim, with_aftershock, with_counts,
}

with test_tabs

test "the dot is where the traces say that the ground is" {
  set_time_limit(120s)
  tab = open_with(bench_record())
  tab.hover(css(".pannable"))
  expect tab.texts(css(".distance")) == ["3 cm"] and tab.is_visible("At 20.0 s")

  // That's 2.54 cm west and 0.251 cm north.
  expect tab.attribute(css(".here"), "cx") == "-847" and tab.attribute(css(".here"), "cy") == "-84"
}

test "a replay runs at true speed, pauses, and stops at the end" {
  set_time_limit(120s)
  tab = open_tab("/")
  tab.set_frame_rate(10)
  tab.click("Replay")
  wait(1s)
  before = seconds_shown(tab.texts(css(".note"))[0])
  wait(3s)
  tab.click("Pause")
  wait(5s)
  expect (seconds_shown(tab.texts(css(".note"))[0]) - before).is_near(3.0, 0.15)
  tab.click("Replay")
  wait(60s)
  expect tab.is_visible("Replay") and tab.count(css(".here")) == 0
}

fn seconds_shown(note: Str) -> F64 {
  note.words().list()[1].to_float() else panic("there's no time")
}

test "opening a shorter record stops a replay, and a clipped path says so" {
  set_time_limit(120s)
  tab = open_tab("/")
  tab.set_frame_rate(10)
  tab.click("Replay")
  wait(40s)
  tab.click("Near the fault")
  wait(1s)
  expect tab.is_visible("Replay") and tab.texts(css(".note")) == [clipped]
  expect tab.attribute(css(".plan .filled"), "d") != ""
}

// The points of one of the drawing's paths, a list for each stretch.
fn stretches(tab: BrowserTab, kind: Str) -> List<List<Text>> {
  path = tab.attribute(css(".plan .{kind}"), "d") else panic("there's no {kind} path")
  path.split('M').list()[1..].map(stretch => stretch.words().list().map(point => Text(point)))
}

// X loses samples 900 to 949, and clips at sample 1000. It feeds east, then north, then both.
test "a gap and a clip are marked on the path, whichever way their channel points" {
  set_time_limit(120s)
  tab = open_with(bench_record(limit: 10_500, lost: ["X 18"]))
  for azimuth in ["90", "0", "30"] {
    enter(tab, "Rotate", "X points, in degrees from north", azimuth)
    whole = stretches(tab, "whole")[0]
    expect Set.of(stretches(tab, "filled")) == Set.of([whole[900..950] + [whole[949]]])
    expect Set.of(stretches(tab, "at-limit")) == Set.of([whole[1000..1001] + [whole[1000]]])
    expect tab.texts(css(".note")) == [clipped]
  }
}

test "the path has the gaps of both north and east, and nothing of up's" {
  set_time_limit(120s)
  tab = open_with(bench_record(lost: ["Y 18", "X 21", "Z 23"]) + "Z 19 20000")
  whole = stretches(tab, "whole")[0]
  expect stretches(tab, "filled")
    == [whole[900..950] + [whole[949]], whole[1050..1100] + [whole[1099]]]
  expect tab.count(css(".peak.clipped")) == 3 and stretches(tab, "at-limit") == []
  expect tab.texts(css(".note")) == ["Point at the traces to follow the ground."]
}

// The rate is twice what it should be, so every other sample is missing.
test "the longest record opens even if it has 60,000 gaps" {
  set_time_limit(120s)
  tab = open_tab("/")
  drop_record(tab, longest_record(second => {
    List
      .filled_by(100, hundredths => {
        i = 100 * second + hundredths
        "{second}.{hundredths.zero_pad(2)},{i % 7},{i % 5},{i % 11}\n"
      })
      .join("")
  }))

  expect tab.texts(css("h1")) == ["Unnamed station"] and tab.count(css(".peak.steady")) == 0
  expect tab.count(css(".sideways .verdict")) == 3 and tab.count(css(".sideways .steady")) == 0
  tab.hover(css(".pannable"))
  expect tab.is_visible("At 300.0 s") and not stretches(tab, "filled").is_empty()
}

fn readings(tab: BrowserTab) -> List<Text> { tab.texts(css(".sideways .size")) }

fn judged(tab: BrowserTab) -> List<Text> { tab.texts(css(".sideways .verdict")) }

// Where the mark is, to the east and to the south, once it's seen to be on the path.
fn mark(tab: BrowserTab) -> (Int, Int) {
  (x, y) = (tab.attribute(css(".plan .tip"), "cx"), tab.attribute(css(".plan .tip"), "cy"))
  place = point("{x else ""},{y else ""}")
  expect stretches(tab, "whole")[0]
    .map(point)
    .any(((east, south)) => { (east - place.0).abs() + (south - place.1).abs() <= 18 })

  place
}

fn point(pair: Str) -> (Int, Int) {
  (x, some(y)) = pair.cut(',') else panic("a point has two numbers")
  (x.to_int() else panic("no x"), y.to_int() else panic("no y"))
}

test "Mexico City has three horizontal peaks, and its mark is at the path's western tip" {
  set_time_limit(120s)
  tab = open_tab("/")
  tab.click("Mexico City")
  expect tab.texts(css(".sideways h4")) == ["Acceleration", "Velocity", "Displacement"]
  expect readings(tab) == [
    "96.0 cm/s² at 42.5 s toward 87°",
    "26.6 cm/s at 42.2 s toward 268°",
    "7.84 cm at 42.7 s toward 276°",
  ]
  expect judged(tab) == [steady, steady, steady] and tab.count(css(".spread")) == 0
  expect stretches(tab, "whole")[0].map(pair => point(pair).0).min() == mark(tab).0
}

test "turning the sensor turns the bearings, and leaves the sizes, times and verdicts" {
  set_time_limit(120s)
  tab = open_tab("/")
  for (azimuth, bearings) in [
    ("27", [119, 202, 261]),
    ("117", [209, 292, 351]),
    ("297", [29, 112, 171]),
  ] {
    enter(tab, "Rotate", "X points, in degrees from north", azimuth)
    expect readings(tab) == [
      "239 cm/s² at 17.0 s toward {bearings[0]}°",
      "24.1 cm/s at 16.4 s toward {bearings[1]}°",
      "8.14 cm at 17.7 s toward {bearings[2]}°",
    ]
    expect judged(tab) == [steady, steady, shifting]
    expect tab.texts(css(".spread")) == ["6.59 to 9.37"]
  }
}

// The ring is at 8 cm, so 7.20 cm toward 35° is about 516 to the east and 737 to the north.
test "the horizontal peaks and the mark follow the filter" {
  set_time_limit(120s)
  tab = open_tab("/")
  expect mark(tab).0 < -800
  tab.type("Filter corner", "10")
  expect readings(tab) == [
    "237 cm/s² at 17.0 s toward 119°",
    "22.9 cm/s at 16.4 s toward 194°",
    "7.20 cm at 19.0 s toward 35°",
  ]
  (east, south) = mark(tab)
  expect (east - 516).abs() <= 8 and (south + 737).abs() <= 8
}

test "equal channels point halfway between them, and a bearing of 359.7 is 0" {
  set_time_limit(120s)
  lines = Example.lake.text().lines().map(line => Text(line))
  copies = lines.filter(line => line.starts_with("X ")).map(line => line.replace("X", "Y"))
  tab = open_with((lines.filter(line => not line.starts_with("Y ")) + copies).join("\n"))
  expect ["north", "east"].all(lane => peaks_along(tab, lane) == ["70.9", "20.6", "6.61"])
  for (azimuth, out, back) in [("0", 45, 225), ("314.7", 0, 180)] {
    enter(tab, "Rotate", "X points, in degrees from north", azimuth)
    expect readings(tab) == [
      "100 cm/s² at 46.1 s toward {out}°",
      "29.2 cm/s at 45.6 s toward {back}°",
      "9.35 cm at 46.1 s toward {back}°",
    ]
  }
}

test "a trimmed record's horizontal peaks are timed from the whole record's first sample" {
  set_time_limit(180s)
  tab = open_with(with_aftershock())
  trim(tab, "140", "300")
  expect readings(tab) == [
    "24.0 cm/s² at 182.5 s toward 87°",
    "6.64 cm/s at 182.2 s toward 268°",
    "1.96 cm at 182.7 s toward 276°",
  ]
  expect stretches(tab, "whole")[0].map(pair => point(pair).0).min() == mark(tab).0
}

test "ground that only moves up and down has horizontal peaks of zero, with no bearing" {
  set_time_limit(120s)
  tab = open_with(mexico_city((channel, _, counts) => {
    if channel == "Z" { counts } else { counts.map(_ => 417) }
  }))

  expect readings(tab) == ["0 cm/s² at 0.0 s", "0 cm/s at 0.0 s", "0 cm at 0.0 s"]
  expect judged(tab) == [suspect, suspect, suspect] and mark(tab) == (0, 0)
  expect export(tab, "Export peaks")
    .has("# peak horizontal velocity: 0.000000 at 0.0 s - {suspect}")
}

test "a spike makes the horizontal peaks suspect, and striking it out leaves them with a gap" {
  set_time_limit(120s)
  tab = open_with(with_counts("X", 100.0, [250_000]))
  expect readings(tab)[0] == "917 cm/s² at 100.0 s toward 0°"
  expect judged(tab) == [suspect, suspect, suspect]
  strike(tab, "X", "100", "100")
  expect readings(tab)[0] == "96.0 cm/s² at 42.5 s toward 87°"
  expect judged(tab) == List.filled(3, Text(gapped))
  expect tab.count(css(".sideways small")) == 0
}

test "a hit clips the horizontal peaks even when it's trimmed off, and a gap is still noted" {
  set_time_limit(120s)
  tab = open_with(with_counts("Y", 130.0, [524_287]))
  trim(tab, "0", "125")
  strike(tab, "X", "100", "100")
  expect readings(tab)[0] == "96.0 cm/s² at 42.5 s toward 87°"
  expect judged(tab) == List.filled(3, Text(clipped))
  expect tab.count(css(".sideways small", text: "has gaps")) == 3
}

test "on a phone, each horizontal peak takes two lines" {
  set_time_limit(120s)
  tab = open_tab("/")
  tab.resize(360, 800)
  for example in Example.all {
    tab.click(example.title)
    expect not tab.overflows_horizontally(css(".sideways"))
    expect tab.bounding_boxes(css(".sideways article")).all(box => box.height < 60.0)
  }
}
