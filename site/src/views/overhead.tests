import test_tabs { BrowserTab, css, open_tab, wait }
import ../helpers { bench_record, enter, open_with }

with test_tabs

test "the dot is where the traces say that the ground is" {
  set_time_limit(120s)
  tab = open_with(bench_record())
  tab.hover(css(".pannable"))
  expect tab.texts(css(".distance")) == ["3 cm"] and tab.is_visible("At 20.0 s")

  // That's 2.54 cm west and 0.251 cm north.
  expect tab.attribute(css(".here"), "cx") == "-847" and tab.attribute(css(".here"), "cy") == "-84"
}

test "a replay runs at true speed, pauses, and stops at the end" {
  set_time_limit(120s)
  tab = open_tab("/")
  tab.set_frame_rate(10)
  tab.click("Replay")
  wait(1s)
  before = seconds_shown(tab.texts(css(".note"))[0])
  wait(3s)
  tab.click("Pause")
  wait(5s)
  expect (seconds_shown(tab.texts(css(".note"))[0]) - before).is_near(3.0, 0.15)
  tab.click("Replay")
  wait(60s)
  expect tab.is_visible("Replay") and tab.count(css(".here")) == 0
}

fn seconds_shown(note: Str) -> F64 {
  note.words().list()[1].to_float() else panic("there's no time")
}

test "opening a shorter record stops a replay, and a clipped path says so" {
  set_time_limit(120s)
  tab = open_tab("/")
  tab.set_frame_rate(10)
  tab.click("Replay")
  wait(40s)
  tab.click("Near the fault")
  wait(1s)
  expect tab.is_visible("Replay") and tab.texts(css(".note")) == ["Clipped: unreliable"]
  expect tab.attribute(css(".plan .filled"), "d") != ""
}

// The points of one of the drawing's paths, a list for each stretch.
fn stretches(tab: BrowserTab, kind: Str) -> List<List<Text>> {
  path = tab.attribute(css(".plan .{kind}"), "d") else panic("there's no {kind} path")
  path.split('M').list()[1..].map(stretch => stretch.words().list().map(point => Text(point)))
}

// X loses samples 900 to 949, and clips at sample 1000. It feeds east, then north, then both.
test "a gap and a clip are marked on the path, whichever way their channel points" {
  set_time_limit(120s)
  tab = open_with(bench_record(limit: 10_500, lost: ["X 18"]))
  for azimuth in ["90", "0", "30"] {
    enter(tab, "Rotate", "X points, in degrees from north", azimuth)
    whole = stretches(tab, "whole")[0]
    expect Set.of(stretches(tab, "filled")) == Set.of([whole[900..950] + [whole[949]]])
    expect Set.of(stretches(tab, "at-limit")) == Set.of([whole[1000..1001] + [whole[1000]]])
    expect tab.texts(css(".note")) == ["Clipped: unreliable"]
  }
}

test "the path has the gaps of both north and east, and nothing of up's" {
  set_time_limit(120s)
  tab = open_with(bench_record(lost: ["Y 18", "X 21", "Z 23"]) + "Z 19 20000")
  whole = stretches(tab, "whole")[0]
  expect stretches(tab, "filled")
    == [whole[900..950] + [whole[949]], whole[1050..1100] + [whole[1099]]]
  expect tab.count(css(".peak.clipped")) == 3 and stretches(tab, "at-limit") == []
  expect tab.texts(css(".note")) == ["Point at the traces to follow the ground."]
}

// The rate is twice what it should be, so every other sample is missing.
test "the longest record opens even if it has 60,000 gaps" {
  set_time_limit(120s)
  var text = "rate: 200\ngain: 4096\nlimit: 2048\nazimuth: 10\n"
  for i in 0..60_000 {
    text += "{(F64(i) / 100.0).to_fixed(2)},{i % 7},{i % 5},{i % 11}\n"
  }

  tab = open_tab("/")
  tab.add_file("long.txt", "text/plain", text.bytes)
  tab.click("Paste a record")
  tab.drop_files(css(".drop-zone"), ["long.txt"])
  expect tab.texts(css("h1")) == ["Unnamed station"] and tab.count(css(".peak.steady")) == 0
  tab.hover(css(".pannable"))
  expect tab.is_visible("At 300.0 s") and not stretches(tab, "filled").is_empty()
}
