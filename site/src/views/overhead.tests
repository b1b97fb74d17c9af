import test_tabs { css, open_tab, wait }
import ../helpers { bench_record, open_with }

with test_tabs

test "the dot is where the traces say that the ground is" {
  set_time_limit(120s)
  tab = open_with(bench_record())
  tab.hover(css(".pannable"))
  expect tab.texts(css(".distance")) == ["3 cm"] and tab.is_visible("At 20.0 s")

  // That's 2.54 cm west and 0.251 cm north.
  expect tab.attribute(css(".here"), "cx") == "-847" and tab.attribute(css(".here"), "cy") == "-84"
}

test "a replay runs at true speed, pauses, and stops at the end" {
  set_time_limit(120s)
  tab = open_tab("/")
  tab.set_frame_rate(10)
  tab.click("Replay")
  wait(1s)
  before = seconds_shown(tab.texts(css(".note"))[0])
  wait(3s)
  tab.click("Pause")
  wait(5s)
  expect (seconds_shown(tab.texts(css(".note"))[0]) - before).is_near(3.0, 0.15)
  tab.click("Replay")
  wait(60s)
  expect tab.is_visible("Replay") and tab.count(css(".here")) == 0
}

fn seconds_shown(note: Str) -> F64 {
  note.words().list()[1].to_float() else panic("there's no time")
}

test "opening a shorter record stops a replay, and a clipped path says so" {
  set_time_limit(120s)
  tab = open_tab("/")
  tab.set_frame_rate(10)
  tab.click("Replay")
  wait(40s)
  tab.click("Near the fault")
  wait(1s)
  expect tab.is_visible("Replay") and tab.texts(css(".note")) == ["Clipped: unreliable"]
  expect tab.attribute(css(".plan .filled"), "d") != ""
}
