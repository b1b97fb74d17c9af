import test_tabs { css, open_tab, role, wait }
import ./helpers { open_with }
import ./stage { Stage }

with test_tabs

test "the page opens on an example, with a verdict for every peak" {
  set_time_limit(120s)
  tab = open_tab("/")
  expect tab.texts(css("h1")) == ["Oaxaca coast, over a patchy link"]
  expect tab.texts(css(".peak .verdict")) == [
    "Steady", "Steady", "Has filled gaps", "Steady", "Shifts with filter", "Has filled gaps",
    "Shifts with filter", "Depends on filter", "Shifts with filter",
  ]
  expect tab.texts(css("#peak-up-displacement h4")) == ["Up has gaps"]
  expect tab.texts(css("#headline"))[0]
    .starts_with("3 of the 9 peaks are steady. The most sensitive is east displacement")
}

test "another example takes its place" {
  set_time_limit(120s)
  tab = open_tab("/")
  tab.click("Near the fault")
  expect tab.count(css(".peak .verdict", text: "Clipped: unreliable")) == 6
  expect tab.has_text(css("#headline"), "6 are clipped")
  tab.click("Mexico City")
  expect tab.texts(css("#headline")) == ["All 9 peaks are steady."]
  expect tab.is_visible("A simulated record · 140 s at 50 samples a second")
}

test "the page fits a phone, with every step in reach" {
  set_time_limit(120s)
  tab = open_tab("/")
  tab.resize(390, 800)
  tab.click("Near the fault")
  expect not tab.overflows_horizontally(css("html"))
  expect not tab.overflows_horizontally(css("[role=tablist]"))
}

test "a record of one sample can be shown at every step, replayed and exported" {
  set_time_limit(120s)
  tab = open_with("rate: 10\ngain: 100\nlimit: 99\nazimuth: 0\n1 2 99")
  for stage in Stage.all {
    tab.click(role(:tab, stage.title))
    tab.hover(css(".pannable"))
    expect tab.count(css(".reading")) == 3
  }

  tab.click("Replay")
  wait(1s)
  tab.click("Show Z at 0 s")
  tab.click("Export record")
  expect tab.downloads().size == 1 and tab.count(css(".peak.clipped")) == 3
}

test "a link far down the page scrolls back to the traces" {
  set_time_limit(120s)
  tab = open_tab("/")
  tab.resize(1280, 700)
  tab.click("Show Z at 25.5 s")
  wait(1s)
  expect 0.0 <= tab.bounding_box(css(".pannable")).y < 350.0
}

test "clicking and typing at random breaks nothing" {
  set_time_limit(180s)
  tab = open_tab("/")
  tab.set_frame_rate(2)
  tab.run_random_steps(40)
}
