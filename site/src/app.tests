import test_tabs { css, open_tab }

with test_tabs

test "the page opens on an example, with a verdict for every peak" {
  set_time_limit(120s)
  tab = open_tab("/")
  expect tab.texts(css("h1")) == ["Oaxaca coast, over a patchy link"]
  expect tab.texts(css(".peak .verdict")) == [
    "Steady", "Steady", "Has filled gaps", "Steady", "Shifts with filter", "Has filled gaps",
    "Shifts with filter", "Depends on filter", "Shifts with filter",
  ]
  expect tab.texts(css("#peak-up-displacement h4")) == ["Up has gaps"]
  expect tab.texts(css("#headline"))[0]
    .starts_with("3 of the 9 peaks are steady. The most sensitive is east displacement")
}

test "another example takes its place" {
  set_time_limit(120s)
  tab = open_tab("/")
  tab.click("Near the fault")
  expect tab.count(css(".peak .verdict", text: "Clipped: unreliable")) == 6
  expect tab.has_text(css("#headline"), "6 are clipped")
  tab.click("Mexico City")
  expect tab.texts(css("#headline")) == ["All 9 peaks are steady."]
  expect tab.is_visible("A simulated record · 140 s at 50 samples a second")
}

test "the page fits a phone, with every step in reach" {
  set_time_limit(120s)
  tab = open_tab("/")
  tab.resize(390, 800)
  tab.click("Near the fault")
  expect not tab.overflows_horizontally(css("html"))
  expect not tab.overflows_horizontally(css("[role=tablist]"))
}
