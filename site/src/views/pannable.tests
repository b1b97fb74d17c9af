import test_tabs { css, role }
import ../helpers { bench_record, open_with }

with test_tabs

test "pointing reads all three lanes at one instant" {
  set_time_limit(120s)
  tab = open_with(bench_record())
  tab.click(role(:tab, "Remove offset"))
  tab.hover(css(".pannable"))
  expect tab.texts(css(".cursor")) == ["20 s"]
  expect tab.texts(css(".reading")) == ["100", "40.0", "20.0"]
  tab.hover(css("h1"))
  expect tab.count(css(".reading")) == 0
}

test "the buttons, keys and a drag move the view, and another record starts afresh" {
  set_time_limit(120s)
  tab = open_with(bench_record())
  tab.click("Zoom in")
  expect tab.texts(css(".axis span")) == ["10 s", "15 s", "20 s", "25 s", "30 s"]
  tab.press_in(css(".pannable"), "right")
  expect tab.texts(css(".axis span")) == ["15 s", "20 s", "25 s", "30 s"]
  width = tab.bounding_box(css(".pannable")).width
  tab.point_at(css(".pannable"), 0.1 * width, 60.0)
  tab.pointer_down()
  tab.point_at(css(".pannable"), 0.9 * width, 60.0)
  tab.pointer_up()
  tab.hover(css(".pannable"))
  expect tab.texts(css(".axis span")) == ["0 s", "5 s", "10 s", "15 s", "20 s"]
  tab.click("Mexico City")
  expect tab.texts(css(".axis span")).last() == "120 s"
}
