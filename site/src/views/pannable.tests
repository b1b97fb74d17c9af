import test_tabs { css, role }
import ../helpers { bench_record, open_with }

with test_tabs

test "pointing reads all three lanes at one instant" {
  set_time_limit(120s)
  tab = open_with(bench_record())
  tab.click(role(:tab, "Remove offset"))
  tab.hover(css(".pannable"))
  expect tab.texts(css(".cursor")) == ["20 s"]
  expect tab.texts(css(".reading")) == ["100", "40.0", "20.0"]
  tab.hover(css("h1"))
  expect tab.count(css(".reading")) == 0
}

test "the buttons, keys and a drag move the view, and another record starts afresh" {
  set_time_limit(120s)
  tab = open_with(bench_record())
  tab.click("Zoom in")
  expect tab.texts(css(".axis span")) == ["10 s", "15 s", "20 s", "25 s", "30 s"]
  tab.press_in(css(".pannable"), "right")
  expect tab.texts(css(".axis span")) == ["15 s", "20 s", "25 s", "30 s"]
  width = tab.bounding_box(css(".pannable")).width
  tab.point_at(css(".pannable"), 0.1 * width, 60.0)
  tab.pointer_down()
  tab.point_at(css(".pannable"), 0.9 * width, 60.0)
  tab.pointer_up()
  tab.hover(css(".pannable"))
  expect tab.texts(css(".axis span")) == ["0 s", "5 s", "10 s", "15 s", "20 s"]
  tab.click("Mexico City")
  expect tab.texts(css(".axis span")).last() == "120 s"
}

test "the keyboard can read the lanes too" {
  set_time_limit(120s)
  tab = open_with(bench_record())
  tab.click(role(:tab, "Remove offset"))
  tab.press_in(css(".pannable"), "shift+right")
  expect tab.texts(css(".cursor")) == ["20 s"]
  expect tab.texts(css(".reading")) == ["100", "40.0", "20.0"]
  expect tab.is_visible(css(".keys"))
  tab.press("shift+right")
  expect tab.texts(css(".cursor")) == ["20.4 s"]
  tab.press("shift+left")
  tab.press("shift+left")
  expect tab.texts(css(".cursor")) == ["19.6 s"]
  expect tab.texts(css(".axis span")) == ["0 s", "10 s", "20 s", "30 s", "40 s"]
  tab.press("escape")
  expect tab.count(css(".reading")) == 0
}

test "with few samples in view, it reaches each of them, and stops at the last" {
  set_time_limit(120s)
  tab = open_with("rate: 10\ngain: 100\nlimit: 99\nazimuth: 0\n1 0 0\n2 0 0\n3 0 0\n4 0 0\n5 0 0")
  tab.click(role(:tab, "Order packets"))
  for (key, counts) in [("shift+right", [3, 4, 5, 5]), ("shift+left", [4, 3, 2, 1])] {
    for count in counts {
      tab.press_in(css(".pannable"), key)
      expect tab.texts(css(".reading"))[0] == "{count}.00"
    }
  }
}
