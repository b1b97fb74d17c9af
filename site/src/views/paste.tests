import math { pi }
import test_tabs { css, open_tab, role }
import ../examples/examples { Example }
import ../helpers {
  as_rows, bench_record, both_exports, by_direction, clipped, enter, export, open_with,
  paste_record, verdicts,
}

with test_tabs

// Velocity is acceleration over ω, and displacement is acceleration over ω², times 1 + 6 / (5ω)²
// for the burst's shape. The trapezoid rule takes off half a percent each time at 2 Hz.
test "a pasted record gives the peaks that were worked out by hand" {
  set_time_limit(120s)
  tab = open_with(bench_record())
  expect tab.count(css("dialog")) == 0 and tab.texts(css("h1")) == ["Test bench"]
  found = tab.texts(css(".peak strong")).map(text => text.to_float() else 0.0)
  for i, expected in [40.0, 100.0, 20.0, 3.16, 15.9, 6.36, 0.251, 2.54, 2.08] {
    expect found[i].is_near(expected, 0.006 * expected)
  }

  expect tab.texts(css("#headline")) == ["All 9 peaks are steady."]
}

// The exact acceleration, in cm/s², of a displacement of exp(−(t/2)²) cos(10πt) cm.
fn fast_wobble(t: F64) -> F64 {
  omega = 10.0 * pi
  (-t * t / 4.0).exp()
    * ((t * t / 4.0 - 0.5 - omega * omega) * (omega * t).cos() + t * omega * (omega * t).sin())
}

test "a low rate shrinks a displacement of 1 cm, which is still steady" {
  set_time_limit(120s)
  (rate, samples, peak) = each((31.25, 1250, "0.836"), (200.0, 8000, "0.996"))
  rows = List.filled_by(samples, i => {
    count = (fast_wobble(F64(i) / rate - 20.0) / 980.665 * 100_000.0).round().to_int_clamped()
    "{count} {count} {count}\n"
  })

  tab = open_with("rate: {rate}\ngain: 100000\nlimit: -524288 524287\nazimuth: 0\n" + rows.join(""))
  expect tab.texts(css(".peak strong"))[6..] == [peak, peak, peak]
  expect tab.texts(css("#headline")) == ["All 9 peaks are steady."]
}

test "a mistake is explained, and leaves the open record alone until it's mended" {
  set_time_limit(120s)
  tab = open_with(bench_record() + "X 41 12 oops")
  expect tab.texts(css("dialog .alert"))[0].starts_with("Line 129: “oops” isn't a count.")
  expect tab.texts(css("h1")) == ["Oaxaca coast, over a patchy link"]
  tab.click("Clear")
  tab.paste("The record's text", bench_record())
  expect tab.count(css("dialog .alert")) == 0
  tab.click("Process")
  expect tab.texts(css("h1")) == ["Test bench"]
}

test "a gain with spaces in it is refused at its line, but step 2 takes gains that far apart" {
  set_time_limit(120s)
  tab = open_with(Example.lake.text().replace("gain: 262144 262144 262144", "gain: 1 677 722"))
  expect tab.texts(css("dialog .alert")) == [
    "Line 4: The largest of these gains is over ten times the smallest. Write each number with no spaces in it.",
  ]
  expect tab.texts(css("h1")) == ["Oaxaca coast, over a patchy link"]
  tab.click("Cancel")
  enter(tab, "Calibrate", "Counts for one g on X", "1")
  expect export(tab, "Export peaks").has("# gain: 1 16352 16390")
}

test "a limit with a space in it is read as a lowest and a highest count" {
  set_time_limit(120s)
  tab = open_with(Example.lake.text().replace("limit: -524288 524287", "limit: 8 192"))
  expect both_exports(tab).all(file => file.has("# limit: 8 192"))
  expect verdicts(tab) == by_direction(clipped, clipped, clipped)
  expect tab.texts(css(".sideways .verdict")) == [clipped, clipped, clipped]
}

test "a gain with spaces in it is read as three gains if its pieces are alike" {
  set_time_limit(120s)
  tab = open_with(Example.lake.text().replace("gain: 262144 262144 262144", "gain: 268 435 456"))
  expect both_exports(tab).all(file => file.has("# gain: 268 435 456"))
}

test "a spreadsheet's CSV is read, though it pads the station's lines" {
  set_time_limit(180s)
  head = """
    station: Lake bed,,,
    rate: 50,,,
    gain: 262144,,,
    limit: -524288 524287,,,
    azimuth: 0,,,
    """
  rows = as_rows(true).lines()[6..].join("\n").replace(" ", ",")
  tab = open_with("{head}\n{rows}".replace(",", each(",", ";")))
  expect tab.texts(css("h1")) == ["Lake bed"]
  expect tab.texts(css("#headline")) == ["All 9 peaks are steady."]
  peaks = tab.texts(css(".peak strong"))
  tab.click("Mexico City")
  expect tab.texts(css(".peak strong")) == peaks
}

test "a half-finished paste outlasts Cancel, and an empty one is refused" {
  set_time_limit(120s)
  tab = open_tab("/")
  tab.click("Paste a record")
  tab.type("The record's text", "rate: 50")
  tab.click("Cancel")
  tab.click("Paste a record")
  expect tab.value("The record's text") == "rate: 50"
  tab.click("Clear")
  tab.click("Process")
  expect tab.is_visible("There are no counts here yet.")
  tab.click("Fill in an example")
  tab.click("Process")
  expect tab.attribute(role(:button, "Your record"), "aria-pressed") == "true"
}

test "a dropped file is processed, unless it isn't text" {
  set_time_limit(120s)
  tab = open_tab("/")
  tab.add_file("photo.jpg", "image/jpeg", [0xff, 0xd8, 0xff])
  tab.add_file("bench.txt", "text/plain", bench_record().bytes)
  tab.click("Paste a record")
  tab.drop_files(css(".drop-zone"), ["photo.jpg"])
  expect tab.is_visible("photo.jpg isn't a text file in UTF-8.")
  tab.drop_files(css(".drop-zone"), ["bench.txt"])
  expect tab.count(css("dialog")) == 0 and tab.texts(css("h1")) == ["Test bench"]
}

test "a second file isn't dropped in silence, since it may hold the clip" {
  set_time_limit(120s)
  tab = open_tab("/")
  tab.add_file("first.txt", "text/plain", bench_record().bytes)
  tab.add_file("late.txt", "text/plain", "X 40.02 20000".bytes)
  tab.click("Paste a record")
  tab.drop_files(css(".drop-zone"), ["first.txt", "late.txt"])
  expect tab.texts(css("dialog .alert"))
    == ["Open one file at a time. If a record is in several, paste them one after another."]
  expect tab.texts(css("h1")) == ["Oaxaca coast, over a patchy link"]
}

test "a file doesn't wipe out the station's lines that were just typed" {
  set_time_limit(120s)
  tab = open_tab("/")
  tab.add_file("rows.csv", "text/csv", "1,2,3".bytes)
  tab.click("Paste a record")
  tab.type("The record's text", "gain: 16410 16352 16390")
  tab.drop_files(css(".drop-zone"), ["rows.csv"])
  expect tab.value("The record's text") == "gain: 16410 16352 16390"
  expect tab.texts(css("dialog .alert"))
    == ["A file would replace the text that's here. Clear that first, or paste the file's text in."]
  tab.click("Clear")
  tab.drop_files(css(".drop-zone"), ["rows.csv"])
  expect tab.value("The record's text") == "1,2,3"
}

// Each piece has a clip of its own, so the page's list shows which of them were read.
test "whatever is typed and dropped together, it's all read, or nothing is and the text stays" {
  set_time_limit(300s)
  record = "rate: 10\ngain: 100\nlimit: 99\nazimuth: 0\n0 1 2 3\n0.1 1 2 3\n"
  typed = each("", record + "Z 0.2 99")
  names = each(["X"][..], ["X", "Y"][..], ["Y", "X"][..])
  tab = open_tab("/")
  for name in names {
    tab.add_file(name, "text/plain", (record + "{name} 0.2 99").bytes)
  }

  tab.click("Paste a record")
  tab.type("The record's text", typed)
  tab.drop_files(css(".drop-zone"), names)
  if tab.count(css("dialog")) == 0 {
    expect tab.count(css("#flaws td", text: "At the sensor's limit"))
      == names.size + if typed.is_empty() { 0 } else { 1 }
  } else {
    expect names.size > 1 or not typed.is_empty()
    expect tab.value("The record's text") == typed and tab.count(css("dialog .alert")) == 1
  }
}

test "your record is still there after a look at an example" {
  set_time_limit(120s)
  tab = open_with(bench_record())
  tab.click("Mexico City")
  tab.click("Your record")
  expect tab.is_visible("Starts at 0 · 40.02 s at 50 samples a second")
}

test "the next paste starts empty, so that two records don't mix, but the last can be edited" {
  set_time_limit(120s)
  tab = open_with(bench_record())
  tab.click("Paste a record")
  expect tab.value("The record's text") == ""
  tab.click("Edit your last record")
  expect tab.value("The record's text") == bench_record()
}

test "a reload asks first just when there's a record or a half-finished paste to lose" {
  set_time_limit(180s)
  state = each("nothing", "a draft", "a record", "a record behind an example")
  tab = open_tab("/")
  tab.click("Paste a record")
  if state == "a draft" { tab.type("The record's text", "rate: 50") }
  tab.click("Cancel")
  if state.starts_with("a record") { paste_record(tab, bench_record()) }
  if state.ends_with("example") { tab.click("Mexico City") }
  tab.reload()
  expect tab.browser_messages().has("Leave site?") == (state != "nothing")
}
