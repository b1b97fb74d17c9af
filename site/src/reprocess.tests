// What's kept when the text of your own record is processed again.
import test_tabs { BrowserTab, css, open_tab }
import ./examples/examples { Example }
import ./helpers {
  both_exports, change_the_settings, drop_record, enter, export, longest_record, open_with,
  packets_at, paste_record, strike, trim, with_counts,
}

with test_tabs

fn edit_last_record(tab: BrowserTab, before: Str, after: Str) {
  tab.click("Paste a record")
  tab.click("Edit your last record")
  if before != after {
    text = tab.value("The record's text")
    expect text.contains(before)
    tab.click("Clear")
    tab.paste("The record's text", text.replace(before, after))
  }

  tab.click("Process")
  expect tab.count(css("dialog")) == 0
}

fn edited_record() -> BrowserTab {
  tab = open_with(with_counts("X", 100.0, [250_000]))
  tab.click("Strike out the spike on X at 100 s")
  trim(tab, "2", "125")
  enter(tab, "Rotate", "X points, in degrees from north", "30")
  tab
}

// The north and east accelerations, the azimuth, and the trim and strikes.
fn summary(tab: BrowserTab) -> Text {
  edits = tab.texts(css(".record p"))[0].split_text(" · ").list()[2..].map(part => Text(part))
  (tab.texts(css(".peak strong"))[..2] + tab.texts(css(".step small"))[3..4] + edits).join(", ")
}

test "correcting the limit or the azimuth keeps your trim and strikes" {
  set_time_limit(240s)
  tab = edited_record()
  expect summary(tab) == "68.6, 85.9, by 30°, kept from 2 to 125 s, 1 strike"
  before = both_exports(tab)
  edit_last_record(tab, "", "")
  expect both_exports(tab) == before
  tab.click("Oaxaca coast")
  edit_last_record(tab, "limit: -524288 524287", "limit: 1000000")
  expect summary(tab) == "68.6, 85.9, by 30°, kept from 2 to 125 s, 1 strike"
  expect both_exports(tab)[1].has("# limit: -1000000 1000000")
  edit_last_record(tab, "azimuth: 0", "azimuth: 90")
  expect summary(tab) == "95.9, 70.9, by 90°, kept from 2 to 125 s, 1 strike"
}

test "another rate or another count starts afresh" {
  set_time_limit(180s)
  (before, after) = each(("rate: 50", "rate: 100"), (" 250000 ", " 250001 "))
  tab = edited_record()
  edit_last_record(tab, before, after)
  expect summary(tab).ends_with(", by 0°") and not tab.is_visible("Reset all settings")
}

fn says_when_edits_are_kept(tab: BrowserTab) -> Bool {
  tab.click("Paste a record")
  says = tab.has_text(css("dialog"), "kept only if the rate and counts stay the same")
  tab.click("Edit your last record")
  expect tab.has_text(css("dialog"), "kept only if the rate and counts stay the same") == says
  tab.click("Clear")
  tab.click("Cancel")
  says
}

test "the dialog says when they're kept just while your own record has a trim or a strike" {
  set_time_limit(180s)
  is_trim = each(true, false)
  tab = open_with(with_counts("X", 100.0, [250_000]))
  enter(tab, "Rotate", "X points, in degrees from north", "30")
  expect not says_when_edits_are_kept(tab)
  tab.click("Oaxaca coast")
  if is_trim { trim(tab, "2", "50") } else { strike(tab, "Z", "2", "3") }
  expect not says_when_edits_are_kept(tab)
  tab.click("Your record")
  if is_trim { trim(tab, "2", "50") } else { strike(tab, "Z", "2", "3") }
  expect says_when_edits_are_kept(tab)
  tab.click("Oaxaca coast")
  expect says_when_edits_are_kept(tab)
}

const station = "station: A\nrate: 10\ngain: 100 200 300\nlimit: 99\nazimuth: 0\n"
const packets = "X 0 1 2 3 4\nY 0 5 6 7 8\nZ 0 9 8 7 6\n"

fn exported_settings(tab: BrowserTab) -> List<Text> {
  names = [
    "# gain", "# azimuth", "# offset", "# gaps filled with", "# filter", "# trim", "# strike",
  ]
  export(tab, "Export peaks").filter(line => names.has(line.cut(':').0))
}

// Changes every setting of a small record, and then processes it with `before` changed to `after`.
fn settings_after(tab: BrowserTab, before: Str, after: Str, by_example: Bool) -> List<Text> {
  paste_record(tab, station + packets)
  strike(tab, "Y", "0.2", "0.2")
  trim(tab, "0.1", "0.3")
  change_the_settings(tab)
  if by_example { tab.click("Near the fault") }
  paste_record(tab, (station + packets).replace(before, after))
  exported_settings(tab)
}

test "any text with the same rate and samples keeps each setting that it doesn't change" {
  set_time_limit(300s)
  by_example = each(false, true)
  tab = open_with(station + packets)
  as_set = "196133 -49033.25 300"
  for (before, after, gains, azimuth) in [
    ("station: A", "# A note\nstation: B", as_set, "180"),
    ("rate: 10", "rate: 10.0", as_set, "180"),
    ("limit: 99", "limit: 9", as_set, "180"),
    ("gain: 100 200 300", "gain: 100.0 -200 400", "196133 -200 400", "180"),
    ("gain: 100 200 300", "gain: 200", "200 -49033.25 200", "180"),
    ("azimuth: 0", "azimuth: 90", as_set, "90"),
    (packets, "Z 7.2 7 6\nY 7 5 6 7 8\nZ 7 9 8 7\nX 7 1 2 3 4\nY 7 5 6 7 8", as_set, "180"),
    (packets, "1 5 9\n2 6 8\n3 7 7\n4 8 6", as_set, "180"),
  ] {
    expect settings_after(tab, before, after, by_example) == [
      "# gain: {gains}",
      "# azimuth: {azimuth}",
      "# offset: mean of the first 2.5 s of the trim",
      "# gaps filled with: a straight line",
      "# filter: Butterworth high-pass at 0.05 Hz with 2 poles each way",
      "# trim: kept from 0.1 to 0.3 s",
      "# strike: Y from 0.2 to 0.2 s",
    ]
  }
}

test "any other text keeps none, even if it differs only where it's trimmed off or struck out" {
  set_time_limit(300s)
  by_example = each(false, true)
  tab = open_with(station + packets)
  fresh = exported_settings(tab)
  for (before, after) in [
    ("rate: 10", "rate: 10.001"),
    ("X 0 1 2", "X 0 0 2"),
    ("5 6 7 8", "5 6 0 8"),
    ("9 8 7 6", "9 8 7"),
    ("9 8 7 6", "9 8 7 6 5"),
    ("9 8 7 6", "9 8 7 6\nZ 0.3 0"),
  ] {
    expect settings_after(tab, before, after, by_example) == fresh
  }
}

test "an example's settings don't pass to a paste of its own text" {
  set_time_limit(120s)
  tab = open_with(station + packets)
  tab.click("Near the fault")
  trim(tab, "2", "30")
  paste_record(tab, Example.fault.text())
  expect not tab.is_visible("Reset all settings")
}

// In its last second, X is stuck and Y jumps by 3003 counts.
test "the longest record keeps its trim, and is judged by its corrected limit" {
  set_time_limit(300s)
  counts = " 3 -3".repeat(100)
  text = longest_record(second => {
    if second < 599 { return packets_at(second, counts, counts, counts) }
    packets_at(second, " 50".repeat(200), "{" 3 -3".repeat(99)} 1500 -1503", counts)
  })

  tab = open_tab("/")
  var said = List<List<Text>>()
  for limit in [4096, 2048] {
    drop_record(tab, text.replace("limit: 2048", "limit: {limit}"))
    if limit == 4096 { trim(tab, "1", "600") }
    said.push(tab.texts(css(".alert")).map(caution => Text(caution.cut_text(" s. ").0)))
  }

  expect tab.texts(css(".record p"))[0].ends_with(" · kept from 1 to 599.995 s")
  expect said.map(cautions => cautions.has("X is stuck from 599 to 599.995")) == [true, true]
  expect said.map(cautions => cautions.has("Y wraps at 599.995")) == [false, true]
}
