// Good records that are spoiled in one way each, and all that the page and its exports say of them.
import test_tabs { BrowserTab, css, role }
import ./examples/examples { Example }
import ./helpers { enter, export, open_with }
import ./motion/motion { Quantity }
import ./stage { stage_of }

with test_tabs

const steady = "Steady"
const suspect = "Suspect record"

// The Mexico City example, with new counts for each packet from its channel, time and counts. A
// packet that's left with none is left out.
fn mexico_city(change: fn(Str, F64, List<Int>) -> List<Int>) -> Text {
  var text = ""
  for line in Example.lake.text().lines() {
    words = line.words().list()
    if words[0] is not "X" | "Y" | "Z" {
      text += "{line}\n"
      continue
    }

    time = words[1].to_float() else panic("a packet has no time")
    sent = words[2..].map(word => word.to_int() else panic("{word} isn't a count"))
    counts = change(words[0], time, sent).map(count => "{count}")
    if not counts.is_empty() { text += "{words[0]} {words[1]} {counts.join(" ")}\n" }
  }

  text
}

// The nine verdicts on the cards, once the traces, the table and both exports are seen to agree.
fn verdicts(tab: BrowserTab) -> List<Text> {
  cards = tab.texts(css(".peak .verdict"))
  for i, quantity in Quantity.all {
    tab.click(role(:tab, stage_of(quantity).title))
    expect tab.texts(css(".caption .verdict")) == cards[3 * i..3 * i + 3]
    tab.click(css("#trials button", text: quantity.label))
    expect tab.texts(css("#trials th"))[2..].map(title => title.ends_with(" (suspect)"))
      == cards[3 * i..3 * i + 3].map(card => card == suspect)
  }

  (record, peaks) = (export(tab, "Export record"), export(tab, "Export peaks"))
  for lines in [record, peaks] {
    notes = lines.filter(line => line.starts_with("# peak "))
    expect notes.map(line => Text(line.split_text(" - ").list()[1])) == cards
  }

  rows = peaks.filter(line => not line.starts_with("#"))
  expect rows[1..].map(row => row.ends_with(",suspect"))
    == cards.flat_map(card => List.filled(14, card == suspect))
  cards
}

// The cautions on the page, once both exports are seen to have the same.
fn cautions(tab: BrowserTab) -> List<Text> {
  shown = tab.texts(css(".alert"))
  for button in ["Export record", "Export peaks"] {
    lines = export(tab, button).filter(line => line.starts_with("# caution"))
    expect lines == shown.map(caution => "# caution: {caution}")
  }

  shown
}

fn by_direction(north: Str, east: Str, up: Str) -> List<Text> {
  row: List<Text> = [north, east, up]
  row + row + row
}

// A direction's peak acceleration, velocity and displacement.
fn peaks_along(tab: BrowserTab, direction: Str) -> List<Text> {
  tab.texts(css(".peak[id^=peak-{direction}] strong"))
}

fn flat_top(channel: Str, counts: Str) -> Text {
  "{channel} has a flat top at {counts} counts. It may have clipped there. Check the limit."
}

test "a channel that's held below the limit makes the peaks that it feeds suspect" {
  set_time_limit(120s)
  tab = open_with(mexico_city((channel, _, counts) => {
    counts.map(count => if channel == "Y" { count.clamp(-15_000, 15_000) } else { count })
  }))

  expect peaks_along(tab, "east") == ["75.5", "19.3", "10.5"]
  expect verdicts(tab) == by_direction(steady, suspect, steady)
  expect cautions(tab) == [flat_top("Y", "-15000 and 15000")]
  expect tab.texts(css("#headline"))
    == ["6 of the 9 peaks are steady. 3 are from a suspect record: see the cautions above."]
}

test "so does a limit that's entered too high, and their gaps are still noted" {
  set_time_limit(120s)
  tab = open_with(Example.fault.text().replace("limit: -8192 8191", "limit: 16384"))
  expect verdicts(tab)
    == [suspect, suspect, steady, suspect, suspect, steady, suspect, suspect, "Shifts with filter"]
  expect cautions(tab) == [flat_top("X", "-8192"), flat_top("Y", "-8192 and 8191")]
  expect tab.count(css(".peak.suspect h4 small")) == 6 and tab.count(css(".suspect .range")) == 6
  expect export(tab, "Export record").count(line => line.ends_with("{suspect} - Has filled gaps"))
    == 6
  expect tab.has_text(css("#headline"), "The most sensitive of the rest is up displacement")
}

fn with_z_at_50_s(first: [Int]) -> Text {
  mexico_city((channel, time, counts) => {
    if channel == "Z" and time == 50.0 { first + counts[first.size..] } else { counts }
  })
}

test "three samples in a row, with a step of 10 beside them, are a flat top" {
  set_time_limit(120s)
  tab = open_with(with_z_at_50_s([19_990, 20_000, 20_000, 20_000, 19_991]))
  expect verdicts(tab) == by_direction(steady, steady, suspect)
  expect cautions(tab) == [flat_top("Z", "20000")]
}

test "a smaller step isn't, and nor are two samples" {
  set_time_limit(120s)
  (first, peak) =
    each(([19_991, 20_000, 20_000, 20_000, 19_991][..], "42.8"), ([20_000, 20_000][..], "43.4"))
  tab = open_with(with_z_at_50_s(first))
  expect cautions(tab) == [] and verdicts(tab)[2] == steady and peaks_along(tab, "up")[0] == peak
}

const end_caution = "The ground is still moving at the end or the shaking is little above the noise. The peak may have been missed."

fn start_caution(seconds: Int) -> Text {
  "The ground isn't still in the first {seconds} s. The offset may be wrong unless you shorten the rest in step 3. If the record began late then the peak may have been missed."
}

fn between(from: F64, to: F64) -> Text {
  mexico_city((_, time, counts) => if from <= time < to { counts } else { [] })
}

test "a record that ends or begins while the ground shakes has nine suspect peaks" {
  set_time_limit(120s)
  (from, to, caution, east) =
    each((0.0, 30.0, Text(end_caution), "18.0"), (55.0, 140.0, start_caution(5), "24.2"))
  tab = open_with(between(from, to))
  expect peaks_along(tab, "east")[0] == east
  expect verdicts(tab) == by_direction(suspect, suspect, suspect) and cautions(tab) == [caution]
  expect tab.texts(css("#headline"))
    == ["None of the 9 peaks is steady. 9 are from a suspect record: see the cautions above."]
}

test "one that ends after the shaking has none, unless its rest is made too long" {
  set_time_limit(120s)
  tab = open_with(between(0.0, 120.0))
  expect verdicts(tab) == by_direction(steady, steady, steady) and cautions(tab) == []
  enter(tab, "Remove offset", "Seconds at rest", "60")
  expect verdicts(tab) == by_direction(suspect, suspect, suspect)
  expect cautions(tab) == [start_caution(60)]
}

test "a dead channel makes the peaks that it feeds suspect, whichever way the sensor is turned" {
  set_time_limit(120s)
  tab = open_with(mexico_city((channel, _, counts) => {
    counts.map(count => if channel == "X" { 3742 } else { count })
  }))

  expect peaks_along(tab, "north") == ["0", "0", "0"]
  expect verdicts(tab) == by_direction(suspect, steady, steady)
  enter(tab, "Rotate", "X points, in degrees from north", "27")
  expect peaks_along(tab, "north")[0] == "43.5" and peaks_along(tab, "east")[0] == "85.4"
  expect verdicts(tab) == by_direction(suspect, suspect, steady)
  expect cautions(tab)
    == ["X never changes. If it's disconnected then every peak that it feeds is wrong."]
}

// Mexico City as a spreadsheet's rows. Its packets come in order, and none is lost or repeated.
fn as_rows(has_times: Bool) -> Text {
  lines = Example.lake.text().lines().map(line => Text(line))
  columns = ["X ", "Y ", "Z "].map(channel => {
    lines
      .filter(line => line.starts_with(channel))
      .flat_map(line => line.words().list()[2..].map(word => Text(word)))
  })

  rows = List.filled_by(7000, i => {
    time = if has_times { "{(F64(i) / 50.0).to_fixed(2)} " } else { "" }
    "{time}{columns[0][i]} {columns[1][i]} {columns[2][i]}"
  })

  (lines[..6] + rows).join("\n")
}

test "rows with no times get a caution, which changes no verdict" {
  set_time_limit(180s)
  has_times = each(false, true)
  tab = open_with(as_rows(has_times))
  expected: List<Text> = if has_times {
    []
  } else {
    ["The rows have no times. Repeated or lost rows can't be found without times."]
  }

  expect verdicts(tab) == by_direction(steady, steady, steady) and cautions(tab) == expected
  peaks = tab.texts(css(".peak strong"))
  tab.click("Mexico City")
  expect tab.texts(css(".peak strong")) == peaks and tab.count(css(".alert")) == 0
}
