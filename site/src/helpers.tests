// Records whose answers are known, and ways to read the page back, for the page's tests.
import math { tau }
import test_tabs { BrowserTab, becomes_true, css, open_tab, role }
import ./examples/examples { Example }
import ./motion/motion { Quantity }
import ./stage { stage_of }

// A burst that's strongest 20 s in, at sample 1000 of 2001. A count is 0.01 cm/s².
fn burst(size: F64, frequency: F64, offset: Int, i: Int) -> Int {
  t = F64(i) / 50.0 - 20.0
  offset
    + (100.0 * size * (tau * frequency * t).cos() * (-(t / 5.0).powi(2)).exp()).round()
      .to_int_clamped()
}

// X has 100 cm/s² at 1 Hz, Y has 40 at 2 Hz and Z has 20 at 0.5 Hz. They rest at 5, -3 and 10
// cm/s². X points east, so Y points south. `lost` names the one-second packets to leave out, such
// as "Z 30".
pub fn bench_record(limit: Int = 20_000, lost: List<Text> = []) -> Text {
  var text = "station: Test bench\nrate: 50\ngain: 98066.5\nlimit: {limit}\nazimuth: 90\n"
  for second in 0..=40 {
    for (name, size, frequency, offset) in [
      ("X", 100.0, 1.0, 500), ("Y", 40.0, 2.0, -300), ("Z", 20.0, 0.5, 1000),
    ] {
      if lost.has("{name} {second}") { continue }
      counts = List.filled_by(
        if second == 40 { 1 } else { 50 },
        i => "{burst(size, frequency, offset, second * 50 + i)}",
      )
      text += "{name} {second} {counts.join(" ")}\n"
    }
  }

  text
}

// Ten minutes at 200 samples a second. `lines_in` gives the lines for each second, from 0 to 599.
pub fn longest_record(lines_in: fn(Int) -> Text) -> Text {
  "rate: 200\ngain: 4096\nlimit: 2048\nazimuth: 10\n" + List.filled_by(600, lines_in).join("")
}

// A packet for each channel, all at one time. A channel that's given no counts sends none.
pub fn packets_at(second: Int, x: Str, y: Str, z: Str) -> Text {
  [("X", x), ("Y", y), ("Z", z)]
    .filter(((_, counts)) => not counts.is_empty())
    .map(((channel, counts)) => "{channel} {second}{counts}\n")
    .join("")
}

pub fn paste_record(tab: BrowserTab, text: Str) {
  tab.click("Paste a record")
  tab.paste("The record's text", text)
  tab.click("Process")
}

pub fn open_with(text: Str) -> BrowserTab {
  tab = open_tab("/")
  paste_record(tab, text)
  tab
}

// A long record opens much sooner as a file than as a paste.
pub fn drop_record(tab: BrowserTab, text: Str) {
  tab.add_file("record.txt", "text/plain", text.bytes)
  tab.click("Paste a record")
  tab.drop_files(css(".drop-zone"), ["record.txt"])
}

// Goes to a step, and changes one of its settings.
pub fn enter(tab: BrowserTab, step: Str, field: Str, text: Str) {
  tab.click(role(:tab, step))
  tab.type(field, text)
  tab.press("enter")
}

// Each setting but Z's gain, the trim and the strikes.
pub fn change_the_settings(tab: BrowserTab) {
  tab.click(role(:tab, "Order packets"))
  tab.type("Fill gaps with", "A straight line")
  enter(tab, "Calibrate", "Counts for one g on X", "196133")
  enter(tab, "Calibrate", "Counts for one g on Y", "-49033.25")
  enter(tab, "Remove offset", "Seconds at rest", "2.5")
  enter(tab, "Rotate", "X points, in degrees from north", "180")
  tab.click(role(:tab, "Filter drift"))
  tab.type("Filter corner", "4")
  tab.click("2 poles")
}

// After ten downloads in a row, the next has to wait its turn.
pub fn export(tab: BrowserTab, button: Str) -> List<Text> {
  earlier = tab.downloads().size
  tab.click(button)
  expect becomes_true(5s, () => tab.downloads().size > earlier)
  tab.downloads()[earlier].text().lines().map(line => Text(line))
}

pub fn both_exports(tab: BrowserTab) -> List<List<Text>> {
  [export(tab, "Export record"), export(tab, "Export peaks")]
}

// The cells of each row in an exported file, below its # lines and its titles.
pub fn rows_in(file: [Text]) -> List<List<Text>> {
  file
    .filter(line => not line.starts_with("#"))[1..]
    .map(line => line.split(',').list().map(cell => Text(cell)))
}

pub const steady = "Steady"
pub const gapped = "Has filled gaps"
pub const shifting = "Shifts with filter"
pub const sensitive = "Depends on filter"
pub const suspect = "Suspect record"
pub const clipped = "Clipped: unreliable"

pub const mexico_city_peaks: List<Text> = [
  "70.9", "95.9", "24.9", "20.6", "26.6", "4.71", "6.61", "7.80", "0.864",
]

pub fn mexico_city(change: fn(Str, F64, List<Int>) -> List<Int>) -> Text { altered(:lake, change) }

// An example's text, with new counts for each packet from its channel, time and counts. A packet
// that's left with none is left out.
pub fn altered(example: Example, change: fn(Str, F64, List<Int>) -> List<Int>) -> Text {
  var text = ""
  for line in example.text().lines() {
    words = line.words().list()
    if words[0] is not "X" | "Y" | "Z" {
      text += "{line}\n"
      continue
    }

    time = words[1].to_float() else panic("a packet has no time")
    sent = words[2..].map(word => word.to_int() else panic("{word} isn't a count"))
    counts = change(words[0], time, sent).map(count => "{count}")
    if not counts.is_empty() { text += "{words[0]} {words[1]} {counts.join(" ")}\n" }
  }

  text
}

// The nine verdicts on the cards, once the traces, the table, the horizontal peaks and both exports
// are seen to agree.
pub fn verdicts(tab: BrowserTab) -> List<Text> {
  cards = tab.texts(css(".peak .verdict"))
  horizontal = tab.texts(css(".sideways .verdict"))
  for i, quantity in Quantity.all {
    warnings: List<Text> = [clipped, suspect]
    expect warnings.first_where(warning => cards[3 * i..3 * i + 2].has(warning))
      == warnings.first_where(warning => warning == horizontal[i])
    tab.click(role(:tab, stage_of(quantity).title))
    expect tab.texts(css(".caption .verdict")) == cards[3 * i..3 * i + 3]
    tab.click(css("#trials button", text: quantity.label))
    expect tab.texts(css("#trials th"))[2..].map(title => title.ends_with(" (suspect)"))
      == cards[3 * i..3 * i + 3].map(card => card == suspect)
  }

  (record, peaks) = (export(tab, "Export record"), export(tab, "Export peaks"))
  for lines in [record, peaks] {
    notes = lines.filter(line => line.starts_with("# peak "))
    expect notes.map(line => Text(line.split_text(" - ").list()[1])) == cards + horizontal
  }

  expect rows_in(peaks).map(row => row.last() == "suspect")
    == cards.flat_map(card => List.filled(14, card == suspect))
  cards
}

// The cautions on the page, once both exports are seen to have the same.
pub fn cautions(tab: BrowserTab) -> List<Text> {
  shown = tab.texts(css(".alert"))
  for button in ["Export record", "Export peaks"] {
    lines = export(tab, button).filter(line => line.starts_with("# caution"))
    expect lines == shown.map(caution => "# caution: {caution}")
  }

  shown
}

pub fn by_direction(north: Str, east: Str, up: Str) -> List<Text> {
  row: List<Text> = [north, east, up]
  row + row + row
}

// A direction's peak acceleration, velocity and displacement.
pub fn peaks_along(tab: BrowserTab, direction: Str) -> List<Text> {
  tab.texts(css(".peak[id^=peak-{direction}] strong"))
}

// One of the paths that a lane of the chart draws.
pub fn path(tab: BrowserTab, lane: Int, kind: Str) -> Text {
  tab.attribute(css("#lane-{lane} path.{kind}"), "d") else panic("there's no {kind} path")
}

pub const end_caution = "The ground is still moving at the end or the shaking is little above the noise. The peak may have been missed."

// Mexico City, with other counts at the start of one packet.
pub fn with_counts(channel: Str, time: F64, first: [Int]) -> Text {
  mexico_city((name, at, counts) => {
    if name == channel and at == time { first + counts[first.size..] } else { counts }
  })
}

pub fn one_spike(channel: Str, time: Str) -> Text {
  "{channel} has 1 spike at {time} s. If it's a bad count then strike it out in the list of gaps and clipping."
}

pub fn trimmed_off(channel: Str, time: Str) -> Text {
  "A larger acceleration than any that's kept was trimmed off on {channel} at {time} s."
}

pub fn trimmed_hit(channel: Str) -> Text {
  "{channel} hit the limit in what's trimmed off. The peaks that it feeds are still clipped."
}

pub fn strike(tab: BrowserTab, channel: Str, from: Str, to: Str) {
  tab.click(role(:tab, "Order packets"))
  tab.type("On channel", channel)
  tab.type("Strike from", from)
  tab.type("Strike to", to)
  tab.click("Strike out")
}

pub fn trim(tab: BrowserTab, from: Str, to: Str) {
  tab.click(role(:tab, "Order packets"))
  tab.type("Keep from", from)
  tab.type("Keep to", to)
  tab.click("Trim")
}

// Mexico City, and then a copy that's 140 s later and a quarter the size.
pub fn with_aftershock() -> Text {
  var text = Example.lake.text()
  for line in mexico_city((_, _, counts) => counts.map(count => count.floor_div(4))).lines()[6..] {
    words = line.words().list()
    time = words[1].to_float() else panic("a packet has no time")
    text += "{words[0]} {time + 140.0} {words[2..].join(" ")}\n"
  }

  text
}

// Mexico City as a spreadsheet's rows. Its packets come in order, and none is lost or repeated.
pub fn as_rows(has_times: Bool) -> Text {
  lines = Example.lake.text().lines().map(line => Text(line))
  columns = ["X ", "Y ", "Z "].map(channel => {
    lines
      .filter(line => line.starts_with(channel))
      .flat_map(line => line.words().list()[2..].map(word => Text(word)))
  })

  rows = List.filled_by(7000, i => {
    time = if has_times { "{(F64(i) / 50.0).to_fixed(2)} " } else { "" }
    "{time}{columns[0][i]} {columns[1][i]} {columns[2][i]}"
  })

  (lines[..6] + rows).join("\n")
}
