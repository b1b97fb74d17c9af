import test_tabs { BrowserTab, css, open_tab }
import ../examples/examples { Example }
import ../helpers {
  bench_record, change_the_settings, drop_record, enter, export, longest_record, open_with,
  packets_at, paste_record, rows_in,
}
import ../motion/motion { Quantity }
import ../motion/rotation { Direction }
import ../words/numbers { figure }

with test_tabs

fn number(cell: Str) -> F64 { cell.to_float() else panic("{cell} isn't a number") }

test "the exported record has every sample, with each value under its own title" {
  set_time_limit(120s)
  tab = open_with(bench_record())
  lines = export(tab, "Export record")
  table = rows_in(lines)
  expect tab.downloads()[0].name == "Test bench - ground motion.csv"
  expect table.size == 2001 and table.all(row => row.size == 13)
  expect lines.first_where(line => not line.starts_with("#"))
    == [
      "time_s",
      "north_acceleration", "east_acceleration", "up_acceleration",
      "north_velocity", "east_velocity", "up_velocity",
      "north_displacement", "east_displacement", "up_displacement",
      "north_flag", "east_flag", "up_flag",
    ].join(",")
  for i, expected in [20.0, -40.0, 100.0, 20.0, 0.0, 0.0, 0.0, 0.251, -2.54, -2.08] {
    expect number(table[1000][i]).is_near(expected, 0.02)
  }

  // Half a second later, the slowest burst is at its fastest.
  expect number(table[1025][6]).is_near(6.35, 0.02)
}

test "the exported record flags just the samples that were filled or clipped" {
  set_time_limit(120s)
  lines = export(open_with(bench_record(limit: 10_500, lost: ["Z 30"])), "Export record")
  for index, row in rows_in(lines) {
    east = if index == 1000 { "clipped" } else { "measured" }
    up = if 1500 <= index < 1550 { "filled" } else { "measured" }
    expect row[10..] == ["measured", east, up]
  }

  east_peaks = lines.filter(line => line.starts_with("# peak east"))
  expect east_peaks.size == 3 and east_peaks.all(line => line.ends_with("Clipped: unreliable"))
  expect lines.count(line => line.starts_with("# peak up") and line.ends_with("Has filled gaps"))
    == 3
}

// X clips at sample 1000, and it's disputed there too. Y loses samples 1500 to 1549.
test "the flags follow the sensor when it's turned on the page" {
  set_time_limit(120s)
  tab = open_with(bench_record(limit: 10_500, lost: ["Y 30"]) + "X 20 7")
  for (azimuth, at_clip, in_gap) in [
    ("0", "filled_and_clipped,measured,measured", "measured,filled,measured"),
    ("30", "filled_and_clipped,filled_and_clipped,measured", "filled,filled,measured"),
    ("270", "measured,filled_and_clipped,measured", "filled,measured,measured"),
  ] {
    enter(tab, "Rotate", "X points, in degrees from north", azimuth)
    flags = rows_in(export(tab, "Export record")).map(row => row[10..].join(","))
    expect flags.size == 2001 and flags[1000] == at_clip
    expect flags[1500..1550].all(found => found == in_gap)
    expect flags.count(found => found == "measured,measured,measured") == 2001 - 51
  }
}

test "a record's export is the same after any tour of the examples, and a new record starts afresh" {
  set_time_limit(180s)
  other_text = bench_record(lost: ["Z 21"])
  tab = open_with(other_text)
  fresh = export(tab, "Export peaks")
  paste_record(tab, bench_record(lost: ["Z 20"]))
  change_the_settings(tab)
  changed = export(tab, "Export peaks")
  for count in 1..=Example.all.size {
    for example in Example.all[..count] { tab.click(example.title) }
    tab.click("Your record")
    expect export(tab, "Export peaks") == changed
  }

  tab.click("Mexico City")
  paste_record(tab, other_text)
  expect export(tab, "Export peaks") == fresh
  tab.click("Mexico City")
  tab.click("Your record")
  expect export(tab, "Export peaks") == fresh
}

test "both files give the settings that their numbers were made with" {
  set_time_limit(120s)
  tab = open_with(bench_record().replace("limit: 20000", "limit: -20000 30000"))
  change_the_settings(tab)
  (record, peaks) = (export(tab, "Export record"), export(tab, "Export peaks"))
  expect record[..10] == [
    "# station: Test bench",
    "# start: 0",
    "# rate: 50",
    "# gain: 196133 -49033.25 98066.5",
    "# limit: -20000 30000",
    "# azimuth: 180",
    "# offset: mean of the first 2.5 s",
    "# gaps filled with: a straight line",
    "# filter: Butterworth high-pass at 0.05 Hz with 2 poles each way",
    "# units: cm and s",
  ]
  expect peaks.filter(line => line.starts_with("#")) == record.filter(line => line.starts_with("#"))

  // X is halved and points south. Y is doubled and reversed, and points west.
  for lane, expected in [-50.0, 80.0, 20.0] {
    expect number(rows_in(record)[1000][1 + lane]).is_near(expected, 0.02)
    (name, rest) = record[10 + lane].cut(':')
    expect name == "# peak {["north", "east", "up"][lane]} acceleration"
    expect number((rest else "").words().list()[0]).is_near(expected.abs(), 0.02)
  }
}

// What follows each peak's value in the # lines, by quantity and then by direction. The three
// horizontal peaks come last.
fn judgments_in(lines: [Text]) -> List<Text> {
  lines.filter(line => line.starts_with("# peak")).map(line => Text(line.cut_text(" - ").1 else ""))
}

// A corner of 0.32 Hz leaves Y's 2 Hz alone, shifts X's 1 Hz, and all but decides Z's 0.5 Hz.
test "a peak's gaps are mentioned whatever its verdict, in both files and on its card" {
  set_time_limit(120s)
  (limit, east) = each((20_000, "Shifts with filter"), (10_500, "Clipped: unreliable"))
  tab = open_with(bench_record(limit: limit, lost: ["X 38", "Y 38", "Z 38"]))
  tab.type("Filter corner", "12")
  row: List<Text> = [
    "Has filled gaps",
    "{east} - Has filled gaps",
    "Depends on filter - Has filled gaps",
  ]

  // East is much the larger, so the horizontal peaks go the way that it does.
  horizontal = List.filled(3, row[1])
  expect judgments_in(export(tab, "Export record")) == row + row + row + horizontal
  expect judgments_in(export(tab, "Export peaks")) == row + row + row + horizontal
  expect tab.texts(css(".peak h4")).join(",") == ["North,East has gaps,Up has gaps"; 3].join(",")
}

test "a peak with no gaps is never said to have any" {
  set_time_limit(120s)
  tab = open_with(bench_record(limit: 10_500))
  tab.type("Filter corner", "12")
  row: List<Text> = ["Steady", "Clipped: unreliable", "Depends on filter"]
  expect judgments_in(export(tab, "Export record")) == row + row + row + List.filled(3, row[1])
  expect tab.texts(css(".peak h4")).join(",") == ["North,East,Up"; 3].join(",")
}

test "the exported peaks follow the settings, and a clipped one says so on every row" {
  set_time_limit(120s)
  tab = open_with(bench_record(limit: 10_500))
  tab.type("Filter corner", "14")
  tab.click("2 poles")
  lines = export(tab, "Export peaks")
  expect lines.has("# filter: Butterworth high-pass at 0.5 Hz with 2 poles each way")
  table = rows_in(lines)
  expect table.size == 9 * 14 and table.all(row => (row[1] == "east") == (row[6] == "clipped"))
  chosen = table.filter(row => row[4] == "true")
  expect chosen.size == 9 and chosen[2][..4] == ["acceleration", "up", "0.5", "2"]
  expect number(chosen[2][5]).is_near(9.93, 0.01)
}

// In this example, a direction's verdict differs from one quantity to the next.
test "the cards, the table and the exported peaks all agree" {
  set_time_limit(120s)
  tab = open_tab("/")
  exported = rows_in(export(tab, "Export peaks"))
  for quantity in Quantity.all {
    tab.click(css("#trials button", text: quantity.label))
    cells = tab.texts(css("#trials td"))
    for direction in Direction.all {
      card = "#peak-{direction.name}-{quantity.name}"
      trials = exported
        .filter(row => row[0] == quantity.name and row[1] == direction.name)
        .sorted_by(row => (number(row[2]), number(row[3])))
      values = trials.map(row => number(row[5]))
      expect values.map(figure) == List.filled_by(14, i => cells[5 * i + 2 + Int(direction)])
      expect tab.texts(css("{card} .range"))
        == ["{figure(values.min() else 0.0)} to {figure(values.max() else 0.0)}"]
      expect tab.texts(css("{card} strong"))
        == trials.filter(row => row[4] == "true").map(row => figure(number(row[5])))
      expect trials.all(row => tab.attribute(css("{card} .verdict"), "data-verdict") == row[6])
    }
  }
}

test "both files give Mexico City's horizontal peaks, with their times and bearings" {
  set_time_limit(120s)
  tab = open_tab("/")
  tab.click("Mexico City")
  for button in ["Export record", "Export peaks"] {
    notes = export(tab, button).filter(line => line.starts_with("# peak horizontal"))
    expect notes[0].starts_with("# peak horizontal acceleration: 96.040090 ")
    for i, (size, rest) in [
      (96.040, "at 42.5 s toward 87 degrees - Steady"),
      (26.578, "at 42.2 s toward 268 degrees - Steady"),
      (7.843, "at 42.7 s toward 276 degrees - Steady"),
    ] {
      words = notes[i].words().list()
      expect number(words[4]).is_near(size, 0.001) and words[5..].join(" ") == rest
    }
  }
}

// Its clock starts at 100 s. Z loses its last second but one, and clips at the very end.
test "the longest record is opened and exported whole" {
  set_time_limit(300s)
  counts = " 3 -3".repeat(100)
  tab = open_tab("/")
  drop_record(tab, longest_record(second => {
    z = match second {
      598 => ""
      599 => "{" 3".repeat(199)} 2047"
      else => counts
    }

    packets_at(100 + second, counts, counts, z)
  }))

  lines = export(tab, "Export record")
  samples = lines.filter(line => not line.starts_with("#"))[1..]
  expect lines.has("# start: 100") and samples.size == 120_000
  expect lines.count(line => line.starts_with("# peak horizontal")) == 3
  expect samples[119_600..119_800].all(row => row.ends_with(",measured,measured,filled"))
  expect samples[119_999].starts_with("599.995000,")
    and samples[119_999].ends_with(",measured,measured,clipped")
  expect samples.count(row => row.ends_with(",measured,measured,measured")) == 120_000 - 201
}

test "a station's name can't put a formula in a spreadsheet" {
  set_time_limit(120s)
  tab = open_with(bench_record().replace("Test bench", "a,=1+1;\"=2"))
  expect export(tab, "Export peaks")[0] == "# station: a=1+1=2"
}

test "a caution on the page is in the export too" {
  set_time_limit(120s)
  tab = open_with(bench_record().replace("rate: 50", "rate: 200"))
  caution = "Most of a channel had to be filled. Check the rate and that the times are in seconds."
  expect tab.is_visible(caution) and export(tab, "Export peaks").has("# caution: {caution}")
}

test "a channel that misses the whole rest is pointed out, since its offset isn't from then" {
  set_time_limit(120s)
  tab = open_with(bench_record(lost: ["Z 0", "Z 1", "Z 2", "Z 3", "Z 4"]))
  caution = "Z has no counts in the first 5 s. Its offset comes from later ones and may be wrong."
  expect tab.texts(css(".alert")) == [caution]
  expect export(tab, "Export peaks").has("# caution: {caution}")
  enter(tab, "Remove offset", "Seconds at rest", "5.02")
  expect tab.count(css(".alert")) == 0
}

const simulated = "# simulated: This example was made up by the page. No station recorded it."

test "an example's export says that it's simulated" {
  set_time_limit(120s)
  expect export(open_tab("/"), "Export record").has(simulated)
}

// How many of the two files say so.
fn called_simulated(tab: BrowserTab) -> Int {
  ["Export record", "Export peaks"].count(button => export(tab, button).has(simulated))
}

test "both files are called simulated just while an example is open, and those have no caution" {
  set_time_limit(180s)
  tab = open_with(bench_record())
  for example in Example.all {
    tab.click(example.title)
    expect called_simulated(tab) == 2 and tab.count(css(".alert")) == 0
    tab.click("Your record")
    expect called_simulated(tab) == 0
  }

  tab.click("Near the fault")
  paste_record(tab, Example.fault.text())
  expect called_simulated(tab) == 0
}
