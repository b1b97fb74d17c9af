import test_tabs { BrowserTab, css, open_tab, role, wait }
import ../examples/examples { Example }
import ../helpers {
  bench_record, both_exports, by_direction, cautions, clipped, drop_record, end_caution, export,
  gapped, longest_record, mexico_city, mexico_city_peaks, one_spike, open_with, packets_at,
  paste_record, path, peaks_along, rows_in, steady, strike, suspect, trim, trimmed_hit, trimmed_off,
  verdicts, with_aftershock, with_counts,
}

with test_tabs

fn undo(tab: BrowserTab, name: Str) {
  tab.click(role(:tab, "Order packets"))
  tab.click("Undo the strike on {name}")
}

// The lines on the trim and the strikes, once both files are seen to have the same.
fn edits_in(files: [List<Text>]) -> List<Text> {
  found = files.map(
    file => file.filter(line => line.starts_with("# trim") or line.starts_with("# strike"))
  )
  expect found[0] == found[1]
  found[0]
}

// The time and the three flags of each row that isn't all measured, in an exported record.
fn flagged_in(file: [Text]) -> List<Text> {
  rows_in(file)
    .filter(row => row[10..].any(flag => flag != "measured"))
    .map(row => (row[..1] + row[10..]).join(" "))
}

test "a spike is struck out by its button, and undoing that leaves no trace" {
  set_time_limit(180s)
  tab = open_with(with_counts("X", 100.0, [250_000]))
  before = both_exports(tab)
  tab.click("Strike out the spike on X at 100 s")
  expect cautions(tab) == [] and peaks_along(tab, "north") == ["70.9", "20.6", "6.61"]
  expect verdicts(tab) == by_direction(gapped, steady, steady)
  expect tab.texts(css("#flaws td")) == ["Filled: struck out", "X", "100 s", "1", "Show"]
  expect tab.texts(css(".record p"))[0].ends_with(" · 1 strike")
  after = both_exports(tab)
  expect flagged_in(after[0]) == ["100.000000 filled measured measured"]
  expect edits_in(after) == ["# strike: X from 100 to 100 s"]
  undo(tab, "X from 100 to 100 s")
  expect both_exports(tab) == before and edits_in(before) == []
}

test "striking out a spike can bring a smaller one to light, which is left for you to strike" {
  set_time_limit(120s)
  quiet = List.filled_by(20, i => 3700 + i % 2)
  tab = open_with(with_counts("X", 130.0, [250_000] + quiet + [20_000] + quiet[..10]))
  expect tab.texts(css(".alert")) == [one_spike("X", "130")]
  tab.click("Strike out the spike on X at 130 s")
  expect tab.texts(css(".alert")) == [one_spike("X", "130.42")]
  expect tab.texts(css(".peak .verdict")) == by_direction(suspect, steady, steady)
}

test "a hit on the limit still counts when it's struck out" {
  set_time_limit(180s)
  tab = open_with(with_counts("X", 130.0, [524_287]))
  expect peaks_along(tab, "north")[0] == "1939"
  expect verdicts(tab) == by_direction(clipped, steady, steady)
  strike(tab, "X", "130", "130")
  expect peaks_along(tab, "north")[0] == "70.9"
  expect verdicts(tab) == by_direction(clipped, steady, steady)
  expect flagged_in(export(tab, "Export record"))
    == ["130.000000 filled_and_clipped measured measured"]
  expect tab.texts(css("#flaws td")) == [
    "Filled: struck out", "X", "130 s", "1", "Show",
    "At the sensor's limit", "X", "130 s", "1", "Show",
  ]
}

test "strikes can overlap, and their order doesn't matter" {
  set_time_limit(240s)
  tab = open_tab("/")
  var seen = List<List<List<Text>>>()
  for order in [[("50", "51"), ("50.5", "52")], [("50.5", "52"), ("50", "51")]] {
    for (from, to) in order { strike(tab, "X", from, to) }
    expect tab.texts(css(".peak strong"))[..2] == ["187", "210"]
    expect tab.texts(css(".peak .verdict"))[..2] == [gapped, gapped]
    seen.push(both_exports(tab))
    undo(tab, "X from 50 to 51 s")
    expect tab.texts(css("#flaws td"))[5..] == ["Filled: struck out", "X", "50.5 s", "151", "Show"]
    undo(tab, "X from 50.5 to 52 s")
  }

  expect seen[0] == seen[1] and not tab.is_visible("Reset all settings")
  expect edits_in(seen[0]) == ["# strike: X from 50 to 51 s", "# strike: X from 50.5 to 52 s"]
  expect [10, 11, 12].map(column => rows_in(seen[0][0]).count(row => row[column] != "measured"))
    == [201, 201, 100]
}

test "a channel that's all struck out never changes, and the others are as they were" {
  set_time_limit(120s)
  tab = open_tab("/")
  (north, east) = (tab.texts(css(".peak[id^=peak-north]")), tab.texts(css(".peak[id^=peak-east]")))
  strike(tab, "Z", "0", "60")
  expect cautions(tab)
    .has("Z never changes. If it's disconnected then every peak that it feeds is wrong.")
  expect peaks_along(tab, "up") == ["0", "0", "0"]
  expect tab.texts(css(".peak[id^=peak-up] .verdict")) == [suspect, suspect, suspect]
  expect tab.texts(css(".peak[id^=peak-north]")) == north
    and tab.texts(css(".peak[id^=peak-east]")) == east
  expect tab.texts(css("#flaws td")) == ["Filled: struck out", "Z", "0 s", "6000", "Show"]
}

test "a strike on all three is marked on each trace, and listed apart from a gap that it joins" {
  set_time_limit(120s)
  tab = open_with(bench_record(lost: ["Z 30"]))
  strike(tab, "All three", "30.5", "31.98")
  strike(tab, "All three", "30.5", "31.98")
  expect tab.texts(css("#strikes li span")) == ["All channels from 30.5 to 31.98 s"]
  expect tab.texts(css("#flaws td")) == [
    "Filled: never arrived", "Z", "30 s", "25", "Show",
    "Filled: struck out", "X", "30.5 s", "75", "Show",
    "Filled: struck out", "Y", "30.5 s", "75", "Show",
    "Filled: struck out", "Z", "30.5 s", "75", "Show",
  ]
  expect [0, 1, 2].map(lane => path(tab, lane, "filled"))
    == ["M7623,-500H7998V500H7623Z", "M7623,-500H7998V500H7623Z", "M7498,-500H7998V500H7498Z"]
}

test "a stretch that makes no sense is refused with what's accepted, and changes nothing" {
  set_time_limit(240s)
  (from, to) = each(("30", "20"), ("-1", "20"), ("70", "80"), ("soon", "20"), ("10", ""))
  tab = open_tab("/")
  before = both_exports(tab)
  strike(tab, "X", from, to)
  expect tab.has_text(css("#strike"), "Give a start from 0 to 59.99 s, and an end")
  trim(tab, from, to)
  expect tab.has_text(css("#trim"), "Give a start from 0 to 59.99 s, and an end")
  expect both_exports(tab) == before
  tab.click("Near the fault")
  expect not tab.has_text(css("#strike"), "Give a start") and tab.value("Strike from") == ""
}

test "a trim leaves out a lost packet, and stays with your record until it's reset" {
  set_time_limit(180s)
  tab = open_with(mexico_city((_, time, counts) => if time == 130.0 { [] } else { counts }))
  expect tab.texts(css(".peak .verdict")) == by_direction(gapped, gapped, gapped)
  trim(tab, "2", "125")
  expect tab.texts(css(".peak strong")) == mexico_city_peaks
  expect verdicts(tab) == by_direction(steady, steady, steady) and cautions(tab) == []
  expect tab.has_text(css("#flaws"), "Every kept sample arrived")
  expect tab.texts(css(".record p"))[0].ends_with(" · kept from 2 to 125 s")
  trimmed = both_exports(tab)
  rows = rows_in(trimmed[0])
  expect rows.size == 6151 and rows[0][0] == "2.000000" and rows[6150][0] == "125.000000"
  expect flagged_in(trimmed[0]) == [] and edits_in(trimmed) == ["# trim: kept from 2 to 125 s"]
  expect trimmed[1].has("# offset: mean of the first 5 s of the trim")
  tab.click("Oaxaca coast")
  expect edits_in(both_exports(tab)) == []
  tab.click("Your record")
  expect both_exports(tab) == trimmed
  tab.click("Reset all settings")
  expect tab.texts(css(".peak .verdict")) == by_direction(gapped, gapped, gapped)
  expect rows_in(export(tab, "Export record")).size == 7000
}

test "a channel that's struck out for the whole of a trim's rest is pointed out" {
  set_time_limit(180s)
  tab = open_with(Example.lake.text())
  trim(tab, "2", "125")
  strike(tab, "Z", "2", "7")
  expect cautions(tab) == [
    "Z has no counts in the first 5 s of the trim. Its offset comes from later ones and may be wrong.",
  ]
  expect peaks_along(tab, "up") == ["24.9", "4.71", "0.864"]
  expect verdicts(tab) == by_direction(steady, steady, gapped)
}

fn trim_fields(tab: BrowserTab) -> List<Text> { [tab.value("Keep from"), tab.value("Keep to")] }

test "a strike outside the trim stays in the list, and a new record starts with neither" {
  set_time_limit(180s)
  tab = open_with(bench_record())
  strike(tab, "Y", "39", "40")
  trim(tab, "0", "38")
  tab.click("Mexico City")
  expect trim_fields(tab) == ["0", "139.98"] and tab.count(css("#strikes li")) == 0
  tab.click("Your record")
  expect trim_fields(tab) == ["0", "38"]
    and tab.texts(css("#strikes li span")) == ["Y from 39 to 40 s"]
  expect tab.texts(css(".peak .verdict")) == by_direction(steady, steady, steady)
  expect edits_in(both_exports(tab))
    == ["# trim: kept from 0 to 38 s", "# strike: Y from 39 to 40 s"]
  tab.click("Reset all settings")
  expect trim_fields(tab) == ["0", "40"] and tab.count(css("#strikes li")) == 0
  strike(tab, "Y", "39", "40")
  trim(tab, "1", "38")
  paste_record(tab, bench_record(lost: ["Z 1"]))
  expect trim_fields(tab) == ["0", "40"] and edits_in(both_exports(tab)) == []
}

test "the trim can be taken from the view, and undone" {
  set_time_limit(120s)
  tab = open_with(bench_record())
  tab.click(role(:tab, "Order packets"))
  trim(tab, "30", "10")
  expect tab.has_text(css("#trim"), "Give a start from 0 to 40 s")
  tab.click("Zoom in")
  tab.click("Trim to the view")
  expect not tab.has_text(css("#trim"), "Give a start")
  expect trim_fields(tab) == ["10", "30"] and rows_in(export(tab, "Export record")).size == 1001
  tab.click("Undo the trim")
  expect trim_fields(tab) == ["0", "40"] and not tab.is_visible("Reset all settings")
  trim(tab, "0", "999")
  expect trim_fields(tab) == ["0", "40"] and not tab.is_visible("Reset all settings")
}

// Z loses its samples from 1 s and from 30 s.
test "step 1 draws everything, and the later steps draw what's kept at its own time" {
  set_time_limit(120s)
  tab = open_with(bench_record(lost: ["Z 1", "Z 30"]))
  tab.click(role(:tab, "Order packets"))
  before = [path(tab, 0, "trace"), path(tab, 2, "filled"), path(tab, 0, "trimmed")]
  trim(tab, "4", "36")
  expect [path(tab, 0, "trace"), path(tab, 2, "filled"), ""] == before
  expect path(tab, 0, "trimmed") == "M-3,-500H998V500H-3ZM9003,-500H10003V500H9003Z"
  tab.click(role(:tab, "Remove offset"))
  expect path(tab, 0, "trace").starts_with("M1000,0 ")
    and path(tab, 0, "trace").ends_with(" 9000,0")
  expect path(tab, 2, "filled") == "M7498,-500H7748V500H7498Z"
  expect path(tab, 0, "rest") == "M998,-500H2248V500H998Z"
  tab.hover(css(".pannable"))
  expect tab.texts(css(".cursor")) == ["20 s"]
    and tab.texts(css(".reading")) == ["100", "40.0", "20.0"]
  expect tab.is_visible("At 20.0 s") and tab.attribute(css(".here"), "cx") == "-847"
  tab.point_at(css(".pannable"), 5.0, 60.0)
  expect tab.count(css(".reading")) == 0 and tab.count(css(".here")) == 0
  tab.click("Show the peak east acceleration")
  expect tab.texts(css("#peak-east-acceleration button")) == ["at 20.0 s"]
  expect tab.texts(css(".axis span")) == ["18 s", "19 s", "20 s", "21 s", "22 s"]
  expect tab.texts(css("#lane-1 .scale span"))[0] == "150"
  expect path(tab, 1, "band").contains(" 5000,-333 ")
}

test "a spike in a trimmed record is given and struck at its own time" {
  set_time_limit(120s)
  tab = open_with(with_counts("X", 100.0, [250_000]))
  trim(tab, "2", "125")
  expect tab.texts(css(".alert")) == [one_spike("X", "100")]
  tab.click("Strike out the spike on X at 100 s")
  expect flagged_in(export(tab, "Export record")) == ["100.000000 filled measured measured"]
  expect tab.count(css(".alert")) == 0 and tab.attribute(css(".plan .filled"), "d") != ""
}

test "a replay stays within the trim, and a trim that's out of view draws nothing" {
  set_time_limit(120s)
  tab = open_with(bench_record())
  tab.set_frame_rate(10)
  trim(tab, "19", "21")
  tab.click("Replay")
  wait(1s)
  expect tab.count(css(".here")) == 1 and tab.is_visible("Pause")
  wait(2s)
  expect tab.is_visible("Replay")
  trim(tab, "0", "0")
  tab.click("Zoom in")
  tab.click(role(:tab, "Velocity"))
  expect [path(tab, 0, "trace"), path(tab, 0, "band"), path(tab, 0, "drift")] == ["", "", ""]
}

test "a spike that's trimmed off changes no verdict, but is pointed out" {
  set_time_limit(180s)
  tab = open_with(with_counts("X", 100.0, [250_000]))
  trim(tab, "0", "99.98")
  expect tab.texts(css(".peak strong")) == mexico_city_peaks
  expect verdicts(tab) == by_direction(steady, steady, steady)
  expect cautions(tab) == [trimmed_off("X", "100")]
  expect rows_in(export(tab, "Export record")).size == 5000
  trim(tab, "0", "99.99")
  expect rows_in(export(tab, "Export record")).size == 5001
}

test "an aftershock can be measured apart from the main shock" {
  set_time_limit(240s)
  tab = open_with(with_aftershock())
  trim(tab, "140", "300")
  expect tab.texts(css(".peak strong"))
    == ["17.7", "24.0", "6.22", "5.16", "6.64", "1.18", "1.65", "1.95", "0.216"]
  expect verdicts(tab) == by_direction(steady, steady, steady)
  expect tab.texts(css("#peak-east-acceleration button")) == ["at 182.5 s"]
  expect cautions(tab) == [trimmed_off("Y", "41.86")]
  expect rows_in(export(tab, "Export record")).size == 7000
}

test "a trim that ends in the shaking cuts the record short" {
  set_time_limit(240s)
  tab = open_with(with_aftershock())
  trim(tab, "0", "30")
  expect peaks_along(tab, "east")[0] == "18.0"
  expect verdicts(tab) == by_direction(suspect, suspect, suspect)

  // With the main shock's own offsets, the largest is its east peak.
  expect cautions(tab) == [Text(end_caution), trimmed_off("Y", "42.52")]
  expect rows_in(export(tab, "Export record")).size == 1501
}

test "a hit on the limit still counts when it's trimmed off" {
  set_time_limit(180s)
  tab = open_with(with_counts("X", 130.0, [524_287]))
  strike(tab, "X", "130", "130")
  undo(tab, "X from 130 to 130 s")
  trim(tab, "0", "125")
  expect peaks_along(tab, "north")[0] == "70.9"
  expect verdicts(tab) == by_direction(clipped, steady, steady)
  expect flagged_in(export(tab, "Export record")) == []
  expect cautions(tab) == [trimmed_off("X", "130"), trimmed_hit("X")]
  expect tab.texts(css("#flaws td")) == ["At the sensor's limit", "X", "130 s", "1", "Show"]
  expect tab.texts(css(".note")) == [clipped]
  trim(tab, "0", "130")
  expect not tab.screen().contains("X hit the limit in what's trimmed off")
}

// Each channel has a spike every 25 samples.
test "the longest record can be trimmed and struck, even with 14,400 spikes" {
  set_time_limit(300s)
  counts = "{" 1 -1".repeat(6)} 500{" 1 -1".repeat(6)}".repeat(8)
  tab = open_tab("/")
  drop_record(tab, longest_record(second => packets_at(second, counts, counts, counts)))
  expect tab.texts(css(".alert"))[0].starts_with("X has 4800 spikes. The first is at 0.06 s.")
  tab.click("Strike out the spike on X at 0.06 s")
  expect tab.texts(css(".alert"))[0].starts_with("X has 4799 spikes. The first is at 0.185 s.")
  strike(tab, "All three", "100", "199.995")
  trim(tab, "1", "600")
  expect tab.texts(css(".alert"))[0].starts_with("X has 3992 spikes. The first is at 1.06 s.")
  file = export(tab, "Export record")
  expect rows_in(file).size == 119_800 and flagged_in(file).size == 20_000
}
