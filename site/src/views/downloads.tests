import test_tabs { BrowserTab }
import ../helpers { bench_record, open_with }

with test_tabs

fn export(tab: BrowserTab, button: Str) -> List<Text> {
  tab.click(button)
  file = tab.downloads().last() else panic("nothing was saved")
  file.text().lines().map(line => Text(line))
}

fn rows(lines: [Text]) -> List<List<Text>> {
  lines
    .filter(line => not line.starts_with("#"))
    .map(line => line.split(',').list().map(cell => Text(cell)))
}

fn number(cell: Str) -> F64 { cell.to_float() else panic("{cell} isn't a number") }

test "the exported record has every sample, with each value under its own title" {
  set_time_limit(120s)
  tab = open_with(bench_record())
  table = rows(export(tab, "Export record"))
  expect tab.downloads()[0].name == "Test bench - ground motion.csv"
  expect table.size == 2002 and table.all(row => row.size == 13)
  expect table[0][..5]
    == ["time_s", "north_acceleration", "east_acceleration", "up_acceleration", "north_velocity"]
  for i, expected in [20.0, -40.0, 100.0, 20.0, 0.0, 0.0, 0.0, 0.251, -2.54, -2.08] {
    expect number(table[1001][i]).is_near(expected, 0.02)
  }

  // Half a second later, the slowest burst is at its fastest.
  expect number(table[1026][6]).is_near(6.35, 0.02)
}

test "the exported record flags just the samples that were filled or clipped" {
  set_time_limit(120s)
  lines = export(open_with(bench_record(limit: 10_500, lost: ["Z 30"])), "Export record")
  for index, row in rows(lines)[1..] {
    east = if index == 1000 { "clipped" } else { "measured" }
    up = if 1500 <= index < 1550 { "filled" } else { "measured" }
    expect row[10..] == ["measured", east, up]
  }

  east_peaks = lines.filter(line => line.starts_with("# peak east"))
  expect east_peaks.size == 3 and east_peaks.all(line => line.ends_with("Clipped: unreliable"))
  expect lines.count(line => line.starts_with("# peak up") and line.ends_with("Has filled gaps"))
    == 3
}

test "the exported peaks follow the settings, and a clipped one says so on every row" {
  set_time_limit(120s)
  tab = open_with(bench_record(limit: 10_500))
  tab.type("Filter corner", "14")
  tab.click("2 poles")
  lines = export(tab, "Export peaks")
  expect lines.has("# filter: Butterworth high-pass at 0.5 Hz with 2 poles each way")
  table = rows(lines)[1..]
  expect table.size == 9 * 14 and table.all(row => (row[1] == "east") == (row[6] == "clipped"))
  chosen = table.filter(row => row[4] == "true")
  expect chosen.size == 9 and chosen[2][..4] == ["acceleration", "up", "0.5", "2"]
  expect number(chosen[2][5]).is_near(9.93, 0.01)
}

test "a station's name can't put a formula in a spreadsheet" {
  set_time_limit(120s)
  tab = open_with(bench_record().replace("Test bench", "a,=1+1;\"=2"))
  expect export(tab, "Export peaks")[0] == "# station: a=1+1=2"
}

test "a caution on the page is in the export too" {
  set_time_limit(120s)
  tab = open_with(bench_record().replace("rate: 50", "rate: 200"))
  caution = "Most of a channel had to be filled. Check the rate and that the times are in seconds."
  expect tab.is_visible(caution) and export(tab, "Export peaks").has("# caution: {caution}")
}
