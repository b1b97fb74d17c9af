// Good records that are spoiled, and all that the page and its exports say of them.
import test_tabs { css }
import ./examples/examples { Example }
import ./helpers {
  altered, as_rows, by_direction, cautions, clipped, end_caution, enter, export, gapped,
  mexico_city, mexico_city_peaks, one_spike, open_with, peaks_along, sensitive, shifting, steady,
  strike, suspect, trim, trimmed_hit, trimmed_off, verdicts, with_counts,
}
import ./motion/motion { Quantity }

with test_tabs

fn flat_top(channel: Str, counts: Str) -> Text {
  "{channel} has a flat top at {counts} counts. It may have clipped there. Check the limit."
}

test "a channel that's held below the limit makes the peaks that it feeds suspect" {
  set_time_limit(120s)
  tab = open_with(mexico_city((channel, _, counts) => {
    counts.map(count => if channel == "Y" { count.clamp(-15_000, 15_000) } else { count })
  }))

  expect peaks_along(tab, "east") == ["75.5", "19.3", "10.5"]
  expect verdicts(tab) == by_direction(steady, suspect, steady)
  expect cautions(tab) == [flat_top("Y", "-15000 and 15000"), stuck("Y", "41.46", "42.08")]
  expect tab.texts(css("#headline"))
    == ["6 of the 9 peaks are steady. 3 are from a suspect record: see the cautions above."]
}

test "so does a limit that's entered too high, and their gaps are still noted" {
  set_time_limit(120s)
  tab = open_with(Example.fault.text().replace("limit: -8192 8191", "limit: 16384"))
  expect verdicts(tab)
    == [suspect, suspect, steady, suspect, suspect, steady, suspect, suspect, shifting]
  expect cautions(tab) == [flat_top("X", "-8192"), flat_top("Y", "-8192 and 8191")]
  expect tab.count(css(".peak.suspect h4 small")) == 6 and tab.count(css(".suspect .range")) == 6
  expect export(tab, "Export record").count(line => line.ends_with("{suspect} - Has filled gaps"))
    == 6 + 3
  expect tab.has_text(css("#headline"), "The most sensitive of the rest is up displacement")
}

test "three samples in a row, with a step of 10 beside them, are a flat top" {
  set_time_limit(120s)
  tab = open_with(with_counts("Z", 50.0, [19_990, 20_000, 20_000, 20_000, 19_991]))
  expect verdicts(tab) == by_direction(steady, steady, suspect)
  expect cautions(tab) == [flat_top("Z", "20000")]
}

test "a smaller step isn't, and nor are two samples" {
  set_time_limit(120s)
  (first, peak) =
    each(([19_991, 20_000, 20_000, 20_000, 19_991][..], "42.8"), ([20_000, 20_000][..], "43.4"))
  tab = open_with(with_counts("Z", 50.0, first))
  expect cautions(tab) == [] and verdicts(tab)[2] == steady and peaks_along(tab, "up")[0] == peak
}

fn start_caution(seconds: Int) -> Text {
  "The ground isn't still in the first {seconds} s. The offset may be wrong unless you shorten the rest in step 3. If the record began late then the peak may have been missed."
}

fn between(from: F64, to: F64) -> Text {
  mexico_city((_, time, counts) => if from <= time < to { counts } else { [] })
}

test "a record that ends or begins while the ground shakes has nine suspect peaks" {
  set_time_limit(120s)
  (from, to, caution, east) =
    each((0.0, 30.0, Text(end_caution), "18.0"), (55.0, 140.0, start_caution(5), "24.2"))
  tab = open_with(between(from, to))
  expect peaks_along(tab, "east")[0] == east
  expect verdicts(tab) == by_direction(suspect, suspect, suspect) and cautions(tab) == [caution]
  expect tab.texts(css("#headline"))
    == ["None of the 9 peaks is steady. 9 are from a suspect record: see the cautions above."]
}

test "one that ends after the shaking has none, unless its rest is made too long" {
  set_time_limit(120s)
  tab = open_with(between(0.0, 120.0))
  expect verdicts(tab) == by_direction(steady, steady, steady) and cautions(tab) == []
  enter(tab, "Remove offset", "Seconds at rest", "60")
  expect verdicts(tab) == by_direction(suspect, suspect, suspect)
  expect cautions(tab) == [start_caution(60)]
}

fn dead(channel: Str) -> Text {
  "{channel} never changes. If it's disconnected then every peak that it feeds is wrong."
}

test "a dead channel makes the peaks that it feeds suspect, whichever way the sensor is turned" {
  set_time_limit(120s)
  tab = open_with(mexico_city((channel, _, counts) => {
    counts.map(count => if channel == "X" { 3742 } else { count })
  }))

  expect peaks_along(tab, "north") == ["0", "0", "0"]
  expect verdicts(tab) == by_direction(suspect, steady, steady)
  enter(tab, "Rotate", "X points, in degrees from north", "27")
  expect peaks_along(tab, "north")[0] == "43.5" and peaks_along(tab, "east")[0] == "85.4"
  expect verdicts(tab) == by_direction(suspect, suspect, steady)
  expect cautions(tab) == [dead("X")]
}

const untimed_caution =
  "The rows have no times. Repeated or lost rows can't be found without times."

test "rows with no times get a caution, which changes no verdict" {
  set_time_limit(180s)
  has_times = each(false, true)
  tab = open_with(as_rows(has_times))
  expected: List<Text> = if has_times { [] } else { [untimed_caution] }

  expect verdicts(tab) == by_direction(steady, steady, steady) and cautions(tab) == expected
  peaks = tab.texts(css(".peak strong"))
  tab.click("Mexico City")
  expect tab.texts(css(".peak strong")) == peaks and tab.count(css(".alert")) == 0
}

test "rows with no times count twice after a blank line or a note" {
  set_time_limit(180s)
  once = as_rows(false)
  tab = open_with("{once}\n{each("", "# again")}\n{once.lines()[6..].join("\n")}")
  expect tab.is_visible("Starts at 0 · 280 s at 50 samples a second")
  expect tab.texts(css(".peak strong")) == mexico_city_peaks and cautions(tab) == [untimed_caution]
}

test "one garbled count makes the peaks that it feeds suspect, and is listed but left as it is" {
  set_time_limit(120s)
  tab = open_with(with_counts("X", 100.0, [250_000]))
  expect cautions(tab) == [one_spike("X", "100")]
  expect peaks_along(tab, "north") == ["917", "20.6", "9.39"]
  expect verdicts(tab) == by_direction(suspect, steady, steady)
  expect export(tab, "Export record").count(row => row.ends_with(",measured,measured,measured"))
    == 7000
  expect tab.texts(css("#flaws td")) == ["Spike Strike out", "X", "100 s", "1", "Show"]
  tab.click("Show X at 100 s")
  expect tab.texts(css(".axis span")) == ["98 s", "99 s", "100 s", "101 s", "102 s"]
}

// Z runs from 1637 to 13540, so a tenth of its range is 1190.3.
test "a spike is over a tenth of its channel's range, and over five times the steps around it" {
  set_time_limit(240s)
  (first, middle, has_spike) =
    each((8000, 9191, true), (8000, 9190, false), (7000, 13_001, true), (7000, 13_000, false))
  tab = open_with(
    with_counts("Z", 130.0, [first] + List.filled(9, 8000) + [middle] + List.filled(10, 8000))
  )
  expect tab.texts(css(".alert")) == if has_spike { [one_spike("Z", "130.2")][..] } else { [] }
  expect tab.texts(css(".peak .verdict"))
    == by_direction(steady, steady, if has_spike { suspect } else { steady })
}

test "each channel's caution counts its spikes and gives the first, even if it's clipped" {
  set_time_limit(120s)
  tab = open_with(mexico_city((channel, time, counts) => match "{channel} {time}" {
    "X 100" => [524_287] + counts[1..]
    "Y 110" | "Y 20" => [-250_000] + counts[1..]
    else => counts
  }))

  expect cautions(tab) == [
    one_spike("X", "100"),
    "Y has 2 spikes. The first is at 20 s. If they're bad counts then strike them out in the list of gaps and clipping.",
  ]
  expect verdicts(tab) == by_direction(clipped, suspect, steady)
  expect tab.count(css("#flaws td", text: "Spike Strike out")) == 3
}

fn stuck(channel: Str, from: Str, to: Str) -> Text {
  "{channel} is stuck from {from} to {to} s. If the logger padded a dropout there then strike it out in step 1."
}

test "a packet of zeros makes the peaks that it feeds suspect, until it's struck out" {
  set_time_limit(180s)
  tab = open_with(with_counts("Y", 42.0, List.filled(50, 0)))
  expect peaks_along(tab, "east") == ["79.2", "20.8", "7.16"]
  expect verdicts(tab) == by_direction(steady, suspect, steady)
  expect tab.texts(css(".sideways .verdict")) == [suspect, suspect, suspect]
  expect cautions(tab) == [stuck("Y", "42", "42.98")]
  expect export(tab, "Export record").count(row => row.ends_with(",measured,measured,measured"))
    == 7000
  strike(tab, "Y", "42", "42.98")
  expect cautions(tab) == [] and peaks_along(tab, "east") == ["74.7", "27.0", "12.7"]
  expect tab.texts(css(".peak[id^=peak-east] .verdict")) == [gapped, shifting, sensitive]
}

test "a channel's second stuck run shows once its first is struck out" {
  set_time_limit(180s)
  tab = open_with(mexico_city((channel, time, counts) => {
    if "{channel} {time}" is "Y 42" | "Y 60" { List.filled(50, 0) } else { counts }
  }))

  expect cautions(tab) == [stuck("Y", "42", "42.98")]
  strike(tab, "Y", "42", "42.98")
  expect cautions(tab) == [stuck("Y", "60", "60.98")]
  strike(tab, "Y", "60", "60.98")
  expect cautions(tab) == [] and tab.texts(css(".sideways strong")) == ["75.5", "27.5", "12.8"]
  expect tab.texts(css(".sideways .verdict")) == [gapped, shifting, sensitive]
  expect tab.texts(css(".spread")) == ["21.0 to 32.0", "6.55 to 32.5"]
  expect Quantity.all.map(quantity => tab.texts(css("#horizontal-{quantity.name} small")).join(""))
    == ["", "has gaps", "has gaps"]
}

test "a channel that holds one count from partway is stuck, for as long as it's kept" {
  set_time_limit(180s)
  tab = open_with(mexico_city((channel, time, counts) => {
    if channel == "Y" and time >= 30.0 { List.filled(50, -6148) } else { counts }
  }))

  expect peaks_along(tab, "east") == ["18.0", "1.79", "0.236"]
  expect verdicts(tab) == by_direction(steady, suspect, steady)
  expect cautions(tab) == [stuck("Y", "30", "139.98")]
  trim(tab, "2", "125")
  expect cautions(tab) == [stuck("Y", "30", "125")]
}

test "each channel that's stuck has its own caution" {
  set_time_limit(120s)
  tab = open_with(mexico_city((channel, time, counts) => {
    held = match channel {
      "X" => 3742
      "Y" => -6148
      else => 8287
    }

    if time >= 40.0 { List.filled(50, held) } else { counts }
  }))

  expect cautions(tab) == ["X", "Y", "Z"][..].map(channel => stuck(channel, "40", "139.98"))
  expect verdicts(tab) == by_direction(suspect, suspect, suspect)
  expect tab.texts(css(".sideways .verdict")) == [suspect, suspect, suspect]
}

test "it takes twenty samples in a row, with a step of 10 beside them" {
  set_time_limit(180s)
  (before, samples, is_stuck) = each((8290, 20, true), (8291, 20, false), (8290, 19, false))
  tab = open_with(with_counts("Z", 130.0, [before] + List.filled(samples, 8300) + [8291]))
  expect tab.texts(css(".alert")) == if is_stuck { [stuck("Z", "130.02", "130.4")][..] } else { [] }
  expect tab.texts(css(".peak .verdict"))
    == by_direction(steady, steady, if is_stuck { suspect } else { steady })
}

test "a stuck channel that hit the limit is clipped, with no caution" {
  set_time_limit(120s)
  tab = open_with(with_counts("Z", 130.0, List.filled(50, 524_287)))
  expect cautions(tab) == []
  expect verdicts(tab) == by_direction(steady, steady, clipped)
}

fn wraps(channel: Str, time: Str) -> Text {
  "{channel} wraps at {time} s. It may have passed the limit there and come round from the other end."
}

test "a sensor that wraps round at its limit makes the peaks that it feeds suspect" {
  set_time_limit(180s)
  text =
    altered(:coast, (_, _, counts) => counts.map(count => (count + 2048).floor_mod(4096) - 2048))
  tab = open_with(text.replace("limit: -32768 32767", "limit: -2048 2047"))
  expect tab.texts(css(".peak strong"))[..2] == ["145", "154"]
  expect cautions(tab) == [wraps("X", "16.34"), wraps("Y", "16.56")]
  expect verdicts(tab).chunks(3).all(row => row[..2] == [suspect, suspect])
  expect tab.texts(css(".sideways .verdict")) == [suspect, suspect, suspect]
  up = tab.texts(css(".peak[id^=peak-up]"))
  tab.click("Oaxaca coast")
  expect tab.texts(css(".peak[id^=peak-up]")) == up
}

test "strong shaking that stays within the limit doesn't wrap" {
  set_time_limit(120s)
  tab = open_with(Example.coast.text().replace("limit: -32768 32767", "limit: -4096 4095"))
  expect cautions(tab) == [] and not verdicts(tab).has(suspect)
}

// The limits are 1,048,575 apart.
test "it takes a step of over half the distance between the limits" {
  set_time_limit(120s)
  (second, does_wrap) = each((262_145, true), (262_144, false))
  tab = open_with(with_counts("Z", 130.0, [-262_143, second]))
  expect tab.texts(css(".alert")) == if does_wrap { [wraps("Z", "130.02")][..] } else { [] }
  expect tab.texts(css(".peak .verdict")).has(suspect) == does_wrap
}

test "a wrap is given at its own time, and only while both its counts are kept and unstruck" {
  set_time_limit(180s)
  tab = open_with(with_counts("Z", 100.0, [-262_143, 262_145]))
  trim(tab, "2", "139")
  expect cautions(tab) == [wraps("Z", "100.02")]
  expect verdicts(tab) == by_direction(steady, steady, suspect)
  strike(tab, "Z", "100", "100")
  expect tab.count(css(".alert")) == 0
  tab.click("Undo the strike on Z from 100 to 100 s")
  trim(tab, "2", "100")
  expect not tab.screen().contains("Z wraps")
}

test "a wrapping channel that hit the limit is clipped, with no caution" {
  set_time_limit(120s)
  tab = open_with(with_counts("Z", 100.0, [524_287, -524_000]))
  expect cautions(tab) == []
  expect verdicts(tab) == by_direction(steady, steady, clipped)
}

test "with many things wrong, the cautions come by kind, and those on the trim come last" {
  set_time_limit(180s)
  tab = open_with(mexico_city((channel, time, counts) => match (channel, "{time}") {
    ("X", "20") => [50_000] + counts[1..]
    ("X", "100") => [524_287] + counts[1..]
    ("Y", _) => counts.map(count => count.clamp(-15_000, 15_000))
    ("Z", _) => counts.map(_ => 8287)
    else => counts
  }))

  trim(tab, "0", "50")
  expect cautions(tab) == [
    dead("Z"),
    one_spike("X", "20"),
    flat_top("Y", "-15000 and 15000"),
    stuck("Y", "41.46", "42.08"),
    Text(end_caution),
    trimmed_off("X", "100"),
    trimmed_hit("X"),
  ]
  expect tab.texts(css("#headline")) == [
    "None of the 9 peaks is steady. 3 are clipped, which no filter can repair. 6 are from a suspect record: see the cautions above.",
  ]
}

test "the cautions on wraps and stuck runs come together, channel by channel" {
  set_time_limit(120s)
  tab = open_with(mexico_city((channel, time, counts) => match "{channel} {time}" {
    "X 100" => [-262_143, 262_145] + counts[2..]
    "Y 42" => List.filled(50, 0)
    "Z 110" => [250_000] + counts[1..]
    else => counts
  }))

  expect cautions(tab) == [one_spike("Z", "110"), wraps("X", "100.02"), stuck("Y", "42", "42.98")]
  expect verdicts(tab) == by_direction(suspect, suspect, suspect)
  expect tab.texts(css(".sideways .verdict")) == [suspect, suspect, suspect]
}
