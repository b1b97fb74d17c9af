import random
import ./station { Limits }
import ./timeline { counts }

const head = "rate: 10\ngain: 1000\nlimit: 2048\nazimuth: 30\n"

fn refusal(text: Str) -> Text {
  _ = read_record(text) catch problem { return "{problem.line else 0}: {problem.message}" }
  "accepted"
}

test "the station's lines are read" {
  text =
    "Station: Río Verde\r\n rate : 31.25\ngain: 10, -20, 30.5\nlimit: 0 4095\nazimuth: 27.5\n1 2 3"
  station = read_record(text).station
  expect station.name == "Río Verde" and station.rate == 31.25 and station.azimuth == 27.5
  expect station.gains == [10.0, -20.0, 30.5] and station.limits == Limits { low: 0, high: 4095 }
}

test "packets are ordered and tallied" {
  record =
    read_record(head + "# A note\nX 5.2 3 4\ny,5.0,5,6,7,8\n\nX 5.0 1 2\nX 5.0 1 2\nZ;5.13;9")
  expect counts(record.timeline, :x) == [1, 2, 3, 4]
    and counts(record.timeline, :z) == [none, 9, none, none]
  expect record.tally == Tally { received: 5, duplicates: 1, late: 1, off_grid: 1 }
  expect record.start == "5.0"
}

test "a time can be a timestamp in any zone" {
  record = read_record(
    head + "X 2027-01-08T08:00:00.1-06:00 1\nY 2027-01-08T14:00:00Z 2\nZ 1799416800.1 3"
  )
  expect counts(record.timeline, :x) == [none, 1] and counts(record.timeline, :y) == [2, none]
  expect counts(record.timeline, :z) == [none, 3] and record.start == "2027-01-08T14:00:00Z"
}

test "a timestamp needs its T and its zone" {
  (when, quoted) =
    each(("2027-01-08T14:03:20", "2027-01-08T14:03:20"), ("2027-01-08 14:03:20Z", "2027-01-08"))
  expect refusal(head + "X {when} 1 2")
    == "5: “{quoted}” isn't a time in seconds, or like 2027-01-08T14:03:20Z."
}

test "a spreadsheet's rows are read, with times or without" {
  timed = read_record(head + "time\tX\tY\tZ\n0.2\t4\t5\t6\n0\t1\t2\t3")
  expect counts(timed.timeline, :x) == [1, none, 4] and counts(timed.timeline, :z) == [3, none, 6]
  untimed = read_record(head + "x,y,z\n1,2,3\n1,2,3\n4,5,6")
  expect counts(untimed.timeline, :y) == [2, 2, 5]
}

test "an empty cell is refused, since the counts after it would shift" {
  expect refusal(head + "X,0,1,,3").starts_with("5: This line has an empty cell")
  expect refusal(head + "0\t\t2\t3").starts_with("5: This line has an empty cell")
  expect refusal(head + "X, 0, 1,,\nY\t0\t1\t\t\nZ 0   1") == "accepted"
}

type Padding = comma | semicolon | space | tab

test "commas and semicolons at the end of a station line never change how it's read" (
  padding: List<Padding>,
) {
  line = each(
    "station: Lake bed",
    "station: Lake bed; east, 2",
    "station:",
    "rate: 31.25",
    "gain: 4096",
    "gain: 10, -20, 30.5",
    "limit: ±8192",
    "limit: -5 7",
    "azimuth: 27.5",
    "rate:",
    "azimuth: 27,5",
    "gain: 1,677,722",
    "gain: 1 677 722",
    "limit: 8,192",
  )
  rest = head.lines().filter(other => other.cut(':').0 != line.cut(':').0).join("\n") + "\n1 2 3"
  end = padding.map(pad => [",", ";", " ", "\t"][Int(pad)]).join("")
  (bare, padded) = ("{line}\n{rest}", "{line}{end}\n{rest}")
  expect refusal(padded) == refusal(bare)
  if refusal(bare) == "accepted" { expect read_record(padded) == read_record(bare) }
}

test "a station line that a spreadsheet put in quotes is refused" {
  expect refusal(head + `"station: Lake bed, east",,,`)
    == "5: This line mixes separators. Write numbers with no commas in them, as in 1250.5."
}

test "a comma inside a number is refused, and not taken for a separator" {
  expect refusal("gain: 1,677,722").starts_with("1: This should give counts for one g")
  expect refusal("gain: 1,677,722,,,").starts_with("1: This should give counts for one g")
  expect refusal("limit: 8,192").starts_with("1: This should give the sensor's full scale")
  expect refusal(head + "X 0,50 12 13").starts_with("5: This line mixes separators.")
  expect refusal(head + "X 0.5 1,234 1,240").starts_with("5: This line mixes separators.")
  expect counts(read_record(head + "X 0 1,2\nY 0 3\nZ 0 4").timeline, :x) == [1, 2]
}

const uneven_gains = "The largest of these gains is over ten times the smallest. Write each number with no spaces in it."

test "spaces in a gain don't make three gains" {
  gain = each("1 677 722", "16 777 216", "100 -1001 100", "1 000 000", "4 096")
  expect refusal("rate: 10\ngain: {gain}") == "2: {uneven_gains}"
}

fn gains_in(line: Str) -> [F64; 3] {
  gains = read_record(head.replace("gain: 1000", line) + "1 2 3").station.gains
  [gains[0], gains[1], gains[2]]
}

test "three gains that are within ten times of each other are read" {
  expect gains_in("gain: 256 256 256") == [256.0, 256.0, 256.0]
  expect gains_in("gain: 100 -1000 100") == [100.0, -1000.0, 100.0]
  expect gains_in("gain: 1.13 11.3 2") == [1.13, 11.3, 2.0]
}

type Hundredths = Int where 100 <= it <= 1_000_000_000

// The model counts in hundredths, so a gain that's just ten times another isn't lost to rounding.
test "three gains are read as they're written just when none is over ten times another" (
  one: Hundredths,
  other: Hundredths,
  are_reversed: [Bool; 3],
) {
  (second, place) = (each(Int(one), Int(other)), each(0..3))
  for third in [Int(other), 10 * one - 1, 10 * one, 10 * one + 1] {
    var sizes = [Int(one), second, third]
    sizes.swap(place, 2)
    words = List.filled_by(3, i => {
      "{if are_reversed[i] { "-" } else { "" }}{sizes[i] / 100}.{(sizes[i] % 100).zero_pad(2)}"
    })

    line = "gain: {words.join(" ")}"
    if sizes.any(size => sizes.any(smaller => size > 10 * smaller)) {
      expect refusal(line) == "1: {uneven_gains}"
    } else {
      expect gains_in(line)[..] == words.filter_map(word => word.to_float())
    }
  }
}

test "a comma in a line's last number is refused too, since splitting it could hide a clip" {
  expect refusal(head + "X 0 12 2,047").starts_with("5: This line mixes separators.")
  expect refusal(head + "12 13 2,047").starts_with("5: This line mixes separators.")
  expect refusal(head + "X 0 1 2 3,,\nY 0 1 2\t3\nZ 0 1,2,3\n0.3 1,2,3") == "accepted"
}

test "so is one in a packet's only count, or on a line whose other commas have spaces" {
  line = each("X 0 2,047", "X, 0, 12, 2,047", "X, 0, 2,047, 12", "12, 13, 2,047", "X, 0,5, 12")
  expect refusal(head + line).starts_with("5: This line mixes separators.")
}

test "bare commas still set counts apart where they can't be inside one" {
  lines = "X 0 231,228,235,233\nY, 0, 231,-28\nZ,0,231,228\n0.4 231,228,235"
  expect counts(read_record(head + lines).timeline, :x) == [231, 228, 235, 233, 231]
  expect counts(read_record(head + lines).timeline, :y) == [231, -28, none, none, 228]
  expect counts(read_record(head + lines).timeline, :z) == [231, 228, none, none, 235]
}

test "a packet isn't lost in the note or the name that a lone carriage return joins it to" {
  text = head + "{each("# A note", "station: Pinotepa")}\rX 0.1 2047\n0 1 2 3"
  expect refusal(text).starts_with("5: This line has a carriage return inside it.")
}

test "nor is one lost after a word processor's line break" {
  expect refusal(head + "# A note\u{b}X 0.1 2047\n0 1 2 3").starts_with("5: This line has a")
}

test "whichever of Unicode's line breaks ends a line, the next is read or the text is refused" {
  lines = ["# A note", "X 0.1 2047", "station: Pinotepa", "Y 0.2 2047", "0 1 2 3", "Z 0.3 2047"]
  line_break = each("\n", "\r\n", "\r", "\u{b}", "\u{c}", "\u{85}", "\u{2028}", "\u{2029}")
  at = each(1..lines.size)
  text = head + lines[..at].join("\n") + line_break + lines[at..].join("\n")
  record = read_record(text) catch problem {
    expect problem.line == 4 + at and not line_break.ends_with("\n")
    return
  }

  expect record == read_record(head + lines.join("\n"))
}

test "a record that's pasted twice is the same record" {
  text = head + "X 0 1 2\nY 0 3 4\nZ 0 5 6\n"
  expect read_record(text + text).timeline == read_record(text).timeline
}

test "rows with no times are refused if their record is pasted twice" {
  text = head + "1 2 3\n4 5 6\n"
  expect refusal(text + text).starts_with("11: The rows seem to start over here.")
}

test "however a record is laid out, pasting it again never adds to it" (more: List<[i16; 3]>) {
  rows = [[i16(1), 2, 3]][..] + more
  form = each("packets", "timed rows", "untimed rows")
  var body = each("", "X Y Z\n")
  for i, [x, y, z] in rows {
    at = F64(i) / 10.0
    body += match form {
      "packets" => "X {at} {x}\nY {at} {y}\nZ {at} {z}\n"
      "timed rows" => "{at} {x} {y} {z}\n# A note\n"
      else => "{x} {y} {z}\n# A note\n"
    }
  }

  text = each(head + body, body + head)
  once = read_record(text)
  expect once.timeline.size == rows.size
  for again in [text, "X Y Z\n{body}"] {
    twice = read_record(text + again) catch _ {
      expect form == "untimed rows"
      continue
    }

    expect twice.timeline == once.timeline
  }
}

test "each mistake is explained, with its line" {
  expect refusal("") == "0: There are no counts here yet."
  expect refusal("rate: 10\ngain: 5\n1 2 3")
    == "0: Add this station's own values, on lines such as “limit: 8192”, “azimuth: 27.5”."
  expect refusal("\nrate: 5").starts_with("2: This should give samples a second")
  expect refusal("gain: 0").starts_with("1: This should give counts for one g")
  expect refusal("gain: 5 6").starts_with("1: This should give counts for one g")
  expect refusal("limit: {each(0, -5)}").starts_with("1: This should give the sensor's full scale")
  expect refusal("limit: 5 5").starts_with("1: This should give the sensor's full scale")
  expect refusal("azimuth: 361").starts_with("1: This should give where X points")
  expect refusal(head + "rate: 20").starts_with("5: An earlier line gave another rate.")
  expect refusal(head + "X 0").starts_with("5: A packet needs a time")
  expect refusal(head + "X noon 1").starts_with("5: “noon” isn't a time")
  expect refusal(head + "X 0 1.5").starts_with("5: “1.5” isn't a count.")
  expect refusal(head + "W 0 1").starts_with("5: “W” isn't X, Y, Z")
  expect refusal(head + "1 2").starts_with("5: A row needs three counts")
  expect refusal(head + "0 1 2 3\n1 2 3").starts_with("6: Some lines have a time")
  expect refusal(head + "X 0 1\nZ 0 1").starts_with("0: There are no counts for Y.")
  expect refusal(head + "0 1 2 3\nZ 1e12 1").starts_with("0: The times span more than 120,000")
}

test "each of the station's values is needed, and none may be contradicted" {
  (line, other) = each(
    ("rate: 10", "rate: 20"),
    ("gain: 1000", "gain: 1000 1000 999"),
    ("limit: 2048", "limit: -2048 4096"),
    ("azimuth: 30", "azimuth: 31"),
  )
  name = line.cut(':').0
  expect refusal(head.replace(line, "") + "1 2 3")
    .starts_with("0: Add this station's own values, on lines such as “{name}:")
  expect refusal(head + other).starts_with("5: An earlier line gave another {name}.")
}

test "any text is read or refused without a panic" (lines: List<List<u8>>, noise: Text) {
  words = ["X", "Y", "Z", "0", "0.1", "-7", "2147483647", "-1e12", "1e12", "1e300", "limit:", ","]
  body = lines.map(line => line.map(pick => words[Int(pick) % words.size]).join(" ")).join("\n")
  expect not refusal(head + body).is_empty() and not refusal(noise).is_empty()
}

// Counts on both sides of the limit of 2048. There are few, so that copies often agree.
table Level   | count: i32 | is_hit: Bool {
  quiet       | 0          | false
  high        | 2046       | false
  low         | -2046      | false
  near_top    | 2047       | true
  near_bottom | -2047      | true
  past_top    | 5000       | true
}

type Tick = Int where 0 <= it < 8
type Levels = List<Level> where 1 <= it.size <= 3
data Sent { channel: Channel, tick: Tick, levels: Levels }
type Style = spaces | commas | semicolons | tabs | timestamps

fn written(sent: Sent, style: Style) -> Text {
  when = if style == :timestamps { "1970-01-01T00:01:40.{sent.tick}Z" } else { "100.{sent.tick}" }
  words = [Text(sent.channel.label), when][..] + sent.levels.map(level => "{level.count}")
  match style {
    :spaces | :timestamps => words.join(" ") + "\n"
    :commas => words.join(", ") + ",,\r\n"
    :semicolons => words.join(";").lower_ascii() + "\n\n"
    :tabs => words.join("\t") + "\n# A note\n"
  }
}

// Every copy of one sample, found by looking through all the packets.
fn copies(packets: [Sent], channel: Channel, tick: Int) -> List<Level> {
  packets
    .filter(sent => sent.channel == channel)
    .filter_map(sent => sent.levels.get(tick - sent.tick))
}

test "packets are read as a plain model says, however they're written, repeated and ordered" (
  drawn: List<(Sent, Style)>,
  repeats: List<(u8, Style)>,
  seed: Int,
) {
  var lines =
    drawn + Channel.all.map(channel => (Sent { channel, tick: 3, levels: [:quiet] }, Style.spaces))
  for (pick, style) in repeats { lines.push((lines[Int(pick) % lines.size].0, style)) }
  var rng = random.new(seed)
  rng.shuffle(edit lines)
  record = read_record(head + lines.map(((sent, style)) => written(sent, style)).join(""))

  packets = lines.map(line => line.0)
  first = packets.map(sent => Int(sent.tick)).min() else panic("there are packets")
  end = packets.map(sent => sent.tick + sent.levels.size).max() else panic("there are packets")
  expect record.timeline.size == end - first
  expect record.start == "100.{first}" or record.start == "1970-01-01T00:01:40.{first}Z"
  expect record.tally.received == packets.size and record.tally.off_grid == 0
  expect record.tally.duplicates == packets.size - Set.of(packets).size
  for channel in Channel.all {
    for tick in first..end {
      found = copies(packets, channel, tick)
      agreed = if Set.of(found).size == 1 { some(found[0].count) } else { none }
      expect record.timeline.measured(channel, tick - first) == agreed
      expect record.timeline.is_clipped_at(channel, tick - first)
        == found.any(level => level.is_hit)
    }
  }
}

table Separator | text: Str {
  space         | " "
  comma         | ", "
  loose_comma   | " , "
  semicolon     | ";"
  tab           | "\t"
}

// Mostly one separator, as a program would write, but with another after the channel and the time.
test "counts that are written with thousands commas are read as they're meant, or refused" (
  first: i32,
  rest: List<i16>,
) {
  meant = [first][..] + rest[..min(rest.size, 3)].map(count => i32(count))
  (lead, between) = (each(Separator.all).text, each(Separator.all).text)
  line = "X{lead}0{lead}{meant.map(count => Int(count).with_commas()).join(between)}"
  record = read_record(head + "Y 0 1\nZ 0 1\n{line}") catch problem {
    expect problem.line == 7 and (lead != between or meant.any(count => Int(count).abs() > 999))
    return
  }

  expect counts(record.timeline, :x) == meant.map(count => some(count))
}
