import ./station { Limits }

const head = "rate: 10\ngain: 1000\nlimit: 2048\nazimuth: 30\n"

fn counts(record: Record, channel: Channel) -> List<i32?> {
  List.filled_by(record.timeline.size, index => record.timeline.measured(channel, index))
}

fn refusal(text: Str) -> Text {
  _ = read_record(text) catch problem { return "{problem.line else 0}: {problem.message}" }
  "accepted"
}

test "the station's lines are read" {
  text =
    "Station: Río Verde\r\n rate : 31.25\ngain: 10, -20, 30.5\nlimit: 0 4095\nazimuth: 27.5\n1 2 3"
  station = read_record(text).station
  expect station.name == "Río Verde" and station.rate == 31.25 and station.azimuth == 27.5
  expect station.gains == [10.0, -20.0, 30.5] and station.limits == Limits { low: 0, high: 4095 }
}

test "packets are ordered and tallied" {
  record =
    read_record(head + "# A note\nX 5.2 3 4\ny,5.0,5,6,7,8\n\nX 5.0 1 2\nX 5.0 1 2\nZ;5.13;9")
  expect counts(record, :x) == [1, 2, 3, 4] and counts(record, :z) == [none, 9, none, none]
  expect record.tally == Tally { received: 5, duplicates: 1, late: 1, off_grid: 1 }
  expect record.start == "5.0"
}

test "a time can be a timestamp in any zone" {
  record = read_record(
    head + "X 2027-01-08T08:00:00.1-06:00 1\nY 2027-01-08T14:00:00Z 2\nZ 1799416800.1 3"
  )
  expect counts(record, :x) == [none, 1] and counts(record, :y) == [2, none]
  expect counts(record, :z) == [none, 3] and record.start == "2027-01-08T14:00:00Z"
}

test "a spreadsheet's rows are read, with times or without" {
  timed = read_record(head + "time\tX\tY\tZ\n0.2\t4\t5\t6\n0\t1\t2\t3")
  expect counts(timed, :x) == [1, none, 4] and counts(timed, :z) == [3, none, 6]
  untimed = read_record(head + "x,y,z\n1,2,3\n1,2,3\n4,5,6")
  expect counts(untimed, :y) == [2, 2, 5]
}

test "an empty cell is refused, since the counts after it would shift" {
  expect refusal(head + "X,0,1,,3").starts_with("5: This line has an empty cell")
  expect refusal(head + "0\t\t2\t3").starts_with("5: This line has an empty cell")
  expect refusal(head + "X, 0, 1,,\nY\t0\t1\t\t\nZ 0   1") == "accepted"
}

test "a comma inside a number is refused, and not taken for a separator" {
  expect refusal("gain: 1,677,722").starts_with("1: This should give counts for one g")
  expect refusal("limit: 8,192").starts_with("1: This should give the sensor's full scale")
  expect refusal(head + "X 0,50 12 13").starts_with("5: This line mixes separators.")
  expect refusal(head + "X 0.5 1,234 1,240").starts_with("5: This line mixes separators.")
  expect counts(read_record(head + "X 0 1,2\nY 0 3\nZ 0 4"), :x) == [1, 2]
}

test "a comma in a line's last number is refused too, since splitting it could hide a clip" {
  expect refusal(head + "X 0 12 2,047").starts_with("5: This line mixes separators.")
  expect refusal(head + "12 13 2,047").starts_with("5: This line mixes separators.")
  expect refusal(head + "X 0 1 2 3,,\nY 0 1 2\t3\nZ 0 1,2,3\n0.3 1,2,3") == "accepted"
}

test "a packet isn't lost in the note or the name that a lone carriage return joins it to" {
  text = head + "{each("# A note", "station: Pinotepa")}\rX 0.1 2047\n0 1 2 3"
  expect refusal(text).starts_with("5: This line has a carriage return inside it.")
}

test "a record that's pasted twice is the same record" {
  text = head + "X 0 1 2\nY 0 3 4\nZ 0 5 6\n"
  expect read_record(text + text).timeline == read_record(text).timeline
}

test "each mistake is explained, with its line" {
  expect refusal("") == "0: There are no counts here yet."
  expect refusal("rate: 10\ngain: 5\n1 2 3")
    == "0: Add this station's own values, on lines such as “limit: 8192”, “azimuth: 27.5”."
  expect refusal("\nrate: 5").starts_with("2: This should give samples a second")
  expect refusal("gain: 0").starts_with("1: This should give counts for one g")
  expect refusal("limit: 5 5").starts_with("1: This should give the sensor's full scale")
  expect refusal("azimuth: 361").starts_with("1: This should give where X points")
  expect refusal(head + "rate: 20").starts_with("5: An earlier line gave another rate.")
  expect refusal(head + "X 0").starts_with("5: A packet needs a time")
  expect refusal(head + "X noon 1").starts_with("5: “noon” isn't a time")
  expect refusal(head + "X 0 1.5").starts_with("5: “1.5” isn't a count.")
  expect refusal(head + "W 0 1").starts_with("5: “W” isn't X, Y, Z")
  expect refusal(head + "1 2").starts_with("5: A row needs three counts")
  expect refusal(head + "0 1 2 3\n1 2 3").starts_with("6: Some lines have a time")
  expect refusal(head + "X 0 1\nZ 0 1").starts_with("0: There are no counts for Y.")
  expect refusal(head + "0 1 2 3\nZ 1e12 1").starts_with("0: The times span more than 120,000")
}

test "any text is read or refused without a panic" (lines: List<List<u8>>, noise: Text) {
  words = ["X", "Y", "Z", "0", "0.1", "-7", "2147483647", "-1e12", "1e12", "1e300", "limit:", ","]
  body = lines.map(line => line.map(pick => words[Int(pick) % words.size]).join(" ")).join("\n")
  expect not refusal(head + body).is_empty() and not refusal(noise).is_empty()
}
