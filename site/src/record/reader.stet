// Reads a pasted record. A line that can't be read is refused and never skipped, since it might
// hold the peak.
import time
import ./header { Header, HeaderError }
import ./packets { Packet, Time }
import ./record { Record, Tally }
import ./station { Channel }
import ./timeline { Timeline, TimelineError, max_samples }
import ./values { SplitError, read_count, split_values }

// `message` is a sentence for the person who pasted the text.
pub data Problem { message: Text, line: Int? = none }

// What the lines so far have held. A row of three counts with no time has to wait for the rate.
// Such rows end at the next station line or column titles, since more could only be another paste.
type Draft {
  header: Header = Header(),
  packets: List<Packet> = [],
  untimed_rows: List<[i32; 3]> = [],
  have_rows_ended: Bool = false,
  earliest: (Time, Text)? = none,
}

pub fn read_record(text: Str) -> Record fails Problem {
  var draft = Draft {}
  for index, line in text.lines() {
    draft.add_line(line) catch problem { fail Problem { ..problem, line: index + 1 } }
  }

  draft.finish()
}

// Some programs end a line with one of these, which would hide the next in a note or a name.
const other_line_breaks = ["\r", "\u{b}", "\u{c}", "\u{85}", "\u{2028}", "\u{2029}"]

fn Draft.add_line(edit self, line: Str) fails Problem {
  content = line.trim()
  if other_line_breaks.any(line_break => content.contains(line_break)) {
    name = if content.has('\r') { "carriage return" } else { "hidden line break" }
    fail Problem { message: "This line has a {name} inside it. Start a new line there." }
  }

  if content.starts_with("#") { return }
  is_about_station = @header.add_line(content) catch error { fail header_problem(error) }
  if is_about_station {
    @end_rows()
  } else {
    @add_counts(split_values(line) catch error { fail split_problem(error) })
  }
}

fn Draft.add_counts(edit self, words: [Str]) fails Problem {
  first = words.first() else return
  if is_column_titles(words) {
    @end_rows()
  } else if Channel.from_name(first.lower_ascii()) is some(channel) {
    if words.size < 3 {
      fail Problem { message: "A packet needs a time and at least one count." }
    }

    @add_packet(channel, words[1], words[2..])
  } else if first.to_float() is none and read_time(first) is none {
    fail Problem { message: "{quote(first)} isn't X, Y, Z, a number or a line about the station." }
  } else if words.size == 4 {
    for i, channel in Channel.all { @add_packet(channel, first, words[i + 1..i + 2]) }
  } else if words is [x, y, z] {
    @add_untimed_row([count_in(x), count_in(y), count_in(z)])
  } else {
    fail Problem { message: "A row needs three counts, for X, Y and Z, and may start with a time." }
  }

  if not @packets.is_empty() and not @untimed_rows.is_empty() {
    fail Problem { message: "Some lines have a time and others don't, so they can't be lined up." }
  }
}

fn Draft.add_untimed_row(edit self, row: [i32; 3]) fails Problem {
  if @have_rows_ended {
    fail Problem {
      message: "The rows seem to start over here. They have no times, so paste them just once, in one block.",
    }
  }

  @untimed_rows.push(row)
}

fn Draft.end_rows(edit self) { @have_rows_ended = not @untimed_rows.is_empty() }

fn is_column_titles(words: [Str]) -> Bool {
  words.size <= 4 and words.join(" ").lower_ascii() is "x y z" | "t x y z" | "time x y z"
}

fn Draft.add_packet(edit self, channel: Channel, when: Str, words: [Str]) fails Problem {
  at = read_time(when) else fail Problem {
    message: "{quote(when)} isn't a time in seconds, or like 2027-01-08T14:03:20Z.",
  }

  @packets.push(Packet { channel, time: at, counts: words.map(word => count_in(word)) })
  if @earliest is some((earliest, _)) and earliest <= at { return }
  @earliest = (at, Text(when))
}

fn read_time(word: Str) -> Time? {
  seconds = word.to_float() else return Time.of((try time.parse(word)).micros())
  Time.of(try (seconds * 1e6).round().to_int())
}

fn count_in(word: Str) -> i32 fails Problem {
  read_count(word) else fail Problem {
    message: "{quote(word)} isn't a count. Counts are whole numbers of up to 32 bits.",
  }
}

fn quote(word: Str) -> Text { "“{word.first_bytes(32)}”" }

fn Draft.finish(take self) -> Record fails Problem {
  if @packets.is_empty() and @untimed_rows.is_empty() {
    fail Problem { message: "There are no counts here yet." }
  }

  station = @header.station() catch error { fail header_problem(error) }
  start = @earliest?.1 else "0"
  has_times = not @packets.is_empty()
  sent = if has_times { take @packets } else { as_packets(@untimed_rows) }
  timeline = Timeline(sent, station.rate, station.limits) catch error {
    fail timeline_problem(error)
  }

  Record { station, start, has_times, tally: Tally(sent, timeline.grid), timeline }
}

// Rows with no times are taken to be in order and complete, so each column is one long packet.
fn as_packets(rows: [[i32; 3]]) -> List<Packet> {
  Channel.all.map(channel => Packet {
    channel,
    time: 0,
    counts: rows.map(row => row[Int(channel)]),
  })
}

fn header_problem(error: HeaderError) -> Problem {
  message = match error {
    :unreadable(key) => "This should give {key.meaning}, as in “{key.example}”."
    :contradicted(key) => "An earlier line gave another {key.name}. Paste one record at a time."
    :uneven_gains => "The largest of these gains is over ten times the smallest. Write each number with no spaces in it."
    :missing(keys) => {
      examples = keys.map(key => "“{key.example}”").join(", ")
      "Add this station's own values, on lines such as {examples}."
    }
  }

  Problem { message }
}

fn split_problem(error: SplitError) -> Problem {
  message = match error {
    :empty_cell => "This line has an empty cell, so its values can't be lined up."
    :mixed_separators =>
      "This line mixes separators. Write numbers with no commas in them, as in 1250.5."
  }

  Problem { message }
}

fn timeline_problem(error: TimelineError) -> Problem {
  message = match error {
    :silent(channel) => "There are no counts for {channel.label}. All three channels are needed."
    :too_long => "The times span more than {max_samples.with_commas()} samples. Look for a packet with a wrong clock, or paste a shorter stretch."
  }

  Problem { message }
}
