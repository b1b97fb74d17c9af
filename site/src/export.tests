import codec
import sha256
import ./examples/examples { Example }
import ./motion/cleanup { Cleanup, Fill }
import ./record/marks { Span }
import ./record/reader { read_record }
import ./record/strikes { Strike }

type Layout = packets | timed_rows | untimed_rows

test "however counts are laid out, their export warns of repeats just when those count twice" (
  first: [i16; 3],
  more: List<[i16; 3]>,
  layout: Layout,
) {
  var body = ""
  for i, [x, y, z] in [first][..] + more {
    at = F64(i) / 10.0
    body += match layout {
      :packets => "X {at} {x}\nY {at} {y}\nZ {at} {z}\n"
      :timed_rows => "{at} {x} {y} {z}\n"
      :untimed_rows => "{x} {y} {z}\n"
    }
  }

  head = "rate: 10\ngain: 1000\nlimit: 2048\nazimuth: 30\n"
  (once, twice) = (read_record(head + body), read_record(head + body + body))
  for record in [once, twice] {
    ground = Ground(record.timeline, Cleanup(record.station))
    notes = preamble(record, ground, Analysis(ground, 17, :gentle))
    expect notes.contains("Repeated or lost rows can't be found")
      == (twice.timeline != once.timeline)
  }
}

// Each whole file is pinned by the start of its SHA-256.
test "with the usual settings, each example's two exports are the pinned files" {
  set_time_limit(120s)
  digests = Example.all.map(example => {
    record = Record { ..read_record(example.text()), is_simulated: true }
    ground = Ground(record.timeline, Cleanup(record.station))
    analysis = Analysis(ground, 7, :steep)
    files = [record_csv(record, ground, analysis), peaks_csv(record, ground, analysis)]
    files.map(file => codec.hex(sha256.sha256(file)[..8])).join(" ")
  })

  expect digests == [
    "d9b44771c0ac1ccc da4c44636183cceb",
    "262b01efd5702b9b 00a510293a17f47a",
    "835ee4d20acc647d 4ba88874fb639bd2",
  ]
}

test "both files give each strike, and its rows are flagged" {
  record = read_record("rate: 10\ngain: 100\nlimit: 99\nazimuth: 0\n1 2 3\n99 4 5\n6 7 8\n9 1 2")
  strikes: List<Strike> = [
    Strike { span: Span { from: 1, to: 2 }, channel: :x },
    Strike { span: Span { from: 2, to: 4 }, channel: none },
  ]
  ground = Ground(record.timeline, Cleanup { ..Cleanup(record.station), strikes })
  analysis = Analysis(ground, 17, :gentle)
  for file in [record_csv(record, ground, analysis), peaks_csv(record, ground, analysis)] {
    expect file.contains(
      "# strike: X from 0.1 to 0.1 s\n# strike: All channels from 0.2 to 0.3 s\n"
    )
  }

  expect sample_rows(record.timeline, ground, analysis)
      .map(row => row.trim().split(',').list()[10..].join(" "))
    == [
      "measured measured measured",
      "filled_and_clipped measured measured",
      "filled filled filled",
      "filled filled filled",
    ]
}

// The model edits the text. It deletes what's trimmed off, and makes a gap of each struck count by
// sending a copy that disagrees.
test "a trim and strikes give the same rows and peaks as editing the text" (
  counts: List<[i8; 3]>,
  struck: List<(Channel?, u8, u8)>,
  cut: (u8, u8),
  fill: Fill,
) {
  set_time_limit(120s)
  samples = [[i8(3), -8, 20]][..] + counts
  kept = span_in(samples.size, cut.0, cut.1)
  strikes =
    struck.map(((channel, from, to)) => Strike { span: span_in(samples.size, from, to), channel })
  head = "rate: 10\ngain: 1000\nlimit: 2048\nazimuth: 30\n"
  var whole = Text(head), edited = Text(head)
  for index, sample in samples {
    for channel in Channel.all {
      start = "{channel.label} {F64(index) / 10.0}"
      line = "{start} {sample[Int(channel)]}\n"
      whole += line
      if not (kept.from <= index < kept.to) { continue }
      edited += line
      is_struck = strikes.any(
        strike => (strike.channel else channel) == channel
          and strike.span.from <= index < strike.span.to
      )
      if is_struck { edited += "{start} 999\n" }
    }
  }

  (found, found_peaks) = rows_and_peaks(whole, fill, kept, strikes)
  (expected, expected_peaks) = rows_and_peaks(edited, fill, none, [])
  expect found.map(row => row.cut(',').1) == expected.map(row => row.cut(',').1)
  expect found.map(row => Text(row.cut(',').0))
    == List.filled_by(kept.size(), i => (F64(kept.from + i) / 10.0).to_fixed(6))
  expect found_peaks == expected_peaks
}

fn span_in(size: Size, one: u8, other: u8) -> Span {
  (a, b) = (Int(one) % size, Int(other) % size)
  Span { from: min(a, b), to: max(a, b) + 1 }
}

fn rows_and_peaks(
  text: Str,
  fill: Fill,
  trim: Span?,
  take strikes: List<Strike>,
) -> (List<Text>, List<Text>) {
  record = read_record(text)
  ground = Ground(record.timeline, Cleanup {
    ..Cleanup(record.station),
    rest_seconds: 0.3,
    fill,
    trim,
    strikes,
  })

  analysis = Analysis(ground, 17, :gentle)
  notes = preamble(record, ground, analysis).lines().map(line => Text(line))
  expect notes.count(line => line.starts_with("# trim: kept from "))
    == if trim is none { 0 } else { 1 }
  expect notes.count(line => line.starts_with("# strike: ")) == ground.cleanup.strikes.size

  // Deleting the start of the text moves the times, so a horizontal peak's is counted from the
  // trim.
  var peaks = notes.filter(line => line.starts_with("# peak"))
  for i, quantity in Quantity.all {
    index = analysis.horizontal_peak(quantity).index
    time = " at {(F64(index) / 10.0).to_fixed(1)} s"
    expect peaks[9 + i].contains(time)
    peaks[9 + i] = peaks[9 + i].replace(time, " at sample {index - ground.kept.from}")
  }

  (sample_rows(record.timeline, ground, analysis), peaks)
}
