import ../record/reader { read_record }
import ../record/strikes { Strike }
import ./cleanup { Cleanup }
import ./ground { Ground }

// Samples 2 to 4 are kept. They rest at 100, 0 and 0 counts, and reach 50 cm/s² on Z, where a count
// is 2 cm/s². On X and Y it's 1.
fn larger(before: Str, after: Str, strikes: List<Strike> = []) -> Sample? {
  head = "rate: 10\ngain: 980.665 980.665 490.3325\nlimit: 999\nazimuth: 0\n"
  record = read_record("{head}{before}\n100 0 0\n100 0 0\n100 0 25\n{after}")
  cleanup = Cleanup {
    ..Cleanup(record.station),
    rest_seconds: 0.2,
    trim: Span { from: 2, to: 5 },
    strikes,
  }

  Ground(record.timeline, cleanup).larger_trimmed_off
}

const still = "100 0 0\n100 0 0"

test "what's trimmed off has to be larger than every kept acceleration, on any channel" {
  expect larger(still, each("149 0 0", "100 -49 0", "100 0 -25", "100 0 25")) is none
  expect larger(still, each("151 0 0", "49 0 0")) == Sample { channel: :x, index: 5 }
  expect larger("100 0 0\n100 40 -26", still) == Sample { channel: :z, index: 1 }
}

test "the largest is given, and the earliest in a tie" {
  expect larger("100 60 0\n100 0 0", "100 0 0\n100 -61 0") == Sample { channel: :y, index: 6 }
  expect larger("100 0 0\n100 0 30", "100 60 0\n100 0 -30") == Sample { channel: :z, index: 1 }
}

test "what's struck out isn't measured, on either side of the trim" {
  expect larger(still, "900 0 0", strikes: [Strike { span: Span { from: 5, to: 6 }, channel: :x }])
    is none
  expect larger(still, "101 0 0", strikes: [Strike { span: Span { from: 4, to: 5 }, channel: :z }])
    == Sample { channel: :x, index: 5 }
}

test "step 1 fills the kept stretch as it's processed, with no line to what's trimmed off" {
  expect fill_apart([0, none, 8, none, 4, none, 6], Span { from: 2, to: 6 }, 1.0, :line)
    == [0.0, 1.0, 8.0, 6.0, 4.0, 1.0, 6.0]
}

// X rests at 231 counts and Y at -380. At this gain, calibrating them first would round them apart.
test "counts that are as far from rest are a tie, whichever side or channel they're on" {
  swing = each(1..40)
  rows = "231 -380 0\n{231 + swing} -380 0\n{231 - swing} -380 0\n231 {swing - 380} 0\n231 {-swing - 380} 0"
  record = read_record("rate: 10\ngain: 16410\nlimit: 999\nazimuth: 0\n{rows}")
  for (to, expected) in [(1, some(Sample { channel: :x, index: 1 })), (2, none)] {
    cleanup = Cleanup { ..Cleanup(record.station), rest_seconds: 0.1, trim: Span { from: 0, to } }
    expect Ground(record.timeline, cleanup).larger_trimmed_off == expected
  }
}
