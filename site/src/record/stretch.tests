import ./packets { Packet }
import ./station { Channel, Limits, Thousandths }

fn timeline_at(rate: Rate, size: Size) -> Timeline {
  packets = Channel.all.map(channel => Packet {
    channel,
    time: 7_000_000,
    counts: List.filled(size, i32(0)),
  })

  Timeline(packets, rate, Limits { low: -9, high: 9 })
}

// The first and last samples, in a record whose last is number 99, at 1.98 s.
fn ends(start: Str, end: Str) -> (Int, Int)? {
  read_stretch(timeline_at(50, 100), start, end).map(span => (Int(span.from), span.to - 1))
}

test "times go to the nearest sample, halves to the later, and both ends are included" {
  expect ends("0", "0") == (0, 0) and ends(" 0.2 ", "1") == (10, 50)
  expect ends("0.0099999999", "0.01") == (0, 1) and ends("0.29", "0.57") == (15, 29)
}

test "an end past the record means its last sample" {
  expect ends("1", each("1.98", "1.99", "300", "1e308")) == (50, 99)
  expect ends("1.989", "2") == (99, 99)
}

test "a start that's negative, past the record or after its end is refused" {
  expect ends(each("-1", "-0.001", "1.99", "70", "1e308"), "1e308") is none
  expect ends("1", "0.5") is none and ends("1.002", "1.001") is none and ends("0", "-1") is none
}

test "so is text that isn't a number" {
  text = each("", " ", "soon", "nan", "inf", "1e999", "1 s", "1,000")
  expect ends(text, "1") is none and ends("0", text) is none
}

// At each of these rates, every half can be written out exactly with twelve decimals.
test "every half goes to the later sample, and a hair less goes to the earlier" {
  units = each(10_000, 31_250, 50_000, 100_000, 128_000, 200_000, 512_000, 1_000_000)
  rate = Rate.of(Thousandths.units(units)) else panic("that isn't a rate")
  timeline = timeline_at(rate, 120_000)
  for sample in 0..119_999 by 97 {
    half = (2 * sample + 1) * (500_000_000_000_000 / units)
    times = [half - 10, half].map(time => "{time / 10.pow(12)}.{(time % 10.pow(12)).zero_pad(12)}")
    expect read_stretch(timeline, times[0], times[1]) == Span { from: sample, to: sample + 2 }
  }
}
