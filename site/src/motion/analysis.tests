import math { tau }
import ../helpers { bench_record }
import ../record/reader { read_record }
import ./verdict { Verdict }

// A burst of 100 cm/s² that lasts a few minutes. A count is 0.001 cm/s².
fn burst(channel: Channel, frequency: F64) -> Packet {
  counts = List.filled_by(8000, i => {
    t = F64(i) / 20.0 - 200.0
    i32((1e5 * (tau * frequency * t).cos() * (-(t / 50.0).powi(2)).exp()).round().to_int_clamped())
  })

  Packet { channel, time: 0, counts }
}

fn analyze(packets: [Packet], limit: i32) -> Analysis {
  timeline = Timeline(packets, 20, Limits { low: -limit, high: limit })
  cleanup = Cleanup { gains: [980_665.0; 3], azimuth: 0, rest_seconds: 5.0, fill: :rest }
  Analysis(Ground(timeline, cleanup), 7, :steep)
}

test "fast motion is steady, and motion near the corner depends on the filter" {
  analysis = analyze([burst(:x, 0.5), burst(:y, 0.125), burst(:z, 0.25)], 200_000)
  expect analysis.peak(:acceleration, :north).judged.value.is_near(100.0, 0.1)
  expect analysis.peak(:acceleration, :north).index == 4000
  expect analysis.peak(:velocity, :north).judged.value.is_near(100.0 / (tau * 0.5), 0.1)
  expect analysis.peak(:displacement, :north).judged.value.is_near(100.0 / (tau * 0.5).powi(2), 0.1)
  expect Direction.all.map(direction => analysis.peak(:velocity, direction).judged.verdict)
    == [:steady, :sensitive, :shifting]
  for trial in analysis.peak(:acceleration, :up).judged.trials {
    gain = 1.0 / (1.0 + (trial.filter.corner() / 0.25).powi(2 * trial.filter.order.poles))
    expect trial.value.is_near(100.0 * gain, 0.5)
  }
}

test "the band is the range of the nearby filters at each sample" {
  analysis = analyze([burst(:x, 0.5), burst(:y, 0.125), burst(:z, 0.25)], 200_000)
  peak = analysis.peak(:acceleration, :east)
  expect analysis.lowest.of(:acceleration).lanes[1][4000] == peak.judged.lowest()
  expect analysis.highest.of(:acceleration).lanes[1][4000] == peak.judged.highest()
}

test "that holds for every quantity and direction" {
  record = read_record("rate: 10\ngain: 100\nlimit: 99\nazimuth: 30\n1 2 3\n9 -4 0\n-7 5 8\n2 2 -6")
  ground = Ground(record.timeline, Cleanup(record.station))
  analysis = Analysis(ground, 10, :gentle)
  motions = nearby(10).map(filter => Motion(ground.rotated, 10.0, filter))
  (quantity, lane, index) = (each(Quantity.all), each(0..3), each(0..4))
  values = motions.map(motion => motion.of(quantity).lanes[lane][index])
  expect values.min() == analysis.lowest.of(quantity).lanes[lane][index]
  expect values.max() == analysis.highest.of(quantity).lanes[lane][index]
}

test "one count at the limit, in a copy that's disputed, is enough to call a channel clipped" {
  rogue = Packet { channel: :y, time: 1_000_000, counts: [-200_000] }
  analysis = analyze([burst(:x, 1.0), burst(:y, 1.0), burst(:z, 1.0), rogue], 200_000)
  for quantity in Quantity.all {
    expect Direction.all.map(direction => analysis.peak(quantity, direction).judged.verdict)
      == [:steady, :clipped, :steady]
  }
}

fn analyze_turned(text: Str, azimuth: Azimuth, corner: Choice, order: Order) -> Analysis {
  record = read_record(text)
  Analysis(Ground(record.timeline, Cleanup { ..Cleanup(record.station), azimuth }), corner, order)
}

// The model knows only north and east, and works out √(north² + east²) plainly.
test "a horizontal peak agrees with north and east, and turns with the azimuth" (
  counts: List<[i8; 3]>,
  degrees: u8,
  turn: u8,
  order: Order,
) {
  set_time_limit(120s)
  rows = ([[i8(3), -8, 20]][..] + counts).map(([x, y, z]) => "{x} {y} {z}\n")
  text = "rate: 10\ngain: 1000\nlimit: 2048\nazimuth: 0\n" + rows.join("")
  analysis = analyze_turned(text, F64(degrees), 17, order)
  turned = analyze_turned(text, F64((Int(degrees) + turn) % 360), 17, order)
  for quantity in Quantity.all {
    (peak, other) = (analysis.horizontal_peak(quantity), turned.horizontal_peak(quantity))
    [north, east, _] = analysis.motion.of(quantity).lanes
    sizes = List.filled_by(north.size, i => (north[i] * north[i] + east[i] * east[i]).sqrt())
    expect peak.judged.value.is_near(sizes.max() else 0.0, 1e-14 * peak.judged.value)
    expect sizes.find_where(size => size >= 0.999_999_99 * peak.judged.value) == peak.index
    expect peak.judged.value >= analysis.peak(quantity, :north).judged.value
      and peak.judged.value >= analysis.peak(quantity, :east).judged.value
    expect (peak.bearing is none) == (peak.judged.value.to_fixed(6) == "0.000000")
    if peak.bearing is some(bearing) {
      angle = F64(bearing).to_radians()
      along = north[peak.index] * angle.cos() + east[peak.index] * angle.sin()
      expect along >= peak.judged.value * 0.501.to_radians().cos()
    }

    expect other.judged.value.is_near(peak.judged.value, 1e-9 * peak.judged.value)
      and other.index == peak.index
    expect other.bearing == peak.bearing.map(bearing => (bearing + turn) % 360)
  }
}

// The bench's burst is symmetric, so it's as fast at sample 988 as it is the other way at 1012. At
// the first, X has −15.9 cm/s and Y has −0.4. A corner of 1 Hz halves X.
test "the azimuth doesn't decide a tie between two swings" {
  set_time_limit(120s)
  (corner, from_x) = each((3, 181), (17, 183))
  (azimuth, order) = (each(0, 27, 200, 315), each(Order.all))
  peak = analyze_turned(bench_record(), F64(azimuth), corner, order).horizontal_peak(:velocity)
  expect peak.index == 988 and peak.bearing == (azimuth + from_x) % 360
}

test "a horizontal peak is judged by what the nearby filters make of that same peak" {
  set_time_limit(120s)

  // East depends on the filter, but it's faint and slow, so it only outweighs north's displacement.
  slow = burst(:y, 0.125)
  faint = Packet { ..slow, counts: slow.counts.map(count => count / 10) }
  analysis = analyze([burst(:x, 0.5), faint, burst(:z, 0.25)], 200_000)
  expect analysis.peak(:acceleration, :east).judged.verdict == :sensitive
  expect Quantity.all.map(quantity => analysis.horizontal_peak(quantity).judged.verdict)
    == [:steady, :steady, :sensitive]
  peak = analysis.horizontal_peak(:acceleration)
  expect peak.judged.trials.map(trial => trial.filter) == nearby(7)
  for trial in peak.judged.trials {
    (corner, power) = (trial.filter.corner(), 2 * trial.filter.order.poles)
    north = 100.0 / (1.0 + (corner / 0.5).powi(power))
    east = 10.0 / (1.0 + (corner / 0.125).powi(power))
    expect trial.value.is_near(north.hypot(east), 0.05)
  }

  expect peak.judged.lowest().is_near(97.5, 0.1) and peak.judged.highest().is_near(100.5, 0.1)
}

// Each record has a gap: a lost packet, the last sample of the spike's, or the hit that's disputed.
test "a hit, a fault or a gap on X or Y counts against a horizontal peak, and none on Z does" {
  set_time_limit(120s)
  (channel, azimuth) = (each(Channel.all), each(0.0, 90.0))
  lost: List<Text> = ["{channel.label} 32"]
  spiked = bench_record(lost: lost) + "{channel.label} 32{" 0".repeat(24)} 9000{" 0".repeat(24)}"
  for (text, verdict) in [
    (bench_record(lost: lost), Verdict.gapped),
    (spiked, Verdict.suspect),
    (bench_record() + "{channel.label} 2 20000", Verdict.clipped),
  ] {
    analysis = analyze_turned(text, azimuth, 7, :steep)
    for quantity in Quantity.all {
      peak = analysis.horizontal_peak(quantity)
      expect peak.judged.verdict == if channel == :z { :steady } else { verdict }
      expect peak.judged.hides_gaps() == (channel != :z and verdict != :gapped)
    }
  }
}
