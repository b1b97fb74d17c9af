import math { tau }
import ../record/reader { read_record }

// A burst of 100 cm/s² that lasts a few minutes. A count is 0.001 cm/s².
fn burst(channel: Channel, frequency: F64) -> Packet {
  counts = List.filled_by(8000, i => {
    t = F64(i) / 20.0 - 200.0
    i32((1e5 * (tau * frequency * t).cos() * (-(t / 50.0).powi(2)).exp()).round().to_int_clamped())
  })

  Packet { channel, time: 0, counts }
}

fn analyze(packets: [Packet], limit: i32) -> Analysis {
  timeline = Timeline(packets, 20, Limits { low: -limit, high: limit })
  cleanup = Cleanup { gains: [980_665.0; 3], azimuth: 0, rest_seconds: 5.0, fill: :rest }
  Analysis(Ground(timeline, cleanup), 7, :steep)
}

test "fast motion is steady, and motion near the corner depends on the filter" {
  analysis = analyze([burst(:x, 0.5), burst(:y, 0.125), burst(:z, 0.25)], 200_000)
  expect analysis.peak(:acceleration, :north).value.is_near(100.0, 0.1)
  expect analysis.peak(:acceleration, :north).index == 4000
  expect analysis.peak(:velocity, :north).value.is_near(100.0 / (tau * 0.5), 0.1)
  expect analysis.peak(:displacement, :north).value.is_near(100.0 / (tau * 0.5).powi(2), 0.1)
  verdicts = Direction.all.map(direction => analysis.peak(:velocity, direction).verdict)
  expect verdicts == [:steady, :sensitive, :shifting]
  for trial in analysis.peak(:acceleration, :up).trials {
    gain = 1.0 / (1.0 + (trial.filter.corner() / 0.25).powi(2 * trial.filter.order.poles))
    expect trial.value.is_near(100.0 * gain, 0.5)
  }
}

test "the band is the range of the nearby filters at each sample" {
  analysis = analyze([burst(:x, 0.5), burst(:y, 0.125), burst(:z, 0.25)], 200_000)
  peak = analysis.peak(:acceleration, :east)
  expect analysis.lowest.of(:acceleration).lanes[1][4000] == peak.lowest()
  expect analysis.highest.of(:acceleration).lanes[1][4000] == peak.highest()
}

test "that holds for every quantity and direction" {
  record = read_record("rate: 10\ngain: 100\nlimit: 99\nazimuth: 30\n1 2 3\n9 -4 0\n-7 5 8\n2 2 -6")
  ground = Ground(record.timeline, Cleanup(record.station))
  analysis = Analysis(ground, 10, :gentle)
  motions = nearby(10).map(filter => Motion(ground.rotated, 10.0, filter))
  (quantity, lane, index) = (each(Quantity.all), each(0..3), each(0..4))
  values = motions.map(motion => motion.of(quantity).lanes[lane][index])
  expect values.min() == analysis.lowest.of(quantity).lanes[lane][index]
  expect values.max() == analysis.highest.of(quantity).lanes[lane][index]
}

test "one count at the limit, in a copy that's disputed, is enough to call a channel clipped" {
  rogue = Packet { channel: :y, time: 1_000_000, counts: [-200_000] }
  analysis = analyze([burst(:x, 1.0), burst(:y, 1.0), burst(:z, 1.0), rogue], 200_000)
  for quantity in Quantity.all {
    verdicts = Direction.all.map(direction => analysis.peak(quantity, direction).verdict)
    expect verdicts == [:steady, :clipped, :steady]
  }
}
