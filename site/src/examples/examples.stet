// Three simulated records. Each is written out as a station would send it, faults and all, and is
// then read like any other.
import random
import ../record/station { Channel }
import ./quake { Phase, Shaking }

pub table Example | title: Str {
  coast           | "Oaxaca coast"
  fault           | "Near the fault"
  lake            | "Mexico City"
}

const packet_size = 50
const one_g = 980.665

// `tilt` is a step in cm/s² on the horizontals, left by the strongest shaking. `lost` has the
// packets that never arrive, and `flakiness` is the chance that one is late, or is sent twice.
data Scene {
  name: Text,
  seed: Int,
  rate: Int,
  seconds: Int,
  gains: [F64; 3],
  limit: Int,
  azimuth: F64,
  phases: List<Phase>,
  tilt: F64 = 0.0,
  lost: List<(Channel, Int)> = [],
  flakiness: F64 = 0.0,
}

fn Example.scene(self) -> Scene {
  match self {
    :coast => Scene {
      name: "Oaxaca coast, over a patchy link",
      seed: 3,
      rate: 100,
      seconds: 60,
      gains: [16_410.0, 16_352.0, 16_390.0],
      limit: 32_768,
      azimuth: 27.0,
      phases: [
        waves(9.0, 12.0, (3.0, 12.0), 90, across: 5.0, upward: 11.0),
        waves(16.0, 36.0, (0.9, 8.0), 260, across: 30.0, upward: 14.0),
        waves(15.0, 18.0, (0.3, 0.9), 14, across: 16.0, upward: 6.0),
        waves(10.0, 6.0, (0.1, 0.2), 3, across: 3.2, upward: 0.2),
      ],
      tilt: 0.06,
      lost: [(:z, 51), (:z, 52)],
      flakiness: 0.04,
    }
    :fault => Scene {
      name: "Near the fault, on a sensor that only reaches half a g",
      seed: 8,
      rate: 100,
      seconds: 40,
      gains: [16_384.0, 16_384.0, 16_384.0],
      limit: 8192,
      azimuth: 312.0,
      phases: [
        waves(7.0, 6.0, (3.0, 14.0), 70, across: 22.0, upward: 42.0),
        waves(10.0, 20.0, (1.0, 8.0), 170, across: 125.0, upward: 45.0),
        waves(8.0, 5.0, (0.25, 0.8), 6, across: 80.0, upward: 20.0),
      ],
      tilt: 0.8,
      lost: [(:y, 37)],
      flakiness: 0.02,
    }
    :lake => Scene {
      name: "Mexico City lake bed, with a clean record",
      seed: 5,
      rate: 50,
      seconds: 140,
      gains: [262_144.0, 262_144.0, 262_144.0],
      limit: 524_288,
      azimuth: 0.0,
      phases: [
        waves(10.0, 50.0, (0.8, 4.0), 160, across: 2.5, upward: 3.0),
        waves(36.0, 90.0, (0.42, 0.6), 70, across: 22.0, upward: 4.0),
        waves(36.0, 60.0, (0.8, 2.5), 90, across: 7.0, upward: 6.0),
      ],
    }
  }
}

fn waves(
  onset: F64,
  seconds: F64,
  band: (F64, F64),
  count: Int,
  across: F64 = 0.0,
  upward: F64 = 0.0,
) -> Phase {
  Phase { onset, seconds, lowest: band.0, highest: band.1, count, across, upward }
}

// What the ground really did: north, east and up.
fn Scene.truth(self) -> List<Shaking> {
  var rng = random.new(@seed)
  [
    Shaking(@phases, false, edit rng),
    Shaking(@phases, false, edit rng),
    Shaking(@phases, true, edit rng),
  ]
}

pub fn Example.text(self) -> Text {
  scene = @scene()
  header = """
    # A simulated record. Each packet has a channel, a time in seconds and then its counts.
    station: {scene.name}
    rate: {scene.rate}
    gain: {scene.gains.map(gain => gain.to_fixed(0)).join(" ")}
    limit: {-scene.limit} {scene.limit - 1}
    azimuth: {scene.azimuth.to_fixed(0)}
    """
  "{header}\n{scene.transmit(scene.sense()).join("\n")}\n"
}

// Returns the counts of X, Y and Z, which have an offset, noise and tilt, and stop at the limit.
fn Scene.sense(self) -> List<List<Int>> {
  truth = @truth()
  (cos, sin) = (@azimuth.to_radians().cos(), @azimuth.to_radians().sin())
  var rng = random.new(@seed), counts = List.filled(3, List<Int>())
  for i in 0..@rate * @seconds {
    t = F64(i) / F64(@rate)
    (north, east) = (truth[0].acceleration(t), truth[1].acceleration(t))
    tilt = if t > @phases[1].onset + 2.0 { @tilt } else { 0.0 }
    felt = [
      north * cos + east * sin + 14.0 + tilt,
      east * cos - north * sin - 23.0 - 0.6 * tilt,
      truth[2].acceleration(t) + 31.0,
    ]
    for lane, acceleration in felt {
      count = acceleration / one_g * @gains[lane] + 1.5 * rng.normal()
      counts[lane].push(count.round().to_int_clamped(-@limit, @limit - 1))
    }
  }

  counts
}

// Returns the packets' lines, in the order that they arrive.
fn Scene.transmit(self, counts: [List<Int>]) -> List<Text> {
  var rng = random.new(@seed), arrivals = List<(Int, Text)>()
  for channel in Channel.all {
    for number, chunk in counts[Int(channel)].chunks(packet_size) {
      if @lost.has((channel, number)) { continue }
      time = F64(number * packet_size) / F64(@rate)
      line = "{channel.label} {time.to_fixed(2)} {chunk.map(count => "{count}").join(" ")}"
      delay = if rng.chance(@flakiness) { 3 } else { 0 }
      arrivals.push((number + delay, line))
      if rng.chance(@flakiness) { arrivals.push((number + 5, line)) }
    }
  }

  arrivals.sorted_by(arrival => arrival.0).map(arrival => arrival.1)
}
