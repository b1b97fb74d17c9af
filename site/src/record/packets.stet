// Packets arrive late, twice or never. This puts each of their counts where its time says it goes.
import ./station { Channel, Rate }

// Microseconds, on whichever clock the station uses.
pub type Time = Int where -1_000_000_000_000_000_000 <= it <= 1_000_000_000_000_000_000

// `time` is when its first count was taken.
pub data Packet { channel: Channel, time: Time, counts: List<i32> }

// The instants at which samples are taken. All three channels share one grid.
pub data Grid { start: Time, rate: Rate }

// A rate's units are thousandths of a hertz, so microseconds times units count billionths of a
// sample.
const billion = 1_000_000_000

// Returns the number of the sample that's nearest to a time.
pub fn Grid.index_of(self, time: Time) -> Int {
  claim (result * billion - (time - @start) * @rate.units).abs() <= billion / 2

  Int((i128(time - @start) * i128(@rate.units) + billion / 2).floor_div(billion))
}

// What a channel reported for one instant: the lowest and the highest of all the copies that came.
// Another copy can't change those, and nor can the order that they came in.
pub data Reading { low: i32, high: i32 } where low <= high

// Whether `packet` says that `channel` read `count` at sample `index`.
pub spec fn says(packet: Packet, grid: Grid, channel: Channel, index: Int, count: i32) -> Bool {
  packet.channel == channel and packet.counts.get(index - grid.index_of(packet.time)) == count
}

pub spec fn is_reported(
  packets: [Packet],
  grid: Grid,
  channel: Channel,
  index: Int,
  count: i32,
) -> Bool {
  any packet in packets { says(packet, grid, channel, index, count) }
}

// Returns a channel's reading at each of the grid's first `size` samples, or none where nothing
// came.
pub fn lay_out(packets: [Packet], grid: Grid, channel: Channel, size: Size) -> List<Reading?> {
  claim result.size == size

  // Nothing is made up.
  claim every index in 0..size {
    if result[index] is some(reading) {
      is_reported(packets, grid, channel, index, reading.low)
        and is_reported(packets, grid, channel, index, reading.high)
    }
  }

  // Nothing is lost.
  claim every index in 0..size {
    every count: i32 {
      if is_reported(packets, grid, channel, index, count) {
        result[index] is some(reading) and reading.low <= count <= reading.high
      }
    }
  }

  var readings: List<Reading?> = List.filled(size, none)
  for packet in packets {
    if packet.channel == channel {
      add_counts(edit readings, grid.index_of(packet.time), packet.counts)
    }
  }

  readings
}

fn add_counts(edit readings: List<Reading?>, first: Int, counts: [i32]) {
  claim readings.size == old readings.size
  claim every index in 0..readings.size {
    readings[index]
      == if counts.get(index - first) is some(count) {
        some(with_copy((old readings)[index], count))
      } else {
        (old readings)[index]
      }
  }

  for offset, count in counts {
    index = first + offset
    if 0 <= index < readings.size { readings[index] = with_copy(readings[index], count) }
  }
}

fn with_copy(reading: Reading?, count: i32) -> Reading {
  earlier = reading else return Reading { low: count, high: count }
  Reading { low: min(earlier.low, count), high: max(earlier.high, count) }
}

// All that matters is which packets came, and not how often or in what order.
pub proof fn only_the_set_matters(
  some_packets: [Packet],
  others: [Packet],
  grid: Grid,
  channel: Channel,
  size: Size,
) {
  require every packet in some_packets { others.has(packet) }
  require every packet in others { some_packets.has(packet) }
  claim lay_out(some_packets, grid, channel, size) == lay_out(others, grid, channel, size)
}
