// A station's three channels, side by side on one grid.
import ./packets { Grid, Packet, Reading, Time, is_reported, lay_out, only_the_set_matters }
import ./station { Channel, Limits, Rate }

// That's ten minutes at 200 samples a second. It stops one bad clock from asking for years of fill.
pub const max_samples = 120_000

pub type TimelineError = silent(Channel) | too_long

pub type Timeline {
  pub readonly grid: Grid,
  pub readonly size: Size,
  pub readonly limits: Limits,
  x: List<Reading?>,
  y: List<Reading?>,
  z: List<Reading?>,
}
  // The channels stay aligned sample for sample.
  claim @x.size == @size and @y.size == @size and @z.size == @size
  claim 1 <= @size <= max_samples

// The timeline runs from the first count on any channel to the last count on any channel.
pub fn Timeline.new(packets: [Packet], rate: Rate, limits: Limits) -> Timeline {
  // Every count is kept, on its own channel and at its own time.
  claim if succeeds {
    every packet in packets {
      every offset, count in packet.counts {
        result.readings(packet.channel).get(result.grid.index_of(packet.time) + offset)
            is some(some(reading))
          and reading.low <= count <= reading.high
      }
    }
  }

  // Each reading comes from a packet for that channel and that time.
  claim if succeeds {
    every channel: Channel {
      every index in 0..result.size {
        if result.readings(channel)[index] is some(reading) {
          is_reported(packets, result.grid, channel, index, reading.low)
            and is_reported(packets, result.grid, channel, index, reading.high)
        }
      }
    }
  }

  claim if succeeds { result.limits == limits and result.grid.rate == rate }

  start = earliest(packets) else fail TimelineError.silent(:x)
  grid = Grid { start, rate }
  size = samples_needed(packets, grid)
  if size > max_samples { fail TimelineError.too_long }
  x = lay_out(packets, grid, :x, size)
  y = lay_out(packets, grid, :y, size)
  z = lay_out(packets, grid, :z, size)
  if x.all(reading => reading is none) { fail TimelineError.silent(:x) }
  if y.all(reading => reading is none) { fail TimelineError.silent(:y) }
  if z.all(reading => reading is none) { fail TimelineError.silent(:z) }
  prove every packet in packets {
    every offset, count in packet.counts {
      index = grid.index_of(packet.time) + offset
      0 <= index < size and is_reported(packets, grid, packet.channel, index, count)
    }
  }

  Timeline { grid, size, limits, x, y, z }
}

fn earliest(packets: [Packet]) -> Time? {
  claim if result is some(time) {
    (every packet in packets { time <= packet.time })
      and any packet in packets { time == packet.time }
  }

  packets.map(packet => packet.time).min()
}

fn samples_needed(packets: [Packet], grid: Grid) -> Int {
  claim every packet in packets { grid.index_of(packet.time) + packet.counts.size <= result }
  claim packets.is_empty()
    or any packet in packets { grid.index_of(packet.time) + packet.counts.size == result }

  packets.map(packet => grid.index_of(packet.time) + packet.counts.size).max() else 0
}

pub fn Timeline.readings(self, channel: Channel) -> [Reading?] {
  claim result.size == @size

  match channel {
    :x => @x
    :y => @y
    :z => @z
  }
}

// Returns the count at a sample, unless none came or its copies disagree. Those have to be filled.
pub fn Timeline.measured(self, channel: Channel, index: Size) -> i32? {
  require index < @size
  claim every count: i32 {
    (result == count) == (@readings(channel)[index] == Reading { low: count, high: count })
  }

  reading = try @readings(channel)[index]
  if reading.low == reading.high { reading.low } else { none }
}

// One copy at the limit is enough, even if another disagrees with it.
pub fn Timeline.is_clipped_at(self, channel: Channel, index: Size) -> Bool {
  require index < @size

  reading = @readings(channel)[index] else return false
  @limits.is_hit_by(reading.low) or @limits.is_hit_by(reading.high)
}

pub fn Timeline.seconds(self, samples: Int) -> F64 { F64(samples) / station.hertz(@grid.rate) }

// Duplicates count once, and order doesn't matter. The same packets give the same timeline.
pub proof fn duplicates_count_once(sent: [Packet], resent: [Packet], rate: Rate, limits: Limits) {
  require every packet in sent { resent.has(packet) }
  require every packet in resent { sent.has(packet) }
  claim if Timeline(sent, rate, limits) returns first
      and Timeline(resent, rate, limits) returns second {
    first == second
  }

  if Timeline(sent, rate, limits) returns first and Timeline(resent, rate, limits) returns second {
    prove first.grid.start <= second.grid.start
    prove second.grid.start <= first.grid.start
    prove first.grid == second.grid
    prove samples_needed(sent, first.grid) <= samples_needed(resent, first.grid)
    prove samples_needed(resent, first.grid) <= samples_needed(sent, first.grid)
    prove first.size == second.size
    only_the_set_matters(sent, resent, first.grid, :x, first.size)
    only_the_set_matters(sent, resent, first.grid, :y, first.size)
    only_the_set_matters(sent, resent, first.grid, :z, first.size)
  }
}
